// The shuttles that can't have a swap for now, and the visits that could change that.
import ./plan { Plan, ShuttleId, VisitId }

// A watch ends with the first of its visits. The others stay in their heaps, and are skipped.
pub type Watches {
  heaps: List<Heap<Entry>>,  // for each shuttle, those of its visits that are watched
  current: List<Int?>,       // the number of each shuttle's own watch, if it has one
  count: Int = 0,
}

data Entry { visit: VisitId, watcher: ShuttleId, number: Int }

fn is_before(a: Entry, b: Entry) -> Bool { a.visit < b.visit }

pub fn Watches.new(shuttle_count: Size) -> Watches {
  Watches {
    heaps: List.filled_by(shuttle_count, _ => Heap<Entry>()),
    current: List.filled(shuttle_count, none),
  }
}

pub fn Watches.has(self, watcher: ShuttleId) -> Bool { @current[watcher] is not none }

pub fn Watches.start(edit self, plan: Plan, watcher: ShuttleId, visits: [VisitId]) {
  @count += 1
  @current[watcher] = @count
  for visit in visits {
    @heaps[plan.shuttle_of(visit)].push(Entry { visit, watcher, number: @count }, is_before)
  }
}

// Ends the watches on a shuttle's visits up to `reached`, and adds whose they were to `watchers`.
pub fn Watches.end(
  edit self,
  shuttle: ShuttleId,
  reached: VisitId,
  edit watchers: List<ShuttleId>,
) {
  edit heap = @heaps[shuttle]
  while heap.peek() is some(Entry { visit, watcher, number }) and visit <= reached {
    if @current[watcher] == number {
      @current[watcher] = none
      watchers.push(watcher)
    }

    heap.pop(is_before)
  }
}
