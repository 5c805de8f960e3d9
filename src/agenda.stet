// When the supervisor next has to look at each shuttle.
import ./plan { ShuttleId }

// At one tick, stalls end before any turn is swapped.
pub type Purpose = thaw | swap

pub data Appointment { tick: Int, purpose: Purpose, shuttle: ShuttleId }

// Each shuttle has one appointment at most. One that's replaced stays in the heap, and is skipped.
pub type Agenda { heap: Heap<Entry> = Heap(), slots: List<Int?> }
  // No appointment is lost.
  claim every shuttle, slot in @slots {
    slot is none or any entry in @heap.items() { entry.shuttle == shuttle and slot == entry.slot }
  }

pub spec fn Agenda.has_thaw(self, shuttle: Int) -> Bool {
  0 <= shuttle < @slots.size and @slots[shuttle] is some(slot) and slot % 2 == 0
}

pub spec fn Agenda.keeps_thaws_of(self, earlier: Agenda, except: ShuttleId) -> Bool {
  every shuttle in 0..earlier.slots.size {
    if shuttle != except and earlier.has_thaw(shuttle) { @has_thaw(shuttle) }
  }
}

// Each tick has two slots, one for each purpose.
data Entry { slot: Int, shuttle: ShuttleId }

fn is_before(a: Entry, b: Entry) -> Bool {
  (a.slot < b.slot) | ((a.slot == b.slot) & (a.shuttle < b.shuttle))
}

pub fn Agenda.new(shuttle_count: Size) -> Agenda {
  Agenda { slots: List.filled(shuttle_count, none) }
}

// This replaces any appointment that the shuttle has.
pub fn Agenda.set(edit self, appointment: Appointment) {
  claim @keeps_thaws_of(old self, appointment.shuttle)
  claim @has_thaw(appointment.shuttle) == (appointment.purpose is :thaw)

  slot = 2 * appointment.tick + Int(appointment.purpose is :swap)
  if @slots[appointment.shuttle] == slot { return }
  @slots[appointment.shuttle] = slot
  @heap.push(Entry { slot, shuttle: appointment.shuttle }, is_before)
}

pub fn Agenda.cancel(edit self, shuttle: ShuttleId) { @slots[shuttle] = none }

// Takes the earliest appointment. In a tie, that's the shuttle that's earlier in the plan.
pub fn Agenda.pop(edit self) -> Appointment? {
  claim if result is some(next) {
    @keeps_thaws_of(old self, next.shuttle)
      and (next.purpose is :thaw) == (old self).has_thaw(next.shuttle)
  } else {
    every slot in old @slots { slot is none }
  }

  loop {
    Entry { slot, shuttle } = try @heap.pop(is_before)
    if @slots[shuttle] != slot { continue }
    @slots[shuttle] = none
    purpose: Purpose = if slot % 2 == 0 { :thaw } else { :swap }
    return Appointment { tick: slot / 2, purpose, shuttle }
  }
}
