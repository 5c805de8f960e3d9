type Shuttle = u32 where it < 5
type Step = set(Shuttle, delay: u8, is_far: Bool, Purpose) | cancel(Shuttle) | pop

test "appointments come in order, and only a shuttle's latest counts" (steps: List<Step>) {
  var agenda = Agenda.new(5), expected = List<Appointment>(), now = 0
  for step in steps + List.filled(6, Step.pop) {
    match step {
      :set(shuttle, delay, is_far, purpose) => {
        appointment = Appointment {
          tick: now + if is_far { Int(delay) << 32 } else { delay },
          purpose,
          shuttle,
        }

        agenda.set(appointment)
        expected.retain(other => other.shuttle != shuttle)
        expected.push(appointment)
      }
      :cancel(shuttle) => {
        agenda.cancel(shuttle)
        expected.retain(other => other.shuttle != shuttle)
      }
      :pop => {
        expected.sort_by(each => (-each.tick, each.purpose is :thaw, -Int(each.shuttle)))
        first = expected.pop()
        expect agenda.pop() == first
        now = first?.tick else now
      }
    }
  }
}
