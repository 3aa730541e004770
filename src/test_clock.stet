// The test clock, which only moves when the operator says so.
import ./calendar { Day }
import ./names { Registrar }
import ./notices
import ./policy { Policy }
import ./reply { Fields, Refusal }
import ./state { State }

const operator: Registrar = "operator"

// A jump is one change, which other commands wait for. This keeps it to a century.
const max_jump = 36_525

pub type Jump = by(days: Int) | to(day: Day)

pub fn describe(state: State) -> Fields { ["today {calendar.format(state.today)}"] }

pub fn advance(edit state: State, policy: Policy, registrar: Registrar, jump: Jump) {
  if registrar != operator { fail Refusal.not_operator }
  days = match jump {
    :by(count) => count
    :to(day) => day - state.today
  }

  if days < 0 { fail Refusal.backward }
  if days > min(max_jump, calendar.last_day - state.today) { fail Refusal.too_far }
  state.today += days

  // No name's life depends on another's, so each is taken straight to the new day. Only the notices
  // depend on the order, which is by the day that a stage ends, as it would be day by day.
  for name in state.registrations.all_by(it => it.ends).through(state.today).keys() {
    registration = state.registrations.get(name) else panic("the index lists only stored names")
    if registration.stage is :transfer {
      notices.post(edit state, policy, name, registration, :approved, registration.ends)
    }

    state.replace_registration(name, registration.on(state.today, policy))
  }
}
