// The test clock, which only moves when the operator says so. A jump posts the notices of its
// approvals, bills its automatic renewals, and then catches every name up with the new day.
part jump_proof

import ./approvals { Approval }
import ./auto_renewals
import ./calendar { Day }
import ./catch_up
import ./ledger { Renewal }
import ./names { DomainName, HostName, Registrar, operator }
import ./notices
import ./policy { Policy }
import ./registration
import ./reply { Fields, Refusal }
import ./state { State }

// A jump is one change, which other commands wait for. This keeps it to a century.
const max_jump = 36_525

pub type Jump = by(days: Int) | to(day: Day)

spec fn Jump.target(self, today: Int) -> Int {
  match self {
    :by(days) => today + days
    :to(day) => day
  }
}

pub fn describe(state: State) -> Fields { ["today {calendar.format(state.today)}"] }

pub fn advance(edit state: State, policy: Policy, registrar: Registrar, jump: Jump) {
  // The operator's jump is only refused for going back or too far, and ends on the day asked for.
  claim {
    (from, to) = ((old state).today, jump.target((old state).today))
    succeeds == (registrar == operator and from <= to <= min(from + 36_525, calendar.last_day))
      and (fails or state.today == to)
  }

  // **Renewals.** The jump charges each registrar for the years that it adds to its names.
  claim every payer: Registrar {
    if succeeds and auto_renewals.through(old state, policy, state.today) returns renewals {
      ledger.has_recorded_renewals(
        old state,
        state,
        policy,
        payer,
        auto_renewals.paid_by(renewals, payer),
      )
    }
  }

  // **Clearing.** The jump clears just the hosts that its released names leave behind.
  claim every host: HostName {
    if succeeds and catch_up.is_cleared(old state, policy, state.today, host) {
      state.hosts.row(host) is none
    } else {
      identical(state.hosts.row(host), (old state).hosts.row(host))
    }
  }

  if registrar != operator { fail Refusal.not_operator }
  days = match jump {
    :by(count) => count
    :to(day) => day - state.today
  }

  if days < 0 { fail Refusal.backward }
  if days > min(max_jump, calendar.last_day - state.today) { fail Refusal.too_far }
  last = state.today + days
  approvals.post_all(edit state, policy, approvals.through(state, last))
  auto_renewals.charge_all(edit state, policy, auto_renewals.through(state, policy, last))
  state.today = last
  catch_up.all_names(edit state, policy)
}
