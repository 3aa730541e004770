// The test clock, which only moves when the operator says so.
part jump_proof

import ./auto_renewals
import ./calendar { Day }
import ./ledger { Renewal }
import ./names { DomainName, HostName, Registrar, operator }
import ./notices
import ./policy { Policy }
import ./registration
import ./release { Departures }
import ./reply { Fields, Refusal }
import ./state { Notice, State }

// A jump is one change, which other commands wait for. This keeps it to a century.
const max_jump = 36_525

pub type Jump = by(days: Int) | to(day: Day)

spec fn Jump.target(self, today: Int) -> Int {
  match self {
    :by(days) => today + days
    :to(day) => day
  }
}

pub fn describe(state: State) -> Fields { ["today {calendar.format(state.today)}"] }

pub fn advance(edit state: State, policy: Policy, registrar: Registrar, jump: Jump) {
  // The operator's jump is only refused for going back or too far, and ends on the day asked for.
  claim {
    (from, to) = ((old state).today, jump.target((old state).today))
    succeeds == (registrar == operator and from <= to <= min(from + 36_525, calendar.last_day))
      and (fails or state.today == to)
  }

  // **Renewals.** The jump charges each registrar for the years that it adds to its names.
  claim every payer: Registrar {
    if succeeds and auto_renewals.through(old state, policy, state.today) returns renewals {
      ledger.has_recorded_renewals(
        old state,
        state,
        policy,
        payer,
        auto_renewals.paid_by(renewals, payer),
      )
    }
  }

  // **Clearing.** The jump clears just the hosts that its released names leave behind.
  claim every host: HostName {
    if succeeds and is_cleared(old state, policy, state.today, host) {
      state.hosts.row(host) is none
    } else {
      identical(state.hosts.row(host), (old state).hosts.row(host))
    }
  }

  if registrar != operator { fail Refusal.not_operator }
  days = match jump {
    :by(count) => count
    :to(day) => day - state.today
  }

  if days < 0 { fail Refusal.backward }
  if days > min(max_jump, calendar.last_day - state.today) { fail Refusal.too_far }
  post_all(edit state, policy, approvals_through(state, state.today + days))
  renewals = auto_renewals.through(state, policy, state.today + days)
  auto_renewals.charge_all(edit state, policy, renewals)
  state.today += days
  catch_up(edit state, policy)
}

// A transfer that goes ahead because its time is up. They're ordered by day, and then by name.
data Approval { day: Day, name: DomainName, losing: Registrar, gaining: Registrar }

Approval is Ordered

fn Approval.as_notice(self) -> Notice {
  Notice { day: @day, name: @name, event: :approved, losing: @losing, gaining: @gaining }
}

// Returns the transfers that will have gone ahead by this day.
fn approvals_through(state: State, day: Day) -> List<Approval> {
  claim are_the_approvals(result, state, day)

  due = state.registrations.all_by(it => it.ends).through(day).to_list()
  prove every name: DomainName {
    if state.registrations.row(name) is some(was) and was.ends <= day {
      any i in 0..due.size { due[i].0 == name }
    }
  }

  prove every i in 0..due.size {
    state.registrations.row(due[i].0) == due[i].1 and due[i].1.ends <= day
  }

  var approvals = List<Approval>()
  for done, (name, was) in due {
    invariant every approval in approvals { is_approval(approval, state, day) }
    invariant every i in 0..done {
      every approval: Approval {
        if approval.name == due[i].0 and is_approval(approval, state, day) {
          approvals.has(approval)
        }
      }
    }

    if was.stage is :transfer {
      approvals.push(Approval { day: was.ends, name, losing: was.sponsor, gaining: was.asker() })
    }
  }

  // The index gives them in this order already, but the store's claims don't promise that of ties.
  approvals.sort()
  approvals.dedup()
  approvals
}

spec fn are_the_approvals(approvals: [Approval], state: State, day: Day) -> Bool {
  approvals.strictly_sorted((a, b) => a < b)
    and (every approval in approvals { is_approval(approval, state, day) })
    and every approval: Approval {
      if is_approval(approval, state, day) { approvals.has(approval) }
    }
}

spec fn is_approval(approval: Approval, state: State, day: Day) -> Bool {
  state.registrations.row(approval.name) is some(pending)
    and approval.day == pending.ends
    and approval.day <= day
    and approval.losing == pending.sponsor
    and pending.gaining == approval.gaining
}

fn post_all(edit state: State, policy: Policy, approvals: [Approval]) {
  claim identical(
    posted(notices.queues_of(old state), policy, approvals),
    some(notices.queues_of(state)),
  )

  for done, approval in approvals {
    invariant identical(
      posted(notices.queues_of(old state), policy, approvals[..done]),
      some(notices.queues_of(state)),
    )

    notices.post(edit state, policy, approval.as_notice())
  }
}

spec fn posted(start: notices.Queues, policy: Policy, approvals: [Approval]) -> notices.Queues? {
  last = approvals.last() else return start
  earlier = try posted(start, policy, approvals[..approvals.size - 1])
  earlier.after_posting(policy, last.as_notice())
}

// No name's life depends on another's, so each is taken straight to the new day. A host's does
// depend on which names go first, so those that are released are given with their days.
fn catch_up(edit state: State, policy: Policy) {
  // Every name makes the jump, and none is skipped.
  claim every name: DomainName {
    match (old state).registrations.row(name) {
      some(was) => state.registrations.row(name) == registration.jump(was, state.today, policy)
      none => state.registrations.row(name) is none
    }
  }

  // The clock never hands a name to a registrar that didn't ask for it.
  claim every name: DomainName { has_rightful_sponsor(old state, state, name) }

  claim state.is_up_to_date()
  claim if (old state).is_valid() { state.is_valid() }
  claim release.clears_only_what_is_left(old state, state)

  // A name keeps its contacts and hosts until it's released.
  claim every name: DomainName { has_rightful_links(old state, state, name) }

  claim every host: HostName {
    if is_cleared(old state, policy, state.today, host) {
      state.hosts.row(host) is none
    } else {
      identical(state.hosts.row(host), (old state).hosts.row(host))
    }
  }

  due = state.registrations.all_by(it => it.ends).through(state.today).to_list()
  prove every name: DomainName {
    if state.registrations.row(name) is some(was) and was.ends <= state.today {
      any i in 0..due.size { due[i].0 == name }
    }
  }

  prove every i in 0..due.size { state.registrations.row(due[i].0) == due[i].1 }

  var departures = Departures()
  for done, (name, was) in due {
    invariant state.today == (old state).today
    invariant every other: DomainName { has_rightful_sponsor(old state, state, other) }
    invariant every other: DomainName {
      if departures.get(other) is some(released) {
        released <= state.today and every day: Day {
          if day <= state.today {
            is_released(old state, policy, day, other) == (released <= day)
          }
        }
      }
    }

    invariant every i in 0..done {
      match registration.jump(due[i].1, state.today, policy) {
        some(now) => state.registrations.row(due[i].0) == now and state.today < now.ends
        none => departures.has(due[i].0)
      }
    }

    invariant every other: DomainName {
      state.registrations.row(other) == (old state).registrations.row(other)
        or any i in 0..done { due[i].0 == other }
    }

    if was.on(state.today, policy) is some(later) {
      state.registrations.put(name, later)
    } else {
      departures[name] = was.release_day(state.today, policy) else panic("it's gone by today")
    }
  }

  prove every name: DomainName {
    departures.has(name) == is_released(old state, policy, state.today, name)
  }

  prove every host: HostName {
    release.is_left_behind(state, departures, host)
      == is_cleared(old state, policy, state.today, host)
  }

  release.carry_out(edit state, departures)
}

// **Clearing.** The name that the host is under is released by the last day, and no name that uses
// the host is still registered on the day that it is.
spec fn is_cleared(state: State, policy: Policy, last: Day, host: HostName) -> Bool {
  opaque
  state.hosts.row(host) is not none
    and host.parent() returns _
    and is_released(state, policy, last, host.parent())
    and every user: DomainName {
      every day: Day {
        if day <= last
            and state.uses_host(user, host)
            and is_released(state, policy, day, host.parent()) {
          is_released(state, policy, day, user)
        }
      }
    }
}

spec fn is_released(state: State, policy: Policy, day: Day, name: DomainName) -> Bool {
  state.registrations.row(name) is some(was) and registration.jump(was, day, policy) is none
}

spec fn has_rightful_sponsor(before: State, after: State, name: DomainName) -> Bool {
  now = after.registrations.row(name) else return true
  before.registrations.row(name) is some(was)
    and (now.sponsor == was.sponsor or was.gaining == now.sponsor)
}

spec fn has_rightful_links(before: State, after: State, name: DomainName) -> Bool {
  is_gone = before.registrations.row(name) is not none and after.registrations.row(name) is none
  if is_gone {
    after.links.row(name) is none
  } else {
    identical(after.links.row(name), before.links.row(name))
  }
}
