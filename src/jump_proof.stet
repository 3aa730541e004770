// Proves the brief's rule about jumps, of all that the registry stores. Nothing calls this code.
part of clock

// **Jumps.** Stopping on the way makes no difference. Any jump can be split at any day, so it also
// gives the same result as moving day by day.
pub fn stopping_makes_no_difference(
  state: State,
  policy: Policy,
  stop: Day,
  last: Day,
) -> ProofOnly<Bool> {
  claim if succeeds { result }

  // Any jump that's accepted whole is accepted in two parts.
  claim succeeds == (state.today <= stop <= last <= min(state.today + max_jump, calendar.last_day))

  var whole = copy state

  // allow(lost-edit): only the proof reads it
  advance(edit whole, policy, operator, :to(last))
  var halfway = copy state
  advance(edit halfway, policy, operator, :to(stop))
  var split = copy halfway

  // allow(lost-edit): only the proof reads it
  advance(edit split, policy, operator, :to(last))

  prove every name: DomainName {
    whole.registrations.row(name) == split.registrations.row(name)
  } by {
    if state.registrations.row(name) is some(was) {
      registration.two_jumps_are_one(was, stop, last, policy)
    }
  }

  prove every name: DomainName { identical(whole.links.row(name), split.links.row(name)) }

  proof clearing_in_two_parts(state, halfway, policy, stop, last)

  (all, early, late) = (
    approvals.through(state, last),
    approvals.through(state, stop),
    approvals.through(halfway, last),
  )
  prove every approval: Approval {
    approvals.is_approval(approval, halfway, last)
      == (approvals.is_approval(approval, state, last) and approval.day > stop)
  } by {
    if state.registrations.row(approval.name) is some(was) {
      registration.a_jump_starts_no_transfer(was, stop, policy)
    }
  }

  proof joined_at(stop, all, early, late, approval => approval.day, (a, b) => a < b)
  proof posting_in_two_parts(notices.queues_of(state), policy, early, late)
  prove identical(notices.queues_of(whole), notices.queues_of(split))

  (years, early_years, late_years) = (
    auto_renewals.through(state, policy, last),
    auto_renewals.through(state, policy, stop),
    auto_renewals.through(halfway, policy, last),
  )
  prove every renewal: Renewal {
    auto_renewals.is_renewal(renewal, halfway, policy, last)
      == (auto_renewals.is_renewal(renewal, state, policy, last) and renewal.day > stop)
  } by {
    if state.registrations.row(renewal.name.value) is some(was) {
      registration.renewals_after_a_jump(was, stop, renewal.day, policy)
      if stop <= renewal.day {
        registration.two_jumps_are_one(was, stop, renewal.day, policy)
      }
    }
  }

  proof joined_at(stop, years, early_years, late_years, renewal => renewal.day, (a, b) => a < b)
  prove every registrar: Registrar { ledger.has_same_money(whole, split, registrar) }

  proof_only(are_the_same(whole, split))
}

spec fn are_the_same(a: State, b: State) -> Bool {
  a.today == b.today
    and (every name: DomainName {
      a.registrations.row(name) == b.registrations.row(name)
        and identical(a.links.row(name), b.links.row(name))
    })
    and identical(a.contacts, b.contacts)
    and (every host: HostName { identical(a.hosts.row(host), b.hosts.row(host)) })
    and identical(a.notices, b.notices)
    and identical(a.dropped_notices, b.dropped_notices)
    and a.last_notice_id == b.last_notice_id
    and every registrar: Registrar { ledger.has_same_money(a, b, registrar) }
}

proof fn clearing_in_two_parts(start: State, halfway: State, policy: Policy, stop: Day, last: Day) {
  require stop <= last
  require every name: DomainName {
    catch_up.has_rightful_links(start, halfway, name) and match start.registrations.row(name) {
      some(was) => halfway.registrations.row(name) == registration.jump(was, stop, policy)
      none => halfway.registrations.row(name) is none
    }
  }

  require every host: HostName {
    (halfway.hosts.row(host) is none)
      == (start.hosts.row(host) is none or catch_up.is_cleared(start, policy, stop, host))
  }

  claim every host: HostName {
    catch_up.is_cleared(start, policy, last, host)
      == (catch_up.is_cleared(start, policy, stop, host)
        or catch_up.is_cleared(halfway, policy, last, host))
  }

  prove every name: DomainName {
    every day: Day {
      if catch_up.is_released(start, policy, stop, name) {
        not catch_up.is_released(halfway, policy, day, name)
          and (day < stop or catch_up.is_released(start, policy, day, name))
      } else {
        catch_up.is_released(halfway, policy, day, name)
            == catch_up.is_released(start, policy, day, name)
          and (stop < day or not catch_up.is_released(start, policy, day, name))
      }
    }
  } by {
    if start.registrations.row(name) is some(was) {
      registration.release_after_a_jump(was, stop, day, policy)
    }
  }
}

// A jump's events are those up to the stop, and then those after it, if they're in order of day.
proof fn joined_at<T: Exact>(
  stop: Int,
  all: [T],
  early: [T],
  late: [T],
  day: fn(T) -> Int,
  before: fn(T, T) -> Bool,
) {
  require every a in early {
    every b in late {
      if day(a) < day(b) { before(a, b) }
    }
  }

  require all.strictly_sorted(before), early.strictly_sorted(before), late.strictly_sorted(before)
  require every event in early { day(event) <= stop and all.has(event) }
  require every event in late { day(event) > stop and all.has(event) }
  require every event in all { early.has(event) or late.has(event) }

  claim identical(all, early + late)

  same_members_sorted(all, early + late, before)
}

proof fn posting_in_two_parts(
  start: notices.Queues,
  policy: Policy,
  early: [Approval],
  late: [Approval],
) {
  decreases late.size

  claim if approvals.posted(start, policy, early) is some(halfway) {
    identical(
      approvals.posted(start, policy, early + late),
      approvals.posted(halfway, policy, late),
    )
  }

  if late.size > 0 {
    posting_in_two_parts(start, policy, early, late[..late.size - 1])
  }
}
