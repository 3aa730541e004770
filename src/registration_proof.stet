// Lemmas about what the clock does to one name.
part of registration

// ## Jumps

// What moving the clock one day at a time does to a name.
spec fn day_by_day(start: Registration, today: Int, last: Int, policy: Policy) -> Registration? {
  decreases last - today

  if last <= today { return start }
  tomorrow = if start.ends == today + 1 { try start.following(policy) } else { start }
  day_by_day(tomorrow, today + 1, last, policy)
}

// **Jumps.** One jump does to a name what moving the clock day by day would.
pub proof fn a_jump_is_day_by_day(start: Registration, today: Int, last: Int, policy: Policy) {
  require today < start.ends, today <= last
  decreases last - today

  claim jump(start, last, policy) == day_by_day(start, today, last, policy)

  if today < last {
    if start.ends > today + 1 {
      a_jump_is_day_by_day(start, today + 1, last, policy)
    } else if start.following(policy) is some(next) {
      a_jump_is_day_by_day(next, today + 1, last, policy)
    }
  }
}

// Stopping on the way makes no difference.
pub proof fn two_jumps_are_one(start: Registration, stop: Int, last: Int, policy: Policy) {
  require stop <= last
  decreases stop + 1 - start.ends

  claim jump(start, last, policy) == match jump(start, stop, policy) {
    some(halfway) => jump(halfway, last, policy)
    none => none
  }

  if start.ends <= stop and start.following(policy) is some(next) {
    two_jumps_are_one(next, stop, last, policy)
  }
}

// Nor does it change the day on which a name is released.
pub proof fn release_after_a_jump(start: Registration, stop: Int, day: Int, policy: Policy) {
  decreases stop + 1 - start.ends

  claim match jump(start, stop, policy) {
    some(halfway) => (jump(start, day, policy) is none) == (jump(halfway, day, policy) is none)
      and (stop < day or jump(start, day, policy) is not none)
    none => day < stop or jump(start, day, policy) is none
  }

  if start.ends <= stop and start.following(policy) is some(next) {
    release_after_a_jump(next, stop, day, policy)
  }
}

// A name that's in transfer after a jump was in that same transfer before it.
pub proof fn a_jump_starts_no_transfer(start: Registration, last: Int, policy: Policy) {
  decreases last + 1 - start.ends

  claim if jump(start, last, policy) is some(later) and later.gaining is not none {
    later == start and last < start.ends
  }

  if start.ends <= last and start.following(policy) is some(next) {
    a_jump_starts_no_transfer(next, last, policy)
  }
}

// ## Renewing and lapsing

// Only `auto_renew` has the clock renew a name. By then, any pending transfer has gone ahead.
pub proof fn who_pays_for_a_renewal(start: Registration, day: Int, policy: Policy) {
  decreases day + 1 - start.ends

  claim if renews_on(start, day, policy) {
    policy.auto_renew and jump(start, day, policy)?.sponsor == (start.gaining else start.sponsor)
  }

  if start.ends < day and start.following(policy) is some(next) {
    who_pays_for_a_renewal(next, day, policy)
  }
}

// A jump leaves a name just the renewals that come after it.
pub proof fn renewals_after_a_jump(start: Registration, stop: Int, day: Int, policy: Policy) {
  decreases stop + 1 - start.ends

  claim (jump(start, stop, policy) is some(halfway) and renews_on(halfway, day, policy))
    == (stop < day and renews_on(start, day, policy))

  if start.ends <= stop and start.following(policy) is some(next) {
    renewals_after_a_jump(next, stop, day, policy)
  }
}

// Under any policy, a name that's about to lapse can be renewed on its last day. The stage has to
// be one that this policy gave it, since an earlier policy's runs to the end that it was promised.
pub proof fn no_name_lapses_without_a_day_to_renew(start: Registration, day: Day, policy: Policy) {
  claim if start.staged_by_expiry(day, policy) returns name
      and name.following(policy)?.stage == :recovery {
    name.refusal(:renew, name.sponsor, name.ends - 1, policy) is none
  }
}
