// Bills the years that `auto_renew` adds during a jump of the clock.
import ./calendar { Day }
import ./ledger { Renewal }
import ./names { DomainName, Registrar }
import ./policy { Policy }
import ./registration
import ./state { State }

// Returns the years that will have been added at a price by this day, in order.
pub fn through(state: State, policy: Policy, last: Day) -> List<Renewal> {
  claim result.strictly_sorted((a, b) => a < b)
  claim every renewal: Renewal {
    result.has(renewal) == is_renewal(renewal, state, policy, last)
  }

  proof only_due_names_renew(state, policy, last)
  if not policy.auto_renew or policy.renew_price == 0 { return [] }
  var renewals = List<Renewal>()
  due = due_names(state, last)
  for done, name in due {
    invariant renewals.strictly_sorted((a, b) => by_name(a, b))
    invariant every renewal: Renewal {
      renewals.has(renewal)
        == (is_renewal(renewal, state, policy, last) and due[..done].has(renewal.name.value))
    }

    renewals.append(of_name(state, policy, name, last))
  }

  in_order_of_day(renewals)
}

// **Renewals.** On that day the clock adds a year to the name, which has that sponsor then.
pub spec fn is_renewal(renewal: Renewal, state: State, policy: Policy, last: Day) -> Bool {
  policy.renew_price > 0
    and renewal.day <= last
    and state.registrations.row(renewal.name.value) is some(was)
    and registration.renews_on(was, renewal.day, policy)
    and registration.jump(was, renewal.day, policy)?.sponsor == renewal.sponsor.value
}

proof fn only_due_names_renew(state: State, policy: Policy, last: Day) {
  claim every renewal: Renewal {
    if is_renewal(renewal, state, policy, last) {
      policy.auto_renew
        and state.registrations.row(renewal.name.value) is some(was)
        and was.ends <= last
    }
  } by {
    if state.registrations.row(renewal.name.value) is some(was) {
      registration.who_pays_for_a_renewal(was, renewal.day, policy)
    }
  }
}

// Returns the names whose stage will have ended by this day, in order.
fn due_names(state: State, last: Day) -> List<DomainName> {
  claim result.strictly_sorted((a, b) => a < b)
  claim every name: DomainName {
    if state.registrations.row(name) is some(was) and was.ends <= last { result.has(name) }
  }

  var due = state.registrations.all_by(it => it.ends).through(last).keys()
  due.sort()
  due.dedup()
  due
}

fn of_name(state: State, policy: Policy, key: DomainName, last: Day) -> List<Renewal> {
  proved require policy.renew_price > 0

  claim result.strictly_sorted((a, b) => by_name(a, b))
  claim every renewal: Renewal {
    result.has(renewal) == (is_renewal(renewal, state, policy, last) and renewal.name.value == key)
  }

  was = state.registrations.get(key) else panic("the index only has registered names")

  // A pending transfer goes ahead before the name can renew itself.
  (name, sponsor) = (Frozen.of(key), Frozen.of(was.gaining else was.sponsor))
  prove every day: Day {
    if registration.renews_on(was, day, policy) {
      registration.jump(was, day, policy)?.sponsor == sponsor.value
    }
  } by {
    registration.who_pays_for_a_renewal(was, day, policy)
  }

  was.auto_renewals(last, policy).map(day => Renewal { day, name, sponsor })
}

spec fn by_name(a: Renewal, b: Renewal) -> Bool {
  a.name.value < b.name.value or (a.name.value == b.name.value and a.day < b.day)
}

// This keeps each day's in order of name, and is much faster than comparing the names again.
fn in_order_of_day(take renewals: List<Renewal>) -> List<Renewal> {
  proved require renewals.strictly_sorted((a, b) => by_name(a, b))

  claim result.strictly_sorted((a, b) => a < b)
  claim every renewal: Renewal { result.has(renewal) == (old renewals).has(renewal) }

  renewals.sort_by_int(renewal => renewal.day)
  renewals
}

pub fn charge_all(edit state: State, policy: Policy, renewals: [Renewal]) {
  // Each registrar is charged for its own, in order, and for nothing else.
  claim every registrar: Registrar {
    ledger.has_recorded_renewals(old state, state, policy, registrar, paid_by(renewals, registrar))
  }

  by_sponsor = renewals.group_by(renewal => renewal.sponsor.value)
  prove every registrar: Registrar {
    match by_sponsor.get(registrar) {
      some(own) => identical(own, paid_by(renewals, registrar)) and own.size > 0
      none => paid_by(renewals, registrar).size == 0
    }
  }

  for sponsor, own in by_sponsor {
    invariant every registrar: Registrar {
      if _rest.has(registrar) {
        ledger.has_same_money(old state, state, registrar)
      } else {
        ledger.has_recorded_renewals(
          old state,
          state,
          policy,
          registrar,
          paid_by(renewals, registrar),
        )
      }
    }

    ledger.record_renewals(edit state, policy, sponsor, own)
  }
}

pub spec fn paid_by(renewals: [Renewal], registrar: Registrar) -> [Renewal] {
  renewals.filter(renewal => renewal.sponsor.value == registrar)
}
