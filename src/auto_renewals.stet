// Bills the years that `auto_renew` adds during a jump of the clock.
import ./calendar { Day }
import ./ledger { Renewal }
import ./names { DomainName, Registrar }
import ./policy { Policy }
import ./registration { Registration }
import ./state { State }

// Returns the years that will have been added at a price by this day, in order.
pub fn through(state: State, policy: Policy, last: Day) -> List<Renewal> {
  claim result.strictly_sorted((a, b) => a < b)
  claim every renewal: Renewal {
    result.has(renewal) == is_renewal(renewal, state, policy, last)
  }

  proof only_due_names_renew(state, policy, last)
  if not policy.auto_renew or policy.renew_price == 0 { return [] }
  var renewals = List<Renewal>()
  var due = state.names_due(last)
  due.sort_with((a, b) => a.0 < b.0)

  // No name comes twice, but the store's claims don't promise that.
  due.dedup()
  prove due.strictly_sorted((a, b) => a.0 < b.0)
  for done, (name, was) in due {
    invariant renewals.strictly_sorted((a, b) => by_name(a, b))
    invariant every renewal: Renewal {
      renewals.has(renewal)
        == (is_renewal(renewal, state, policy, last)
          and any i in 0..done { due[i].0 == renewal.name.value })
    }

    renewals.append(of_name(name, was, policy, last))
  }

  in_order_of_day(renewals)
}

// **Renewals.** On that day the clock adds a year to the name, which has that sponsor then.
pub spec fn is_renewal(renewal: Renewal, state: State, policy: Policy, last: Day) -> Bool {
  policy.renew_price > 0
    and state.registrations.row(renewal.name.value) is some(was)
    and is_renewal_of(renewal, was, policy, last)
}

spec fn is_renewal_of(renewal: Renewal, was: Registration, policy: Policy, last: Day) -> Bool {
  renewal.day <= last
    and registration.renews_on(was, renewal.day, policy)
    and registration.jump(was, renewal.day, policy)?.sponsor == renewal.sponsor.value
}

proof fn only_due_names_renew(state: State, policy: Policy, last: Day) {
  claim every renewal: Renewal {
    if is_renewal(renewal, state, policy, last) {
      policy.auto_renew
        and state.registrations.row(renewal.name.value) is some(was)
        and was.ends <= last
    }
  } by {
    if state.registrations.row(renewal.name.value) is some(was) {
      registration.who_pays_for_a_renewal(was, renewal.day, policy)
    }
  }
}

fn of_name(key: DomainName, was: Registration, policy: Policy, last: Day) -> List<Renewal> {
  claim result.strictly_sorted((a, b) => by_name(a, b))
  claim every renewal: Renewal {
    result.has(renewal) == (renewal.name.value == key and is_renewal_of(renewal, was, policy, last))
  }

  // A pending transfer goes ahead before the name can renew itself.
  (name, sponsor) = (Frozen.of(key), Frozen.of(was.gaining else was.sponsor))
  prove every day: Day {
    if registration.renews_on(was, day, policy) {
      registration.jump(was, day, policy)?.sponsor == sponsor.value
    }
  } by {
    registration.who_pays_for_a_renewal(was, day, policy)
  }

  was.auto_renewals(last, policy).map(day => Renewal { day, name, sponsor })
}

spec fn by_name(a: Renewal, b: Renewal) -> Bool {
  a.name.value < b.name.value or (a.name.value == b.name.value and a.day < b.day)
}

// This keeps each day's in order of name, and is much faster than comparing the names again.
fn in_order_of_day(take renewals: List<Renewal>) -> List<Renewal> {
  proved require renewals.strictly_sorted((a, b) => by_name(a, b))

  claim result.strictly_sorted((a, b) => a < b)
  claim every renewal: Renewal { result.has(renewal) == (old renewals).has(renewal) }

  renewals.sort_by_int(renewal => renewal.day)
  renewals
}

pub fn charge_all(edit state: State, policy: Policy, renewals: [Renewal]) {
  // Each registrar is charged for its own, in order, and for nothing else.
  claim every registrar: Registrar {
    ledger.has_recorded_renewals(old state, state, policy, registrar, paid_by(renewals, registrar))
  }

  by_sponsor = renewals.group_by(renewal => renewal.sponsor.value)
  for sponsor, own in by_sponsor {
    invariant every registrar: Registrar {
      if _rest.has(registrar) {
        ledger.has_same_money(old state, state, registrar)
      } else {
        ledger.has_recorded_renewals(
          old state,
          state,
          policy,
          registrar,
          paid_by(renewals, registrar),
        )
      }
    }

    ledger.record_renewals(edit state, policy, sponsor, own)
  }
}

pub spec fn paid_by(renewals: [Renewal], registrar: Registrar) -> [Renewal] {
  renewals.filter(renewal => renewal.sponsor.value == registrar)
}
