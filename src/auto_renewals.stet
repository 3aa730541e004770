// Bills the years that `auto_renew` adds during a jump of the clock.
import ./calendar { Day }
import ./ledger { Renewal }
import ./policy { Policy }
import ./state { State }

// The names have to be as they were before the jump.
pub fn bill_through(edit state: State, policy: Policy, last: Day) {
  if not policy.auto_renew or policy.renew_price == 0 { return }
  by_sponsor = renewals_through(state, policy, last).group_by(renewal => renewal.sponsor.value)
  for sponsor, renewals in by_sponsor {
    ledger.record_renewals(edit state, policy, sponsor, renewals)
  }
}

// Returns the years that will have been added by this day, in order.
fn renewals_through(state: State, policy: Policy, last: Day) -> List<Renewal> {
  var due = state.registrations.all_by(it => it.ends).through(last).keys()
  due.sort()
  var renewals = List<Renewal>()
  for key in due {
    registration = state.registrations.get(key) else panic("the index only has registered names")

    // A pending transfer goes ahead before the name can renew itself.
    (name, sponsor) = (Frozen.of(key), Frozen.of(registration.gaining else registration.sponsor))
    for day in registration.auto_renewals(last, policy) {
      renewals.push(Renewal { day, name, sponsor })
    }
  }

  // This keeps each day's in order of name, and is much faster than comparing the names again.
  renewals.sort_by_int(renewal => renewal.day)
  renewals
}
