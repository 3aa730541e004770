// Brings the names up to date once the clock has jumped, and releases those whose time is up.
import ./calendar { Day }
import ./names { DomainName, HostName }
import ./policy { Policy }
import ./registration
import ./release { Departures }
import ./state { State }

// No name's life depends on another's, so each is taken straight to the new day. A host's does
// depend on which names go first, so those that are released are given with their days.
pub fn all_names(edit state: State, policy: Policy) {
  // Every name makes the jump, and none is skipped.
  claim every name: DomainName {
    match (old state).registrations.row(name) {
      some(was) => state.registrations.row(name) == registration.jump(was, state.today, policy)
      none => state.registrations.row(name) is none
    }
  }

  // The clock never hands a name to a registrar that didn't ask for it.
  claim every name: DomainName { has_rightful_sponsor(old state, state, name) }

  claim state.is_up_to_date()
  claim if (old state).is_valid() { state.is_valid() }
  claim release.clears_only_what_is_left(old state, state)

  // A name keeps its contacts and hosts until it's released.
  claim every name: DomainName { has_rightful_links(old state, state, name) }

  claim every host: HostName {
    if is_cleared(old state, policy, state.today, host) {
      state.hosts.row(host) is none
    } else {
      identical(state.hosts.row(host), (old state).hosts.row(host))
    }
  }

  due = state.names_due(state.today)
  var departures = Departures()
  for done, (name, was) in due {
    invariant state.today == (old state).today
    invariant every other: DomainName { has_rightful_sponsor(old state, state, other) }
    invariant every other: DomainName {
      if departures.get(other) is some(released) {
        released <= state.today and every day: Day {
          if day <= state.today {
            is_released(old state, policy, day, other) == (released <= day)
          }
        }
      }
    }

    invariant every i in 0..done {
      match registration.jump(due[i].1, state.today, policy) {
        some(now) => state.registrations.row(due[i].0) == now and state.today < now.ends
        none => departures.has(due[i].0)
      }
    }

    invariant every other: DomainName {
      state.registrations.row(other) == (old state).registrations.row(other)
        or any i in 0..done { due[i].0 == other }
    }

    if was.on(state.today, policy) is some(later) {
      state.registrations.put(name, later)
    } else {
      departures[name] = was.release_day(state.today, policy) else panic("it's gone by today")
    }
  }

  prove every name: DomainName {
    departures.has(name) == is_released(old state, policy, state.today, name)
  }

  prove every host: HostName {
    release.is_left_behind(state, departures, host)
      == is_cleared(old state, policy, state.today, host)
  }

  release.carry_out(edit state, departures)
}

// **Clearing.** The name that the host is under is released by the last day, and no name that uses
// the host is still registered on the day that it is.
pub spec fn is_cleared(state: State, policy: Policy, last: Day, host: HostName) -> Bool {
  opaque
  state.hosts.row(host) is not none
    and host.parent() returns _
    and is_released(state, policy, last, host.parent())
    and every user: DomainName {
      every day: Day {
        if day <= last
            and state.uses_host(user, host)
            and is_released(state, policy, day, host.parent()) {
          is_released(state, policy, day, user)
        }
      }
    }
}

pub spec fn is_released(state: State, policy: Policy, day: Day, name: DomainName) -> Bool {
  state.registrations.row(name) is some(was) and registration.jump(was, day, policy) is none
}

spec fn has_rightful_sponsor(before: State, after: State, name: DomainName) -> Bool {
  now = after.registrations.row(name) else return true
  before.registrations.row(name) is some(was)
    and (now.sponsor == was.sponsor or was.gaining == now.sponsor)
}

pub spec fn has_rightful_links(before: State, after: State, name: DomainName) -> Bool {
  is_gone = before.registrations.row(name) is not none and after.registrations.row(name) is none
  if is_gone {
    after.links.row(name) is none
  } else {
    identical(after.links.row(name), before.links.row(name))
  }
}
