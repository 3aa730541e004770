// Makes names available, and clears away the hosts that they leave behind.
import ./calendar { Day }
import ./names { DomainName, HostName }
import ./state { State }

// The names that stop being registered, each with the day on which it does.
pub type Departures = Map<DomainName, Day>

pub fn carry_out(edit state: State, departures: Departures) {
  claim every name: DomainName {
    if departures.has(name) {
      state.registrations.row(name) is none and state.links.row(name) is none
    } else {
      state.registrations.row(name) == (old state).registrations.row(name)
        and identical(state.links.row(name), (old state).links.row(name))
    }
  }

  claim every host: HostName {
    if is_left_behind(old state, departures, host) {
      state.hosts.row(host) is none
    } else {
      identical(state.hosts.row(host), (old state).hosts.row(host))
    }
  }

  // A host only goes with the name that it's under, and if no name is left using it.
  claim every host: HostName {
    if (old state).hosts.row(host) is not none and state.hosts.row(host) is none {
      host.parent() returns _
        and departures.has(host.parent())
        and every user: DomainName { not state.uses_host(user, host) }
    }
  }

  claim if (old state).is_valid() { state.is_valid() }

  // This looks before it edits, since an index that a change has edited is slow to search.
  cleared = hosts_left_behind(state, departures)
  for name, _ in departures { state.remove_name(name) }
  for host in cleared { state.hosts.remove(host) }
}

fn hosts_left_behind(state: State, departures: Departures) -> List<HostName> {
  claim every host: HostName { result.has(host) == is_left_behind(state, departures, host) }

  var left = List<HostName>()
  for name, day in departures {
    invariant every host: HostName {
      left.has(host) == (is_left_behind(state, departures, host) and not _rest.has(host.parent()))
    }

    under = state.hosts.all_with_key(it => it.parent, name).keys()
    prove every host: HostName {
      under.has(host)
        == (state.hosts.row(host) is not none and host.parent() returns _ and host.parent() == name)
    }

    spec earlier = left
    for done, host in under {
      invariant every other: HostName {
        left.has(other)
          == (earlier.has(other)
            or (under[..done].has(other) and is_left_behind(state, departures, other)))
      }

      if is_unused_by(state, departures, host, day) { left.push(host) }
    }
  }

  left
}

// A name that goes on a later day still counts, as it would if the clock moved day by day.
fn is_unused_by(state: State, departures: Departures, host: HostName, day: Day) -> Bool {
  claim result == users_go_by(state, departures, host, day)

  state.users_of_host(host).all(user => departures.get(user) is some(gone) and gone <= day)
}

pub spec fn is_left_behind(state: State, departures: Departures, host: HostName) -> Bool {
  opaque
  state.hosts.row(host) is not none
    and host.parent() returns _
    and departures.get(host.parent()) is some(day)
    and users_go_by(state, departures, host, day)
}

spec fn users_go_by(state: State, departures: Departures, host: HostName, day: Day) -> Bool {
  every user: DomainName {
    if state.uses_host(user, host) { departures.get(user) is some(gone) and gone <= day }
  }
}

// No host has changed, except those that went with their names.
pub spec fn clears_only_what_is_left(before: State, after: State) -> Bool {
  every host: HostName {
    identical(after.hosts.row(host), before.hosts.row(host))
      or went_with_its_name(before, after, host)
  }
}

// The host has gone as the name that it's under did, and no name is left using it.
pub spec fn went_with_its_name(before: State, after: State, host: HostName) -> Bool {
  after.hosts.row(host) is none
    and host.parent() returns _
    and before.registrations.row(host.parent()) is not none
    and after.registrations.row(host.parent()) is none
    and every user: DomainName { not after.uses_host(user, host) }
}
