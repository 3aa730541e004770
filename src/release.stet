// Makes names available, and clears away the hosts that they leave behind.
import ./calendar { Day }
import ./names { DomainName, HostName }
import ./state { State }

// The names that stop being registered, each with the day on which it does.
pub type Departures = Map<DomainName, Day>

pub fn carry_out(edit state: State, departures: Departures) {
  // This looks before it edits, since an index that a change has edited is slow to search.
  cleared = hosts_left_behind(state, departures)
  for name, _ in departures { state.remove_name(name) }
  for host in cleared { state.hosts.remove(host) }
}

fn hosts_left_behind(state: State, departures: Departures) -> List<HostName> {
  var left = List<HostName>()
  for name, day in departures {
    for host in state.hosts.all_with_key(it => it.parent, name).keys() {
      if is_unused_by(state, departures, host, day) { left.push(host) }
    }
  }

  left
}

// A name that goes on a later day still counts, as it would if the clock moved day by day.
fn is_unused_by(state: State, departures: Departures, host: HostName, day: Day) -> Bool {
  state.users_of_host(host).all(user => departures.get(user) is some(gone) and gone <= day)
}
