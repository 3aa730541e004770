// Hosts are name servers. Any registrar may see one or use it for a name, but only its sponsor may
// change it.
import ./names { DomainName, HostName, Registrar }
import ./policy { Policy }
import ./reply { Fields, Refusal }
import ./state { Addresses, Host, State }

pub fn create(
  edit state: State,
  policy: Policy,
  registrar: Registrar,
  name: HostName,
  addresses: Addresses,
) {
  if state.hosts.has(name) { fail Refusal.exists }
  check_addresses(state, policy, registrar, name, addresses)
  if state.hosts.count_by(it => it.creator, registrar) >= policy.quota { fail Refusal.over_quota }
  state.hosts.insert(name, Host { creator: registrar, addresses })
}

pub fn update(
  edit state: State,
  policy: Policy,
  registrar: Registrar,
  name: HostName,
  addresses: Addresses,
) {
  host = find_own(state, registrar, name)

  // Only a host that has outlived its name has addresses without one, and its zone may be gone too.
  if not host.addresses.is_empty() and not state.registrations.has(name.parent()) {
    fail Refusal.no_parent
  }

  check_addresses(state, policy, registrar, name, addresses)
  state.hosts.put(name, Host { ..host, addresses })
}

pub fn delete(edit state: State, registrar: Registrar, name: HostName) {
  claim if succeeds and (old state).is_valid() { state.is_valid() }

  // A host is refused as in use only if some name has it.
  claim if fails :in_use {
    any user: DomainName {
      (old state).links.row(user) is some(links) and links.servers.has(name)
    }
  }

  _ = find_own(state, registrar, name)
  if state.names_using_host(name) > 0 { fail Refusal.in_use }
  state.hosts.remove(name)
}

pub fn describe(state: State, name: HostName) -> Fields {
  host = state.hosts.get(name) else fail Refusal.no_host
  [
    "host {name}",
    "sponsor {sponsor_of(state, name, host)}",
    reply.list_field("addresses", host.addresses.map(address => "{address}")),
    "linked {state.names_using_host(name)}",
  ]
}

// A host under a registered name goes wherever that name does.
fn sponsor_of(state: State, name: HostName, host: Host) -> Registrar {
  state.registrations.get(name.parent())?.sponsor else host.creator
}

fn find_own(state: State, registrar: Registrar, name: HostName) -> Host {
  host = state.hosts.get(name) else fail Refusal.no_host
  if sponsor_of(state, name, host) != registrar { fail Refusal.not_yours }
  host
}

// The registry only publishes addresses in its own zones. There they're part of the parent name, so
// setting them takes the same right as updating that.
fn check_addresses(
  state: State,
  policy: Policy,
  registrar: Registrar,
  name: HostName,
  addresses: Addresses,
) {
  if state.registrations.get(name.parent()) is some(parent) {
    if parent.refusal(:update, registrar, state.today, policy) is some(refusal) { fail refusal }
    if addresses.is_empty() { fail Refusal.needs_address }
  } else {
    if policy.serves(name.parent()) { fail Refusal.no_parent }
    if not addresses.is_empty() { fail Refusal.foreign_address }
  }
}
