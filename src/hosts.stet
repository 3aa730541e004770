// Hosts are name servers. Any registrar may see one or use it for a name, but only its sponsor may
// change it.
import ./names { DomainName, HostName, Registrar }
import ./policy { Policy }
import ./reply { Fields, Refusal }
import ./state { Addresses, Host, State }

pub fn create(
  edit state: State,
  policy: Policy,
  registrar: Registrar,
  name: HostName,
  addresses: Addresses,
) {
  if state.hosts.has(name) { fail Refusal.exists }
  check_may_create_or_update(state, policy, registrar, name, had: [], wanted: addresses)
  if state.hosts.count_by(it => it.creator, registrar) >= policy.quota { fail Refusal.over_quota }
  state.hosts.insert(name, Host { creator: registrar, addresses })
}

pub fn update(
  edit state: State,
  policy: Policy,
  registrar: Registrar,
  name: HostName,
  addresses: Addresses,
) {
  host = find_own(state, registrar, name)
  check_may_create_or_update(state, policy, registrar, name, had: host.addresses, wanted: addresses)
  state.hosts.put(name, Host { ..host, addresses })
}

pub fn delete(edit state: State, registrar: Registrar, name: HostName) {
  claim if succeeds and (old state).is_valid() { state.is_valid() }

  // A host is refused as in use only if some name has it.
  claim if fails :in_use {
    any user: DomainName {
      (old state).links.row(user) is some(links) and links.servers.has(name)
    }
  }

  _ = find_own(state, registrar, name)
  if state.names_using_host(name) > 0 { fail Refusal.in_use }
  state.hosts.remove(name)
}

pub fn describe(state: State, name: HostName) -> Fields {
  host = state.hosts.get(name) else fail Refusal.no_host
  [
    "host {name}",
    "sponsor {sponsor_of(state, name, host)}",
    reply.list_field("addresses", host.addresses.map(address => "{address}")),
    "linked {state.names_using_host(name)}",
  ]
}

// A host under a registered name goes wherever that name does.
fn sponsor_of(state: State, name: HostName, host: Host) -> Registrar {
  state.registrations.get(name.parent())?.sponsor else host.creator
}

fn find_own(state: State, registrar: Registrar, name: HostName) -> Host {
  host = state.hosts.get(name) else fail Refusal.no_host
  if sponsor_of(state, name, host) != registrar { fail Refusal.not_yours }
  host
}

// Refuses a registrar that may not change what's under the host's name, and addresses that the host
// can't be given in place of those that it had.
fn check_may_create_or_update(
  state: State,
  policy: Policy,
  registrar: Registrar,
  name: HostName,
  had: Addresses,
  wanted: Addresses,
) {
  if state.registrations.get(name.parent()) is some(parent) {
    // The host is part of that name, even if the policy has dropped its zone. So this takes the
    // right to UPDATE the name, which a stranger lacks, and which a lock or a stage can suspend.
    if parent.refusal(:update, registrar, state.today, policy) is some(refusal) { fail refusal }
    if wanted.is_empty() { fail Refusal.needs_address }
  } else if policy.serves(name.parent()) or not had.is_empty() {
    // The host has to wait for its name to be registered. One that has addresses has outlived that
    // name, and keeps them whatever the zones are now.
    fail Refusal.no_parent
  } else if not wanted.is_empty() {
    // The host is in another registry's zone, which is where its addresses are published.
    fail Refusal.foreign_address
  }
}
