// What one registrar's command may change. desk.run claims all of these, and only proofs use them.
// They call none of the commands' own checks, or a slip there would change the rule too.
import ./names { ContactId, DomainName, HostName, Registrar }
import ./protocol { Command }
import ./state { State }

// Unless it's the clock's doing, another registrar's name keeps its sponsor, its lock, its contacts
// and its hosts. Only TRANSFER and CANCEL touch it at all. A new name goes to whoever created it.
pub spec fn respects_names(
  before: State,
  after: State,
  registrar: Registrar,
  command: Command,
) -> Bool {
  every name: DomainName {
    match (before.registrations.row(name), after.registrations.row(name)) {
      (none, none) => true
      (none, some(now)) => now.sponsor == registrar
      (some(was), none) => was.sponsor == registrar
      (some(was), some(now)) => was.sponsor == registrar
        or (identical(after.links.row(name), before.links.row(name))
          and (now == was
            or (command is :order(subject, :transfer(_) | :cancel)
              and subject == name
              and now.sponsor == was.sponsor
              and now.is_locked == was.is_locked)))
    }
  }
}

// A contact is only created, changed or deleted by the registrar that it belongs to.
pub spec fn respects_contacts(before: State, after: State, registrar: Registrar) -> Bool {
  every id: ContactId {
    (was, now) = (before.contacts.row(id), after.contacts.row(id))
    was == now
      or ((was is none or was?.sponsor == registrar) and (now is none or now?.sponsor == registrar))
  }
}

// So is a host. It belongs to the sponsor of the name that it's under, or else to its creator.
pub spec fn respects_host(
  before: State,
  after: State,
  registrar: Registrar,
  host: HostName,
  parent: DomainName,
) -> Bool {
  (was, now) = (before.hosts.row(host), after.hosts.row(host))
  creator = was?.creator else now?.creator
  identical(was, now)
    or ((before.registrations.row(parent)?.sponsor else creator) == registrar
      and (was is not none or creator == registrar))
}

// A registrar can only acknowledge its own notices.
pub spec fn respects_queues(before: State, after: State, registrar: Registrar) -> Bool {
  every key: (Registrar, Int) {
    key.0 == registrar
      or (after.notices.row(key) == before.notices.row(key)
        and after.dropped_notices.row(key.0) == before.dropped_notices.row(key.0))
  }
}
