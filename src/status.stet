// What replies say about a name.
import ./calendar { Day }
import ./names { DomainName, Registrar }
import ./policy { Policy }
import ./registration { Registration }
import ./reply { Fields }
import ./session { Session }
import ./stages { Action }
import ./state { Links, Servers, State }

const page_size = 100

// The name's status, what this registrar can do next, and when that will change if nobody acts.
pub fn summary(state: State, policy: Policy, session: Session, name: DomainName) -> Fields {
  registration = state.registrations.get(name) else {
    next = if policy.serves(name) { "CREATE" } else { "none" }
    return ["name {name}", "status {unregistered_status(name, policy)}", "next {next}"]
  }

  describe(name, registration.redacted(), session, state.today, policy)
}

fn unregistered_status(name: DomainName, policy: Policy) -> Literal {
  if policy.serves(name) { "available" } else { "unserved" }
}

// This isn't given the State or the transfer code, so it has no secret to give away.
fn describe(
  name: DomainName,
  registration: Registration,
  session: Session,
  today: Day,
  policy: Policy,
) -> Fields {
  verbs = Action.all
    .filter(action => offers(registration, session, action, today, policy))
    .map(action => action.verb())
  var fields: Fields = [
    "name {name}",
    "status {registration.stage.name}",
    "until {calendar.format(registration.ends)}",
    "then {registration.following(policy)?.stage.name else unregistered_status(name, policy)}",
    reply.list_field("next", verbs),
    "changes {calendar.format(registration.next_change(session.registrar, today, policy))}",
    "sponsor {registration.sponsor}",
    "expires {calendar.format(registration.expires)}",
    "locked {if registration.is_locked { "yes" } else { "no" }}",
  ]

  if registration.gaining is some(gaining) { fields.push("gaining {gaining}") }
  fields
}

// Whether `next` lists the action.
pub fn offers(
  registration: Registration,
  session: Session,
  action: Action,
  today: Day,
  policy: Policy,
) -> Bool {
  session.may_try(action, registration.is_locked, policy.features)
    and registration.refusal(action, session.registrar, today, policy) is none
}

// What INFO adds to the summary. Only the sponsor sees the contacts.
pub fn details(state: State, registrar: Registrar, name: DomainName) -> Fields {
  registration = state.registrations.get(name) else return []
  links = state.links_of(name)
  fields = public_details(registration.created, links.servers)
  if registrar == registration.sponsor { fields + contact_details(links) } else { fields }
}

fn public_details(created: Day, servers: Servers) -> Fields {
  ["created {calendar.format(created)}", reply.list_field("ns", servers.map(host => Text(host)))]
}

fn contact_details(links: Links) -> Fields { links.contacts().map(((role, id)) => "{role} {id}") }

// One page of the names that the registrar sponsors or has asked for, in alphabetical order.
pub fn list(state: State, registrar: Registrar, after: DomainName?) -> Fields {
  rows = state.registrations
    .all_with_key(it => it.registrar, registrar)
    .after(after)
    .limit(page_size + 1)
    .to_list()
  var fields = rows.first_items(page_size).map(((name, registration)) => {
    "name {name} {registration.stage.name} {calendar.format(registration.ends)}"
  })

  fields.push("more {if rows.size > page_size { "yes" } else { "no" }}")
  fields
}
