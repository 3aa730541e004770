// What replies say about a name.
import ./calendar
import ./names { DomainName, Registrar }
import ./policy { Policy }
import ./reply { Fields, Refusal }
import ./state { State }

// The name's status, and when and how that will change if nobody acts.
pub fn summary(state: State, policy: Policy, name: DomainName) -> Fields {
  var fields: Fields = ["name {name}"]
  registration = state.registrations.get(name) else {
    if not policy.serves(name) { fail Refusal.other_zone }
    return fields + ["status available"]
  }

  fields.push("status {registration.stage.name}")
  fields.push("until {calendar.format(registration.ends)}")
  fields.push("then {registration.following(policy)?.stage.name else "available"}")
  fields.push("sponsor {registration.sponsor}")
  fields.push("expires {calendar.format(registration.expires)}")
  fields
}

// What INFO adds to the summary. Only the sponsor sees the contacts.
pub fn details(state: State, registrar: Registrar, name: DomainName) -> Fields {
  registration = state.registrations.get(name) else return []
  links = state.links_of(name)
  var fields: Fields = ["created {calendar.format(registration.created)}"]
  if registrar == registration.sponsor { fields.push("registrant {links.registrant}") }
  fields
}
