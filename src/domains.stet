// The commands on domain names. registration.stet decides what each stage allows.
import ./calendar { Years }
import ./contacts
import ./names { ContactId, DomainName, Registrar }
import ./policy { Policy }
import ./registration { Order, Registration }
import ./reply { Refusal }
import ./state { Links, State }

pub fn create(
  edit state: State,
  policy: Policy,
  registrar: Registrar,
  name: DomainName,
  years: Years,
  registrant: ContactId,
) {
  if state.registrations.has(name) { fail Refusal.exists }
  if not policy.serves(name) { fail Refusal.other_zone }
  if years > policy.max_years { fail Refusal.term_too_long }
  _ = contacts.find(state, registrar, registrant)
  state.registrations.insert(name, Registration(registrar, years, state.today, policy))
  state.links.insert(name, Links { registrant })
}

pub fn carry_out(
  edit state: State,
  policy: Policy,
  registrar: Registrar,
  name: DomainName,
  order: Order,
) {
  registration = state.registrations.get(name) else fail Refusal.no_name
  state.replace_registration(name, registration.after(order, registrar, state.today, policy))
}
