// Contacts are the people behind a name. Only the registrar that created one can see or change it.
import ./names { ContactId, DomainName, Registrar }
import ./policy { Policy }
import ./reply { Fields, Refusal }
import ./state { Contact, State }

pub fn create(edit state: State, policy: Policy, id: ContactId, contact: Contact) {
  if state.contacts.has(id) { fail Refusal.exists }
  if state.contacts.count_by(it => it.sponsor, contact.sponsor) >= policy.quota {
    fail Refusal.over_quota
  }

  state.contacts.insert(id, contact)
}

pub fn update(edit state: State, id: ContactId, contact: Contact) {
  _ = find(state, contact.sponsor, id)
  state.contacts.put(id, contact)
}

pub fn delete(edit state: State, registrar: Registrar, id: ContactId) {
  claim if succeeds and (old state).is_valid() { state.is_valid() }

  // Its creator can delete a contact exactly when no name has it.
  claim succeeds
    == ((old state).contacts.row(id)?.sponsor == registrar and every name: DomainName {
      if (old state).links.row(name) is some(links) { not links.has_contact(id) }
    })

  _ = find(state, registrar, id)
  if state.names_using_contact(id) > 0 { fail Refusal.in_use }
  state.contacts.remove(id)
}

pub fn describe(state: State, registrar: Registrar, id: ContactId) -> Fields {
  fields_of(id, find(state, registrar, id), state.names_using_contact(id))
}

// This isn't given the State. The proof in privacy.stet only finishes if it's public.
pub fn fields_of(id: ContactId, contact: Contact, linked: Int) -> Fields {
  ["contact {id}", "email {contact.email}", "person {contact.person}", "linked {linked}"]
}

// Returns one of the registrar's own contacts.
pub fn find(state: State, registrar: Registrar, id: ContactId) -> Contact {
  contact = state.contacts.get(id) else fail Refusal.no_contact
  if contact.sponsor != registrar { fail Refusal.not_yours }
  contact
}
