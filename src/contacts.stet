// Contacts are the people behind a name. Each belongs to the registrar that created it.
import ./names { ContactId }
import ./reply { Refusal }
import ./state { Contact, State }

pub fn create(edit state: State, id: ContactId, contact: Contact) {
  if state.contacts.has(id) { fail Refusal.exists }
  state.contacts.insert(id, contact)
}
