// Proves that replies don't give away secrets. Most of these answer a request, change a secret, and
// answer it again. Nothing calls them. privacy.tests tries the requests that they leave out.
import ./desk
import ./names { ContactId, DomainName, Registrar }
import ./policy { Policy }
import ./protocol { Command, Query }
import ./registration { Registration }
import ./reply
import ./session { Session }
import ./state { Balance, Contact, Email, Entry, Links, Person, State }

// The e-mail address and the person of another registrar's contact make no difference to any query.
pub fn contact_is_hidden_from_queries(
  edit state: State,
  policy: Policy,
  session: Session,
  query: Query,
  id: ContactId,
  email: Email,
  person: Person,
) -> Bool fails nothing {
  claim result

  contact = state.contacts.get(id) else return true
  if contact.sponsor == session.registrar { return true }
  before = desk.answer(state, policy, session, query)
  state.contacts.put(id, Contact { ..contact, email, person })
  before == desk.answer(state, policy, session, query)
}

// Nor do they to the reply to a CONTACT command.
pub fn contact_is_hidden_from_commands(
  edit state: State,
  policy: Policy,
  accounts: [Registrar],
  session: Session,
  command: Command,
  id: ContactId,
  email: Email,
  person: Person,
) -> Bool fails nothing {
  claim result

  if command is not :create_contact(_, _, _) | :update_contact(_, _, _) | :delete_contact(_) {
    return true
  }

  contact = state.contacts.get(id) else return true
  if contact.sponsor == session.registrar { return true }
  var first = copy state

  // allow(lost-edit): only the reply matters
  before = desk.run(edit first, policy, accounts, session, command)
  state.contacts.put(id, Contact { ..contact, email, person })
  prove state.contacts.count_by(it => it.sponsor, session.registrar)
    == (old state).contacts.count_by(it => it.sponsor, session.registrar)

  after = desk.run(edit state, policy, accounts, session, command)
  prove if command is :delete_contact(_) { before == after }
  before == after
}

// Which contacts another registrar's name has makes no difference to any query, even for a
// registrar that has asked for the name. But a contact's creator is told how many names use it.
pub fn roles_are_hidden(
  edit state: State,
  policy: Policy,
  session: Session,
  query: Query,
  name: DomainName,
  other: Links,
) -> Bool fails nothing {
  claim result

  links = state.links.get(name) else return true
  if state.registrations.get(name)?.sponsor == session.registrar { return true }
  if query is :contact(id) and state.contacts.get(id)?.sponsor == session.registrar { return true }
  before = desk.answer(state, policy, session, query)
  state.links.put(name, Links { ..other, servers: links.servers })
  before == desk.answer(state, policy, session, query)
}

// Which transfer code a name has makes no difference to a query, even for its sponsor. This leaves
// out LIST, since a proof can't compare two walks over a table that has changed.
pub fn code_is_hidden(
  edit state: State,
  policy: Policy,
  session: Session,
  query: Query,
  name: DomainName,
  other: Registration,
) -> ProofOnly<Bool> fails nothing {
  claim result

  if query is :names(_) { return proof_only(true) }
  registration = state.registrations.get(name) else return proof_only(true)
  before = desk.answer(state, policy, session, query)
  state.registrations.put(name, other)
  after = desk.answer(state, policy, session, query)
  proof_only(before == after or not registration.differs_only_in_code(other))
}

// Another registrar's balance makes no difference to any query, even for the operator.
pub fn balance_is_hidden(
  edit state: State,
  policy: Policy,
  session: Session,
  query: Query,
  other: Registrar,
  balance: Balance,
) -> Bool fails nothing {
  claim result

  if other == session.registrar { return true }
  before = desk.answer(state, policy, session, query)
  state.balances.put(other, balance)
  before == desk.answer(state, policy, session, query)
}

// No entry makes a difference to any query but STATEMENT, for which `ledger.entries_after` has a
// claim of its own.
pub fn entries_are_hidden(
  edit state: State,
  policy: Policy,
  session: Session,
  query: Query,
  key: (Registrar, Int),
  entry: Entry,
) -> Bool fails nothing {
  claim result

  if query is :statement(_) { return true }
  before = desk.answer(state, policy, session, query)
  state.entries.put(key, entry)
  before == desk.answer(state, policy, session, query)
}

// A session that didn't agree to notices is shown none. As a claim on `desk.look_up`, this would
// get in the way of the proofs above.
pub fn poll_needs_its_feature(state: State, policy: Policy, session: Session) -> Bool
    fails nothing {
  claim result

  session.features.has(:notices)
    or desk.answer(state, policy, session, :poll) == reply.refused(:not_negotiated)
}
