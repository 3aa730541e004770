// Carries out a signed-in registrar's requests, and words the replies. Nothing here waits.
import ./accounting
import ./clock
import ./contacts
import ./domains
import ./hosts
import ./ledger
import ./names { HostName, Registrar }
import ./notices
import ./policy { Policy }
import ./promises
import ./protocol { Command, Query }
import ./release
import ./reply { Fields, Refusal }
import ./rights
import ./session { Session }
import ./state { Contact, State }
import ./status

// Returns the reply to a query.
pub fn answer(state: State, policy: Policy, session: Session, query: Query) -> Text {
  reply.accepted(look_up(state, policy, session, query)) catch refusal { reply.refused(refusal) }
}

// Returns the reply to a command. It works on a draft, so one that's refused changes nothing.
// `accounts` are those that can sign in.
pub fn run(
  edit state: State,
  policy: Policy,
  accounts: [Registrar],
  session: Session,
  command: Command,
) -> Text {
  // A refused command changes nothing.
  claim result.starts_with("1000 ") or identical(state, old state)

  // **Rights.** Only the operator moves the clock, and no other command takes or changes what
  // belongs to another registrar.
  claim if state.today != (old state).today { Text(session.registrar) == "operator" }
  claim if command is :advance(_) {
    Text(session.registrar) == "operator" or identical(state, old state)
  }

  claim if command is not :advance(_) {
    rights.respects_names(old state, state, session.registrar, command)
  }

  claim rights.respects_contacts(old state, state, session.registrar)
  claim every host: HostName {
    if command is not :advance(_) and host.parent() returns parent {
      rights.respects_host(old state, state, session.registrar, host, parent)
    }
  }

  claim if command is :advance(_) { release.clears_only_what_is_left(old state, state) }

  claim if command is :acknowledge(_) {
    rights.respects_queues(old state, state, session.registrar)
  }

  var draft = copy state
  fields = apply(edit draft, policy, accounts, session, command) catch refusal {
    return reply.refused(refusal, subject_status(state, policy, session, command))
  }

  last_entry = state.balance_of(session.registrar).last_entry
  state = draft
  reply.accepted(
    subject_status(state, policy, session, command)
      + fields
      + receipt(state, session, command, last_entry)
  )
}

// Every reply to a command on a name gives its status, even if the command was refused.
fn subject_status(state: State, policy: Policy, session: Session, command: Command) -> Fields {
  status.summary(state, policy, session, command.subject() else return [])
}

// With the feature `fees`, the reply to a command on a name ends with the entry that it made in the
// registrar's own statement. No command makes more than one there.
fn receipt(state: State, session: Session, command: Command, last_entry: Int) -> Fields {
  if command.subject() is none or not session.features.has(:fees) { return [] }
  ledger.describe_newest(state, session.registrar, last_entry)
}

fn look_up(state: State, policy: Policy, session: Session, query: Query) -> Fields {
  match query {
    :clock => clock.describe(state)
    :name(name) =>
      status.summary(state, policy, session, name) + status.details(state, session.registrar, name)
    :names(after) => status.list(state, session.registrar, after)
    :contact(id) => contacts.describe(state, session.registrar, id)
    :host(name) => hosts.describe(state, name)
    :poll => {
      if not session.features.has(:notices) { fail Refusal.not_negotiated }
      notices.describe_oldest(state, session.registrar)
    }
    :prices => policy.describe_prices()
    :statement(after) => ledger.statement(state, session.registrar, after)
  }
}

fn apply(
  edit state: State,
  policy: Policy,
  accounts: [Registrar],
  session: Session,
  command: Command,
) -> Fields {
  claim if succeeds and (old state).is_valid() { state.is_valid() }
  claim if succeeds and (old state).is_up_to_date() { state.is_up_to_date() }

  // **What's next.** A command on a registered name is refused if `next` doesn't list it. If `next`
  // does, it's only refused for its arguments, the quota or its price.
  spec is_listed = promises.is_listed(old state, policy, session, command)
  claim if is_listed == false { fails }
  claim if is_listed == true and command is :order(_, _) {
    succeeds or fails :wrong_expiry | :term_too_long | :wrong_code | :over_quota | :no_credit
  }

  claim if is_listed == true and command is :update(_, _) {
    succeeds or fails :no_contact | :not_yours | :no_host
  }

  // A name is only asked for with its code. Every wrong guess gets the same refusal, however close.
  claim if promises.is_wrong_guess(old state, command) {
    if is_listed == true { fails :wrong_code } else { fails }
  }

  // **Terms** and **Locks.** No policy stops a sponsor from keeping its name, or lifting its lock.
  claim if promises.is_due_renewal(old state, policy, session, command) {
    succeeds and promises.has_added_a_year(state, command)
  }

  claim if promises.is_rightful_unlock(old state, policy, session, command) {
    succeeds and promises.has_unlocked(state, command)
  }

  // **Credit.** A command is only refused for money if it costs more than its sender has, and then
  // it's never accepted.
  spec can_pay = accounting.can_pay(old state, policy, session.registrar, command)
  claim if can_pay { never fails :no_credit } else { fails }
  claim if command is :credit(account, _) {
    succeeds == accounting.may_credit(session.registrar, account, accounts)
  }

  // **Features** and **Clearing.**
  claim if succeeds { promises.has_feature_for(policy, session, command) }
  claim if succeeds { promises.loses_no_other_host(old state, state, command) }

  // **Terms, Balances** and **Refunds.** A jump has claims of its own.
  claim if succeeds and command is not :advance(_) {
    promises.keeps_to_max_years(old state, state, policy, command)
      and accounting.moves_balances(old state, state, policy, session.registrar, command)
      and accounting.keeps_deposits(old state, state, policy, session.registrar, command)
  }

  // The reply to a command on a name has no fields but those that INFO starts with, and a receipt.
  claim if succeeds and command.subject() is not none { result.is_empty() }

  registrar = session.registrar
  match command {
    :advance(jump) => {
      clock.advance(edit state, policy, registrar, jump)
      clock.describe(state)
    }
    :create(name, years, registrant, settings) => {
      domains.create(edit state, policy, registrar, name, years, registrant, settings)
      []
    }
    :update(name, settings) => {
      domains.update(edit state, policy, registrar, name, settings)
      []
    }
    :order(name, order) => {
      is_locked = state.registrations.get(name)?.is_locked == true
      if not session.may_try(order.action(), is_locked, policy.features) {
        fail Refusal.not_negotiated
      }

      domains.carry_out(edit state, policy, registrar, name, order)
      []
    }
    :create_contact(id, email, person) => {
      contacts.create(edit state, policy, id, Contact { sponsor: registrar, email, person })
      contacts.describe(state, registrar, id)
    }
    :update_contact(id, email, person) => {
      contacts.update(edit state, id, Contact { sponsor: registrar, email, person })
      contacts.describe(state, registrar, id)
    }
    :delete_contact(id) => {
      contacts.delete(edit state, registrar, id)
      []
    }
    :create_host(name, addresses) => {
      hosts.create(edit state, policy, registrar, name, addresses)
      hosts.describe(state, name)
    }
    :update_host(name, addresses) => {
      hosts.update(edit state, policy, registrar, name, addresses)
      hosts.describe(state, name)
    }
    :delete_host(name) => {
      hosts.delete(edit state, registrar, name)
      []
    }
    :acknowledge(id) => {
      if not session.features.has(:notices) { fail Refusal.not_negotiated }
      notices.acknowledge(edit state, registrar, id)
      notices.describe_oldest(state, registrar)
    }
    :credit(account, amount) =>
      ledger.credit(edit state, policy, accounts, registrar, account, amount)
  }
}
