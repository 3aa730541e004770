// Carries out a signed-in registrar's requests, and words the replies. Nothing here waits.
import ./accounting
import ./calendar
import ./contacts
import ./domains
import ./hosts
import ./ledger
import ./notices
import ./policy { Policy }
import ./protocol { Command, Query }
import ./release
import ./reply { Fields, Refusal }
import ./rights
import ./names { DomainName, HostName, Registrar }
import ./session { Session }
import ./state { Contact, State }
import ./status
import ./clock

// Returns the reply to a query.
pub fn answer(state: State, policy: Policy, session: Session, query: Query) -> Text {
  reply.accepted(look_up(state, policy, session, query)) catch refusal { reply.refused(refusal) }
}

// Returns the reply to a command. It works on a draft, so one that's refused changes nothing.
// `accounts` are those that can sign in.
pub fn run(
  edit state: State,
  policy: Policy,
  accounts: [Registrar],
  session: Session,
  command: Command,
) -> Text {
  // A refused command changes nothing.
  claim result.starts_with("1000 ") or identical(state, old state)

  // **Rights.** Only the operator moves the clock, and no other command takes or changes what
  // belongs to another registrar.
  claim if state.today != (old state).today { Text(session.registrar) == "operator" }
  claim if command is :advance(_) {
    Text(session.registrar) == "operator" or identical(state, old state)
  }

  claim if command is not :advance(_) {
    rights.respects_names(old state, state, session.registrar, command)
  }

  claim rights.respects_contacts(old state, state, session.registrar)
  claim every host: HostName {
    if command is not :advance(_) and host.parent() returns parent {
      rights.respects_host(old state, state, session.registrar, host, parent)
    }
  }

  claim if command is :advance(_) { release.clears_only_what_is_left(old state, state) }

  claim if command is :acknowledge(_) {
    rights.respects_queues(old state, state, session.registrar)
  }

  var draft = copy state
  fields = apply(edit draft, policy, accounts, session, command) catch refusal {
    return reply.refused(refusal, subject_status(state, policy, session, command))
  }

  last_entry = state.balance_of(session.registrar).last_entry
  state = draft
  reply.accepted(
    subject_status(state, policy, session, command)
      + fields
      + receipt(state, session, command, last_entry)
  )
}

// Every reply to a command on a name gives its status, even if the command was refused.
fn subject_status(state: State, policy: Policy, session: Session, command: Command) -> Fields {
  status.summary(state, policy, session, command.subject() else return [])
}

// With the feature `fees`, the reply to a command on a name ends with the entry that it made in the
// registrar's own statement. No command makes more than one there.
fn receipt(state: State, session: Session, command: Command, last_entry: Int) -> Fields {
  if command.subject() is none or not session.features.has(:fees) { return [] }
  ledger.describe_newest(state, session.registrar, last_entry)
}

fn look_up(state: State, policy: Policy, session: Session, query: Query) -> Fields {
  match query {
    :clock => clock.describe(state)
    :name(name) =>
      status.summary(state, policy, session, name) + status.details(state, session.registrar, name)
    :names(after) => status.list(state, session.registrar, after)
    :contact(id) => contacts.describe(state, session.registrar, id)
    :host(name) => hosts.describe(state, name)
    :poll => {
      if not session.features.has(:notices) { fail Refusal.not_negotiated }
      notices.describe_oldest(state, session.registrar)
    }
    :prices => policy.describe_prices()
    :statement(after) => ledger.statement(state, session.registrar, after)
  }
}

fn apply(
  edit state: State,
  policy: Policy,
  accounts: [Registrar],
  session: Session,
  command: Command,
) -> Fields {
  claim if succeeds and (old state).is_valid() { state.is_valid() }
  claim if succeeds and (old state).is_up_to_date() { state.is_up_to_date() }

  // **What's next.** A command on a registered name is refused if `next` doesn't list it. If `next`
  // does, it's only refused for its arguments, the quota or its price.
  claim if command is :order(name, order) and (old state).registrations.row(name) is some(was) {
    if status.offers(was.redacted(), session, order.action(), (old state).today, policy) {
      succeeds or fails :wrong_expiry | :term_too_long | :wrong_code | :over_quota | :no_credit
    } else {
      fails
    }
  }

  claim if command is :update(name, _) and (old state).registrations.row(name) is some(was) {
    if status.offers(was.redacted(), session, :update, (old state).today, policy) {
      succeeds or fails :no_contact | :not_yours | :no_host
    } else {
      fails
    }
  }

  // **Renewal.** Whatever the policy, a name in renewal gets another year if its sponsor asks and
  // can pay.
  claim if command is :order(name, :renew(expires, 1))
      and (old state).registrations.row(name) is some(was)
      and was.stage is :renewal
      and was.sponsor == session.registrar
      and was.expires == expires
      and accounting.can_pay(old state, policy, session.registrar, command) {
    succeeds and state.registrations.row(name)?.expires == calendar.add_years(expires, 1)
  }

  // No other command moves any name's expiry date past `max_years`.
  claim every name: DomainName {
    if succeeds
        and command is not :advance(_)
        and (old state).registrations.row(name) is some(was)
        and state.registrations.row(name) is some(now)
        and now.expires != was.expires {
      calendar.is_within(policy.max_years, now.expires, state.today)
        or (was.stage is :renewal and command is :order(subject, :renew(_, 1)) and subject == name)
    }
  }

  // **Locks.** Whatever the policy, a sponsor that asked for the feature at sign-in can lift its
  // lock. Such a session only lacks the feature if the policy does.
  claim if command is :order(name, :unlock)
      and (old state).registrations.row(name) is some(was)
      and was.is_locked
      and was.stage is :new | :active | :renewal | :grace
      and was.sponsor == session.registrar
      and (session.features.has(:lock) or not policy.features.has(:lock)) {
    succeeds and state.registrations.row(name)?.is_locked == false
  }

  // A name is only asked for with its code. Every wrong guess gets the same refusal, however close.
  claim if command is :order(name, :transfer(guess))
      and (old state).registrations.row(name) is some(was)
      and not was.has_code(guess) {
    if status.offers(was.redacted(), session, :transfer, (old state).today, policy) {
      fails :wrong_code
    } else {
      fails
    }
  }

  // **Features.** An optional command only works in a session that agreed to its feature, except
  // that a lock can be lifted if the policy doesn't offer that one.
  claim if succeeds {
    match command {
      :order(_, :restore) => session.features.has(:restore)
      :order(_, :lock) => session.features.has(:lock)
      :order(_, :unlock) => session.features.has(:lock) or not policy.features.has(:lock)
      :acknowledge(_) => session.features.has(:notices)
      else => true
    }
  }

  // **Credit.** A command is only refused for money if it costs more than its sender has, and then
  // it's never accepted. Only the operator gives credit, and only to an account that can sign in.
  claim if accounting.can_pay(old state, policy, session.registrar, command) {
    never fails :no_credit
  } else {
    fails
  }

  claim if command is :credit(account, _) {
    succeeds
      == (Text(session.registrar) == "operator"
        and any known in accounts { Text(known) == account })
  }

  // **Balances.** Each moves by just what the command charges, refunds or credits, in one entry.
  claim every registrar: Registrar {
    if succeeds and command is not :advance(_) {
      amount = accounting.movement(old state, state, policy, session.registrar, command, registrar)
      ledger.has_recorded(old state, state, policy, registrar, amount)
    }
  }

  // **Refunds.** What can be refunded is what was paid.
  claim every name: DomainName {
    every registrar: Registrar {
      if succeeds and command is not :advance(_) {
        accounting.keeps_deposit(
          old state,
          state,
          policy,
          session.registrar,
          command,
          name,
          registrar,
        )
      }
    }
  }

  // **Clearing.** Other than by HOST DELETE, a host only goes as the name that it's under does.
  claim every host: HostName {
    if succeeds
        and (old state).hosts.row(host) is not none
        and state.hosts.row(host) is none
        and not (command is :delete_host(deleted) and deleted == host) {
      (old state).registrations.row(host.parent()) is not none
        and state.registrations.row(host.parent()) is none
    }
  }

  // The reply to a command on a name has no fields but those that INFO starts with, and a receipt.
  claim if succeeds and command.subject() is not none { result.is_empty() }

  registrar = session.registrar
  match command {
    :advance(jump) => {
      clock.advance(edit state, policy, registrar, jump)
      clock.describe(state)
    }
    :create(name, years, registrant, settings) => {
      domains.create(edit state, policy, registrar, name, years, registrant, settings)
      []
    }
    :update(name, settings) => {
      domains.update(edit state, policy, registrar, name, settings)
      []
    }
    :order(name, order) => {
      is_locked = state.registrations.get(name)?.is_locked == true
      if not session.may_try(order.action(), is_locked, policy.features) {
        fail Refusal.not_negotiated
      }

      domains.carry_out(edit state, policy, registrar, name, order)
      []
    }
    :create_contact(id, email, person) => {
      contacts.create(edit state, policy, id, Contact { sponsor: registrar, email, person })
      contacts.describe(state, registrar, id)
    }
    :update_contact(id, email, person) => {
      contacts.update(edit state, id, Contact { sponsor: registrar, email, person })
      contacts.describe(state, registrar, id)
    }
    :delete_contact(id) => {
      contacts.delete(edit state, registrar, id)
      []
    }
    :create_host(name, addresses) => {
      hosts.create(edit state, policy, registrar, name, addresses)
      hosts.describe(state, name)
    }
    :update_host(name, addresses) => {
      hosts.update(edit state, policy, registrar, name, addresses)
      hosts.describe(state, name)
    }
    :delete_host(name) => {
      hosts.delete(edit state, registrar, name)
      []
    }
    :acknowledge(id) => {
      if not session.features.has(:notices) { fail Refusal.not_negotiated }
      notices.acknowledge(edit state, registrar, id)
      notices.describe_oldest(state, registrar)
    }
    :credit(account, amount) =>
      ledger.credit(edit state, policy, accounts, registrar, account, amount)
  }
}
