// What README.md promises of a command, other than rights and money. desk.apply claims all of
// these, and only proofs use them.
import ./accounting
import ./calendar
import ./names { DomainName, HostName }
import ./policy { Policy }
import ./protocol { Command }
import ./release
import ./session { Session }
import ./stages { Action }
import ./state { State }
import ./status

// Whether `next` lists the command. This is none unless it's a command on a registered name.
pub spec fn is_listed(state: State, policy: Policy, session: Session, command: Command) -> Bool? {
  (name, action) = match command {
    :order(subject, order) => (subject, order.action())
    :update(subject, _) => (subject, Action.update)
    else => return none
  }

  was = try state.registrations.row(name)
  status.offers(was.redacted(), session, action, state.today, policy)
}

// The command asks for a registered name, and doesn't have its code.
pub spec fn is_wrong_guess(state: State, command: Command) -> Bool {
  command is :order(name, :transfer(guess))
    and state.registrations.row(name) is some(was)
    and not was.has_code(guess)
}

// The sponsor of a name in renewal asks for one more year, and can pay.
pub spec fn is_due_renewal(
  state: State,
  policy: Policy,
  session: Session,
  command: Command,
) -> Bool {
  command is :order(name, :renew(expires, 1))
    and state.registrations.row(name) is some(was)
    and was.stage is :renewal
    and was.sponsor == session.registrar
    and was.expires == expires
    and accounting.can_pay(state, policy, session.registrar, command)
}

pub spec fn has_added_a_year(after: State, command: Command) -> Bool {
  command is :order(name, :renew(expires, _))
    and after.registrations.row(name)?.expires == calendar.add_years(expires, 1)
}

// No name's expiry date has moved past `max_years`, but by a year's renewal of one in renewal.
pub spec fn keeps_to_max_years(
  before: State,
  after: State,
  policy: Policy,
  command: Command,
) -> Bool {
  every name: DomainName {
    if before.registrations.row(name) is some(was)
        and after.registrations.row(name) is some(now)
        and now.expires != was.expires {
      calendar.is_within(policy.max_years, now.expires, after.today)
        or (was.stage is :renewal and command is :order(subject, :renew(_, 1)) and subject == name)
    }
  }
}

// The sponsor of a locked name sends UNLOCK, and asked for the feature at sign-in. Such a session
// only lacks the feature if the policy does.
pub spec fn is_rightful_unlock(
  state: State,
  policy: Policy,
  session: Session,
  command: Command,
) -> Bool {
  command is :order(name, :unlock)
    and state.registrations.row(name) is some(was)
    and was.is_locked
    and was.stage is :new | :active | :renewal | :grace
    and was.sponsor == session.registrar
    and (session.features.has(:lock) or not policy.features.has(:lock))
}

pub spec fn has_unlocked(after: State, command: Command) -> Bool {
  command is :order(name, :unlock) and after.registrations.row(name)?.is_locked == false
}

// An optional command needs a session that agreed to its feature, except that a lock can be lifted
// if the policy doesn't offer that one.
pub spec fn has_feature_for(policy: Policy, session: Session, command: Command) -> Bool {
  match command {
    :order(_, :restore) => session.features.has(:restore)
    :order(_, :lock) => session.features.has(:lock)
    :order(_, :unlock) => session.features.has(:lock) or not policy.features.has(:lock)
    :acknowledge(_) => session.features.has(:notices)
    else => true
  }
}

// Each host that has gone was named in a HOST DELETE, or was cleared with its name.
pub spec fn loses_no_other_host(before: State, after: State, command: Command) -> Bool {
  every host: HostName {
    if before.hosts.row(host) is not none and after.hosts.row(host) is none {
      (command is :delete_host(deleted) and deleted == host)
        or release.went_with_its_name(before, after, host)
    }
  }
}
