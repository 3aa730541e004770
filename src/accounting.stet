// What a command does to each registrar's money. desk.apply claims all of these, and only proofs
// use them. They call none of the code that works out a price, or a slip there would change both.
import ./ledger
import ./names { DomainName, Registrar }
import ./policy { Policy }
import ./protocol { Command }
import ./state { State }

// What the command costs its sender.
pub spec fn cost(state: State, policy: Policy, command: Command) -> Int {
  match command {
    :create(_, years, _, _) => years * policy.create_price
    :order(_, :renew(_, years)) => years * policy.renew_price
    :order(name, :restore) => {
      adds_a_year = state.registrations.row(name) is some(was) and was.expires <= state.today
      policy.restore_price + if adds_a_year { policy.renew_price } else { 0 }
    }
    :order(_, :transfer(_)) => policy.transfer_price
    else => 0
  }
}

pub spec fn can_pay(state: State, policy: Policy, sender: Registrar, command: Command) -> Bool {
  price = cost(state, policy, command)
  price == 0 or price <= state.balance_of(sender).amount
}

// Only the operator gives credit, and only to an account that can sign in.
pub spec fn may_credit(sender: Registrar, account: Str, accounts: [Registrar]) -> Bool {
  Text(sender) == "operator" and any known in accounts { Text(known) == account }
}

// What the registrar has paid for the name and can still get back.
spec fn deposit(state: State, name: DomainName, registrar: Registrar) -> Int {
  row = state.registrations.row(name) else return 0
  is_payer = row.gaining == registrar or (row.stage is :new and row.sponsor == registrar)
  if is_payer { row.refundable } else { 0 }
}

// The registrar's credit and refund, less its charge, from a command that isn't a jump.
pub spec fn movement(
  before: State,
  after: State,
  policy: Policy,
  sender: Registrar,
  command: Command,
  registrar: Registrar,
) -> Int {
  match command {
    :credit(account, amount) => if account == Text(registrar) { amount } else { 0 }
    :order(name, :delete) => deposit(before, name, registrar)
    :order(name, :reject | :cancel) => {
      (was, now) = (before.registrations.row(name), after.registrations.row(name))
      is_renewed = was?.sponsor == registrar and now?.expires != was?.expires
      deposit(before, name, registrar) - if is_renewed { policy.renew_price } else { 0 }
    }
    else => if registrar == sender { -cost(before, policy, command) } else { 0 }
  }
}

// **Balances.** Each moves by just what the command charges, refunds or credits, in one entry.
pub spec fn moves_balances(
  before: State,
  after: State,
  policy: Policy,
  sender: Registrar,
  command: Command,
) -> Bool {
  every registrar: Registrar {
    amount = movement(before, after, policy, sender, command, registrar)
    ledger.has_recorded(before, after, policy, registrar, amount)
  }
}

// A deposit only grows by what its registrar pays while the name is new or in transfer, and it's
// gone once it has been refunded. So nobody gets back more than they paid, or gets it twice.
pub spec fn keeps_deposit(
  before: State,
  after: State,
  policy: Policy,
  sender: Registrar,
  command: Command,
  name: DomainName,
  registrar: Registrar,
) -> Bool {
  (was, now) = (deposit(before, name, registrar), deposit(after, name, registrar))
  if command.subject() != name { return now == was }
  if command is :order(_, :delete | :reject | :cancel | :approve) { return now == 0 }
  is_undoable = after.registrations.row(name)?.stage is some(:new | :transfer)
  now == was + if registrar == sender and is_undoable { cost(before, policy, command) } else { 0 }
}

// **Refunds.** What can be refunded is what was paid, for every name and registrar.
pub spec fn keeps_deposits(
  before: State,
  after: State,
  policy: Policy,
  sender: Registrar,
  command: Command,
) -> Bool {
  every name: DomainName {
    every registrar: Registrar {
      keeps_deposit(before, after, policy, sender, command, name, registrar)
    }
  }
}
