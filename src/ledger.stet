// Each registrar's balance, and the statement of how it came about.
import ./calendar { Day }
import ./names { DomainName, Registrar }
import ./policy { Policy }
import ./reply { Fields, Refusal }
import ./state { Balance, Entry, EntryKind, State }

const page_size = 100

// What one CREDIT may add or take away.
pub type Credit = Int where -1_000_000_000 <= it <= 1_000_000_000 and it != 0

// `accounts` are those that can sign in.
pub fn credit(
  edit state: State,
  policy: Policy,
  accounts: [Registrar],
  sender: Registrar,
  account: Str,
  amount: Credit,
) -> Fields {
  if sender != names.operator { fail Refusal.may_not_credit }
  registrar = Registrar.of(account) else fail Refusal.no_account
  if not accounts.has(registrar) { fail Refusal.no_account }
  record(edit state, policy, registrar, :credit, none, amount)
  ["registrar {registrar}", "balance {state.balance_of(registrar).amount}"]
}

// Takes the price of a registrar's own command, which is refused if that's more than it has.
pub fn charge(
  edit state: State,
  policy: Policy,
  registrar: Registrar,
  kind: EntryKind,
  name: DomainName,
  price: Int,
) {
  if price > 0 and price > state.balance_of(registrar).amount { fail Refusal.no_credit }
  record(edit state, policy, registrar, kind, name, -price)
}

// Adds the amount to the registrar's balance, whatever that leaves.
pub fn record(
  edit state: State,
  policy: Policy,
  registrar: Registrar,
  kind: EntryKind,
  name: DomainName?,
  amount: Int,
) {
  if amount == 0 { return }
  was = state.balance_of(registrar)
  now = Balance { amount: was.amount + amount, last_entry: was.last_entry + 1 }
  entry = Entry { day: state.today, kind, name, amount, balance: now.amount }
  state.entries.insert((registrar, now.last_entry), entry)
  settle(edit state, policy, registrar, now)
}

// A year that the clock adds to a name. They're ordered by day, and then by name. One jump can add
// ten million, so those of one name share their texts.
pub data Renewal { day: Day, name: Frozen<DomainName>, sponsor: Frozen<Registrar> }

pub Renewal is Ordered

// Charges the registrar for each of these in turn, but doesn't write an entry that a later one of
// them would drop.
pub fn record_renewals(
  edit state: State,
  policy: Policy,
  registrar: Registrar,
  renewals: [Renewal],
) {
  was = state.balance_of(registrar)
  price = policy.renew_price
  for i in max(renewals.size - policy.quota, 0)..renewals.size {
    state.entries.insert((registrar, was.last_entry + i + 1), Entry {
      day: renewals[i].day,
      kind: :auto_renew,
      name: renewals[i].name.value,
      amount: -price,
      balance: was.amount - (i + 1) * price,
    })
  }

  settle(edit state, policy, registrar, Balance {
    amount: was.amount - renewals.size * price,
    last_entry: was.last_entry + renewals.size,
  })
}

// Saves the balance that new entries have led to, and drops the oldest to make room for them.
fn settle(edit state: State, policy: Policy, registrar: Registrar, balance: Balance) {
  state.balances.put(registrar, balance)
  first_kept = balance.last_entry - policy.quota + 1
  if first_kept > 1 {
    _ = state.entries.remove_range(:between((registrar, 1), (registrar, first_kept)))
  }
}

// The registrar's balance, and one page of its entries.
pub fn statement(state: State, registrar: Registrar, after: Int) -> Fields {
  rows =
    state.entries.all().under(registrar).after((registrar, after)).limit(page_size + 1).to_list()
  var fields: Fields = ["balance {state.balance_of(registrar).amount}"]
  for ((_, number), entry) in rows.first_items(page_size) { fields.push(describe(number, entry)) }

  fields.push("more {if rows.size > page_size { "yes" } else { "no" }}")
  fields
}

// The registrar's newest entry, if it's numbered above `after`.
pub fn describe_newest(state: State, registrar: Registrar, after: Int) -> Fields {
  number = state.balance_of(registrar).last_entry
  if number <= after { return [] }
  [describe(number, state.entries.get((registrar, number)) else panic("the newest entry is kept"))]
}

fn describe(number: Int, entry: Entry) -> Text {
  subject = entry.name.map(name => Text(name)) else "-"
  date = calendar.format(entry.day)
  "entry {number} {date} {entry.kind.word()} {subject} {entry.amount} {entry.balance}"
}
