// Each registrar's balance, and the statement of how it came about. dropping.stet says how entries
// beyond the quota go.
import server/store
import ./calendar { Day }
import ./dropping { Sweep }
import ./names { DomainName, Registrar }
import ./policy { Policy }
import ./reply { Fields, Refusal }
import ./state { Balance, Entry, EntryKind, State }

const page_size = 100

// What one CREDIT may add or take away. With 0, it only shows the balance.
pub type Credit = Int where -1_000_000_000 <= it <= 1_000_000_000

// `accounts` are those that can sign in.
pub fn credit(
  edit state: State,
  policy: Policy,
  accounts: [Registrar],
  sender: Registrar,
  account: Str,
  amount: Credit,
) -> Fields {
  if sender != names.operator { fail Refusal.may_not_credit }
  registrar = Registrar.of(account) else fail Refusal.no_account
  if not accounts.has(registrar) { fail Refusal.no_account }
  record(edit state, policy, registrar, :credit, none, amount)
  ["registrar {registrar}", "balance {state.balance_of(registrar).amount}"]
}

// Takes the price of a registrar's own command, which is refused if that's more than it has.
pub fn charge(
  edit state: State,
  policy: Policy,
  registrar: Registrar,
  kind: EntryKind,
  name: DomainName,
  price: Int,
) {
  if price > 0 and price > state.balance_of(registrar).amount { fail Refusal.no_credit }
  record(edit state, policy, registrar, kind, name, -price)
}

// Adds the amount to the registrar's balance, whatever that leaves.
pub fn record(
  edit state: State,
  policy: Policy,
  registrar: Registrar,
  kind: EntryKind,
  name: DomainName?,
  amount: Int,
) {
  claim has_recorded(old state, state, policy, registrar, amount)
  claim every other: Registrar {
    other == registrar or has_same_money(old state, state, other)
  }

  if amount == 0 { return }
  now = after_adding_and_dropping(state.balance_of(registrar), policy, amount, 1)
  entry = Entry { day: state.today, kind, name, amount, balance: now.amount }
  state.entries.insert((registrar, now.last_entry), entry)
  save_and_sweep(edit state, registrar, now, :all)
}

// The registrar's balance has moved by the amount, which one new entry shows unless it's 0.
pub spec fn has_recorded(
  before: State,
  after: State,
  policy: Policy,
  registrar: Registrar,
  amount: Int,
) -> Bool {
  if amount == 0 { return has_same_money(before, after, registrar) }
  (was, now) = (before.balance_of(registrar), after.balance_of(registrar))
  now.amount == was.amount + amount
    and now.last_entry == was.last_entry + 1
    and after.entry(registrar, now.last_entry) is some(entry)
    and entry.day == before.today
    and entry.amount == amount
    and entry.balance == now.amount
    and every number: Int {
      if 1 <= number <= now.last_entry - policy.quota {
        after.entry(registrar, number) is none
      } else if number != now.last_entry {
        after.entry(registrar, number) == before.entry(registrar, number)
      }
    }
}

// The registrar has the same balance and entries in both.
pub spec fn has_same_money(before: State, after: State, registrar: Registrar) -> Bool {
  after.balances.row(registrar) == before.balances.row(registrar) and every number: Int {
    after.entry(registrar, number) == before.entry(registrar, number)
  }
}

// A year that the clock adds to a name. They're ordered by day, and then by name. One jump can add
// ten million, so those of one name share their texts.
pub data Renewal { day: Day, name: Frozen<DomainName>, sponsor: Frozen<Registrar> }

pub Renewal is Ordered

// Charges the registrar for each of these in turn, but doesn't write an entry that a later one of
// them would drop.
pub fn record_renewals(
  edit state: State,
  policy: Policy,
  registrar: Registrar,
  renewals: [Renewal],
) {
  proved require renewals.size > 0

  claim has_recorded_renewals(old state, state, policy, registrar, renewals)
  claim every other: Registrar {
    other == registrar or has_same_money(old state, state, other)
  }

  was = state.balance_of(registrar)
  price = policy.renew_price
  first = max(renewals.size - policy.quota, 0)
  for i in first..renewals.size {
    invariant every key: (Registrar, Int) {
      if key.0 == registrar and was.last_entry + first < key.1 <= was.last_entry + i {
        shows_renewal(state.entries.row(key), was, price, renewals, key.1)
      } else {
        state.entries.row(key) == (old state).entries.row(key)
      }
    }

    state.entries.insert((registrar, was.last_entry + i + 1), Entry {
      day: renewals[i].day,
      kind: :auto_renew,
      name: renewals[i].name.value,
      amount: -price,
      balance: was.amount - (i + 1) * price,
    })
  }

  now = after_adding_and_dropping(was, policy, -renewals.size * price, renewals.size)
  save_and_sweep(edit state, registrar, now, :paced(renewals.size - first))
}

// The registrar has been charged once for each, and has the entries that the quota leaves room for.
pub spec fn has_recorded_renewals(
  before: State,
  after: State,
  policy: Policy,
  registrar: Registrar,
  renewals: [Renewal],
) -> Bool {
  if renewals.size == 0 { return has_same_money(before, after, registrar) }
  was = before.balance_of(registrar)
  after.balances.row(registrar) is some(now)
    and now.amount == was.amount - renewals.size * policy.renew_price
    and now.last_entry == was.last_entry + renewals.size
    and now.last_dropped == max(was.last_dropped, now.last_entry - policy.quota)
    and every number: Int {
      row = after.entry(registrar, number)
      if 1 <= number <= now.last_entry - policy.quota {
        row is none
      } else if was.last_entry < number <= now.last_entry {
        shows_renewal(row, was, policy.renew_price, renewals, number)
      } else {
        row == before.entry(registrar, number)
      }
    }
}

// Whether this is the entry with that number, of those that the renewals add after `was`.
spec fn shows_renewal(
  row: Entry?,
  was: Balance,
  price: Int,
  renewals: [Renewal],
  number: Int,
) -> Bool {
  count = number - was.last_entry
  row is some(entry)
    and renewals.get(count - 1) is some(renewal)
    and entry.day == renewal.day
    and entry.kind is :auto_renew
    and entry.name == renewal.name.value
    and entry.amount == -price
    and entry.balance == was.amount - count * price
}

// The balance after that many new entries, which drop the oldest to make room for themselves.
fn after_adding_and_dropping(was: Balance, policy: Policy, amount: Int, entries: Size) -> Balance {
  last_entry = was.last_entry + entries
  Balance {
    amount: was.amount + amount,
    last_entry,
    last_dropped: dropping.count(was.last_dropped, last_entry, policy),
  }
}

// Saves the balance, with its count of dropped entries, and sweeps their rows.
fn save_and_sweep(edit state: State, registrar: Registrar, balance: Balance, sweep: Sweep) {
  state.balances.put(registrar, balance)
  dropped = balance.last_dropped
  if dropped == 0 { return }
  _ = state.entries.remove_range(
    :between((registrar, 1), (registrar, dropped + 1)),
    sweep.limit(dropped),
  )
}

// The registrar's balance, and one page of its entries.
pub fn statement(state: State, registrar: Registrar, after: Int) -> Fields {
  balance = state.balance_of(registrar)
  describe_page(balance, entries_after(state.entries, registrar, max(after, balance.last_dropped)))
}

type Rows = List<((Registrar, Int), Entry)>

// Returns one more than a page, if there are that many.
fn entries_after(
  entries: store.Table<(Registrar, Int), Entry>,
  registrar: Registrar,
  after: Int,
) -> Rows {
  // A statement only has the registrar's own entries.
  claim every (key, entry) in result {
    key.0 == registrar and key.1 > after and entries.row(key) == entry
  }

  entries.all().under(registrar).after((registrar, after)).limit(page_size + 1).to_list()
}

// This isn't given the State, so it has nobody else's money to give away.
fn describe_page(balance: Balance, rows: Rows) -> Fields {
  var fields: Fields = ["balance {balance.amount}"]
  for ((_, number), entry) in rows.first_items(page_size) { fields.push(describe(number, entry)) }

  fields.push("more {if rows.size > page_size { "yes" } else { "no" }}")
  fields
}

// The registrar's newest entry, if it's numbered above `after`.
pub fn describe_newest(state: State, registrar: Registrar, after: Int) -> Fields {
  number = state.balance_of(registrar).last_entry
  if number <= after { return [] }
  [describe(number, state.entries.get((registrar, number)) else panic("the newest entry is kept"))]
}

fn describe(number: Int, entry: Entry) -> Text {
  subject = entry.name.map(name => Text(name)) else "-"
  date = calendar.format(entry.day)
  "entry {number} {date} {entry.kind.word()} {subject} {entry.amount} {entry.balance}"
}
