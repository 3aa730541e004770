// A slow, plain registry, written from README.md and NOTES.md. It moves one day at a time, counts
// down each period, searches in place of indexes, and calls nothing of the real one's.
// sessions.tests compares the two.
import time { Date }
import ./policy { Policy }
import ./session { Feature }

pub const roles: List<Text> = ["registrant", "admin", "tech"]

pub type Verb =
  | create
  | renew
  | update
  | code
  | delete
  | restore
  | lock
  | unlock
  | transfer
  | approve
  | reject
  | cancel

pub fn Verb.word(self) -> Text { @name.upper_ascii() }

pub data Name {
  sponsor: Text,
  created: Date,
  expires: Date,
  new_left: Int,
  wait_left: Int,
  transfer_left: Int = 0,
  deleted_left: Int = 0,  // of recovery and release together
  gaining: Text = "",
  code: Text? = none,
  is_locked: Bool = false,
  contacts: Map<Text, Text> = Map(),  // by role
  hosts: List<Text> = [],
  paid_for_years: Int = 0,  // by every CREATE and RENEW
  paid_to_ask: Int = 0,     // by the latest TRANSFER
}

pub data Contact { creator: Text, email: Text, person: Text }
pub data Host { creator: Text, addresses: List<Text> }
pub data Notice { number: Int, fields: List<Text> }

// It forgets nothing, and only leaves the oldest movements out of its statement.
pub data Account { amounts: List<Int> = [], statement: List<(Int, Text)> = [] }

pub data Model {
  policy: Policy,
  today: Date,
  asked_for: List<Feature> = Feature.all,  // by every session
  names: Map<Text, Name> = Map(),
  contacts: Map<Text, Contact> = Map(),
  hosts: Map<Text, Host> = Map(),
  queues: Map<Text, List<Notice>> = Map(),  // by registrar, oldest first
  notices_sent: Int = 0,
  accounts: Map<Text, Account> = Map(),
  latest_entries: List<(Text, Text)> = [],  // since the last command began, with whose they are
}

// ## Requests

// README.md doesn't say which reason is given if several apply, so the model gives none.
type Refused {}

fn need(condition: Bool) {
  if not condition { fail Refused {} }
}

fn Model.is_agreed(self, feature: Feature) -> Bool {
  @asked_for.has(feature) and @policy.features.has(feature)
}

fn Model.is_in_a_zone(self, key: Str) -> Bool {
  @policy.zones.any(zone => key.cut_last('.').1 == zone)
}

// Carries out a well-formed command, and returns whether it was accepted.
pub fn Model.run(edit self, registrar: Str, line: Str) -> Bool {
  var draft = copy self
  draft.latest_entries = []
  words = line.words().map(word => Text(word))
  draft.apply(registrar, words) catch _ { return false }
  (had, has) = (@holdings(registrar), draft.holdings(registrar))
  for kind, count in has {
    if count > had[kind] and count > @policy.quota { return false }
  }

  self = draft
  true
}

// How many names, contacts and hosts count toward the registrar's quota.
fn Model.holdings(self, registrar: Str) -> List<Int> {
  [
    @names_of(registrar).size,
    @contacts.count((_, contact) => contact.creator == registrar),
    @hosts.count((_, host) => host.creator == registrar),
  ]
}

fn Model.apply(edit self, registrar: Str, words: [Text]) {
  match words {
    ["CONTACT", verb, id, ..] => @change_contact(registrar, verb, id, words[3..])
    ["HOST", verb, key, ..] => @change_host(registrar, verb, key, words[3..])
    ["ACK", number] => @acknowledge(registrar, number)
    ["CREDIT", account, amount] => {
      need(registrar == "operator" and account is "ann" | "bo" | "cy" | "operator")
      @move_money(account, "credit", "-", amount.to_int() else panic("not a number"))
    }
    [verb, key, ..] => @change_name(registrar, verb, key, words[2..])
    else => panic("not a command")
  }
}

// Returns the fields of the reply to a query, or to a command that has just been run.
pub fn Model.fields(self, registrar: Str, line: Str, is_accepted: Bool) -> List<Text> {
  match line.words().list()[..] {
    ["CONTACT" | "HOST", verb, ..] if verb == "DELETE" or not is_accepted => []
    ["CONTACT", _, id, ..] => @describe_contact(id)
    ["HOST", _, key, ..] => @describe_host(key)
    ["INFO", key] => @summary(registrar, key) + @details(registrar, key)
    ["LIST"] => @names_of(registrar).map(key => @list_line(key)) + ["more no"]
    ["POLL"] | ["ACK", _] => if is_accepted { @describe_queue(registrar) } else { [] }
    ["CREDIT", account, _] => if is_accepted {
      ["registrar {account}", "balance {@balance(account)}"]
    } else {
      []
    }
    ["STATEMENT", after] => @statement(registrar, after.to_int() else panic("not a number"))
    [_, key, ..] if is_accepted and @is_agreed(:fees) =>
      @summary(registrar, key) + @latest_entries.filter(it => it.0 == registrar).map(it => it.1)
    [_, key, ..] => @summary(registrar, key)
    else => panic("not a request")
  }
}

pub fn Model.may_ask(self, registrar: Str, query: Str) -> Bool {
  match query.words().list()[..] {
    ["CONTACT", "INFO", id] => @owns_contact(registrar, id)
    ["HOST", "INFO", key] => @hosts.has(key)
    ["POLL"] => @is_agreed(:notices)
    else => true
  }
}

fn listed(words: [Text]) -> Text {
  if words.is_empty() { "none" } else { words.join(" ") }
}

// ## Contacts and hosts

fn Model.owns_contact(self, registrar: Str, id: Str) -> Bool {
  @contacts.get(id) is some(contact) and contact.creator == registrar
}

fn Model.contact_uses(self, id: Str) -> Int {
  @names.count((_, name) => name.contacts.any((_, used) => used == id))
}

fn Model.change_contact(edit self, registrar: Str, verb: Str, id: Str, arguments: [Text]) {
  need(if verb == "CREATE" { not @contacts.has(id) } else { @owns_contact(registrar, id) })
  if verb == "DELETE" {
    need(@contact_uses(id) == 0)
    _ = @contacts.swap_remove(id)
  } else {
    @contacts[id] = Contact { creator: registrar, email: arguments[0], person: arguments[1] }
  }
}

fn Model.describe_contact(self, id: Str) -> List<Text> {
  contact = @contacts.get(id) else panic("it exists")
  ["contact {id}", "email {contact.email}", "person {contact.person}", "linked {@contact_uses(id)}"]
}

pub fn parent_of(host: Str) -> Text {
  if host.count(".") > 1 { parent_of(host.cut('.').1 else "") } else { host }
}

fn Model.host_uses(self, key: Text) -> Int { @names.count((_, name) => name.hosts.has(key)) }

pub fn Model.host_owner(self, key: Str) -> Text? {
  host = try @hosts.get(key)
  @names.get(parent_of(key))?.sponsor else host.creator
}

fn Model.change_host(edit self, registrar: Text, verb: Str, key: Str, addresses: [Text]) {
  need(if verb == "CREATE" { not @hosts.has(key) } else { @host_owner(key) == registrar })
  if verb == "DELETE" {
    need(@host_uses(key) == 0)
    _ = @hosts.swap_remove(key)
    return
  }

  if @names.has(parent_of(key)) {
    need(addresses.size > 0 and @allows(registrar, "UPDATE", parent_of(key)))
  } else {
    had_addresses = @hosts.get(key) is some(host) and host.addresses.size > 0
    need(addresses.size == 0 and not @is_in_a_zone(key) and not had_addresses)
  }

  @hosts[key] = Host { creator: @hosts.get(key)?.creator else registrar, addresses }
}

// These names have just gone, and their hosts go too, unless a name still uses them.
fn Model.clear_hosts(edit self, gone: [Text]) {
  for key in @hosts.keys() {
    is_left_behind = gone.any(name => key == name or key.ends_with(".{name}"))
    if is_left_behind and @host_uses(key) == 0 { _ = @hosts.swap_remove(key) }
  }
}

fn Model.describe_host(self, key: Str) -> List<Text> {
  host = @hosts.get(key) else panic("it exists")
  [
    "host {key}",
    "sponsor {@host_owner(key) else panic("it exists")}",
    "addresses {listed(host.addresses)}",
    "linked {@host_uses(key)}",
  ]
}

// ## Notices

fn Model.notify(edit self, key: Str, name: Name, event: Str) {
  fields: List<Text> = [
    "date {@today}",
    "name {key}",
    "transfer {event}",
    "losing {name.sponsor}",
    "gaining {name.gaining}",
  ]

  for registrar in [name.sponsor, name.gaining] {
    @notices_sent += 1
    edit queue = @queues.get_or_insert(registrar, [])
    queue.push(Notice { number: @notices_sent, fields })
    while queue.size > @policy.quota { _ = queue.remove(0) }
  }
}

fn Model.acknowledge(edit self, registrar: Str, number: Str) {
  need(@is_agreed(:notices))
  edit queue = @queues.get_or_insert(registrar, [])
  _ = queue.remove(queue.find_where(notice => "{notice.number}" == number) else fail Refused {})
}

fn Model.describe_queue(self, registrar: Str) -> List<Text> {
  queue = @queues.get(registrar) else return ["waiting 0"]
  oldest = queue.first() else return ["waiting 0"]
  fields: List<Text> = ["waiting {queue.size}", "notice {oldest.number}"]
  fields + oldest.fields
}

// ## Money

fn Model.balance(self, registrar: Str) -> Int { @accounts.get(registrar)?.amounts.sum() else 0 }

fn Model.move_money(edit self, registrar: Str, kind: Str, key: Str, amount: Int) {
  if amount == 0 { return }
  edit account = @accounts.get_or_insert(registrar, Account {})
  account.amounts.push(amount)
  line = "entry {account.amounts.size} {@today} {kind} {key} {amount} {account.amounts.sum()}"
  account.statement.push((account.amounts.size, line))
  while account.statement.size > @policy.quota { _ = account.statement.remove(0) }

  @latest_entries.push((registrar, line))
}

fn Model.pay(edit self, registrar: Str, verb: Str, key: Str, cost: Int) {
  need(cost == 0 or cost <= @balance(registrar))
  @move_money(registrar, verb.lower_ascii(), key, -cost)
}

fn Model.statement(self, registrar: Str, after: Int) -> List<Text> {
  account = @accounts.get(registrar) else Account {}
  lines = account.statement.filter(it => it.0 > after).map(it => it.1)
  var fields: List<Text> = ["balance {@balance(registrar)}"]
  fields.extend(lines.first_items(100))
  fields + [if lines.size > 100 { "more yes" } else { "more no" }]
}

// ## Names

fn plus_years(date: Date, years: Int) -> Date {
  date.plus_months(12 * years) else panic("too late")
}

fn Model.status(self, name: Name) -> Literal {
  days_left = time.days_between(@today, name.expires)
  if name.deleted_left > @policy.release_days { return "recovery" }
  if name.deleted_left > 0 { return "release" }
  if name.transfer_left > 0 { return "transfer" }
  if name.new_left > 0 { return "new" }
  if days_left <= 0 {
    "grace"
  } else if days_left <= @policy.renewal_days {
    "renewal"
  } else {
    "active"
  }
}

fn Model.has_room_for(self, name: Name, years: Int) -> Bool {
  plus_years(name.expires, years) <= plus_years(@today, @policy.max_years)
}

fn Model.may_add(self, name: Name, years: Int) -> Bool {
  @has_room_for(name, years) or (years == 1 and @status(name) == "renewal")
}

fn Model.add_term(edit self, verb: Str, key: Str, edit name: Name, word: Str) {
  years = word.to_int() else panic("not a number")
  need(@may_add(name, years))
  cost = years * if verb == "CREATE" { @policy.create_price } else { @policy.renew_price }
  @pay(name.sponsor, verb, key, cost)
  name.paid_for_years += cost
  name.expires = plus_years(name.expires, years)
}

// The commands that the registrar can use on the name, in the order that a reply lists them.
fn Model.offer(self, registrar: Str, key: Str) -> List<Verb> {
  name = @names.get(key) else return if @is_in_a_zone(key) { [:create] } else { [] }
  status = @status(name)
  if name.sponsor != registrar {
    if name.gaining == registrar { return [:cancel] }
    is_open = not name.is_locked and name.code is not none and name.wait_left == 0
    return if is_open and status is "active" | "renewal" | "grace" { [:transfer] } else { [] }
  }

  match status {
    "transfer" => [:approve, :reject]
    "recovery" => if @is_agreed(:restore) { [:restore] } else { [] }
    "release" => []
    else => {
      var verbs = List<Verb>()
      if @may_add(name, 1) { verbs.push(:renew) }
      if name.is_locked {
        if @is_agreed(:lock) or not @policy.features.has(:lock) { verbs.push(:unlock) }
      } else {
        verbs += [:update, :code, :delete]
        if @is_agreed(:lock) { verbs.push(:lock) }
      }

      verbs
    }
  }
}

fn Model.allows(self, registrar: Str, word: Str, key: Str) -> Bool {
  @offer(registrar, key).any(verb => verb.word() == word)
}

fn Model.summary(self, registrar: Str, key: Str) -> List<Text> {
  name = @names.get(key) else {
    if @is_in_a_zone(key) { return ["name {key}", "status available", "next CREATE"] }
    return ["name {key}", "status unserved", "next none"]
  }

  var fields: List<Text> = [
    "name {key}",
    "status {@status(name)}",
    "next {listed(@offer(registrar, key).map(verb => verb.word()))}",
    "sponsor {name.sponsor}",
    "expires {name.expires}",
    "locked {if name.is_locked { "yes" } else { "no" }}",
  ]

  if name.gaining != "" { fields.push("gaining {name.gaining}") }
  fields
}

fn Model.details(self, registrar: Str, key: Str) -> List<Text> {
  name = @names.get(key) else return []
  fields: List<Text> = ["created {name.created}", "ns {listed(name.hosts)}"]
  if name.sponsor != registrar { return fields }
  fields + roles.filter_map(role => name.contacts.get(role).map(id => "{role} {id}"))
}

fn Model.names_of(self, registrar: Str) -> List<Text> {
  @names
    .filter_map((key, name) => if name.sponsor == registrar or name.gaining == registrar {
      some(copy key)
    } else {
      none
    })
    .sorted()
}

// A line of LIST, without its date.
fn Model.list_line(self, key: Str) -> Text {
  "name {key} {@status(@names.get(key) else panic("it's registered"))}"
}

fn Model.change_name(edit self, registrar: Str, verb: Str, key: Str, arguments: [Text]) {
  need(@allows(registrar, verb, key))
  var name = copy @names.get(key) else Name {
    sponsor: registrar,
    created: @today,
    expires: @today,
    new_left: @policy.new_days,
    wait_left: @policy.transfer_wait_days,
  }

  match verb {
    "CREATE" => {
      @add_term(verb, key, edit name, arguments[0])
      @set(edit name, "registrant={arguments[1]}")
      for setting in arguments[2..] { @set(edit name, setting) }
    }
    "RENEW" => {
      need(arguments[0] == "{name.expires}")
      @add_term(verb, key, edit name, arguments[1])
    }
    "UPDATE" => for setting in arguments { @set(edit name, setting) }
    "CODE" => name.code = arguments.first()
    "DELETE" if name.new_left > 0 => {
      @move_money(registrar, "refund", key, name.paid_for_years)
      _ = @names.swap_remove(key)
      @clear_hosts([key])
      return
    }
    "DELETE" => name.deleted_left = @policy.recovery_days + @policy.release_days
    "RESTORE" => {
      name.deleted_left = 0
      var cost: Int = @policy.restore_price
      if name.expires <= @today {
        name.expires = plus_years(@today, 1)
        cost += @policy.renew_price
      }

      @pay(registrar, verb, key, cost)
    }
    "LOCK" | "UNLOCK" => name.is_locked = verb == "LOCK"
    "TRANSFER" => {
      need(name.code == arguments[0])
      @pay(registrar, verb, key, @policy.transfer_price)
      name.paid_to_ask = @policy.transfer_price
      name = Name { ..name, gaining: registrar, transfer_left: @policy.transfer_days, code: none }
      @notify(key, name, "requested")
    }
    "APPROVE" => @hand_over(key, edit name)
    else => {
      @notify(key, name, if verb == "REJECT" { "rejected" } else { "canceled" })
      @move_money(name.gaining, "refund", key, name.paid_to_ask)
      name = Name { ..name, gaining: "", transfer_left: 0 }
    }
  }

  @lapse_if_due(key, edit name)
  @names[key] = name
}

fn Model.set(self, edit name: Name, setting: Str) {
  (key, some(value)) = setting.cut('=') else panic("not a setting")
  if key == "ns" {
    name.hosts = value.replace(",", " ").words().map(word => Text(word))
    need(name.hosts.all(host => @hosts.has(host)))
  } else if value == "" {
    _ = name.contacts.swap_remove(key)
  } else {
    need(@owns_contact(name.sponsor, value))
    name.contacts[key] = value
  }
}

fn Model.hand_over(edit self, key: Str, edit name: Name) {
  @notify(key, name, "approved")
  if @has_room_for(name, 1) { name.expires = plus_years(name.expires, 1) }
  name = Name {
    ..name,
    sponsor: name.gaining,
    gaining: "",
    transfer_left: 0,
    wait_left: @policy.transfer_wait_days,
  }
}

fn Model.lapse_if_due(edit self, key: Str, edit name: Name) {
  if name.deleted_left > 0 or name.transfer_left > 0 { return }
  if time.days_between(name.expires, @today) < @policy.grace_days { return }
  if @policy.auto_renew {
    @move_money(name.sponsor, "auto-renew", key, -@policy.renew_price)
    name.expires = plus_years(name.expires, 1)
  } else {
    name.deleted_left = @policy.recovery_days + @policy.release_days
  }
}

// ## The clock

pub fn Model.tick(edit self) {
  @today = @today.plus_days(1) else panic("too late")
  gone = @names.keys().filter(key => @names.get(key)?.deleted_left == 1)
  @names.retain((key, _) => not gone.has(key))
  @clear_hosts(gone)
  for key in @names.keys().sorted() {
    var name = @names.get(key) else panic("it's registered")
    ends_transfer = name.transfer_left == 1
    name.new_left = max(name.new_left - 1, 0)
    name.wait_left = max(name.wait_left - 1, 0)
    name.transfer_left = max(name.transfer_left - 1, 0)
    name.deleted_left = max(name.deleted_left - 1, 0)
    if ends_transfer { @hand_over(key, edit name) }
    @lapse_if_due(key, edit name)
    @names[key] = name
  }
}

// Returns the fields `until`, `then` and `changes`, which it finds by letting the days go by. An
// automatic renewal starts a new stage, even if that has the same status.
pub fn Model.forecast(self, registrar: Str, key: Str) -> List<Text> {
  name = @names.get(key) else return []
  (status, offer) = (@status(name), @offer(registrar, key))
  var future = Model { policy: @policy, today: @today, asked_for: @asked_for }
  var changes: Date? = none
  future.names[key] = name
  loop {
    future.tick()
    if changes is none and future.offer(registrar, key) != offer { changes = future.today }
    next_status = match future.names.get(key) {
      some(later) if future.status(later) == status and later.expires == name.expires => continue
      some(later) => future.status(later)
      none => if @is_in_a_zone(key) { "available" } else { "unserved" }
    }

    return ["until {future.today}", "then {next_status}", "changes {changes else future.today}"]
  }
}
