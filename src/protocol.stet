// Parses a line into a request. README.md lists the commands.
import addr
import ./calendar { Day, Years }
import ./domains { Setting }
import ./ledger { Credit }
import ./names { ContactId, DomainName, HostName }
import ./registration { Order }
import ./reply { Refusal }
import ./state { Addresses, Email, Person, Servers }
import ./clock { Jump }
import ./transfer_code { TransferCode }

pub type Request =
  | login(account: Text, token: Text, features: List<Text>)
  | logout
  | query(Query)
  | command(Command)

// A request that only reads.
pub type Query =
  | clock
  | name(name: DomainName)
  | names(after: DomainName?)
  | contact(id: ContactId)
  | host(name: HostName)
  | poll
  | prices
  | statement(after: Size)

// A request that changes the registry.
pub type Command =
  | advance(jump: Jump)
  | create(name: DomainName, years: Years, registrant: ContactId, settings: List<Setting>)
  | update(name: DomainName, settings: List<Setting>)
  | order(name: DomainName, order: Order)
  | create_contact(id: ContactId, email: Email, person: Person)
  | update_contact(id: ContactId, email: Email, person: Person)
  | delete_contact(id: ContactId)
  | create_host(name: HostName, addresses: Addresses)
  | update_host(name: HostName, addresses: Addresses)
  | delete_host(name: HostName)
  | acknowledge(id: Int)
  | credit(account: Text, amount: Credit)

// The domain name that the command is about.
pub fn Command.subject(self) -> DomainName? {
  match self {
    :create(name, _, _, _) | :update(name, _) | :order(name, _) => name
    else => none
  }
}

const verbs: List<Text> = [
  "LOGIN", "LOGOUT", "CONTACT", "CLOCK", "ADVANCE", "INFO", "CREATE", "RENEW", "DELETE", "RESTORE",
  "LOCK", "UNLOCK", "UPDATE", "HOST", "CODE", "TRANSFER", "APPROVE", "REJECT", "CANCEL", "POLL",
  "ACK", "LIST", "PRICES", "CREDIT", "STATEMENT",
]

pub fn parse(line: [u8]) -> Request {
  text = line.utf8() else fail Refusal.unknown_command
  words = text.words().list()
  match words[..] {
    ["LOGIN", account, token, ..] => :login(account, token, words[3..].map(word => Text(word)))
    ["LOGOUT"] => :logout
    ["CLOCK"] => :query(:clock)
    ["ADVANCE", jump] => :command(:advance(parse_jump(jump)))
    ["INFO", name] => :query(:name(parse_name(name)))
    ["LIST"] => :query(:names(none))
    ["LIST", after] => :query(:names(parse_name(after)))
    ["CREATE", name, years, registrant, ..] => :command(
      :create(
        parse_name(name),
        parse_years(years),
        parse_contact_id(registrant),
        parse_settings(words[4..]),
      )
    )
    ["UPDATE", name, _, ..] => :command(:update(parse_name(name), parse_settings(words[2..])))
    ["RENEW", name, expires, years] =>
      order_for(name, :renew(parse_day(expires), parse_years(years)))
    ["DELETE", name] => order_for(name, :delete)
    ["RESTORE", name] => order_for(name, :restore)
    ["LOCK", name] => order_for(name, :lock)
    ["UNLOCK", name] => order_for(name, :unlock)
    ["CODE", name] => order_for(name, :code(none))
    ["CODE", name, code] => order_for(name, :code(parse_code(code)))
    ["TRANSFER", name, code] => order_for(name, :transfer(parse_code(code)))
    ["APPROVE", name] => order_for(name, :approve)
    ["REJECT", name] => order_for(name, :reject)
    ["CANCEL", name] => order_for(name, :cancel)
    ["CONTACT", ..] => parse_contact_request(words[1..])
    ["HOST", ..] => parse_host_request(words[1..])
    ["POLL"] => :query(:poll)
    ["ACK", id] => :command(:acknowledge(id.parse_digits(10) else fail Refusal.bad_notice_id))
    ["PRICES"] => :query(:prices)
    ["CREDIT", account, amount] => :command(:credit(account, parse_credit(amount)))
    ["STATEMENT"] => :query(:statement(0))
    ["STATEMENT", after] => :query(:statement(parse_entry_number(after)))
    [verb, ..] if verbs.has(verb) => fail Refusal.bad_arguments
    else => fail Refusal.unknown_command
  }
}

fn order_for(name: Str, order: Order) -> Request { :command(:order(parse_name(name), order)) }

fn parse_contact_request(words: [Str]) -> Request {
  match words {
    ["INFO", id] => :query(:contact(parse_contact_id(id)))
    ["CREATE", id, email, _, ..] =>
      :command(:create_contact(parse_contact_id(id), parse_email(email), parse_person(words[3..])))
    ["UPDATE", id, email, _, ..] =>
      :command(:update_contact(parse_contact_id(id), parse_email(email), parse_person(words[3..])))
    ["DELETE", id] => :command(:delete_contact(parse_contact_id(id)))
    else => fail Refusal.bad_arguments
  }
}

fn parse_host_request(words: [Str]) -> Request {
  match words {
    ["INFO", name] => :query(:host(parse_host(name)))
    ["CREATE", name, ..] => :command(:create_host(parse_host(name), parse_addresses(words[2..])))
    ["UPDATE", name, ..] => :command(:update_host(parse_host(name), parse_addresses(words[2..])))
    ["DELETE", name] => :command(:delete_host(parse_host(name)))
    else => fail Refusal.bad_arguments
  }
}

// Each word is a key, an equals sign and a value. An empty value removes what the name had.
fn parse_settings(words: [Str]) -> List<Setting> {
  words.map(word => match word.cut('=') {
    ("registrant", some(id)) => Setting.registrant(parse_contact_id(id))
    ("admin", some("")) => Setting.admin(none)
    ("admin", some(id)) => Setting.admin(parse_contact_id(id))
    ("tech", some("")) => Setting.tech(none)
    ("tech", some(id)) => Setting.tech(parse_contact_id(id))
    ("ns", some("")) => Setting.servers([])
    ("ns", some(list)) => Setting.servers(parse_servers(list))
    else => fail Refusal.bad_setting
  })
}

fn parse_servers(list: Str) -> Servers {
  var servers = List<HostName>()
  for word in list.split(',') { servers.push_unique(parse_host(word)) }

  Servers.of(servers) else fail Refusal.too_many
}

fn parse_addresses(words: [Str]) -> Addresses {
  var addresses = List<addr.Addr>()
  for word in words {
    addresses.push_unique(addr.parse(word) else fail Refusal.bad_address)
  }

  Addresses.of(addresses) else fail Refusal.too_many
}

fn parse_jump(word: Str) -> Jump {
  if word.parse_digits(10) is some(days) { :by(days) } else { :to(parse_day(word)) }
}

fn parse_day(word: Str) -> Day { calendar.parse(word) else fail Refusal.bad_date }

fn parse_years(word: Str) -> Years {
  Years.of(word.parse_digits(10) else fail Refusal.bad_years) else fail Refusal.bad_years
}

fn parse_credit(word: Str) -> Credit {
  Credit.of(word.to_int() else fail Refusal.bad_amount) else fail Refusal.bad_amount
}

// A number that's too large for a Size is past every entry, and so is the largest Size.
fn parse_entry_number(word: Str) -> Size { word.parse_size_clamped() else fail Refusal.bad_entry }

fn parse_code(word: Str) -> TransferCode { TransferCode.read(word) else fail Refusal.bad_code }

fn parse_name(word: Str) -> DomainName { DomainName.read(word) else fail Refusal.bad_name }

fn parse_host(word: Str) -> HostName { HostName.read(word) else fail Refusal.bad_host }

fn parse_contact_id(word: Str) -> ContactId {
  ContactId.read(word) else fail Refusal.bad_contact_id
}

fn parse_email(word: Str) -> Email { Email.of(word) else fail Refusal.bad_email }

fn parse_person(words: [Str]) -> Person { Person.of(words.join(" ")) else fail Refusal.bad_person }
