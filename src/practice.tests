// A registry for tests, which answers lines as talk.stet does, but with no network or disk.
import ./desk
import ./names { ContactId, DomainName, HostName, Registrar }
import ./policy { Policy }
import ./protocol
import ./registration { Registration }
import ./reply
import ./session { Feature, negotiate }
import ./state { Balance, Contact, Entry, Host, Links, Notice, State }

const accounts: List<Registrar> = ["ann", "bo", "cy", "operator"]

pub const priced: Policy = Policy {
  create_price: 10,
  renew_price: 8,
  transfer_price: 7,
  restore_price: 40,
}

pub data Practice {
  state: State = State {},
  policy: Policy = Policy {},
  features: List<Feature> = Feature.all,  // that each session asks for
}

// Ann has the contact pat, and Bo has sam.
pub fn Practice.with_contacts(policy: Policy = Policy {}) -> Practice {
  var registry = Practice { policy }
  registry.prepare("ann", ["CONTACT CREATE pat pat@example.com Pat"])
  registry.prepare("bo", ["CONTACT CREATE sam sam@example.com Sam"])
  registry
}

// Ann also has shop.test, which expires on 2028-01-01.
pub fn Practice.with_name(policy: Policy = Policy {}) -> Practice {
  var registry = Practice.with_contacts(policy)
  registry.prepare("ann", ["CREATE shop.test 1 pat"])
  registry
}

// Bo has also asked for shop.test, on the given day.
pub fn Practice.with_transfer(today: Str, policy: Policy = Policy {}) -> Practice {
  var registry = Practice.with_name(policy)
  registry.advance(today)
  registry.prepare("ann", ["CODE shop.test open-sesame"])
  registry.prepare("bo", ["TRANSFER shop.test open-sesame"])
  registry
}

// Returns the reply without its empty line.
pub fn Practice.send(edit self, registrar: Str, line: Str) -> Text {
  session = negotiate(
    Registrar.of(registrar) else panic("not a registrar's name"),
    @features.map(feature => Text(feature.name)),
    @policy.features,
  )
  request = protocol.parse(line) catch refusal { return reply.refused(refusal).trim_end() }
  answer = match request {
    :query(query) => desk.answer(@state, @policy, session, query)
    :command(command) => desk.run(edit @state, @policy, accounts, session, command)
    :login(_, _, _) | :logout => panic("connections.tests covers signing in and out")
  }

  answer.trim_end()
}

// Returns just the reply's first line.
pub fn Practice.outcome(edit self, registrar: Str, line: Str) -> Text {
  @send(registrar, line).cut('\n').0
}

// Returns the value of one of the reply's fields.
pub fn Practice.field(edit self, registrar: Str, line: Str, key: Str) -> Text? {
  answer = @send(registrar, line)
  for field in answer.lines() {
    if field.strip_prefix("{key} ") is some(value) { return value }
  }

  none
}

// Returns the fields of the registrar's statement.
pub fn Practice.statement(edit self, registrar: Str, after: Str = "") -> List<Text> {
  answer = @send(registrar, "STATEMENT {after}")
  expect answer.starts_with("1000 ok\n")
  answer.lines()[1..].map(field => Text(field))
}

pub fn Practice.expect_reply(edit self, registrar: Str, line: Str, code: Str, fields: [Str] = []) {
  expect_answer(line, @send(registrar, line), code, fields)
}

// Expects the line's answer to have this result code and these fields, and no entry but one that's
// listed.
pub fn expect_answer(line: Str, answer: Str, code: Str, fields: [Str]) {
  expect (line, answer.first_bytes(4)) == (line, code)
  for field in fields { expect answer.lines().has(field) }

  for field in answer.lines() {
    if field.starts_with("entry ") { expect fields.has(field) and answer.ends_with("\n{field}") }
  }
}

pub fn Practice.credit(edit self, account: Str, amount: Int) {
  @prepare("operator", ["CREDIT {account} {amount}"])
}

pub fn Practice.advance(edit self, jump: Str) { @prepare("operator", ["ADVANCE {jump}"]) }

// Sends lines that all have to be accepted.
pub fn Practice.prepare(edit self, registrar: Str, lines: [Str]) {
  for line in lines { expect @outcome(registrar, line) == "1000 ok" }
}

// Everything that a registry has stored, in a form that can be compared. It leaves out the rows of
// dropped entries, since how soon those are removed depends on the jumps.
pub data Contents {
  today: Int,
  registrations: List<(DomainName, Registration)>,
  links: List<(DomainName, Links)>,
  contacts: List<(ContactId, Contact)>,
  hosts: List<(HostName, Host)>,
  notices: List<((Registrar, Int), Notice)>,
  last_notice_id: Int,
  dropped_notices: List<(Registrar, Size)>,
  balances: List<(Registrar, Balance)>,
  entries: List<((Registrar, Int), Entry)>,
}

pub fn Practice.contents(self) -> Contents {
  Contents {
    today: @state.today,
    registrations: @state.registrations.all().to_list(),
    links: @state.links.all().to_list(),
    contacts: @state.contacts.all().to_list(),
    hosts: @state.hosts.all().to_list(),
    notices: @state.notices.all().to_list(),
    last_notice_id: @state.last_notice_id,
    dropped_notices: @state.dropped_notices.all().to_list(),
    balances: @state.balances.all().to_list(),
    entries: @state.entries.all()
      .to_list()
      .filter((((registrar, number), _)) => number > @state.balance_of(registrar).last_dropped),
  }
}
