// Parses a line into a request. README.md lists the commands.
import ./names { ContactId }
import ./reply { Refusal }
import ./state { Email, Person }

pub type Request = login(account: Text, token: Text) | logout | command(Command)

// A request that changes the registry.
pub type Command = create_contact(id: ContactId, email: Email, person: Person)

const verbs: List<Text> = ["LOGIN", "LOGOUT", "CONTACT"]

pub fn parse(line: [u8]) -> Request {
  text = line.utf8() else fail Refusal.unknown_command
  words = text.words().list()
  match words[..] {
    ["LOGIN", account, token] => :login(account, token)
    ["LOGOUT"] => :logout
    ["CONTACT", "CREATE", id, email, _, ..] =>
      :command(:create_contact(parse_contact_id(id), parse_email(email), parse_person(words[4..])))
    [verb, ..] if verbs.has(verb) => fail Refusal.bad_arguments
    else => fail Refusal.unknown_command
  }
}

fn parse_contact_id(word: Str) -> ContactId {
  ContactId.read(word) else fail Refusal.bad_contact_id
}

fn parse_email(word: Str) -> Email { Email.of(word) else fail Refusal.bad_email }

fn parse_person(words: [Str]) -> Person { Person.of(words.join(" ")) else fail Refusal.bad_person }
