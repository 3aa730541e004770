// The stored data, and the rules that every change to it has to follow.
import server/saved_state
import server/store
import ./calendar { Day }
import ./names { ContactId, Registrar }

pub type Email = Text where names.is_word(it, 254) and is_email(it)
pub type Person = Text where 1 <= it.size <= 255 and not it.chars.any(c => c.is_unsafe_to_print())

fn is_email(text: Str) -> Bool {
  text.count("@") == 1 and not text.starts_with("@") and not text.ends_with("@")
}

pub data Contact { sponsor: Registrar, email: Email, person: Person }

pub data State {
  today: Day = calendar.first_day,
  contacts: store.Table<ContactId, Contact> = store.Table(),
}

pub State is store.Tables

pub const database = saved_state.Database<State>.new()

pub State is saved_state.Stored {
  // This runs after every change, and nothing is saved if a rule is broken.
  fn rules(before: State, after: State, edit tx: saved_state.Tx) {
    tx.guard_rule("the clock never goes back", after.today >= before.today)
  }
}
