// Carries out a signed-in registrar's requests, and words the replies. Nothing here waits.
import ./contacts
import ./names { Registrar }
import ./protocol { Command, Query }
import ./reply { Fields }
import ./state { Contact, State }
import ./test_clock

pub data Session { registrar: Registrar }

// Returns the reply to a query.
pub fn answer(state: State, session: Session, query: Query) -> Text {
  reply.accepted(look_up(state, session, query)) catch refusal { reply.refused(refusal) }
}

// Returns the reply to a command. It works on a draft, so one that's refused changes nothing.
pub fn run(edit state: State, session: Session, command: Command) -> Text {
  var draft = copy state
  fields = apply(edit draft, session, command) catch refusal { return reply.refused(refusal) }
  state = draft
  reply.accepted(fields)
}

fn look_up(state: State, session: Session, query: Query) -> Fields {
  match query {
    :clock => test_clock.describe(state)
    :contact(id) => contacts.describe(state, session.registrar, id)
  }
}

fn apply(edit state: State, session: Session, command: Command) -> Fields {
  registrar = session.registrar
  match command {
    :advance(jump) => {
      test_clock.advance(edit state, registrar, jump)
      test_clock.describe(state)
    }
    :create_contact(id, email, person) => {
      contacts.create(edit state, id, Contact { sponsor: registrar, email, person })
      contacts.describe(state, registrar, id)
    }
    :update_contact(id, email, person) => {
      contacts.update(edit state, id, Contact { sponsor: registrar, email, person })
      contacts.describe(state, registrar, id)
    }
    :delete_contact(id) => {
      contacts.delete(edit state, registrar, id)
      []
    }
  }
}
