// Carries out a signed-in registrar's requests, and words the replies. Nothing here waits.
import ./contacts
import ./names { Registrar }
import ./protocol { Command }
import ./reply { Fields }
import ./state { Contact, State }

pub data Session { registrar: Registrar }

// Returns the reply. The command works on a draft, so one that's refused changes nothing.
pub fn run(edit state: State, session: Session, command: Command) -> Text {
  var draft = copy state
  fields = apply(edit draft, session, command) catch refusal { return reply.refused(refusal) }
  state = draft
  reply.accepted(fields)
}

fn apply(edit state: State, session: Session, command: Command) -> Fields {
  match command {
    :create_contact(id, email, person) =>
      contacts.create(edit state, id, Contact { sponsor: session.registrar, email, person })
  }

  []
}
