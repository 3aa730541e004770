// The stored data, and the rules that every change to it has to follow.
import addr
import server/saved_state
import server/store
import ./calendar { Day }
import ./names { ContactId, DomainName, HostName, Registrar }
import ./registration { Registration }

// One jump of the clock may rewrite every name, in a single change.
pub const max_names = 100_000

pub type Email = Text where names.is_word(it, 254) and is_email(it)
pub type Person = Text where 1 <= it.size <= 255 and not it.chars.any(c => c.is_unsafe_to_print())

fn is_email(text: Str) -> Bool {
  text.count("@") == 1 and not text.starts_with("@") and not text.ends_with("@")
}

pub data Contact { sponsor: Registrar, email: Email, person: Person }

// 13 is the usual limit, since that many fit in a small DNS reply.
pub type Addresses = List<addr.Addr> where it.size <= 13
pub type Servers = List<HostName> where it.size <= 13

pub data Host { creator: Registrar, addresses: Addresses }

// What a name refers to. It's kept apart from the Registration, which the clock rewrites often.
pub data Links {
  registrant: ContactId,
  admin: ContactId? = none,
  tech: ContactId? = none,
  servers: Servers = [],
}

// Each contact that the name has, with its role.
pub fn Links.contacts(self) -> List<(Text, ContactId)> {
  var contacts: List<(Text, ContactId)> = [("registrant", @registrant)]
  if @admin is some(id) { contacts.push(("admin", id)) }
  if @tech is some(id) { contacts.push(("tech", id)) }
  contacts
}

pub type TransferEvent = requested | approved | rejected | canceled

pub data Notice {
  day: Day,
  name: DomainName,
  event: TransferEvent,
  losing: Registrar,
  gaining: Registrar,
}

pub data RegistrationIndexes { ends: store.Index<Day>, registrar: store.Index<Registrar> }
pub data LinkIndexes { contact: store.Index<ContactId>, host: store.Index<HostName> }
pub data ContactIndexes { sponsor: store.Index<Registrar> }
pub data HostIndexes { creator: store.Index<Registrar> }

pub RegistrationIndexes is store.Indexes<DomainName, Registration> {
  fn add_keys(edit self, _name: DomainName, registration: Registration) {
    @ends.add(registration.ends)
    @registrar.add(registration.sponsor)
    if registration.gaining is some(gaining) { @registrar.add(gaining) }
  }
}

pub LinkIndexes is store.Indexes<DomainName, Links> {
  fn add_keys(edit self, _name: DomainName, links: Links) {
    @contact.add(links.registrant)
    if links.admin is some(id) { @contact.add(id) }
    if links.tech is some(id) { @contact.add(id) }
    for host in links.servers { @host.add(host) }
  }
}

pub ContactIndexes is store.Indexes<ContactId, Contact> {
  fn add_keys(edit self, _id: ContactId, contact: Contact) { @sponsor.add(contact.sponsor) }
}

pub HostIndexes is store.Indexes<HostName, Host> {
  fn add_keys(edit self, _name: HostName, host: Host) { @creator.add(host.creator) }
}

pub data State {
  today: Day = calendar.first_day,
  registrations: store.Table<DomainName, Registration, store.InMemory, RegistrationIndexes> =
    store.Table(),
  links: store.Table<DomainName, Links, store.InMemory, LinkIndexes> = store.Table(),
  contacts: store.Table<ContactId, Contact, store.InMemory, ContactIndexes> = store.Table(),
  hosts: store.Table<HostName, Host, store.InMemory, HostIndexes> = store.Table(),
  notices: store.Table<(Registrar, Int), Notice> = store.Table(),
  last_notice_id: Int = 0,
}

pub State is store.Tables

pub const database = saved_state.Database<State>.new()

pub State is saved_state.Stored {
  // This runs after every change, and nothing is saved if a rule is broken.
  fn rules(before: State, after: State, edit tx: saved_state.Tx) {
    tx.guard_rule("the clock never goes back", after.today >= before.today)
  }
}

// The name has to be registered.
pub fn State.links_of(self, name: DomainName) -> Links {
  @links.get(name) else panic("every registered name has links")
}

// With none, the name becomes available, and frees what it referred to.
pub fn State.replace_registration(edit self, name: DomainName, replacement: Registration?) {
  if replacement is some(registration) {
    @registrations.put(name, registration)
  } else {
    @registrations.remove(name)
    @links.remove(name)
  }
}

pub fn State.names_using_contact(self, id: ContactId) -> Int {
  @links.count_by(it => it.contact, id)
}

pub fn State.names_using_host(self, name: HostName) -> Int { @links.count_by(it => it.host, name) }
