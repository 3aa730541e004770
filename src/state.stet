// The stored data. state_rules.stet has the rules that every change to it has to follow.
part state_rules

import addr
import server/saved_state
import server/store
import ./calendar { Day }
import ./names { ContactId, DomainName, HostName, Registrar }
import ./registration { Registration }

// One jump of the clock may rewrite every name, in a single change.
pub const max_names = 100_000

pub type Email = Text where names.is_word(it, 254) and is_email(it)
pub type Person = Text where 1 <= it.size <= 255 and not it.chars.any(c => c.is_unsafe_to_print())

fn is_email(text: Str) -> Bool {
  text.count("@") == 1 and not text.starts_with("@") and not text.ends_with("@")
}

pub data Contact { sponsor: Registrar, email: Email, person: Person }

// 13 is the usual limit, since that many fit in a small DNS reply.
pub type Addresses = List<addr.Addr> where it.size <= 13
pub type Servers = List<HostName> where it.size <= 13

pub data Host { creator: Registrar, addresses: Addresses }

// What a name refers to. It's kept apart from the Registration, which the clock rewrites often.
pub data Links {
  registrant: ContactId,
  admin: ContactId? = none,
  tech: ContactId? = none,
  servers: Servers = [],
}

pub spec fn Links.has_contact(self, id: ContactId) -> Bool {
  @registrant == id or @admin == id or @tech == id
}

// Each contact that the name has, with its role.
pub fn Links.contacts(self) -> List<(Text, ContactId)> {
  var contacts: List<(Text, ContactId)> = [("registrant", @registrant)]
  if @admin is some(id) { contacts.push(("admin", id)) }
  if @tech is some(id) { contacts.push(("tech", id)) }
  contacts
}

pub type TransferEvent = requested | approved | rejected | canceled

pub data Notice {
  day: Day,
  name: DomainName,
  event: TransferEvent,
  losing: Registrar,
  gaining: Registrar,
}

pub type EntryKind = credit | create | renew | auto_renew | restore | transfer | refund

pub fn EntryKind.word(self) -> Text { @name.replace("_", "-") }

// A line of a registrar's statement. A charge is negative, and only a credit has no name.
pub data Entry { day: Day, kind: EntryKind, name: DomainName?, amount: Int, balance: Int }

// What a registrar has, as of the entry with that number.
pub data Balance {
  amount: Int = 0,
  last_entry: Size = 0,
  last_dropped: Size = 0,  // The entries up to this one are gone, even if their rows aren't yet.
} where last_dropped <= last_entry

pub data RegistrationIndexes { ends: store.Index<Day>, registrar: store.Index<Registrar> }
pub data LinkIndexes { contact: store.Index<ContactId>, host: store.Index<HostName> }
pub data ContactIndexes { sponsor: store.Index<Registrar> }
pub data HostIndexes { creator: store.Index<Registrar>, parent: store.Index<DomainName> }

pub RegistrationIndexes is store.Indexes<DomainName, Registration> {
  fn add_keys(edit self, _name: DomainName, registration: Registration) {
    @ends.add(registration.ends)
    @registrar.add(registration.sponsor)
    if registration.gaining is some(gaining) { @registrar.add(gaining) }
  }
}

pub LinkIndexes is store.Indexes<DomainName, Links> {
  fn add_keys(edit self, _name: DomainName, links: Links) {
    claim every id: ContactId {
      @contact.has(id) == ((old @contact).has(id) or links.has_contact(id))
    }

    claim every host: HostName {
      @host.has(host) == ((old @host).has(host) or links.servers.has(host))
    }

    @contact.add(links.registrant)
    if links.admin is some(id) { @contact.add(id) }
    if links.tech is some(id) { @contact.add(id) }
    for host in links.servers { @host.add(host) }
  }
}

pub ContactIndexes is store.Indexes<ContactId, Contact> {
  fn add_keys(edit self, _id: ContactId, contact: Contact) { @sponsor.add(contact.sponsor) }
}

pub HostIndexes is store.Indexes<HostName, Host> {
  fn add_keys(edit self, name: HostName, host: Host) {
    @creator.add(host.creator)
    @parent.add(name.parent())
  }
}

pub data State {
  today: Day = calendar.first_day,
  registrations: store.Table<DomainName, Registration, store.InMemory, RegistrationIndexes> =
    store.Table(),
  links: store.Table<DomainName, Links, store.InMemory, LinkIndexes> = store.Table(),
  contacts: store.Table<ContactId, Contact, store.InMemory, ContactIndexes> = store.Table(),
  hosts: store.Table<HostName, Host, store.InMemory, HostIndexes> = store.Table(),
  // This still has the rows of some dropped notices, so read it through notices.stet's Queue.
  notices: store.Table<(Registrar, Int), Notice> = store.Table(),
  last_notice_id: Int = 0,
  // How many of each registrar's oldest notices are gone, though their rows aren't yet.
  dropped_notices: store.Table<Registrar, Size> = store.Table(),
  balances: store.Table<Registrar, Balance> = store.Table(),
  entries: store.Table<(Registrar, Int), Entry> = store.Table(),
}

pub State is store.Tables

pub const database = saved_state.Database<State>.new()

// **In use.** Every contact and host that a name has exists. This reads the names themselves, and
// not the index of uses.
pub spec fn State.is_valid(self) -> Bool {
  every name: DomainName {
    match @links.row(name) {
      none => @registrations.row(name) is none
      some(links) => @registrations.row(name) is not none and @has_targets_of(links)
    }
  }
}

pub spec fn State.has_targets_of(self, links: Links) -> Bool {
  (every id: ContactId {
    if links.has_contact(id) { @contacts.row(id) is not none }
  }) and every host in links.servers { @hosts.row(host) is not none }
}

// No name is in a stage that has ended.
pub spec fn State.is_up_to_date(self) -> Bool {
  every name: DomainName {
    if @registrations.row(name) is some(registration) { @today < registration.ends }
  }
}

pub proof fn a_new_registry_is_valid() { claim State {}.is_valid() and State {}.is_up_to_date() }

// The name has to be registered.
pub fn State.links_of(self, name: DomainName) -> Links {
  @links.get(name) else panic("every registered name has links")
}

// Returns the names whose stage will have ended by this day, which are all that a jump to it moves
// on.
pub fn State.names_due(self, day: Day) -> List<(DomainName, Registration)> {
  claim every i in 0..result.size {
    @registrations.row(result[i].0) == result[i].1 and result[i].1.ends <= day
  }

  claim every name: DomainName {
    if @registrations.row(name) is some(was) and was.ends <= day {
      any i in 0..result.size { result[i].0 == name }
    }
  }

  @registrations.all_by(it => it.ends).through(day).to_list()
}

// The name becomes available, and frees what it referred to.
pub fn State.remove_name(edit self, name: DomainName) {
  @registrations.remove(name)
  @links.remove(name)
}

// Every registrar starts with nothing.
pub fn State.balance_of(self, registrar: Registrar) -> Balance {
  @balances.get(registrar) else Balance {}
}

// The entry with that number in the registrar's statement.
pub spec fn State.entry(self, registrar: Registrar, number: Int) -> Entry? {
  if number > @balance_of(registrar).last_dropped {
    @entries.row((registrar, number))
  } else {
    none
  }
}

pub fn State.names_using_contact(self, id: ContactId) -> Int {
  @links.count_by(it => it.contact, id)
}

pub fn State.names_using_host(self, name: HostName) -> Int { @links.count_by(it => it.host, name) }

pub fn State.users_of_host(self, name: HostName) -> List<DomainName> {
  claim every user: DomainName { result.has(user) == @uses_host(user, name) }

  @links.all_with_key(it => it.host, name).keys()
}

pub spec fn State.uses_host(self, user: DomainName, host: HostName) -> Bool {
  @links.row(user) is some(links) and links.servers.has(host)
}
