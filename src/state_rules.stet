// The rules that every change to the stored data has to follow. Each reads only what the change
// touched, so that it stays cheap as the tables grow.
part of state

pub State is saved_state.Stored {
  // This runs after every change, and nothing is saved if a rule is broken.
  fn rules(before: State, after: State, edit tx: saved_state.Tx) {
    // These three are only checked. A rule's proof starts from any rows at all, and a correct
    // command fails these if its rows were already wrong, as RENEW does for a name with no links.
    tx.guard_rule(
      "a name has links exactly while it's registered",
      pairs_names_with_links(before, after),
    )
    tx.guard_rule(
      "a name only uses contacts and hosts that exist",
      links_only_to_what_exists(before, after),
    )
    tx.guard_rule("no name stays in a stage that has ended", leaves_no_name_behind(after))

    // What's proved in their place is that a registry with no such rows never gains one.
    if not tx.skips_proof {
      proved require if before.is_valid() { after.is_valid() }
      proved require if before.is_up_to_date() { after.is_up_to_date() }
    }

    // The rest are proved from any rows. Each is stated here, since a helper that stated several
    // would have to prove them for any two states, and not just for those that a change leads to.
    check_and_prove(edit tx, "the clock never goes back", after.today >= before.today)
    check_and_prove(
      edit tx,
      "a name only passes to the registrar that asked for it",
      passes_only_to_askers(before, after),
    )
    check_and_prove(
      edit tx,
      "a contact that's in use isn't deleted",
      deletes_no_used_contact(before, after),
    )
    check_and_prove(
      edit tx,
      "a host that's in use isn't deleted",
      deletes_no_used_host(before, after),
    )
    check_and_prove(
      edit tx,
      "a contact or a host keeps its creator",
      changes_no_creator(before, after),
    )
    check_and_prove(
      edit tx,
      "a name is only given its sponsor's contacts",
      gives_only_sponsors_contacts(before, after),
    )
    check_and_prove(
      edit tx,
      "a frozen name isn't updated, and nor are the hosts under it",
      updates_nothing_frozen(before, after),
    )
    check_and_prove(
      edit tx,
      "a host keeps its addresses while its name isn't registered",
      sets_addresses_only_under_names(before, after),
    )
  }
}

// Checks a rule as the server runs, and has the prover show that no change breaks it.
inline fn check_and_prove(edit tx: saved_state.Tx, rule: Literal, holds: Bool) {
  is_kept = tx.keeps_rule(rule, holds)
  proved require is_kept
}

// ## Names

fn passes_only_to_askers(before: State, after: State) -> Bool {
  after.registrations.all_changes(before.registrations, (_, earlier, later) => {
    match (earlier, later) {
      (some(was), some(now)) => now.sponsor == was.sponsor or was.gaining == now.sponsor
      else => true
    }
  })
}

fn pairs_names_with_links(before: State, after: State) -> Bool {
  after.registrations.all_changes(before.registrations, (name, _, _) => after.is_paired(name))
    and after.links.all_changes(before.links, (name, _, _) => after.is_paired(name))
}

fn State.is_paired(self, name: DomainName) -> Bool { @registrations.has(name) == @links.has(name) }

fn leaves_no_name_behind(after: State) -> Bool {
  after.registrations.all_by(it => it.ends).through(after.today).count() == 0
}

// ## What names use

fn links_only_to_what_exists(before: State, after: State) -> Bool {
  after.links.all_changes(before.links, (_, _, later) => {
    links = later else return true
    links.contacts().all(((_, id)) => after.contacts.has(id))
      and links.servers.all(host => after.hosts.has(host))
  })
}

fn deletes_no_used_contact(before: State, after: State) -> Bool {
  after.contacts.all_changes(before.contacts, (id, _, _) => {
    after.contacts.has(id) or after.names_using_contact(id) == 0
  })
}

// `links_only_to_what_exists` covers any new user. This finds the others in `before`, since an
// index that the change has edited is slow to search, and a jump may clear a million hosts.
fn deletes_no_used_host(before: State, after: State) -> Bool {
  after.hosts.all_changes(before.hosts, (name, _, _) => {
    after.hosts.has(name)
      or before.users_of_host(name).all(user => after.links.get(user)?.servers.has(name) != true)
  })
}

// ## What may be updated

fn changes_no_creator(before: State, after: State) -> Bool {
  after.hosts.all_changes(before.hosts, (_, earlier, later) => {
    earlier is none or later is none or earlier?.creator == later?.creator
  })
    and after.contacts.all_changes(before.contacts, (_, earlier, later) => {
      earlier is none or later is none or earlier?.sponsor == later?.sponsor
    })
}

fn gives_only_sponsors_contacts(before: State, after: State) -> Bool {
  after.links.all_changes(before.links, (name, earlier, later) => {
    links = later else return true
    after.may_fill_role(name, earlier?.registrant, links.registrant)
      and after.may_fill_role(name, earlier?.admin, links.admin)
      and after.may_fill_role(name, earlier?.tech, links.tech)
  })
}

// A role may keep the contact that it had, which after a transfer is the old sponsor's.
fn State.may_fill_role(self, name: DomainName, earlier: ContactId?, later: ContactId?) -> Bool {
  id = later else return true
  earlier == id
    or (@contacts.get(id) is some(contact) and @registrations.get(name)?.sponsor == contact.sponsor)
}

fn updates_nothing_frozen(before: State, after: State) -> Bool {
  after.links.all_changes(before.links, (name, _, later) => {
    later is none or not before.is_frozen(name)
  })
    and after.hosts.all_changes(before.hosts, (host, _, later) => {
      later is none or not before.is_frozen(host.parent())
    })
}

// This doesn't ask `Registration.refusal`, or a slip there would change the rule too.
fn State.is_frozen(self, name: DomainName) -> Bool {
  @registrations.get(name) is some(registration)
    and (registration.is_locked or registration.stage is :transfer | :recovery | :release)
}

fn sets_addresses_only_under_names(before: State, after: State) -> Bool {
  after.hosts.all_changes(before.hosts, (host, earlier, later) => {
    (some(was), some(now)) = (earlier, later) else return true
    now.addresses == was.addresses or before.registrations.has(host.parent())
  })
}
