// These tests break each rule in `State.rules` on purpose, which the commands never do.
import ./policy { Policy }
import ./practice { Practice }

// Returns the rule that the edit breaks, in a registry where shop.test uses a contact and a host.
fn broken_by(make_edit: fn(edit State)) -> Text? {
  var registry = Practice.with_name()
  registry.prepare("ann", ["HOST CREATE ns.example.com", "UPDATE shop.test ns=ns.example.com"])
  broken_in(registry, make_edit)
}

fn broken_in(registry: Practice, make_edit: fn(edit State)) -> Text? {
  var after = copy registry.state, tx = saved_state.fake_tx("", Moment.epoch())
  make_edit(edit after)
  saved_state.run_rules(registry.state, after, edit tx)
  tx.broken_rule.map(rule => "{rule}")
}

test "the clock can't go back, or leave a name behind" {
  expect broken_by(state => { state.today += 4 }) is none
  expect broken_by(state => { state.today += 5 }) == "no name stays in a stage that has ended"
  expect broken_by(state => { state.today -= 1 }) == "the clock never goes back"
}

test "a name can't change hands without a transfer" {
  expect broken_by(state => {
    state.registrations.put("shop.test", Registration("bo", 1, state.today, Policy {}))
  }) == "a name only passes to the registrar that asked for it"
}

test "a name and its links go together" {
  rule = "a name has links exactly while it's registered"
  expect broken_by(state => state.links.remove("shop.test")) == rule
  expect broken_by(state => state.registrations.remove("shop.test")) == rule
  expect broken_by(state => state.remove_name("shop.test")) is none
}

test "a name can't be left with a missing contact or host" {
  expect broken_by(state => state.contacts.remove("sam")) is none
  expect broken_by(state => state.contacts.remove("pat")) == "a contact that's in use isn't deleted"
  expect broken_by(state => state.hosts.remove("ns.example.com"))
    == "a host that's in use isn't deleted"

  links = each(
    Links { registrant: "pat", tech: "nobody" },
    Links { registrant: "pat", servers: ["no.example.com"] },
  )
  expect broken_by(state => state.links.put("shop.test", links))
    == "a name only uses contacts and hosts that exist"
}

test "a contact or a host can't be given another creator" {
  rule = "a contact or a host keeps its creator"
  contact = Contact { sponsor: "ann", email: "sam@example.com", person: "Sam" }
  expect broken_by(state => state.contacts.put("sam", contact)) == rule
  host = Host { creator: "bo", addresses: [] }
  expect broken_by(state => state.hosts.put("ns.example.com", host)) == rule
}

test "a name can't be given another registrar's contact, but can keep one" {
  links = each(
    Links { registrant: "sam" },
    Links { registrant: "pat", admin: "sam" },
    Links { registrant: "pat", tech: "sam" },
  )
  expect broken_by(state => state.links.put("shop.test", links))
    == "a name is only given its sponsor's contacts"

  var registry = Practice.with_transfer("2027-06-01")
  registry.prepare("ann", ["APPROVE shop.test"])
  expect broken_in(registry, state => state.links.put("shop.test", links)) is none
}

test "a name that's locked, in transfer or in recovery can't be updated, and nor can its hosts" {
  var registry = Practice.with_transfer("2027-06-01")
  if each(none, some("LOCK"), some("DELETE")) is some(verb) {
    registry.prepare("ann", ["REJECT shop.test", "{verb} shop.test"])
  }

  rule = "a frozen name isn't updated, and nor are the hosts under it"
  links = Links { registrant: "pat", tech: "pat" }
  expect broken_in(registry, state => state.links.put("shop.test", links)) == rule
  host = Host { creator: "ann", addresses: [] }
  expect broken_in(registry, state => state.hosts.put("ns.shop.test", host)) == rule
  expect broken_in(registry, state => state.hosts.put("ns.cafe.test", host)) is none
}

test "a host's addresses can only change while the name that it's under is registered" {
  var registry = Practice.with_name()
  registry.prepare("ann", ["HOST CREATE ns.shop.test 192.0.2.1"])
  registry.prepare("bo", ["CREATE blog.test 1 sam ns=ns.shop.test"])
  stripped = Host { creator: "ann", addresses: [] }
  expect broken_in(registry, state => state.hosts.put("ns.shop.test", stripped)) is none
  registry.prepare("ann", ["DELETE shop.test"])
  expect broken_in(registry, state => state.hosts.put("ns.shop.test", stripped))
    == "a host keeps its addresses while its name isn't registered"
}
