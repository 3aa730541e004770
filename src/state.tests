// These tests break each rule in `State.rules` on purpose, which the commands never do.
import ./policy { Policy }
import ./practice { Practice }

// Returns the rule that the edit breaks, in a registry where shop.test uses a contact and a host.
fn broken_by(make_edit: fn(edit State)) -> Text? {
  var registry = Practice.with_name()
  registry.prepare("ann", ["HOST CREATE ns.example.com", "UPDATE shop.test ns=ns.example.com"])
  var after = copy registry.state, tx = saved_state.fake_tx("", Moment.epoch())
  make_edit(edit after)
  saved_state.run_rules(registry.state, after, edit tx)
  tx.broken_rule.map(rule => "{rule}")
}

test "the clock can't go back, or leave a name behind" {
  expect broken_by(state => { state.today += 4 }) is none
  expect broken_by(state => { state.today += 5 }) == "no name stays in a stage that has ended"
  expect broken_by(state => { state.today -= 1 }) == "the clock never goes back"
}

test "a name can't change hands without a transfer" {
  expect broken_by(state => {
    state.registrations.put("shop.test", Registration("bo", 1, state.today, Policy {}))
  }) == "a name only passes to the registrar that asked for it"
}

test "a name and its links go together" {
  rule = "a name has links exactly while it's registered"
  expect broken_by(state => state.links.remove("shop.test")) == rule
  expect broken_by(state => state.registrations.remove("shop.test")) == rule
  expect broken_by(state => state.replace_registration("shop.test", none)) is none
}

test "a name can't be left with a missing contact or host" {
  expect broken_by(state => state.contacts.remove("sam")) is none
  expect broken_by(state => state.contacts.remove("pat")) == "a contact that's in use isn't deleted"
  expect broken_by(state => state.hosts.remove("ns.example.com"))
    == "a host that's in use isn't deleted"

  links = each(
    Links { registrant: "pat", tech: "nobody" },
    Links { registrant: "pat", servers: ["no.example.com"] },
  )
  expect broken_by(state => state.links.put("shop.test", links))
    == "a name only uses contacts and hosts that exist"
}
