// Random sessions, run on a registry that jumps, one that moves day by day, and a plain model.
import random { Rng }
import time { Date }
import ./calendar { Years }
import ./model { Model }
import ./names { Zone }
import ./policy { Days, Policy, Price, Quota }
import ./practice { Practice }
import ./session { Feature }

// There are few of each, so that commands often meet.
const registrars: List<Text> = ["ann", "bo", "cy"]
const domain_names: List<Text> = ["a.test", "b.test", "c.test", "d.test"]
const contact_ids: List<Text> = ["ann", "bo", "cy", "kim", "lee"]
const host_names: List<Text> = ["ns.example.com", "ns.example.org", "ns.a.test", "x.ns.b.test"]

// ## Drawing a session

fn pick<T: Copy>(edit rng: Rng, choices: [T]) -> T { choices[rng.below(choices.size)] }

fn draw_policy(edit rng: Rng) -> Policy {
  max_years: Years = pick(edit rng, [1, 2, 5, 10])
  new_days: Days = pick(edit rng, [0, 1, 5])
  renewal_days: Days = pick(edit rng, [0, 30, 180])
  grace_days: Days = pick(edit rng, [0, 3, 180])
  auto_renew = pick(edit rng, [false, true])

  // The server refuses to start with this one.
  if max_years == 1 and renewal_days == 0 and grace_days == 0 and not auto_renew {
    return draw_policy(edit rng)
  }

  Policy {
    max_years,
    new_days,
    renewal_days,
    grace_days,
    auto_renew,
    recovery_days: pick(edit rng, [1, 30, 180]),
    release_days: pick(edit rng, [1, 5]),
    transfer_days: pick(edit rng, [1, 5, 180]),
    transfer_wait_days: pick(edit rng, [0, 3, 60]),
    quota: draw_quota(edit rng),
  }
}

fn draw_quota(edit rng: Rng) -> Quota { pick(edit rng, [1, 2, 3, 4, 25_000]) }

// A third of the time, everything is free.
fn with_drawn_prices(edit rng: Rng, policy: Policy) -> Policy {
  prices: List<Price> = if rng.below(3) == 0 { [0] } else { [0, 1, 3, 7, 10] }
  Policy {
    ..policy,
    create_price: pick(edit rng, prices),
    renew_price: pick(edit rng, prices),
    transfer_price: pick(edit rng, prices),
    restore_price: pick(edit rng, prices),
  }
}

// The zone that the names are in may be dropped, and one that a host is in may be added.
fn with_drawn_zones(edit rng: Rng, policy: Policy) -> Policy {
  zones: List<Zone> = [pick(edit rng, ["test", "test", "demo"]), pick(edit rng, ["org", "net"])]
  Policy { ..policy, zones }
}

// Each registrar starts with a contact whose id is its own name.
fn draw_contact(edit rng: Rng, registrar: Text) -> Text {
  if rng.below(2) == 0 { registrar } else { pick(edit rng, contact_ids) }
}

fn draw_setting(edit rng: Rng, registrar: Text) -> Text {
  match rng.below(6) {
    0 => pick(edit rng, ["admin=", "tech=", "ns="])
    1 => "ns={pick(edit rng, host_names)}"
    2 => "ns={host_names.filter(_ => rng.below(2) == 0).join(",")}"
    else => "{pick(edit rng, model.roles)}={draw_contact(edit rng, registrar)}"
  }
}

const other_verbs: List<Text> = [
  "CONTACT CREATE", "CONTACT UPDATE", "CONTACT DELETE", "HOST CREATE", "HOST UPDATE", "HOST DELETE",
  "ACK",
]

// Returns a well-formed line, which may have any number of things wrong with it.
fn draw_line(edit rng: Rng, plain: Model, registrar: Text, verb: Str) -> Text {
  (key, id, host) =
    (pick(edit rng, domain_names), pick(edit rng, contact_ids), pick(edit rng, host_names))
  (serial, is_odd) = (rng.below(200), rng.below(6) == 0)
  years = pick(edit rng, [1, 1, 1, 2, 4, 9])
  settings = "{draw_setting(edit rng, registrar)} {draw_setting(edit rng, registrar)}"
  match verb {
    "CREATE" => "CREATE {key} {years} {draw_contact(edit rng, registrar)} {settings}"
    "RENEW" if is_odd => "RENEW {key} {plain.today} {years}"
    "RENEW" => "RENEW {key} {plain.names.get(key)?.expires else plain.today} {years}"
    "UPDATE" => "UPDATE {key} {settings}"
    "CODE" if is_odd => "CODE {key}"
    "CODE" | "TRANSFER" => "{verb} {key} sesame-{serial % 2}"
    "CONTACT DELETE" => "{verb} {id}"
    "CONTACT CREATE" | "CONTACT UPDATE" => "{verb} {id} p{serial}@example.com P{serial}"
    "HOST DELETE" => "{verb} {host}"
    "HOST CREATE" | "HOST UPDATE" if host.ends_with(".test") == is_odd => "{verb} {host}"
    "HOST CREATE" | "HOST UPDATE" => "{verb} {host} 192.0.2.{serial}"
    "ACK" => "ACK {max(plain.notices_sent - serial % 8, 0)}"
    else => "{verb} {key}"
  }
}

// Draws up to this many commands with one verb, in search of one that the model accepts.
fn draw_command(edit rng: Rng, plain: Model, tries: Int) -> (Text, Text) {
  verb = pick(edit rng, model.Verb.all.map(it => it.word()) + other_verbs)
  var command: (Text, Text) = ("", "")
  for _ in 0..tries {
    registrar = pick(edit rng, registrars)
    command = (registrar, draw_line(edit rng, plain, registrar, verb))
    var trial = copy plain
    if trial.run(command.0, command.1) { break }
  }

  command
}

// Half of the jumps end on the day that a reply says something changes, or on the day before.
fn draw_days(edit rng: Rng, edit trio: Trio) -> Int {
  query = "INFO {pick(edit rng, domain_names)}"
  if rng.below(2) == 0
      and trio.jumping.field(pick(edit rng, registrars), query, "changes") is some(text)
      and Date.parse(text) is some(date) {
    return time.days_between(trio.plain.today, date) - rng.below(2)
  }

  pick(edit rng, [1, 2, 5, 30, 180, 365])
}

// ## Comparing

data Trio { jumping: Practice, stepping: Practice, plain: Model }

fn Trio.new(policy: Policy, start: Str) -> Trio {
  var trio = Trio {
    jumping: Practice { policy },
    stepping: Practice { policy },
    plain: Model { policy, today: Date.parse(start) else panic("not a date") },
  }

  trio.jumping.advance(start)
  trio.stepping.advance(start)
  trio.run("ann", "HOST CREATE ns.example.com")
  for registrar in registrars {
    trio.run(registrar, "CONTACT CREATE {registrar} {registrar}@example.com Someone")
  }

  trio
}

// Sends a request to both registries, and compares their replies with the model's.
fn Trio.compare_replies(edit self, registrar: Str, line: Str, is_accepted: Bool) {
  answer = @jumping.send(registrar, line)
  expect @stepping.send(registrar, line) == answer
  expect (line, answer.starts_with("1000 ok")) == (line, is_accepted)
  fields = answer.lines()[1..]
    .filter(field => not is_forecast(field))
    .map(field => @without_list_date(registrar, field))
  expect fields.join("\n") == @plain.fields(registrar, line, is_accepted).join("\n")
  if domain_names.first_where(key => answer.contains("\nname {key}\nstatus ")) is some(key) {
    expect forecast_in(answer) == forecast_in(@jumping.send(registrar, "INFO {key}"))
  }
}

// The date on a line of LIST has to be the `until` that INFO gives.
fn Trio.without_list_date(self, registrar: Str, field: Str) -> Text {
  ["name", key, status, until] = field.words().list()[..] else return field
  var reader = copy @jumping
  expect reader.field(registrar, "INFO {key}", "until") == until
  "name {key} {status}"
}

fn is_forecast(field: Str) -> Bool { field.cut(' ').0 is "until" | "then" | "changes" }

fn forecast_in(answer: Str) -> Text { answer.lines().filter(is_forecast).join("\n") }

// The model is slow to look ahead, so this is only called when the name may have changed.
fn Trio.expect_forecast(edit self, key: Str) {
  for registrar in registrars {
    expect forecast_in(@jumping.send(registrar, "INFO {key}"))
      == @plain.forecast(registrar, key).join("\n")
  }
}

fn Trio.run(edit self, registrar: Str, line: Str) {
  before = @jumping.contents()
  is_accepted = @plain.run(registrar, line)
  @compare_replies(registrar, line, is_accepted)
  if not is_accepted { expect @jumping.contents() == before }
}

fn Trio.advance(edit self, days: Int) {
  @jumping.advance("{days}")
  for _ in 0..days {
    @stepping.advance("1")
    @plain.tick()
  }

  for key in domain_names { @expect_forecast(key) }
}

fn Trio.expect_agreement(edit self) {
  expect @jumping.contents() == @stepping.contents()
  for key, host in @plain.hosts {
    expect @jumping.contents().hosts
      .any(((name, row)) => Text(name) == key and Text(row.creator) == host.creator)
  }

  queries = domain_names.map(key => "INFO {key}")
    + contact_ids.map(id => "CONTACT INFO {id}")
    + host_names.map(host => "HOST INFO {host}")
    + ["LIST", "POLL", "STATEMENT 0", "STATEMENT 3"]
  for registrar in registrars {
    for query in queries {
      @compare_replies(registrar, query, @plain.may_ask(registrar, query))
    }
  }

  // Each registrar reads the front of its queue.
  var reader = copy self
  for registrar, queue in @plain.queues {
    for notice in queue.first_items(5) { reader.run(registrar, "ACK {notice.number}") }
  }

  // Each owner tries to delete each of its contacts and hosts, and to change each host's addresses.
  for id, contact in @plain.contacts { @try_out(contact.creator, "CONTACT DELETE {id}") }
  for key, _ in @plain.hosts {
    owner = @plain.host_owner(key) else panic("it exists")
    for line in ["HOST DELETE {key}", "HOST UPDATE {key}", "HOST UPDATE {key} 192.0.2.250"] {
      @try_out(owner, line)
    }
  }
}

// Starts as many transfers as it can, in any order and most on one day, so that they end together.
fn Trio.start_transfers(edit self, edit rng: Rng) {
  var keys = copy domain_names
  rng.shuffle(edit keys)
  for key in keys {
    name = @plain.names.get(key) else continue
    @run(name.sponsor, "CODE {key} sesame-0")
    @run(
      pick(edit rng, registrars.filter(other => other != name.sponsor)),
      "TRANSFER {key} sesame-0",
    )
    if rng.below(4) == 0 { @advance(1) }
  }
}

// The server restarts with a policy that offers some of the features, and sessions ask for some.
// Half of the time that's all of them, so that the optional commands still get plenty of use.
fn Trio.change_features(edit self, edit rng: Rng) {
  has_all = rng.below(2) == 0
  offered = Feature.all.filter(_ => has_all or rng.below(2) > 0)
  asked_for = Feature.all.filter(_ => has_all or rng.below(3) > 0)
  @jumping.policy.features = offered
  @stepping.policy.features = offered
  @plain.policy.features = offered
  @jumping.features = asked_for
  @stepping.features = asked_for
  @plain.asked_for = asked_for
}

fn Trio.restart_with(edit self, policy: Policy) {
  @jumping.policy = policy
  @stepping.policy = policy
  @plain.policy = policy
}

fn Trio.change_prices(edit self, edit rng: Rng) {
  @restart_with(with_drawn_prices(edit rng, @plain.policy))
}

fn Trio.change_quota(edit self, edit rng: Rng) {
  @restart_with(Policy { ..@plain.policy, quota: draw_quota(edit rng) })
}

fn Trio.change_zones(edit self, edit rng: Rng) {
  @restart_with(with_drawn_zones(edit rng, @plain.policy))
}

// Usually gives enough for a few commands, and sometimes takes credit away or is refused.
fn Trio.credit(edit self, edit rng: Rng) {
  sender = pick(edit rng, ["operator", "operator", "operator", "ann"])
  account = pick(edit rng, registrars + ["zed"])
  @run(sender, "CREDIT {account} {pick(edit rng, [-40, -1, 0, 1, 7, 10, 30, 100])}")
}

// Compares what a command would do, and leaves the session as it was.
fn Trio.try_out(self, registrar: Str, line: Str) {
  var trial = copy self
  trial.run(registrar, line)
}

test "jumping, moving day by day and a plain model all agree" (seed: u64) {
  set_time_limit(120s)
  var rng = random.new(seed)
  var trio = Trio(draw_policy(edit rng), pick(edit rng, ["2027-01-01", "2027-02-28", "2028-02-29"]))
  trio.change_prices(edit rng)
  for _ in 0..12 { trio.credit(edit rng) }

  for _ in 0..100 {
    if rng.below(7) == 0 {
      trio.advance(draw_days(edit rng, edit trio))
    } else if rng.below(20) == 0 {
      trio.start_transfers(edit rng)
    } else {
      // Most commands are ones that should work, so that a session gets somewhere.
      (registrar, line) = draw_command(edit rng, trio.plain, 12)
      before = trio.plain.names
      trio.run(registrar, line)
      for key in domain_names {
        if trio.plain.names.get(key) != before.get(key) { trio.expect_forecast(key) }
      }
    }

    if rng.below(15) == 0 { trio.change_features(edit rng) }
    if rng.below(15) == 0 { trio.change_prices(edit rng) }
    if rng.below(25) == 0 { trio.change_quota(edit rng) }
    if rng.below(25) == 0 { trio.change_zones(edit rng) }
    if rng.below(4) == 0 { trio.credit(edit rng) }
    trio.expect_agreement()
    for _ in 0..5 {
      (registrar, line) = draw_command(edit rng, trio.plain, 1)
      trio.try_out(registrar, line)
    }
  }
}

// The sessions above seldom pile up much more than a later quota keeps.
test "they agree when a lower quota drops many entries and notices" (seed: u64) {
  set_time_limit(120s)
  var rng = random.new(seed)
  policy = Policy {
    auto_renew: true,
    renew_price: 3,
    new_days: 0,
    transfer_days: 2,
    transfer_wait_days: 0,
  }

  var trio = Trio(policy, "2027-01-01")
  for key in domain_names[..2] {
    sponsor = pick(edit rng, registrars)
    trio.run(sponsor, "CREATE {key} 1 {sponsor}")
  }

  for _ in 0..30 { trio.credit(edit rng) }
  for _ in 0..6 {
    trio.start_transfers(edit rng)
    trio.advance(2)
  }

  for _ in 0..8 {
    trio.change_quota(edit rng)
    match rng.below(4) {
      0 => trio.credit(edit rng)
      1 => trio.start_transfers(edit rng)
      else => trio.advance(pick(edit rng, [2, 400, 1_100]))
    }

    for registrar in registrars {
      trio.try_out(registrar, "ACK {rng.below(trio.plain.notices_sent + 1)}")
    }

    trio.expect_agreement()
  }
}

// The sessions above seldom release both a host's name and its user in one jump.
test "they agree when names that use each other's hosts go at about the same time" (seed: u64) {
  set_time_limit(120s)
  var rng = random.new(seed)
  var trio = Trio(Policy { new_days: 1, recovery_days: 3, release_days: 1 }, "2027-01-01")
  sponsors = domain_names.map(key => (key, pick(edit rng, registrars)))
  for (key, sponsor) in sponsors {
    trio.run(sponsor, "CREATE {key} 1 {sponsor}")
    for host in host_names.filter(it => model.parent_of(it) == key) {
      trio.run(sponsor, "HOST CREATE {host} 192.0.2.1")
    }
  }

  for (key, sponsor) in sponsors {
    used = trio.plain.hosts.keys().filter(_ => rng.below(2) == 0)
    trio.run(sponsor, "UPDATE {key} ns={used.join(",")}")
  }

  for days in [1, 1, 1, pick(edit rng, [1, 2, 3, 4]), 500] {
    for (key, sponsor) in sponsors {
      if rng.below(4) == 0 { trio.run(sponsor, "DELETE {key}") }
    }

    trio.change_zones(edit rng)
    trio.advance(days)
    trio.expect_agreement()
  }
}

// This needs no model, so the periods can change too.
test "whatever policies came before, `then` is the name's status on the day `until`" (seed: u64) {
  var rng = random.new(seed)
  var registry = Practice.with_name(draw_policy(edit rng))
  for _ in 0..30 {
    registry.policy = with_drawn_zones(edit rng, draw_policy(edit rng))
    (registrar, line) = pick(edit rng, [
      ("ann", "INFO shop.test"),
      ("ann", "CREATE shop.test 1 pat"),
      ("ann", "DELETE shop.test"),
      ("ann", "RESTORE shop.test"),
      ("bo", "TRANSFER shop.test open-sesame"),
      ("bo", "CANCEL shop.test"),
    ])
    _ = registry.send("ann", "CODE shop.test open-sesame")
    [until, then, _] = forecast_in(registry.send(registrar, line)).lines()[..] else continue
    var untouched = copy registry
    untouched.advance(until.trim_prefix("until "))
    expect untouched.field(registrar, "INFO shop.test", "status") == then.trim_prefix("then ")
    if rng.below(2) == 0 { registry = untouched }
  }
}
