// A slow, plain registry, written from README.md. It moves one day at a time, counts down each
// period, and calls nothing of the real one's. Random sessions are run on both.
import random
import time { Date }
import ./policy { Policy }
import ./practice { Practice }

const domain_names: List<Text> = ["a.test", "b.test"]
const registrars: List<Text> = ["ann", "bo", "cy"]

const verbs: List<Text> = [
  "CREATE", "RENEW", "UPDATE", "CODE", "DELETE", "RESTORE", "LOCK", "UNLOCK", "TRANSFER", "APPROVE",
  "REJECT", "CANCEL",
]

data Name {
  sponsor: Text,
  expires: Date,
  registrant: Text,
  new_left: Int,
  wait_left: Int,
  transfer_left: Int = 0,
  deleted_left: Int = 0,  // of recovery and release together
  gaining: Text = "",
  has_code: Bool = false,
  is_locked: Bool = false,
  has_host: Bool = false,
}

data Model { policy: Policy, today: Date, names: Map<Text, Name> = Map() }

fn plus_years(date: Date, years: Int) -> Date {
  date.plus_months(12 * years) else panic("too late")
}

fn Model.status(self, name: Name) -> Text {
  days_left = time.days_between(@today, name.expires)
  if name.deleted_left > @policy.release_days { return "recovery" }
  if name.deleted_left > 0 { return "release" }
  if name.transfer_left > 0 { return "transfer" }
  if name.new_left > 0 { return "new" }
  if days_left <= 0 {
    "grace"
  } else if days_left <= @policy.renewal_days {
    "renewal"
  } else {
    "active"
  }
}

fn Model.has_room_for_a_year(self, name: Name) -> Bool {
  plus_years(name.expires, 1 - @policy.max_years) <= @today
}

fn Model.allows(self, registrar: Str, verb: Str, key: Str) -> Bool {
  name = @names.get(key) else return verb == "CREATE"
  status = @status(name)
  is_mine = name.sponsor == registrar
  is_live = status is "new" | "active" | "renewal" | "grace"
  match verb {
    "RENEW" => is_mine and is_live and @has_room_for_a_year(name)
    "UPDATE" | "CODE" | "DELETE" | "LOCK" => is_mine and is_live and not name.is_locked
    "UNLOCK" => is_mine and is_live and name.is_locked
    "RESTORE" => is_mine and status == "recovery"
    "TRANSFER" => not is_mine
      and is_live
      and status != "new"
      and not name.is_locked
      and name.has_code
      and name.wait_left == 0
    "APPROVE" | "REJECT" => is_mine and status == "transfer"
    "CANCEL" => name.gaining == registrar
    else => false
  }
}

fn Model.carry_out(edit self, registrar: Str, verb: Str, key: Str) {
  if verb == "CREATE" {
    @names[key] = Name {
      sponsor: registrar,
      expires: plus_years(@today, 1),
      registrant: registrar,
      new_left: @policy.new_days,
      wait_left: @policy.transfer_wait_days,
    }

    return
  }

  var name = @names.get(key) else panic("it's registered")
  match verb {
    "RENEW" => name.expires = plus_years(name.expires, 1)
    "UPDATE" => name = Name { ..name, registrant: registrar, has_host: not name.has_host }
    "CODE" => name.has_code = true
    "DELETE" if name.new_left > 0 => {
      _ = @names.swap_remove(key)
      return
    }
    "DELETE" => name.deleted_left = @policy.recovery_days + @policy.release_days
    "RESTORE" => {
      name.deleted_left = 0
      if name.expires <= @today { name.expires = plus_years(@today, 1) }
    }
    "LOCK" | "UNLOCK" => name.is_locked = verb == "LOCK"
    "TRANSFER" => name = Name {
      ..name,
      gaining: registrar,
      transfer_left: @policy.transfer_days,
      has_code: false,
    }
    "APPROVE" => @hand_over(edit name)
    else => name = Name { ..name, gaining: "", transfer_left: 0 }
  }

  @lapse_if_due(edit name)
  @names[key] = name
}

fn Model.hand_over(self, edit name: Name) {
  if @has_room_for_a_year(name) { name.expires = plus_years(name.expires, 1) }
  name = Name {
    ..name,
    sponsor: name.gaining,
    gaining: "",
    transfer_left: 0,
    wait_left: @policy.transfer_wait_days,
  }
}

fn Model.lapse_if_due(self, edit name: Name) {
  if name.deleted_left > 0 or name.transfer_left > 0 { return }
  if time.days_between(name.expires, @today) < @policy.grace_days { return }
  if @policy.auto_renew {
    name.expires = plus_years(name.expires, 1)
  } else {
    name.deleted_left = @policy.recovery_days + @policy.release_days
  }
}

fn Model.tick(edit self) {
  @today = @today.plus_days(1) else panic("too late")
  @names.retain((_, name) => name.deleted_left != 1)
  for key in @names.keys() {
    var name = @names.get(key) else panic("it's registered")
    ends_transfer = name.transfer_left == 1
    name.new_left = max(name.new_left - 1, 0)
    name.wait_left = max(name.wait_left - 1, 0)
    name.transfer_left = max(name.transfer_left - 1, 0)
    name.deleted_left = max(name.deleted_left - 1, 0)
    if ends_transfer { @hand_over(edit name) }
    @lapse_if_due(edit name)
    @names[key] = name
  }
}

// The request for a verb, with arguments that are right.
fn Model.line(self, registrar: Str, verb: Str, key: Str) -> Text {
  name = @names.get(key)
  match verb {
    "CREATE" => "CREATE {key} 1 {registrar}"
    "RENEW" => "RENEW {key} {name?.expires else @today} 1"
    "UPDATE" => "UPDATE {key} registrant={registrar} ns={if name?.has_host == true { "" } else { "ns.example.com" }}"
    "CODE" | "TRANSFER" => "{verb} {key} open-sesame"
    else => "{verb} {key}"
  }
}

fn Model.offer(self, registrar: Str, key: Str) -> Text {
  allowed = verbs.filter(verb => @allows(registrar, verb, key))
  if allowed.is_empty() { "none" } else { allowed.join(" ") }
}

// ## Random sessions

fn pick<T: Copy>(edit rng: random.Rng, choices: [T]) -> T { choices[rng.below(choices.size)] }

fn expect_agreement(registry: Practice, model: Model) {
  var trial = copy registry
  for key in domain_names {
    for registrar in registrars {
      info = trial.send(registrar, "INFO {key}") + "\n"
      expect info.contains("\nnext {model.offer(registrar, key)}\n")
      name = model.names.get(key) else continue
      expect info.contains("\nstatus {model.status(name)}\n")
      expect info.contains("\nsponsor {name.sponsor}\nexpires {name.expires}\n")
    }
  }

  // Each registrar has one contact, whose id is its own name.
  for registrar in registrars {
    is_used = model.names.any((_, name) => name.registrant == registrar)
    expect trial.outcome(registrar, "CONTACT DELETE {registrar}")
      == if is_used { in_use } else { ok }
  }

  is_used = model.names.any((_, name) => name.has_host)
  expect trial.outcome("ann", "HOST DELETE ns.example.com") == if is_used { in_use } else { ok }
}

const ok = "1000 ok"
const in_use = "2305 a name still uses it"

// Everything that the registry has stored.
fn contents(registry: Practice) -> Text {
  state = registry.state
  var reader = copy registry
  infos =
    domain_names.flat_map(key => registrars.map(registrar => reader.send(registrar, "INFO {key}")))
  "{state.today} {infos} {state.notices.all().to_list()}"
}

test "jumping, moving day by day and a plain model all agree" (seed: u64) {
  set_time_limit(120s)
  var rng = random.new(seed)
  policy = Policy {
    max_years: pick(edit rng, [1, 2, 10]),
    new_days: pick(edit rng, [0, 1, 5]),
    renewal_days: pick(edit rng, [0, 30, 180]),
    grace_days: pick(edit rng, [0, 3, 180]),
    auto_renew: pick(edit rng, [false, true]),
    recovery_days: pick(edit rng, [1, 30, 180]),
    release_days: pick(edit rng, [1, 5]),
    transfer_days: pick(edit rng, [1, 5, 180]),
    transfer_wait_days: pick(edit rng, [0, 3, 60]),
  }

  var jumping = Practice { policy }
  var model = Model { policy, today: Date { year: 2027, month: 1, day: 1 } }
  jumping.prepare("ann", ["HOST CREATE ns.example.com"])
  for registrar in registrars {
    jumping.prepare(registrar, ["CONTACT CREATE {registrar} {registrar}@example.com Someone"])
  }

  var stepping = copy jumping
  for _ in 0..60 {
    (registrar, key) = (pick(edit rng, registrars), pick(edit rng, domain_names))
    if rng.below(4) == 0 {
      days = pick(edit rng, [1, 2, 5, 30, 180, 365])
      jumping.advance("{days}")
      for _ in 0..days {
        stepping.advance("1")
        model.tick()
      }
    } else {
      // Most commands are ones that should work, so that a session gets somewhere.
      allowed = verbs.filter(verb => model.allows(registrar, verb, key))
      verb = pick(edit rng, if allowed.is_empty() or rng.below(5) == 0 { verbs } else { allowed })
      line = model.line(registrar, verb, key)
      before = contents(jumping)
      outcome = jumping.outcome(registrar, line)
      expect stepping.outcome(registrar, line) == outcome
      expect (outcome == ok) == allowed.has(verb)
      if outcome == ok {
        model.carry_out(registrar, verb, key)
      } else {
        expect contents(jumping) == before
      }
    }

    expect contents(jumping) == contents(stepping)
    expect_agreement(jumping, model)
  }
}
