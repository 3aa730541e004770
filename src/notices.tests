import ./practice { Practice }

// Reads and acknowledges all of a registrar's notices.
fn drain(edit registry: Practice, registrar: Str) -> List<Text> {
  var events = List<Text>()
  while registry.field(registrar, "POLL", "notice") is some(id) {
    parts = ["date", "name", "transfer"].filter_map(key => registry.field(registrar, "POLL", key))
    events.push(parts.join(" "))
    registry.prepare(registrar, ["ACK {id}"])
  }

  events
}

test "a notice stays until its own registrar acknowledges it" {
  var registry = Practice.with_transfer("2027-06-01")
  expect registry.send("bo", "ACK 1") == "2303 no such notice"
  expect registry.send("cy", "POLL") == "1000 ok\nwaiting 0"
  expect registry.send("ann", "POLL") == """
    1000 ok
    waiting 1
    notice 1
    date 2027-06-01
    name shop.test
    transfer requested
    losing ann
    gaining bo
    """
  expect registry.send("ann", "ACK 1") == "1000 ok\nwaiting 0"
  expect registry.send("ann", "ACK 1") == "2303 no such notice"
}

test "both sides hear how a transfer ended, and on which day" {
  (registrar, line, ending) = each(
    ("ann", "APPROVE shop.test", "2027-06-01 shop.test approved"),
    ("ann", "REJECT shop.test", "2027-06-01 shop.test rejected"),
    ("bo", "CANCEL shop.test", "2027-06-01 shop.test canceled"),
    ("operator", "ADVANCE 2040-01-01", "2027-06-06 shop.test approved"),
  )
  var registry = Practice.with_transfer("2027-06-01")
  registry.prepare(registrar, [line])
  for side in ["ann", "bo"] {
    expect drain(edit registry, side) == ["2027-06-01 shop.test requested", ending]
  }
}

test "the notices from one jump are in the order that things happened" {
  var registry = Practice.with_name()
  registry.prepare("ann", ["CREATE cafe.test 1 pat"])
  for (name, today) in [("shop.test", "2027-06-01"), ("cafe.test", "2027-06-02")] {
    registry.advance(today)
    registry.prepare("ann", ["CODE {name} open-sesame"])
    registry.prepare("bo", ["TRANSFER {name} open-sesame"])
  }

  registry.advance("30")
  expect drain(edit registry, "bo")[2..]
    == ["2027-06-06 shop.test approved", "2027-06-07 cafe.test approved"]
}

test "a jump that ends several transfers on one day leaves a full queue with the last of them" {
  var registry = Practice.with_contacts(Policy { quota: 3, transfer_wait_days: 0, new_days: 0 })
  for name in ["c.test", "a.test", "b.test"] {
    registry.prepare("ann", ["CREATE {name} 1 pat", "CODE {name} open-sesame"])
    registry.prepare("bo", ["TRANSFER {name} open-sesame"])
  }

  registry.policy.quota = 2
  for days in each([0, 0, 30], [4, 1, 25]) { registry.advance("{days}") }
  for side in ["ann", "bo"] {
    expect drain(edit registry, side)
      == ["2027-01-06 b.test approved", "2027-01-06 c.test approved"]
  }
}

test "notices need their feature" {
  var registry = Practice.with_transfer("2027-06-01")
  registry.features = [:restore, :lock]
  expect registry.outcome("ann", each("POLL", "ACK 1")).starts_with("2103 ")
}

test "a full queue drops its oldest notice" {
  var registry = Practice.with_transfer("2027-06-01", Policy { quota: 1 })
  registry.advance("5")
  expect drain(edit registry, "ann") == ["2027-06-06 shop.test approved"]
}

// Bo cancels his transfer and asks again, which gives each side two notices.
fn ask_again(edit registry: Practice) {
  registry.prepare("bo", ["CANCEL shop.test"])
  registry.prepare("ann", ["CODE shop.test open-sesame"])
  registry.prepare("bo", ["TRANSFER shop.test open-sesame"])
}

test "the rows of dropped notices go as new ones come, or all at once with an ACK" {
  var registry = Practice.with_transfer("2027-06-01")
  for _ in 0..4 { ask_again(edit registry) }

  registry.policy.quota = 2
  ask_again(edit registry)
  expect registry.state.notices.count_under("ann") == 7
  registry.prepare("ann", ["ACK 21"])
  expect registry.state.notices.count_under("ann") == 1
  for rows in [5, 3, 2, 2] {
    ask_again(edit registry)
    expect registry.state.notices.count_under("bo") == rows
  }

  expect registry.state.dropped_notices.size() == 0
}
