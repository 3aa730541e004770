import ./practice { Practice }

test "a registrar's list has the names that it sponsors or has asked for" {
  var registry = Practice.with_transfer("2027-06-01")
  registry.prepare("ann", ["CREATE cafe.test 1 pat"])
  expect registry.send("ann", "LIST")
    == "1000 ok\nname cafe.test new 2027-06-06\nname shop.test transfer 2027-06-06\nmore no"
  expect registry.send("bo", "LIST") == "1000 ok\nname shop.test transfer 2027-06-06\nmore no"
  registry.prepare("ann", ["REJECT shop.test"])
  expect registry.send("bo", "LIST") == "1000 ok\nmore no"
}

test "a long list comes in pages" {
  var registry = Practice.with_contacts()
  for i in 100..=200 { registry.prepare("ann", ["CREATE n{i}.test 1 pat"]) }

  expect registry.send("ann", "LIST").ends_with("name n199.test new 2027-01-06\nmore yes")
  expect registry.send("ann", "LIST n199.test") == "1000 ok\nname n200.test new 2027-01-06\nmore no"
  expect registry.field("ann", "LIST n100.test", "more") == "no"
}

test "a name that nobody touches enters the stage `then` on the day `until`, and no sooner" {
  var registry = Practice.with_name(), seen = List<Text>()
  while registry.field("ann", "INFO shop.test", "until") is some(until) {
    status = registry.field("ann", "INFO shop.test", "status")
    promised = registry.field("ann", "INFO shop.test", "then") else panic("it comes with `until`")
    registry.advance(calendar.format((calendar.parse(until) else panic("not a date")) - 1))
    expect registry.field("ann", "INFO shop.test", "status") == status
    registry.advance("1")
    expect registry.field("ann", "INFO shop.test", "status") == promised
    seen.push(promised)
  }

  expect seen == ["active", "renewal", "grace", "recovery", "release", "available"]
}
