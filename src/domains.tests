import ./practice { Practice }

test "a new name has a status, and only its sponsor sees its contact" {
  var registry = Practice.with_contacts()
  expect registry.send("bo", "INFO shop.test") == "1000 ok\nname shop.test\nstatus available"
  summary = """
    1000 ok
    name shop.test
    status new
    until 2027-01-06
    then active
    sponsor ann
    expires 2029-01-01
    """
  expect registry.send("ann", "CREATE Shop.TEST 2 pat") == summary
  expect registry.send("bo", "INFO shop.test") == "{summary}\ncreated 2027-01-01"
  expect registry.field("ann", "INFO shop.test", "registrant") == "pat"
}

test "a name that can't be created is refused" {
  (line, refusal) = each(
    ("CREATE SHOP.test 1 pat", "2302 it already exists"),
    ("CREATE cafe.com 1 pat", "2306 this registry doesn't serve that zone"),
    ("CREATE www.cafe.test 1 pat", "2005 not a domain name"),
    ("CREATE cafe.test. 1 pat", "2005 not a domain name"),
    ("CREATE -cafe.test 1 pat", "2005 not a domain name"),
    ("CREATE café.test 1 pat", "2005 not a domain name"),
    ("CREATE cafe.test 0 pat", "2004 not a number of years from 1 to 99"),
    ("CREATE cafe.test 11 pat", "2306 the name would be paid for too far ahead"),
    ("CREATE cafe.test 1 nobody", "2303 no such contact"),
    ("CREATE cafe.test 1 sam", "2201 it belongs to another registrar"),
  )
  var registry = Practice.with_name()
  expect registry.outcome("ann", line) == refusal
  expect registry.field("ann", "INFO cafe.test", "status") == "available"
}

test "a name keeps its contact until it's released, and then anyone can have it" {
  var registry = Practice.with_name()
  registry.advance("2028-03-20")
  expect registry.field("ann", "INFO shop.test", "status") == "release"
  expect registry.outcome("ann", "CONTACT DELETE pat") == "2305 a name still uses it"
  expect registry.outcome("bo", "CREATE shop.test 1 sam") == "2302 it already exists"

  registry.advance("1")
  registry.prepare("ann", ["CONTACT DELETE pat"])
  expect registry.field("bo", "CREATE shop.test 1 sam", "sponsor") == "bo"
}
