import ./practice { Practice }

test "a contact is created, changed and deleted" {
  var registry = Practice {}
  expect registry.send("ann", "CONTACT CREATE Pat pat@example.com Pat  Müller")
    == "1000 ok\ncontact pat\nemail pat@example.com\nperson Pat Müller\nlinked 0"
  registry.prepare("ann", ["CONTACT UPDATE pat lee@example.com Pat Lee"])
  expect registry.send("ann", "CONTACT INFO pat")
    == "1000 ok\ncontact pat\nemail lee@example.com\nperson Pat Lee\nlinked 0"
  registry.prepare("ann", ["CONTACT DELETE pat"])
  expect registry.send("ann", "CONTACT INFO pat") == "2303 no such contact"
}

test "another registrar can't see, change, delete or replace a contact" {
  var registry = Practice {}
  registry.prepare("ann", ["CONTACT CREATE pat pat@example.com Pat"])
  line = each("CONTACT INFO pat", "CONTACT UPDATE pat bo@example.com Bo", "CONTACT DELETE pat")
  expect registry.send("bo", line) == "2201 it belongs to another registrar"
  expect registry.send("bo", "CONTACT CREATE pat bo@example.com Bo") == "2302 it already exists"
}

test "a malformed contact is refused" {
  (line, refusal) = each(
    ("CONTACT CREATE pat pat@example.com", "2001 wrong arguments for this command"),
    ("CONTACT CREATE p.t pat@example.com Pat", "2005 not a contact id"),
    ("CONTACT CREATE pat example.com Pat", "2005 not an e-mail address"),
    ("CONTACT CREATE pat pat@ Pat", "2005 not an e-mail address"),
    ("CONTACT CREATE pat pat@example.com Pat\u{1b}[0m", "2005 not a contact's name"),
  )
  var registry = Practice {}
  expect registry.send("ann", line) == refusal
}

test "a transferred name's contact stays its creator's, and the new sponsor can't use it again" {
  var registry = Practice.with_transfer("2027-06-01")
  registry.prepare("ann", ["APPROVE shop.test"])
  registry.expect_reply("ann", "CONTACT UPDATE pat lee@example.com Pat Lee", "1000", ["linked 1"])
  registry.expect_reply("bo", "CONTACT UPDATE pat bo@example.com Bo", "2201")
  registry.expect_reply("bo", "UPDATE shop.test admin=pat", "2201")
}
