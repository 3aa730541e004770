import ./practice { Practice }

// Words that mean something, or nearly do.
const vocabulary: List<Text> = [
  "CREATE",
  "UPDATE",
  "DELETE",
  "INFO",
  "shop.test",
  "ns.shop.test",
  "a..test",
  ".",
  "pat",
  "1",
  "99",
  "99999999999999999999",
  "2028-01-01",
  "0000-01-01",
  "9999-12-31",
  "open-sesame",
  "ns=",
  "ns=,",
  "=",
  "tech=pat",
  "::1",
  "a@b",
  "é",
  "\r",
  "\u{0}",
]

test "any line gets a single reply, which begins with a result code" (verb: u8, picks: List<u8>) {
  first = verbs[2 + Int(verb) % (verbs.size - 2)]  // connections.tests has LOGIN and LOGOUT.
  rest = picks.first_items(5).map(pick => vocabulary[Int(pick) % vocabulary.size])
  var registry = Practice.with_name()
  answer = registry.send(each("ann", "operator"), "{first} {rest.join(" ")}")
  expect answer.first_bytes(4).parse_digits(10) is some(1000 | 2001..=2308)
  expect not answer.contains("\n\n") and not answer.contains("\r")
}

test "a line that isn't text isn't a command" {
  expect parse([0xff, 0xfe]) fails Refusal.unknown_command
}
