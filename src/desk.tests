import ./practice { Practice }

test "each registrar has its own quota of names, contacts and hosts" {
  (create, delete) = each(
    ("CREATE cafe.test 1 pat", "DELETE shop.test"),
    ("CONTACT CREATE lee lee@example.com Lee", "CONTACT DELETE kim"),
    ("HOST CREATE c.example.com", "HOST DELETE a.example.com"),
  )
  var registry = Practice.with_name(Policy { quota: 2 })
  registry.prepare("ann", [
    "CREATE bar.test 1 pat",
    "CONTACT CREATE kim kim@example.com Kim",
    "HOST CREATE a.example.com",
    "HOST CREATE b.example.com",
  ])
  registry.prepare("bo", ["CREATE inn.test 1 sam", "HOST CREATE d.example.com"])
  expect registry.outcome("ann", create) == "2308 you have reached your quota"
  registry.prepare("ann", [delete, create])
}

test "a name that a registrar asks for counts toward its quota" {
  var registry = Practice.with_transfer("2027-06-01", Policy { quota: 1 })
  expect registry.outcome("bo", "CREATE cafe.test 1 sam") == "2308 you have reached your quota"
  registry.prepare("bo", ["CANCEL shop.test", "CREATE cafe.test 1 sam"])
  registry.prepare("ann", ["CODE shop.test open-sesame"])
  expect registry.outcome("bo", "TRANSFER shop.test open-sesame")
    == "2308 you have reached your quota"
}
