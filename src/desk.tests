import ./practice { Practice }
import ./session { Feature }

test "each registrar has its own quota of names, contacts and hosts" {
  (create, delete) = each(
    ("CREATE cafe.test 1 pat", "DELETE shop.test"),
    ("CONTACT CREATE lee lee@example.com Lee", "CONTACT DELETE kim"),
    ("HOST CREATE c.example.com", "HOST DELETE a.example.com"),
  )
  var registry = Practice.with_name(Policy { quota: 2 })
  registry.prepare("ann", [
    "CREATE bar.test 1 pat",
    "CONTACT CREATE kim kim@example.com Kim",
    "HOST CREATE a.example.com",
    "HOST CREATE b.example.com",
  ])
  registry.prepare("bo", ["CREATE inn.test 1 sam", "HOST CREATE d.example.com"])
  expect registry.outcome("ann", create) == "2308 you have reached your quota"
  registry.prepare("ann", [delete, create])
}

test "a name that a registrar asks for counts toward its quota" {
  var registry = Practice.with_transfer("2027-06-01", Policy { quota: 1 })
  expect registry.outcome("bo", "CREATE cafe.test 1 sam") == "2308 you have reached your quota"
  registry.prepare("bo", ["CANCEL shop.test", "CREATE cafe.test 1 sam"])
  registry.prepare("ann", ["CODE shop.test open-sesame"])
  expect registry.outcome("bo", "TRANSFER shop.test open-sesame")
    == "2308 you have reached your quota"
}

test "each optional command needs its own feature, whichever others were agreed" {
  (feature, setup, line) = each(
    (Feature.restore, "DELETE shop.test", "RESTORE shop.test"),
    (Feature.lock, "CODE shop.test", "LOCK shop.test"),
    (Feature.lock, "LOCK shop.test", "UNLOCK shop.test"),
    (Feature.notices, "CODE shop.test", "POLL"),
    (Feature.notices, "CODE shop.test", "ACK 1"),
  )
  var registry = Practice.with_transfer("2027-06-01")
  registry.prepare("ann", ["REJECT shop.test", setup])
  registry.features = Feature.all.filter(_ => each(false, true))
  is_agreed = registry.features.has(feature)
  if feature is not :notices {
    next = registry.field("ann", "INFO shop.test", "next") else panic("INFO has that field")
    expect next.words().has(line.cut(' ').0) == is_agreed
  }

  expect registry.outcome("ann", line)
    == if is_agreed {
      "1000 ok"
    } else {
      "2103 that needs a feature which wasn't agreed at sign-in"
    }
}

test "a policy that drops `restore` refuses it for a name that's already in recovery" {
  var registry = Practice.with_name(Policy { new_days: 0 })
  registry.expect_reply("ann", "DELETE shop.test", "1000", ["next RESTORE"])
  registry.policy.features = []
  registry.expect_reply("ann", "RESTORE shop.test", "2103", ["status recovery", "next none"])
}
