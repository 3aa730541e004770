// The real server's settings, and the ones that it refuses to start with.
import server/scenarios { checkpoint, send_sigterm, set_disk_fault, start }
import ./live {
  connect, expect_reply, send, set_up_name, set_up_transferable_name, sign_in, start_with, tokens,
  with_policy, with_server, with_stopped_server,
}

with scenarios

// ## The policy file

test "the policy file sets the zones and the periods" {
  with_policy(`{"zones": ["example", "invalid"], "new_days": 9}`, () => {
    expect connect("stranger").starts_with("1000 ok\nzones example invalid\n")
    sign_in("ann", "ann")
    _ = send("ann", "CONTACT CREATE pat pat@example.com Pat")
    expect send("ann", "CREATE shop.example 1 pat").contains("status new\nuntil 2027-01-10\n")
    expect send("ann", "CREATE shop.test 1 pat").starts_with("2306 ")
  })
}

test "the policy file sets the prices, which are 0 by default" {
  with_policy(`{"create_price": 10, "renew_price": 8, "restore_price": 1000000}`, () => {
    sign_in("ann", "ann", "")
    expect send("ann", "PRICES")
      == "1000 ok\ncreate_price 10\nrenew_price 8\ntransfer_price 0\nrestore_price 1000000"
    expect send("ann", "PRICES shop.test") == "2001 wrong arguments for this command"
  })
}

test "the server doesn't start with a mistake in its policy or its accounts" {
  (policy, accounts) = each(
    (`{"grace_day": 1}`, tokens),
    (`{"grace_days": 181}`, tokens),
    (`{"recovery_days": 0}`, tokens),
    (`{"zones": ["co.uk"]}`, tokens),
    (`{"restore_price": 1000001}`, tokens),
    (`{"create_price": -1}`, tokens),
    (`{"renew_price": 1.5}`, tokens),
    ("\{}", "TOKENS=ann lee:ann-0123456789abcdef"),
  )
  with_stopped_server(() => {
    since = checkpoint()
    start_with(policy, accounts)
    expect since.exit_codes() == [2]
  })
}

test "the server doesn't start with a policy that leaves no day on which to renew" {
  policy = `{"max_years": 1, "renewal_days": 0, "grace_days": 0}`
  with_stopped_server(() => {
    since = checkpoint()
    start_with(policy)
    expect since.exit_codes() == [2]
    for setting in ["max_years", "renewal_days", "grace_days", "auto_renew"] {
      expect since.was_logged(setting)
    }
  })
}

test "a policy that differs from that in any one setting lets a name be renewed" {
  (policy, today) = each(
    (`{"max_years": 2, "renewal_days": 0, "grace_days": 0}`, "2027-12-31"),
    (`{"max_years": 1, "renewal_days": 1, "grace_days": 0}`, "2027-12-31"),
    (`{"max_years": 1, "renewal_days": 0, "grace_days": 1}`, "2028-01-01"),
    (`{"max_years": 1, "renewal_days": 0, "grace_days": 0, "auto_renew": true}`, "2028-01-01"),
  )
  with_policy(policy, () => {
    set_up_transferable_name()
    _ = send("operator", "ADVANCE {today}")
    if not policy.contains("auto_renew") {
      expect send("ann", "RENEW shop.test 2028-01-01 1").starts_with("1000 ")
    }

    expect send("ann", "INFO shop.test").contains("\nexpires 2029-01-01\n")
  })
}

// ## Accounts

test "only the accounts in TOKENS can be credited, whether or not they have signed in" {
  with_server(() => {
    sign_in("operator", "operator", "")
    expect send("operator", "CREDIT bo 5") == "1000 ok\nregistrar bo\nbalance 5"
    expect send("operator", "CREDIT cy 5") == "2303 no such account"
  })
}

test "an account that's taken out of TOKENS is still charged, but can't be credited" {
  with_policy(`{"auto_renew": true, "renew_price": 3}`, () => {
    set_up_name()
    expect_reply("operator", "CREDIT ann 10", "1000")
    start(["TOKENS=operator:operator-0123456789abcdef"])
    sign_in("alone", "operator")
    expect_reply("alone", "CREDIT ann 0", "2303")
    expect_reply("alone", "ADVANCE 2028-02-15", "1000")
    start([tokens])
    sign_in("back", "ann")
    expect send("back", "STATEMENT") == """
      1000 ok
      balance 7
      entry 1 2027-01-01 credit - 10 10
      entry 2 2028-02-15 auto-renew shop.test -3 7
      more no
      """
  })
}

test "no token or transfer code is saved or logged" {
  with_server(() => {
    since = checkpoint()
    set_up_transferable_name()
    set_disk_fault(:full)
    expect send("bo", "TRANSFER shop.test open-sesame").starts_with("2500 ")
    expect scenarios.count_files_containing("kim@example.com") > 0
    for secret in ["0123456789abcdef", "open-sesame"] {
      expect scenarios.count_writes_containing(secret) == 0 and not since.was_logged(secret)
    }
  })
}

// ## The data folder

test "each folder that --data names holds a registry of its own" {
  with_server(() => {
    set_up_transferable_name()
    for (folder, today) in [("other", "2027-01-01"), ("data", "2027-06-01")] {
      send_sigterm()
      start(["--listen", "127.0.0.1:8090", "--data", folder])
      sign_in(folder, "ann")
      expect send(folder, "CLOCK") == "1000 ok\ntoday {today}"
    }
  })
}

test "a second server doesn't start on the same data, and the first carries on" {
  with_server(() => {
    set_up_name()
    expect scenarios.run_command("--listen 127.0.0.1:8091").exit_code == 3
    expect_reply("ann", "CONTACT CREATE kim kim@example.com Kim", "1000")
  })
}
