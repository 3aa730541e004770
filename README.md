# Domain Name Registry Desk
This is a practice registry that sellers of domain names (*registrars*) can test against, over TCP. They create, renew, transfer and restore names, manage their contacts and name servers, and are billed in play money. A test clock moves each name through its life under a policy that you supply, so years can pass in a moment. Each reply about a name says what its status is, what can be done next, and when that will change.

This page shows how to run the registry, and then describes its protocol, [what's proved](#whats-proved), [what's only tested](#whats-only-tested), and its [costs and limits](#costs-and-limits). NOTES.md has the finer rules.

## Running it
Build the server and start it:

    stet build
    export TOKENS=ann:ann-0123456789abcdef,bo:bo-0123456789abcdef,operator:operator-0123456789abcdef
    tmp/main --listen 127.0.0.1:7000

TOKENS lists the accounts, and the one named `operator` may also move the clock and give credit. A token has to be one word, and should be random if others can reach the server. There's no TLS. The registry is saved in `--data DIR` (`data` by default), and an empty one starts on 2027-01-01, as this example does.

In another terminal, connect with any line client, such as `nc 127.0.0.1 7000`. You type the lines marked `>`, without that mark. Ann signs in, creates a contact, and registers a name for one year:

    1000 ok
    zones test
    features restore lock notices fees

    > LOGIN ann ann-0123456789abcdef restore
    1000 ok
    registrar ann
    features restore

    > CONTACT CREATE pat pat@example.com Pat Lee
    1000 ok
    contact pat
    email pat@example.com
    person Pat Lee
    linked 0

    > CREATE shop.test 1 pat
    1000 ok
    name shop.test
    status new
    until 2027-01-06
    then active
    next RENEW UPDATE CODE DELETE
    changes 2027-01-06
    sponsor ann
    expires 2028-01-01
    locked no

Leave that connection open, and make a second one. There the operator moves the clock to a few weeks before the name expires:

    1000 ok
    zones test
    features restore lock notices fees

    > LOGIN operator operator-0123456789abcdef
    1000 ok
    registrar operator
    features none

    > ADVANCE 2027-12-15
    1000 ok
    today 2027-12-15

Back on the first connection, Ann sees that the name is due for renewal, and renews it for a year. RENEW takes the current expiry date, so that sending it twice doesn't add two.

    > INFO shop.test
    1000 ok
    name shop.test
    status renewal
    until 2028-01-01
    then grace
    next RENEW UPDATE CODE DELETE
    changes 2028-01-01
    sponsor ann
    expires 2028-01-01
    locked no
    created 2027-01-01
    ns none
    registrant pat

    > RENEW shop.test 2028-01-01 1
    1000 ok
    name shop.test
    status active
    until 2028-12-02
    then renewal
    next RENEW UPDATE CODE DELETE
    changes 2028-12-02
    sponsor ann
    expires 2029-01-01
    locked no

## The protocol
A request is a line of words. A reply is a result code and a message, a line for each field, and an empty line. The codes are EPP's (RFC 5730): 1000 is success, and src/reply.stet lists the rest. A refused request changes nothing. The server closes the connection after 1500, after 2500 to 2502, and if the first request isn't a valid LOGIN.

| Request | What it does |
|-|-|
| `LOGIN account token [feature …]` | Signs in, with those of the features that the policy offers |
| `LOGOUT` | Ends the session |
| `CLOCK` | Gives today's date |
| `ADVANCE days`, `ADVANCE yyyy-mm-dd` | Moves the clock. Only the second form is safe to send twice |
| `INFO name` | Gives a name's status and name servers, and to its sponsor its contacts |
| `LIST [after]` | Lists up to 100 names that you sponsor or have asked for, each with its `status` and `until` |
| `CREATE name years registrant [setting …]` | Registers a name, with you as its sponsor |
| `UPDATE name setting …` | A setting is `registrant=id`, `admin=id`, `tech=id` or `ns=host,host`. An empty value clears any but the registrant |
| `RENEW name current-expiry years` | Adds years to the expiry date |
| `DELETE name` | Gives a name up |
| `RESTORE name` | Takes it back from recovery (feature `restore`) |
| `LOCK name`, `UNLOCK name` | A lock prevents UPDATE, CODE, DELETE and TRANSFER (feature `lock`) |
| `CODE name [code]` | Sets or clears the transfer code, of 8 to 64 characters |
| `TRANSFER name code`, `CANCEL name` | Asks for another registrar's name, which uses up its code, or takes that request back |
| `APPROVE name`, `REJECT name` | The sponsor's answer |
| `POLL`, `ACK number` | Reads your oldest notice about a transfer, or removes one (feature `notices`) |
| `PRICES` | Gives the policy's four prices |
| `CREDIT account amount` | The operator adds to a balance, or takes from it, by up to 1,000,000,000. An amount of 0 just gives the balance |
| `STATEMENT [after]` | Gives your `balance`, and up to 100 of your entries numbered above `after`, oldest first |
| `CONTACT CREATE id email person`, `CONTACT UPDATE id email person` | The person's name is the rest of the line |
| `HOST CREATE host [address …]`, `HOST UPDATE host [address …]` | A host is a name server |
| `CONTACT INFO id`, `CONTACT DELETE id`, `HOST INFO host`, `HOST DELETE host` | `linked` counts the names that use it |

The reply to a well-formed request about a name has these fields, even if it's refused. A name that isn't registered has only `status` and `next`.
- `status` is its stage. If nobody acts and the policy stays the same, its status on the day `until` is `then`.
- `next` lists the commands that you can use on it now, given the right arguments, enough credit, and room in your quota and in the registry.
- `changes` is the first day on which `status` or `next` may change by itself. It's before `until` if you're waiting to be allowed to renew or transfer.

## A name's life
| Status | Lasts | The sponsor can | Others can |
|-|-|-|-|
| `available` | Until it's created | | CREATE |
| `new` | `new_days` | RENEW, UPDATE, CODE, DELETE, LOCK, UNLOCK | |
| `active` | Until renewal | The same | TRANSFER |
| `renewal` | The `renewal_days` before it expires | The same | TRANSFER |
| `grace` | The `grace_days` from when it expires | The same | TRANSFER |
| `transfer` | `transfer_days`, and then it's approved | APPROVE, REJECT | CANCEL, if they asked |
| `recovery` | `recovery_days` | RESTORE | |
| `release` | `release_days`, and then it's `available` or `unserved` | | |

If the policy doesn't offer `lock`, a name that was locked earlier stays locked, and UNLOCK of it needs no feature.

A name goes to recovery when it's deleted or its grace period ends. But deleting a `new` name makes it available at once, and with `auto_renew` the end of grace adds a year instead. A name that isn't registered and is outside the policy's zones has the status `unserved`.

When a name stops being registered, the hosts under it are cleared away as if by HOST DELETE, at any depth and whoever created them. Until then they stay, so RESTORE finds them as they were. A host that another name still uses on that day is kept, and isn't cleared when that name lets go of it. So to leave nothing behind, delete the names that use a host first, or the host afterwards. A host that has addresses can't be updated while the name that it's under isn't registered.

`--policy FILE` names a JSON file with any of these fields. These are the defaults:

    {
      "zones": ["test"],
      "features": ["restore", "lock", "notices", "fees"],
      "max_years": 10,
      "new_days": 5,
      "renewal_days": 30,
      "grace_days": 45,
      "auto_renew": false,
      "recovery_days": 30,
      "release_days": 5,
      "transfer_days": 5,
      "transfer_wait_days": 60,
      "quota": 25000,
      "create_price": 0,
      "renew_price": 0,
      "transfer_price": 0,
      "restore_price": 0
    }

A name can be paid for at most `max_years` ahead (1 to 99), except that one in `renewal` can always be renewed for one year. It can't be transferred for `transfer_wait_days` after it's created or transferred. A period is at most 180 days, and recovery, release and transfer are at least one. `quota` is how many names, contacts, hosts, notices and entries a registrar may have, of each (1 to 100,000). A price is from 0 to 1,000,000. The server won't start with `max_years` 1 if `renewal_days` and `grace_days` are 0 and `auto_renew` is false, since that leaves no day on which to renew.

## Money
Each registrar has a balance, which starts at 0. A command that costs more than that gets 2104, unless something else refuses it, and a free one never does.

| Kind of entry | When | Amount |
|-|-|-|
| `credit` | CREDIT | As the operator says |
| `create`, `renew` | CREATE, RENEW | Costs `create_price` or `renew_price` for each year |
| `restore` | RESTORE | Costs `restore_price`, plus `renew_price` if it adds a year |
| `transfer` | TRANSFER | Costs the asker `transfer_price`. Approval moves no money |
| `auto-renew` | `auto_renew` adds a year | Costs the sponsor `renew_price`, even if that takes it below 0 |
| `refund` | REJECT, CANCEL | Gives back what the asker paid |
| `refund` | DELETE of a `new` name | Gives back what was paid for its CREATE and its RENEWs |

An entry is `entry number date kind name amount balance`, as in `entry 2 2027-01-01 create shop.test -20 0`, with the balance just after it. An amount of 0 makes none. The clock's entries are in order of day, and then of name. A new entry drops your oldest beyond `quota`, which changes no balance and no refund. With the feature `fees`, a command about a name that makes an entry in your own statement ends its reply with that line.

A CREDIT that's sent twice is paid twice. If you can't tell whether one was saved, sign in again and send `CREDIT account 0`, which gives the balance and changes nothing.

## What's proved
The proofs start from a request that has been parsed, and trust the libraries for tables, dates and tokens. They share three gaps:
- Where a rule says that a command is accepted, that means that it passes its checks. Unless the rule says more, making and confirming the change is only tested.
- Nothing proves that a change finishes and is saved. A jump that passes its checks can still run out of time or memory, and the clock then stays put. That has happened with millions of hosts to clear, and with ten million entries to keep.
- Working out which name a host is under is only tested.

Each rule below is proved. Where a proof stops short, the lines under it say what's *only tested*, and what's *not covered* by the rule.

- **Signing in.** A token only opens a session for its own account. Every request on that connection runs as that registrar, with that session's features and the server's policy.
- **One sponsor.** No request or jump changes a registered name's sponsor, except to the registrar whose transfer was pending. Asking for a name takes its code, uses that up, and leaves the sponsor as it was. Only CODE sets a code, and only LOCK and UNLOCK change a lock.
  - *Only tested:* The code is hashed correctly.
- **Strangers.** Only the operator moves the clock. No other command touches another registrar's name, except TRANSFER and CANCEL, which leave its sponsor, lock, contacts and hosts alone. Nor does one change another registrar's contact or host, and ACK only removes your own notices.
  - *Not covered:* A host that you created can pass to another registrar, since a host under a registered name belongs to that name's sponsor.
- **In use.** Every contact and host that a name has exists, so none is deleted while it's in use. A contact's creator can delete it once no name has it, and a host is only refused as in use if some name has it.
- **Contacts and hosts.** Each keeps its creator, and a name is only given its sponsor's contacts. While a name is locked, or in transfer, recovery or release, it isn't given other contacts or hosts, and no host under it is created or updated. While a name isn't registered, no request changes the addresses of a host under it.
  - *Not covered:* After a transfer, a name still has the old sponsor's contacts.
  - *Not covered:* None of this stops HOST DELETE.
- **Clearing.** Other than by HOST DELETE, a host only goes when the name that it's under does, so never while that's registered. DELETE of a `new` name clears just the hosts under it that no other name uses. A jump clears just the hosts under the names that it releases, except those that another name still uses after the day of that release, and it changes no other host. No host makes DELETE or ADVANCE fail its checks.
  - *Only tested:* A cleared host leaves its creator's quota.
- **Jumps.** Any jump can be split in two at any day, and so into single days, with the same clock, names, contacts, hosts, notices, balances and entries as a result. The operator's jump passes its checks unless it goes back or too far.
  - *Only tested:* A notice says the right thing, and a full queue drops the right ones.
- **Lapsing.** Only DELETE puts a name in recovery before its grace period is over. A deleted name gets the whole recovery period, unless it's `new`. A name that lapses from a stage that today's policy set gets the whole period too, and could be renewed on its last day before that, given the credit. No name stays in a stage that has ended.
  - *Not covered:* A name may lapse from a stage that an earlier policy set, and may then have no day on which to renew.
  - *Only tested:* The other stages have the right lengths.
- **Terms.** Under any policy, the sponsor of a name in `renewal` can renew it for one year, if it can pay. Nothing else gives a name an expiry date that's more than `max_years` ahead. RENEW adds just the years asked for, and ends the `renewal` of a name that hasn't expired.
  - *Only tested:* CREATE, RESTORE, a transfer and `auto_renew` give the right number of years.
- **What's next.** `next` follows the table of a name's life, and doesn't change by itself before the day in `changes`. On a registered name, a command that it doesn't list is refused, and one that it lists is only refused for its arguments, the quota or its price. CREATE is refused if the name isn't available, and otherwise only for its arguments, or for lack of room or credit.
  - *Only tested:* `next` and `changes` are written into the reply correctly, and `until` and `then` are right.
- **Features.** A session gets just the features that are both asked for and offered. RESTORE, LOCK, UNLOCK, POLL and ACK each need theirs, except for UNLOCK where the policy doesn't offer `lock`.
  - *Only tested:* The two lists are passed on correctly from LOGIN and the policy.
- **Locks.** Under any policy, the sponsor of a locked name that's `new`, `active`, or in `renewal` or `grace` can UNLOCK it, in a session that agreed to `lock` or in any session if that isn't offered. The name is then unlocked.
- **Balances.** An accepted command other than ADVANCE moves each registrar's balance by just the amount in the table under Money. Unless that's 0, it makes one entry with the next number, the day, the amount and the new balance, and drops just the entries beyond `quota`.
  - *Only tested:* A command's entry has the right kind and name, and the `entry` line of `fees` is right.
  - *Only tested:* STATEMENT lists all of your entries, and none that was dropped.
- **Credit.** A command with a price is refused if its sender can't pay that. No other is refused for money, so a jump, a REJECT or a CANCEL never is. CREDIT is accepted exactly when the operator sends it for a listed account, and one of 0 changes no balance or entry.
  - *Only tested:* That list is the one in TOKENS, and the reply gives the right balance.
- **Refunds.** A refund is what that registrar paid for the name while it was `new`, or for its pending transfer, whatever the prices are now. It's only given once, and the clock never adds to it.
- **Automatic renewals.** Each time that `auto_renew` renews a name during a jump, that day's sponsor is charged `renew_price` once. A jump moves no other money, and its entries are in order of day and then of name.
- **Refusals.** A refused command changes nothing, so it costs nothing.
  - *Not covered:* A command may have been saved if the connection closes, or if a 2500 says that it may have been. Look before you send it again, which for CREDIT is by an amount of 0.

The rest are about secrets. In them, a *query* is CLOCK, INFO, LIST, POLL, PRICES, STATEMENT, CONTACT INFO or HOST INFO.
- **Contacts' details.** No query or CONTACT command gives away the e-mail address or person of another registrar's contact.
- **A name's contacts.** No query gives away which contacts another registrar's name has, even during a transfer, except by `linked` on your own contacts.
- **Transfer codes.** No query other than LIST gives away a transfer code. If `next` lists TRANSFER, every wrong code gets the same refusal.
  - *Only tested:* LIST doesn't give one away either.
  - *Not covered:* `next` can show that a name has a code.
- **Money.** No query gives away another registrar's balance, and none other than STATEMENT gives away its entries. Looking up one registrar's entries for a statement finds no other's.
  - *Only tested:* The entries that STATEMENT looks up are yours.

For the other requests, and for one request after another, secrets are only tested, by comparing two registries that differ in nothing else. Nothing checks how long a reply takes.

The rules in src/state_rules.stet are also checked at every change, and nothing is saved if one is broken.

## What's only tested
Everything else is only tested. That includes parsing, the wording of replies, quotas, which addresses a host may have, clients that act at once, and that confirmed changes survive a crash.
- **Random sessions** run on a registry that jumps, one that moves day by day, and a plain model. They compare whether each request is accepted and every field of its reply, under varied policies and terms, and with features, prices, quotas, zones and credit that change along the way. Only examples check which reason a refusal gives.
- **Other drawn tests** check `then` against the status on the day `until`, with a new policy before each request, and that a day's edits don't grow with what a lower quota drops.
- **The real server** is run on a simulated network and disk, with races, disk faults and a power failure after each kind of change. It also opens test/before_billing/, test/before_clearing/ and test/before_dropping/, which earlier builds saved.
- **test/run.stet** fills the built server with 100,000 names, makes the longest jump with each renewing itself at a price, and kills it. It also opens connections until one is turned away.
- **slow/release.stet** releases a full registry with 13 hosts under every name, in one jump. **slow/lower_quota.stet** times the day that drops 9.9 million entries. They take minutes, so they're run by hand, as their first lines say.

No test reaches the farewell 2501, for too many wrong tokens, since only a public address gets it.

## Costs and limits
Other commands wait while the clock jumps. On a full registry, that can take as long as these tables show.

### Releasing names
One jump can release all 100,000 names of a full registry. Its cost depends on how many hosts it clears. These figures are for the longest names and hosts:

| Each name uses | Hosts cleared | Memory before | Time | Memory |
|-|-|-|-|-|
| The same 13, in another zone | None | 0.6 GB | 12 to 30 s | 1.6 GB |
| 1 of its own | 100,000 | 0.2 GB | 5 to 7 s | 0.6 GB |
| 13 of its own | 1,300,000 | 1.7 GB | 50 to 65 s | 4.9 GB |

The store gives up on a change that it has worked on for two minutes, so a jump that clears millions more can get 2500, and the clock then stays put. Shorter jumps avoid that, unless the names all go on one day, and then some hosts have to be deleted first. DELETE of a `new` name with 100,000 hosts under it takes 2 s.

### Billing renewals
The longest jump, on a full registry whose names all renew themselves at a price, makes ten million charges. Its cost depends on how many of their entries are kept, which is at most `quota` for each registrar:

| Registrars | `quota` | Entries kept | Time | Memory |
|-|-|-|-|-|
| 4 | 25,000 | 100,000 | 8 s | 0.7 GB |
| 1, with the longest names | 100,000 | 100,000 | 8 s | 0.8 GB |
| 100, with the longest names | 100,000 | All 9,900,000 | 95 to 160 s | 10.4 GB, and 2.2 GB on disk |

The last of those is at the store's limit, and may get 2500. A second such jump replaces all of its entries, and didn't fit in 18 GB. Either way the clock stays put, and a jump of a year still works.

### Lowering the quota
Lowering `quota` doesn't stall a jump, whose time depends on what it writes and not on how much it drops. These figures are for 100 registrars, with `quota` lowered from 100,000 to 1,000:

| The registry had | The jump | Time |
|-|-|-|
| 9,900,000 entries | A day that renews 100,000 names | 2 to 3 s |
| The same | The longest | 9 s |
| 9,800,000 notices | A day that approves 100,000 transfers | 24 to 27 s. It takes 17 s if the queues are just full, and 4 s if they have room |

But what's dropped keeps its memory and disk for a while, and until then the server takes as long to start as before (7 to 26 s for those). A registrar's dropped entries are freed two for each entry that a jump writes, or all at once when a command makes one, as `CREDIT ann 1` does in 0.2 s. Its dropped notices are freed two for each new one, or all at once by an accepted ACK.

## How it's built
All of these are in src/.
- **registration.stet** has the rules for one name, using the tables in **stages.stet**.
- **state.stet** has the stored tables, and **state_rules.stet** has the rules on every change.
- **talk.stet** handles a connection, **protocol.stet** parses a line, and **desk.stet** passes it to **domains**, **status**, **contacts**, **hosts**, **notices**, **ledger** or **clock**. Only talk.stet waits.
- **clock.stet** makes a jump in three steps. **approvals** posts its notices, **auto_renewals** bills it, and **catch_up** moves the names on.
- **ledger.stet** moves all the money. **domains** tells it what a command costs, and **auto_renewals** what a jump does.
- **dropping.stet** says how **ledger** and **notices** drop what's beyond `quota`.
- **release.stet** makes names available and clears their hosts, for both **domains** and **catch_up**.
- **rights.stet**, **promises.stet**, **accounting.stet**, **privacy.stet**, **registration_proof.stet** and **jump_proof.stet** are only there for the proofs.
- **model.tests** is the plain model, which **sessions.tests** compares with. AGENTS.md says where the other tests go.
