# Domain Name Registry Desk
A practice registry that sellers of domain names (*registrars*) can test against, over TCP. They create, renew, transfer and restore names, and manage their contacts and name servers. A test clock moves each name through its life under a policy that you supply. NOTES.md has the finer rules.

## Running it
    stet build
    export TOKENS=ann:ann-0123456789abcdef,bo:bo-0123456789abcdef,operator:operator-0123456789abcdef
    tmp/main --listen 127.0.0.1:7000

TOKENS lists the accounts, and the one named `operator` may also move the clock. Use random tokens if others can reach the server. There's no TLS. The registry is saved in `--data DIR` (`data` by default), and an empty one starts on 2027-01-01.

Connect with any line client, such as `nc 127.0.0.1 7000`. You type the lines marked `>`:

    1000 ok
    zones test
    features restore lock notices

    > LOGIN ann ann-0123456789abcdef restore
    1000 ok
    registrar ann
    features restore

    > CONTACT CREATE pat pat@example.com Pat Lee
    1000 ok
    contact pat
    email pat@example.com
    person Pat Lee
    linked 0

    > CREATE shop.test 1 pat
    1000 ok
    name shop.test
    status new
    until 2027-01-06
    then active
    next RENEW UPDATE CODE DELETE
    changes 2027-01-06
    sponsor ann
    expires 2028-01-01
    locked no

## The protocol
A request is a line of words. A reply is a result code and a message, a line for each field, and an empty line. The codes are EPP's (RFC 5730): 1000 is success, and src/reply.stet lists the rest. A refused request changes nothing. The server closes the connection after 1500, after 2500 to 2502, and if the first request isn't a valid LOGIN.

| Request | What it does |
|-|-|
| `LOGIN account token [feature …]` | Signs in, with those of the features that the policy offers |
| `LOGOUT` | Ends the session |
| `CLOCK` | Gives today's date |
| `ADVANCE days`, `ADVANCE yyyy-mm-dd` | Moves the clock. Only the second form is safe to send twice |
| `INFO name` | Gives a name's status and name servers, and to its sponsor its contacts |
| `LIST [after]` | Lists up to 100 names that you sponsor or have asked for, each with its `status` and `until` |
| `CREATE name years registrant [setting …]` | Registers a name, with you as its sponsor |
| `UPDATE name setting …` | A setting is `registrant=id`, `admin=id`, `tech=id` or `ns=host,host`. An empty value clears any but the registrant |
| `RENEW name current-expiry years` | Adds years to the expiry date |
| `DELETE name` | Gives a name up |
| `RESTORE name` | Takes it back from recovery (feature `restore`) |
| `LOCK name`, `UNLOCK name` | A lock prevents UPDATE, CODE, DELETE and TRANSFER (feature `lock`) |
| `CODE name [code]` | Sets or clears the transfer code, of 8 to 64 characters |
| `TRANSFER name code`, `CANCEL name` | Asks for another registrar's name, or takes that back |
| `APPROVE name`, `REJECT name` | The sponsor's answer |
| `POLL`, `ACK number` | Reads your oldest notice about a transfer, or removes one (feature `notices`) |
| `CONTACT CREATE id email person`, `CONTACT UPDATE id email person` | The person's name is the rest of the line |
| `HOST CREATE host [address …]`, `HOST UPDATE host [address …]` | A host is a name server |
| `CONTACT INFO id`, `CONTACT DELETE id`, `HOST INFO host`, `HOST DELETE host` | `linked` counts the names that use it |

The reply to a well-formed request about a name has these fields, even if it's refused. A name that isn't registered has only `status` and `next`.
- `status` is its stage. If nobody acts, it enters the stage `then` on the day `until`.
- `next` lists the commands that you can use on it now, given the right arguments and room in your quota.
- `changes` is the first day on which `status` or `next` may change by itself. It's before `until` if you're waiting to be allowed to renew or transfer.

## A name's life
| Status | Lasts | The sponsor can | Others can |
|-|-|-|-|
| `available` | Until it's created | | CREATE |
| `new` | `new_days` | RENEW, UPDATE, CODE, DELETE, LOCK, UNLOCK | |
| `active` | Until renewal | The same | TRANSFER |
| `renewal` | The `renewal_days` before it expires | The same | TRANSFER |
| `grace` | The `grace_days` from when it expires | The same | TRANSFER |
| `transfer` | `transfer_days`, and then it's approved | APPROVE, REJECT | CANCEL, if they asked |
| `recovery` | `recovery_days` | RESTORE | |
| `release` | `release_days`, and then it's available | | |

A name goes to recovery when it's deleted or its grace period ends. But deleting a `new` name makes it available at once, and with `auto_renew` the end of grace adds a year instead. A name outside the policy's zones has the status `unserved`.

`--policy FILE` names a JSON file with any of these fields. These are the defaults:

    {
      "zones": ["test"],
      "features": ["restore", "lock", "notices"],
      "max_years": 10,
      "new_days": 5,
      "renewal_days": 30,
      "grace_days": 45,
      "auto_renew": false,
      "recovery_days": 30,
      "release_days": 5,
      "transfer_days": 5,
      "transfer_wait_days": 60,
      "quota": 25000
    }

A name can be paid for at most `max_years` ahead (1 to 99), and can't be transferred for `transfer_wait_days` after it's created or transferred. A period is at most 180 days, and recovery, release and transfer are at least one. `quota` is how many names, contacts, hosts and notices a registrar may have, of each (1 to 100,000).

## What's proved
These hold for calls that return, and take the store's word for how its tables work.
- **One sponsor.** No request or jump changes a registered name's sponsor, except to the registrar whose transfer was pending. Asking for a name takes its code, and leaves the sponsor as it was.
- **Strangers.** Of the commands from RENEW to REJECT in the first table, a registrar that isn't the sponsor can only use TRANSFER, or CANCEL its own request.
- **In use.** No request deletes a contact or a host that the index of uses lists for some name. That the index has every role and name server is only tested.
- **Jumps.** A jump leaves each name's sponsor, stage and dates as moving day by day would, and two jumps leave them as one would. The clock never goes back. That the notices and the contacts and hosts in use also come out the same is only tested.
- **Lapsing.** The clock doesn't put a name in recovery before its grace period is over, or take that name on to release before a whole recovery period more has passed.
- **What's next.** The commands from RENEW to REJECT pass a name's checks exactly when the rule behind `next` allows them and their arguments are right. That rule gives the same answers until the day in `changes`. That it matches the table above is only tested.

Three more rules are checked at every change, and nothing is saved if one is broken: a name only uses contacts and hosts that exist, it has a record of them exactly while it's registered, and it never stays in a stage that has ended.

The rest is only tested. That includes signing in, that each command reaches the checks above as the registrar who sent it, features, quotas, parsing, the wording of replies, who may use UPDATE or change contacts and hosts, clients that act at once, and that confirmed changes survive a crash. Random sessions are compared with a plain model that moves a day at a time, and test/run.stet fills the built server with 100,000 names.

## How it's built
All of these are in src/.
- **registration.stet** has the rules for one name, using the tables in **stages.stet**.
- **state.stet** has the stored tables, and the rules on every change.
- **talk.stet** handles a connection, **protocol.stet** parses a line, and **desk.stet** passes it to **domains**, **status**, **contacts**, **hosts**, **notices** or **test_clock**. Only talk.stet waits.
