# Notes

## Open questions
None.

## Rules that must always hold
1. My name has exactly one sponsor. It stays mine during a transfer, and only ever passes to the registrar that asked for it with my transfer code.
2. No other registrar can renew, change, delete or restore my name.
3. A contact or a name server that any name still uses can't be deleted.
4. Moving the clock in one jump gives the same result as moving it day by day, with the same balances and statements.
5. The clock never takes a name that's paid for, and a lapsed name gets its whole recovery period.
6. What a reply says I can do next is what the registry accepts if there's room and I have the credit, until the day that the reply gives.
7. What the registry has confirmed survives a crash, and a refused command changes nothing.
8. No reply gives away my transfer code or my contacts' details, and only a name's sponsor is told which contacts it has.
9. If my name's status is `renewal` and I have the credit, I can renew it for a year. Nothing else gets me past `max_years`.
10. Only a name's sponsor can lift its lock, and no change of policy takes that away.
11. My balance is exactly my credits and refunds, less my charges. I'm charged once for each thing, never for a refused command, and never refunded more than I paid.
12. No other registrar can read my entries, and none but the operator can learn my balance.
13. Money never holds up the clock, REJECT, CANCEL or anything else that's free.
14. A stage that an earlier policy set runs to its promised end, unless a command moves the name on.
15. While my name is registered, in any stage, the registry never clears a host under it.
16. If nobody acts and the policy stays the same, a name's status on the day `until` is the one that `then` gave.
17. While the name that a host is under isn't registered, no command changes that host's addresses, short of deleting it.

## Other rules
Names
- A name is one label and a zone, in ASCII. Names, hosts and contact ids are read in any case, and shown in lower case. Commands are in capitals.
- Every name has the policy's renewal period before it expires. Whether one that's still unpaid after its grace period is renewed or goes to recovery is a matter of policy too (`auto_renew`).
- A year from February 29 ends on February 28.
- A restored name keeps its expiry date. If that has come, it gets a year from the day that it's restored.
- A lock stays on through recovery and restoring, and doesn't stop a name from lapsing. It binds sessions that didn't agree to the feature too.
- Where the policy doesn't offer `lock`, UNLOCK of a locked name is answered, and listed in `next`, as in a session that agreed to the feature. LOCK gets 2103, and so does UNLOCK of any other name.
- A name uses its contacts and hosts until it becomes available, so also during recovery and release.

Transfers
- A request uses up the code, so after a rejection or a cancellation the sponsor has to set a new one.
- Wrong transfer codes aren't limited, since this is a practice registry.
- A transfer adds a year, unless the name would then be paid for more than `max_years` ahead. That holds in the renewal period too.
- A name can't be renewed while a transfer is pending, and doesn't lapse. If the transfer is rejected or canceled after the grace period, the name is treated as if that had ended on that day. So the asker's late CANCEL can send it to recovery.
- A transferred name keeps the old registrar's contacts until the new sponsor replaces them. The new sponsor sees only their ids, and their creator can still change them, and sees the name counted in `linked`.
- Both registrars get a notice when a transfer is requested and when it ends, whatever their features. If the clock ends several on one day, their notices are in the order of their names. A queue that's over the quota drops its oldest when its next notice comes.
- A name that a registrar has asked for counts toward its quota.

Money
- CREATE and RENEW cost their price for each year. RESTORE costs `restore_price`, plus `renew_price` if it adds a year. TRANSFER costs the asker `transfer_price` at once, and approval moves no money.
- REJECT and CANCEL refund the transfer, and DELETE of a `new` name refunds its CREATE and its RENEWs. A refund is what was paid, so nothing for what was done before there were prices.
- Whenever `auto_renew` adds a year, the sponsor is charged `renew_price` on that day, even below 0. That includes the year that a late REJECT or CANCEL brings.
- A command that costs more than the balance gets 2104, unless something else refuses it.
- Each movement but one of 0 is an entry in the registrar's statement, which keeps the newest `quota`. After a restart with a lower quota, the older ones stay until that registrar's next entry. A higher quota brings back no entry or notice that was dropped.
- All registrars' entries together have no limit, and README.md gives what that can cost.
- CREDIT may take a balance below 0. Its amount may begin with `+`, and one that isn't a number gets 2004. Its account is spelled exactly as in TOKENS.
- A CREDIT of 0, with or without a sign, gives the balance and makes and drops no entry. It's refused as any other amount is.
- An account that's taken out of TOKENS keeps its balance and is still charged and refunded, but can't be credited.
- An `after` of any number of digits is accepted, and one past the last entry lists none.

Contacts and hosts
- All registrars share one set of contact ids, so anyone can tell that an id is taken, but only a contact's creator can read it, change it or give it to a name.
- Any registrar can read any host, and give it to a name. A name has up to 13 hosts, and a host up to 13 addresses.
- A host in one of the registry's zones, or under a registered name, needs an address, and any other can't be given one. Creating or updating the first kind takes the right to UPDATE the name that it's under.
- When a zone is added, its existing hosts come under its names like any others.
- All registrars' hosts together have no limit, and README.md gives what that can cost.
- A host under a registered name belongs to that name's sponsor, and otherwise to its creator, whose quota it always counts toward, also after a transfer.
- The hosts under a name are cleared when it stops being registered: at once on DELETE of a `new` name, and otherwise on the day that its `release` ends, even if the policy has dropped its zone. That goes for any depth and any creator, and for a host with the very same name.
- A cleared host is gone as after HOST DELETE. Clearing makes no notice, entry or field, and never refuses DELETE or ADVANCE.
- A host isn't cleared if another name, in any stage, still uses it then. A name that's released on that same day doesn't count, and one that's released later in the same jump does.
- A host that outlives its name, for that reason or in older data, isn't cleared with its last user. It stays until it's deleted, or the name is next gone with nothing using it. Starting the server clears nothing.
- Whatever the zones are, a host that has addresses can't be updated while the name that it's under isn't registered. Its owner gets 2303, with or without addresses in the request, and anyone else gets 2201.

The clock and the server
- The protocol is lines of words, with EPP's result codes but not its XML.
- The optional features are `restore`, `lock`, `notices` and `fees`. A policy that names its features is listed in its own order in the greeting.
- All registrars share the clock, so only the account named `operator` moves it. That's an ordinary registrar too.
- A jump is at most 36,525 days, and the clock stops at 9800-12-31.
- A jump is saved whole or not at all, and other changes wait for it. That wait grows with the names, of which the registry holds at most 100,000, and with the hosts under those that are released. README.md gives its cost. If the server lacks the memory for a jump, the operator's connection is reset and the clock stays put. It also stays put, with 2500, if working out the jump takes over two minutes.
- After a restart with another policy, each name's current stage and transfer wait last as long as they were going to, unless a command moves the name on. What follows is worked out from the new policy, so a name may enter the same stage again.
- So a name that became `active` under `renewal_days` 0 gets no renewal period from a later policy. If that has `max_years` 1, `grace_days` 0 and no `auto_renew`, the name lapses with no day on which to renew it, and has to be restored.
- `next` and `then` are promises under today's policy. One that drops `restore` also refuses it for names that are already in recovery.
- A name in a zone that the policy drops carries on until its release ends, and is then `unserved`. In `release`, it says `then unserved`.
- A line is at most 8,192 bytes, and has to arrive within 30 seconds of its first byte. A connection that's silent for ten minutes is closed.
- A client may send lines without waiting for replies. They're answered in order, and no reply waits for a later command to be saved.
