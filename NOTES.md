# Notes

## Open questions
None.

## Rules that must always hold
1. My name has exactly one sponsor. It stays mine during a transfer, and only ever passes to the registrar that asked for it with my transfer code.
2. No other registrar can renew, change, delete or restore my name, or lift its lock. No change of policy stops me from lifting it.
3. A contact or a name server that any name still uses can't be deleted.
4. Moving the clock in one jump gives the same result as moving it day by day, with the same balances and statements.
5. The clock never takes a name that's paid for, and a lapsed name gets its whole recovery period.
6. While the policy stays the same, a reply's forecast comes true. What `next` lists is what the registry accepts, if there's room and I have the credit, until the day in `changes`. If nobody acts, the name's status on the day `until` is the one that `then` gave.
7. What the registry has confirmed survives a crash, and a refused command changes nothing and costs nothing.
8. No reply gives away my transfer code, my contacts' details or my entries. Only a name's sponsor is told which contacts it has, and none but the operator and I can learn my balance.
9. If my name's status is `renewal` and I have the credit, I can renew it for a year. Nothing else gets me past `max_years`.
10. My balance is exactly my credits and refunds, less my charges. I'm charged once for each thing, and never refunded more than I paid.
11. Money never holds up the clock, REJECT, CANCEL or anything else that's free.
12. A stage or a transfer wait that an earlier policy set runs to its promised end, unless a command moves the name on.
13. While my name is registered, in any stage, the registry never clears a host under it. While it isn't, no command changes that host's addresses, short of deleting it.

## Other rules
Names
- A name is one label and a zone, in ASCII. Names, hosts and contact ids are read in any case, and shown in lower case. Commands are in capitals.
- A year from February 29 ends on February 28.
- A restored name keeps its expiry date. If that has come, it gets a year from the day that it's restored.
- A lock stays on through recovery and restoring, and doesn't stop a name from lapsing. It binds sessions that didn't agree to the feature too.
- A name uses its contacts and hosts until it becomes available, so also during recovery and release.

Transfers
- Wrong transfer codes aren't limited, since this is a practice registry.
- A transfer adds a year, unless the name would then be paid for more than `max_years` ahead. That holds in the renewal period too.
- A name doesn't lapse while a transfer is pending. If the transfer is rejected or canceled after the grace period, the name is treated as if that had ended on that day. So the asker's late CANCEL can send it to recovery, or with `auto_renew` have its sponsor charged for a year.
- A transferred name keeps the old registrar's contacts until the new sponsor replaces them. The new sponsor sees only their ids, and their creator can still change them, and sees the name counted in `linked`.
- Both registrars get a notice when a transfer is requested and when it ends, whatever their features. If the clock ends several on one day, their notices are in the order of their names.

Quotas
- A name that a registrar has asked for counts toward its quota. A host always counts toward its creator's, also after a transfer.
- A queue of notices keeps the newest `quota`, as a statement does. After a restart with a lower quota, a registrar's older notices stay until its next notice, and its older entries until its next entry. A higher quota brings back none that was dropped.

Money
- CREDIT may take a balance below 0. Its amount may have a sign, even if it's 0, and one that isn't a number gets 2004. Its account is spelled exactly as in TOKENS.
- An account that's taken out of TOKENS keeps its balance and is still charged and refunded, but gets 2303 for any CREDIT, even of 0.
- STATEMENT accepts an `after` of any number of digits, and one past the last entry lists none.

Contacts and hosts
- All registrars share one set of contact ids, so anyone can tell that an id is taken, but only a contact's creator can read it, change it or give it to a name.
- Any registrar can read any host, and give it to a name. A name has up to 13 hosts, and a host up to 13 addresses.
- A host in one of the registry's zones, or under a registered name, needs an address, and any other can't be given one. Creating or updating the first kind takes the right to UPDATE the name that it's under. That includes a host that's older than its zone.
- A host under a name that isn't registered belongs to its creator. If it has addresses, then whatever the zones are, HOST UPDATE gets 2303 for its creator, with or without addresses in the request, and 2201 for anyone else.
- Clearing includes a host with the very same name, and happens even if the policy has dropped the zone. It makes no notice, entry or field.
- A name that's released on the same day doesn't keep a host from being cleared, but one that's released later in the same jump does.
- A host that has outlived its name, even in older data, stays until it's deleted, or the name is next gone with nothing using it.

Changes of policy
- What follows a name's current stage is worked out from the new policy, so a name may enter the same stage again.
- A name that became `active` under `renewal_days` 0 gets no renewal period from a later policy. If that has `max_years` 1, `grace_days` 0 and no `auto_renew`, the name lapses with no day on which to renew it, and has to be restored.
- A policy that drops `restore` also refuses it for names that are already in recovery.
- Where the policy doesn't offer `lock`, UNLOCK of a locked name is answered, and listed in `next`, as in a session that agreed to the feature. LOCK gets 2103, and so does UNLOCK of any other name.
- A name in a zone that the policy drops carries on until its release ends. In `release`, it says `then unserved`.

The clock and the server
- The greeting lists the features in the policy's own order.
- A jump is at most 36,525 days, and the clock stops at 9800-12-31. The registry holds at most 100,000 names.
- A jump is saved whole or not at all. If the server lacks the memory for it, the operator's connection is reset.
- A line is at most 8,192 bytes, and has to arrive within 30 seconds of its first byte. A connection that's silent for ten minutes is closed.
- A client may send lines without waiting for replies. They're answered in order, and no reply waits for a later command to be saved.
- All registrars together have no limit on their hosts or their entries.
