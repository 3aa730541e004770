# Reviews

## 2027-01-07, of 24e7439
One small bug turned up, and no lost data, wrong balance or panic.

**Tried,** on the built server:
- Odd words, numbers, dates, people's names and policy files, lines at the size limit, slow and unfinished lines, and the clock's last day.
- 195 random sessions with restarts under other policies, each on a server that jumps and one that stops on the way. They checked `next`, `until`, `then`, `changes` and the sums of statements.
- Strangers, repeats, 20 connections racing for names and credit, and kills while writing.
- A second server on the same data, data behind a link, a journal that's cut short or damaged, and a jump with too little memory.
- The largest jumps. Approving 100,000 transfers took 7 to 27 s, and clearing 1.3 million hosts with 13 addresses each took 49 s and 5.3 GB. Two others are below.

### Bug
**`then` promises `available` for a name that will be `unserved`.**
- **Input.** On an empty registry, ann creates the contact pat and sends `CREATE shop.test 1 pat`. On 2027-01-06 she sends `DELETE shop.test`. The server restarts with `{"zones": ["demo"]}`. On 2027-02-09 she sends `INFO shop.test`.
- **Right answer.** `until 2027-02-10` and `then unserved`. README.md says that a name enters the stage `then` on the day `until`, and that one which isn't registered and is outside the zones is `unserved`.
- **What it did.** It gave `until 2027-02-10` and `then available`. On that day the status was `unserved`, and CREATE got 2306. So a seller that waits for the name is told of a day on which it can't have it.

### For the owner to decide
README.md or NOTES.md names each of these gaps, and each was seen.
1. **Is 2500 acceptable for the largest jumps?** The clock stayed put both times.
   - The last row of README.md's table for billing (100 registrars, 100,000 of the longest names, `ADVANCE 36525`) is at the store's limit of two minutes. One run of three got 2500 after 122 s, and the others got 1000 after 125 and 128 s. The table gives only a time for it.
   - With 32 of the longest hosts under each of 100,000 names, `ADVANCE 1` onto their day of release got 2500 after 156 s, though the ticket says that clearing never makes ADVANCE refuse. No shorter jump can pass that day. A second try got 1000 after 172 s.
   - In both failures, another registrar's command waited 118 s. One also waited in the run that passed after 128 s.
2. **Should a host that's kept because it's in use be cleared later?**
   - A seller still can't run every test twice. Ann creates shop.test, ns1.shop.test, and blog.test with `ns=ns1.shop.test`, and deletes the names in that order. The host stays with `linked 0`, and her next run gets 2302 for `HOST CREATE`.
   - If bo's name is the one that uses it, cy can register shop.test and give the host another address, which redirects bo's name. Bo gets no notice. The host still fills ann's quota, and her HOST DELETE gets 2305 before cy comes, and 2201 after.
3. **Should the old sponsor keep a hold on a transferred name's contacts?** After the name passed to bo, ann's `CONTACT UPDATE pat` changed who its registrant is. She couldn't delete pat (2305), and only bo can take it off the name.
4. **Should wrong transfer codes be limited?** One connection made 3,000 guesses in 0.2 s, and the right code still worked.
5. **Should a change of policy be able to leave a name with no day on which to renew?** A name became `active` under `renewal_days` 0, and the server restarted with `max_years` 1 and `grace_days` 0. On its last day RENEW got 2304, with `then recovery`.

## 2027-01-07, of 248d6b1
This looked where the review above didn't, at the same code. Two more bugs turned up, and no wrong balance or panic.

**Tried,** on the built server:
- 219 random sessions with about 1,600 changes of zones, quota and periods. They checked which hosts are cleared or kept, `sponsor`, `linked`, LIST, quotas and queues of notices, and that a jump or a restart makes no other difference.
- During a long jump: queries, new sign-ins, 200 waiting writers, 5,000 lines sent at once, half a line, SIGTERM, the operator hanging up, and the same date sent twice.
- Restarts after one change of 2.2 GB, which took 30 s, and with a lower quota. Approving 100,000 transfers into full queues took 6 to 25 s.
- Half-closed and silent connections, odd TOKENS, and odd spellings of IPv6 addresses across a restart.
- A file that can't grow, and full memory, where even REJECT and ADVANCE got 2500. Nothing that was confirmed was lost.
- The data folder removed, moved or replaced in use, which soon gave 2500. After a backup was copied over its files, changes still got 1000, and the next start refused the data as damaged. That's the store library's, so it isn't counted.

### Bugs
**1. After `quota` is lowered, a jump of one day works for two minutes and gets 2500.**
- **Input.** The policy is `{"quota": 100000, "auto_renew": true, "renew_price": 3}`. On an empty registry, each of 100 registrars creates a contact and 1,000 names for a year, as in `CREATE n0.test 1 c0`. The operator sends `ADVANCE 12175` three times, which takes 11 to 14 s each. The server restarts with `quota` 1000, and the operator sends `ADVANCE 2127-02-14` and `ADVANCE 1`.
- **Right answer.** 1000 and `today 2127-02-15`, in seconds. README.md says that a billing jump's cost depends on how many entries are kept, and gives 8 s for the 100,000 that are kept here. Dropping the old ones needn't take minutes either: from the same data, a CREDIT for each registrar dropped them in 20 s altogether, and `ADVANCE 1` then took 1.4 s.
- **What it did.** It gave `2500 the change wasn't saved` after 131 s, and the clock stayed put. No shorter jump can pass that day, and nothing tells the operator about the way round by CREDIT. Two runs with the longest names, one of them with `quota` 1, failed in the same way. With 10, 25 and 50 such registrars, the day took 2.5, 8 and 25 s.

**2. A host that has outlived its name can be updated once its zone is dropped, and loses its addresses.**
- **Input.** Under the default policy, ann creates shop.test and sends `HOST CREATE ns1.shop.test 192.0.2.1`. Bo creates blog.test with `ns=ns1.shop.test`. Ann sends `DELETE shop.test`, and the host is kept. The server restarts with `{"zones": ["demo"]}`, and she sends `HOST UPDATE ns1.shop.test`.
- **Right answer.** A refusal, like the 2303 that she gets before the restart. NOTES.md says that such a host "can't be updated until someone registers the name again".
- **What it did.** It gave 1000 and `addresses none`, while bo's name still used the host. Putting the address back got 2306. This is a small one, and the owner may prefer to change the rule.

### For the owner to decide
Each of these follows from README.md or NOTES.md, and each was seen.
1. **Should adding a zone hand existing hosts to a stranger?** Ann's locked shop.test used her ns1.dns.demo, and the server restarted with the zone `demo` added. Bo registered dns.demo, gave that host his own address, and deleted the name. Her unused ns2.dns.demo was cleared. The other kept his address, her HOST UPDATE got 2303, and she had no notice.
2. **Should another registrar's CANCEL be able to send my name to recovery?** Bo asked for ann's name, with its code, on its last day of grace, and canceled on the next. It went straight to recovery, and he got his refund. She had the credit to renew it, but RENEW got 2304 both before and after his CANCEL, and RESTORE got 2104, since it costs `restore_price` too.
3. **Should a name in recovery still be restorable if the policy drops `restore`?** Ann deleted a name that was paid for until 2032, and was told `next RESTORE` until 2027-02-10. After a restart without the feature, RESTORE got 2103. UNLOCK has an exception for the like case.
4. **Should a transferred name's hosts go on filling the old sponsor's quota?** With `quota` 1, after her name passed to bo, ann's HOST CREATE got 2308, and her HOST DELETE of the host under it got 2201.
5. **How should the operator tell whether a CREDIT was saved?** One that's sent twice is paid twice. README.md says to look first after a closed connection, but the operator can't read another registrar's statement, and only learns its balance by changing it.
