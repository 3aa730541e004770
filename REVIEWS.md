# Reviews

## 2027-01-07, of 24e7439
One small bug turned up, and no lost data, wrong balance or panic.

**Tried,** on the built server:
- Odd words, numbers, dates, people's names and policy files, lines at the size limit, slow and unfinished lines, and the clock's last day.
- 195 random sessions with restarts under other policies, each on a server that jumps and one that stops on the way. They checked `next`, `until`, `then`, `changes` and the sums of statements.
- Strangers, repeats, 20 connections racing for names and credit, and kills while writing.
- A second server on the same data, data behind a link, a journal that's cut short or damaged, and a jump with too little memory.
- The largest jumps. Approving 100,000 transfers took 7 to 27 s, and clearing 1.3 million hosts with 13 addresses each took 49 s and 5.3 GB. Two others are below.

### Bug
**`then` promises `available` for a name that will be `unserved`.**
- **Input.** On an empty registry, ann creates the contact pat and sends `CREATE shop.test 1 pat`. On 2027-01-06 she sends `DELETE shop.test`. The server restarts with `{"zones": ["demo"]}`. On 2027-02-09 she sends `INFO shop.test`.
- **Right answer.** `until 2027-02-10` and `then unserved`. README.md says that a name enters the stage `then` on the day `until`, and that one which isn't registered and is outside the zones is `unserved`.
- **What it did.** It gave `until 2027-02-10` and `then available`. On that day the status was `unserved`, and CREATE got 2306. So a seller that waits for the name is told of a day on which it can't have it.

### For the owner to decide
README.md or NOTES.md names each of these gaps, and each was seen.
1. **Is 2500 acceptable for the largest jumps?** The clock stayed put both times.
   - The last row of README.md's table for billing (100 registrars, 100,000 of the longest names, `ADVANCE 36525`) is at the store's limit of two minutes. One run of three got 2500 after 122 s, and the others got 1000 after 125 and 128 s. The table gives only a time for it.
   - With 32 of the longest hosts under each of 100,000 names, `ADVANCE 1` onto their day of release got 2500 after 156 s, though the ticket says that clearing never makes ADVANCE refuse. No shorter jump can pass that day. A second try got 1000 after 172 s.
   - In both failures, another registrar's command waited 118 s. One also waited in the run that passed after 128 s.
2. **Should a host that's kept because it's in use be cleared later?**
   - A seller still can't run every test twice. Ann creates shop.test, ns1.shop.test, and blog.test with `ns=ns1.shop.test`, and deletes the names in that order. The host stays with `linked 0`, and her next run gets 2302 for `HOST CREATE`.
   - If bo's name is the one that uses it, cy can register shop.test and give the host another address, which redirects bo's name. Bo gets no notice. The host still fills ann's quota, and her HOST DELETE gets 2305 before cy comes, and 2201 after.
3. **Should the old sponsor keep a hold on a transferred name's contacts?** After the name passed to bo, ann's `CONTACT UPDATE pat` changed who its registrant is. She couldn't delete pat (2305), and only bo can take it off the name.
4. **Should wrong transfer codes be limited?** One connection made 3,000 guesses in 0.2 s, and the right code still worked.
5. **Should a change of policy be able to leave a name with no day on which to renew?** A name became `active` under `renewal_days` 0, and the server restarted with `max_years` 1 and `grace_days` 0. On its last day RENEW got 2304, with `then recovery`.
