# Notes

## Open questions
SPEC.md is a short brief, so these were decided without the owner.
- **Should it speak EPP's XML?** The brief names no protocol. This one is lines of words, with EPP's result codes, so an existing EPP client can't connect.
- **Is "renewal" a period before expiry, or an automatic renewal?** Both are offered. Every name has a renewal period before it expires, and the policy says whether one that's still unpaid after its grace period is renewed or goes to recovery.
- **Who may move the clock?** All registrars share it, so only the account named `operator` may.
- **Which features are optional?** Restoring a name, locking one, and notices about transfers.

## Rules that must always hold
1. My name has exactly one sponsor. It stays mine during a transfer, and only ever passes to the registrar that asked for it with my transfer code.
2. No other registrar can renew, change, delete or restore my name.
3. A contact or a name server that any name still uses can't be deleted.
4. Moving the clock in one jump gives the same result as moving it day by day.
5. The clock never takes a name that's paid for, and a lapsed name gets its whole recovery period.
6. What a reply says I can do next is what the registry accepts, until the day that the reply gives.
7. What the registry has confirmed survives a crash, and a refused command changes nothing.
