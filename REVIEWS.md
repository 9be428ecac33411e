# Reviews

## 2027-01-08, at 5d75af9
No bug found.

### What was tried, on the built server
- 150 random seasons, with 6,625 orders, withdrawals, standing orders, throw-outs and leavings, and 30
  kills. A model written for this review agreed with every register, visit, grudge, demand and rank.
- Odd bodies, paths and names: a good named twice, fractions, huge numbers, unknown fields, blank and
  overlong titles, and one idempotency key on two seasons. Strangers, and players who had left.
- 30 callers at once, throwing out (with one key, and with none), sending one truck, hosting past the
  limit and deleting their accounts. Writes that were under way as their account was deleted.
- 39 kills during a truck for 30 players. Each reached every counter or none, and its retry worked.
- Data that was cut short, damaged, linked, in use by another server, or saved by two older builds.
  The server kept it all, refused to start, or logged what it had dropped. With memory full, leaving
  and deleting still worked.
- 100 seasons of 30 players and 13 fortnights. The slowest truck took 43 ms, and a restart 1.5 s.

### Gaps, for the owner to decide
1. **A second account can get past the host's check.** README.md tells a host to check the players
   before the first truck, but the invite works until that truck. Hal sees only Ann, who has ordered. Her
   second account then joins and orders, and Hal's truck goes without `force` (200). Removing it now gets
   409 `season_started`. The account can also be named "аnn", with a Cyrillic "а". Stocked with 100 baked
   beans and 100 flour, a second counter sold exactly the fortnight's demand for beans in 44 of 50 seasons.
2. **A late throw-out takes the new delivery.** Unlike an order, it names no truck. Ann has 20 old eggs,
   orders 20 more, and decides to throw the old ones out. Truck 2 gets in first, and they go off in that
   fortnight. Her request then gets 200, and throws out the 20 that she has just bought. The ticket allows
   this.
3. **After a throw-out, the counter doesn't show what's on hand.** Truck 1 brings Ann 200 tea, and she
   throws out 180. Until truck 2, her only figures for tea are `delivered` 200, `spoiled` 0 and `on_hand`
   200, though she has 20. Just her free slots change. Truck 2 then shows `spoiled` 180, as if the tea had
   gone off. NOTES.md's open question is about that last part.
4. **No check would notice demand getting out through a swap.** The program has no such leak. In a scratch
   copy, I had the stock remember the last good that a customer had to swap, and showed it in the counter.
   `stet prove` and `stet test` both passed.
5. **An account can hold about twice the 80 MB that README.md gives.** Leaving frees a place among a
   member's 100, but the counter stays. So 30 accounts can all play in, and leave, each other's 20 seasons.
   That took 102 MB for each host, over six hosts, and one member's 2,000 kept replies took 54 MB more.

The other named gaps did no harm that I could see. With 30 accounts deleted at once, the next truck found
every counter left. A first truck's time said little about the meals wanted (correlations of 0.18 with one
player and 0.05 with 30, over 150 seasons each).
