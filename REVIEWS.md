# Reviews

## 2027-01-08, at 5d75af9
No bug found.

### What was tried, on the built server
- 150 random seasons, with 6,625 orders, withdrawals, standing orders, throw-outs and leavings, and 30
  kills. A model written for this review agreed with every register, visit, grudge, demand and rank.
- Odd bodies, paths and names: a good named twice, fractions, huge numbers, unknown fields, blank and
  overlong titles, and one idempotency key on two seasons. Strangers, and players who had left.
- 30 callers at once, throwing out (with one key, and with none), sending one truck, hosting past the
  limit and deleting their accounts. Writes that were under way as their account was deleted.
- 39 kills during a truck for 30 players. Each reached every counter or none, and its retry worked.
- Data that was cut short, damaged, linked, in use by another server, or saved by two older builds.
  The server kept it all, refused to start, or logged what it had dropped. With memory full, leaving
  and deleting still worked.
- 100 seasons of 30 players and 13 fortnights. The slowest truck took 43 ms, and a restart 1.5 s.

### Gaps, for the owner to decide
1. **A second account can get past the host's check.** README.md tells a host to check the players
   before the first truck, but the invite works until that truck. Hal sees only Ann, who has ordered. Her
   second account then joins and orders, and Hal's truck goes without `force` (200). Removing it now gets
   409 `season_started`. The account can also be named "аnn", with a Cyrillic "а". Stocked with 100 baked
   beans and 100 flour, a second counter sold exactly the fortnight's demand for beans in 44 of 50 seasons.
2. **A late throw-out takes the new delivery.** Unlike an order, it names no truck. Ann has 20 old eggs,
   orders 20 more, and decides to throw the old ones out. Truck 2 gets in first, and they go off in that
   fortnight. Her request then gets 200, and throws out the 20 that she has just bought. The ticket allows
   this.
3. **After a throw-out, the counter doesn't show what's on hand.** Truck 1 brings Ann 200 tea, and she
   throws out 180. Until truck 2, her only figures for tea are `delivered` 200, `spoiled` 0 and `on_hand`
   200, though she has 20. Just her free slots change. Truck 2 then shows `spoiled` 180, as if the tea had
   gone off. NOTES.md's open question is about that last part.
4. **No check would notice demand getting out through a swap.** The program has no such leak. In a scratch
   copy, I had the stock remember the last good that a customer had to swap, and showed it in the counter.
   `stet prove` and `stet test` both passed.
5. **An account can hold about twice the 80 MB that README.md gives.** Leaving frees a place among a
   member's 100, but the counter stays. So 30 accounts can all play in, and leave, each other's 20 seasons.
   That took 102 MB for each host, over six hosts, and one member's 2,000 kept replies took 54 MB more.

The other named gaps did no harm that I could see. With 30 accounts deleted at once, the next truck found
every counter left. A first truck's time said little about the meals wanted (correlations of 0.18 with one
player and 0.05 with 30, over 150 seasons each).

## 2027-01-08, at dc11fab
No bug found. This review looked where the one above didn't.

### What was tried
On the built server:
- The record's words and counts, in 300 seasons of three counters. All 484,164 stories, 7,097 reasons for
  leaving and every count of meals agreed with the visits. Each season's counters met the same customers,
  no two seasons had the same families, and no day's number of travelers foretold another's.
- Accounts' names with each character that a counter's name refuses, and in another case or Unicode form.
  Other content types, nulls, 11 spellings of `force`, odd methods and paths, and README.md's example.
- 18 stops, by kill or SIGTERM, as the log began to be rewritten under 12 writers. No answered write was lost.
- 40 kills while an account was being deleted, with a truck straight after the restart. Whenever the account
  was gone, the truck brought its counter nothing.
- 120 callers at once reading the longest list of seasons, record and diary. All got 200, within 1.2 s.
- Deleting an account that hosts 20 full seasons and plays in 100 (0.2 s), and one that had left 10,000 (1.8 s).

In scenes that aren't committed:
- A full disk, where writes got 507 and play went on once it had room, and a slow disk with a power cut.
- A throw-out retried after a power cut, a new build, a new login, 23 hours and a clock set back. It was done once.
- A season that was left for 200 days, which still played. A deleted name was in no file two days later.

### Gaps, for the owner to decide
1. **An idempotency key does nothing on the account routes,** though README.md says that a repeat of a write
   gets the first reply. Send `POST /join` with `{"name":"zed","password":"a long password"}` twice, under one
   key. The second gets 409 `taken` and no token, as if a stranger had the name, though logging in works. A
   repeated `POST /login` starts a second session, and a repeated `POST /logout` or `DELETE /me` gets 401.
   Keeping no tokens is a fair choice, so it may only be README.md that should change.
2. **An unwanted player can keep the invite alive by stepping out.** Hal sees Mal among his players, and she
   leaves before he removes her. His removal gets 404 and the invite stays, so she joins again by it (201).
   No route replaces just the invite. Hal would have to join, and then remove his own counter.
3. **A deleted player's names can still be read from a kept reply.** Hal sends truck 1 with a key, and Bob then
   deletes his account. Hal's repeat still shows the keeper "bob" and the counter "Bob Smith". Hal had already
   seen them, and such replies are kept for a day.
4. **A living player can be "A former keeper".** That's accepted as an account's name and as a counter's, and
   then only `left` tells them from a deleted account. A counter's name can also look blank, as U+3164 does.
5. **A host's seasons outlast the reply to `DELETE /me` by a moment,** if the host keeps no counter. In 50 of 50
   tries, a player's next request still found the season. It was gone 50 ms later.
