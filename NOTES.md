# Notes

## Open questions about the spec
None.

## Rules that must always hold
1. A customer buys for a meal only when every ingredient, or a substitute that they accept, is in
   stock. Then they buy all of it, and otherwise none of it.
2. The goods delivered to my counter always equal those sold, spoiled and still on hand. What I throw
   out counts as spoiled.
3. Nobody learns what customers wanted until the season has ended and its host opens the record.
4. My stock never takes more room than my shelves and my freezer have.
5. Nobody is sold spoiled goods.
6. Each fortnight has one truck, which only the host sends. It brings just what my counter showed: my
   order by hand, or else my standing order's `packs`, or else nothing.
7. A family stops coming only after my counter has let them down.
8. Once a record is open, its counters, profits and ranks never change for as long as the season
   exists.
9. After the first truck, nobody but me can take me out of a season, short of deleting it.
10. No refusal tells anyone what customers wanted before the record opens.
11. A standing order never takes a good above its level, and leaves one short only when another pack
    of it won't fit.
12. Nobody but me can see or change my standing order, beyond `has_ordered`.
13. Just the packs that I name are thrown out, all of them or none.
14. Nobody but me can throw out my stock.
15. Nobody joins by an invite that has been replaced.
16. A throw-out that names any truck but the next throws nothing out.
17. Until the record opens, my counter tells me nothing about customers beyond my register's totals.

## Other rules that a player would notice
- The truck comes on a fortnight's first morning, which is the first day of a good's shelf life.
- A meal takes one pack of each ingredient. Customers shop for their meals one after another, and
  take the first substitute in the catalog's list that's in stock and that they accept.
- Each customer refuses up to three goods as substitutes, but still buys them if a meal calls for them.
- A family comes on the same day each week, for three to five meals from its four favorites.
- Up to three travelers come each day, for one or two meals. One more comes on each day of the
  season's rush, which is one fortnight that isn't announced. Travelers hold no grudge.
- A traveler's meals are among their kind's favorites. A day's customers come in a random order.
- A visit adds 3 to a family's grudge for each meal given up and 1 for each with a swap, and takes
  off 1 for each as wanted. It never ends below 0. Once it reaches their patience, which is 12 to
  30, they never come back to that counter. The record still has what they would have wanted.
- Prices are fixed, and goods come on account, so only space limits an order. Profit is takings less
  the cost of all that was delivered, and may be negative. Leftover stock is worth nothing.
- Equal profits share a rank.
- An empty order counts as an order. If a truck is forced, a player with no order by hand and no
  standing order gets nothing, and trades on with the stock that they have.
- An order, a withdrawal or a sending that names any truck but the next is refused, as is a first truck
  with no players. A season that was saved with no counters left in it can still be played out.
- A standing order brings each good up to its level, which is 0 if it isn't listed. All stock on hand
  counts, however old, and a good that's over its level stays. The levels have to fit an empty counter.
- Room is shared out one pack at a time. Among the goods that are below their level and whose next pack
  fits, it goes to the one with the smallest fraction of its level, counting what's on hand and what
  it has been given. Fractions are compared exactly, and a tie goes to the first in the catalog.
- An order by hand, even an empty one, takes the standing order's place for that truck alone, whichever
  was sent first. Withdrawing an order or removing a standing order succeeds even if there's none.
- With `wait` true, which is the default, a standing order doesn't count for `has_ordered`, and only
  serves a forced truck. With `wait` false, `has_ordered` is true whenever there's a next truck.
- `standing_order` has `levels` as they were sent, zeros too. Its `packs` and `short` are in the catalog's
  order, leave out zeros, ignore any order by hand, and are empty after the last truck.
- A fortnight's `from_standing_order` is true if its truck went by the standing order, even if that
  brought nothing. It's false for fortnights that were saved before there were standing orders.
- A standing order's refusals, in order, are 400 for its body (as for an order), 404 for anyone with no
  counter there, 409 `season_ended` and 409 `no_room`.
- Leaving, being removed and deleting an account each end a standing order. `DELETE /me` waits up to
  five seconds for the member's counters to be left, so that the next truck brings them nothing.
- Stock may be thrown out as often as its player likes, until the last truck. The oldest packs go first,
  and their slots are free at once, for an order by hand or a standing order. There's no fee and no
  refund, and nobody else is told. Zeros, or no goods at all, throw nothing out.
- Throwing out is refused, in order, with 400 for its body (as for an order), 404 for anyone with no
  counter there, 409 `season_ended`, 409 `wrong_truck` and 409 `not_on_hand`. That names the first good
  in the catalog that there's too little of, and says how many are on hand.
- A throw-out's `next_truck` may be left out or null, and then no truck is checked. Anything else but a
  whole number gets 400 with that `field`, as does one that has an exponent or doesn't fit in 64 bits.
- A fortnight's `carried_in` is always the last one's `on_hand`. Packs that were thrown out in between
  are in its `carried_in` and its `spoiled`, even if none of that good was left, and have no figure of
  their own. Until that truck comes, they're in no fortnight's `spoiled`.
- A counter's own `on_hand` is in the catalog's order, leaves out zeros, and is `{}` if it has nothing.
  It stays after the last truck.
- Totals are for each good, over the whole fortnight, and leave out the goods that the counter didn't
  stock. They never say who bought, or on which day.
- Until the record opens, others see only a counter's name, its keeper, and whether it has ordered.
  Only the host is shown the invite. To anyone outside a season, it doesn't exist.
- Leaving before the first truck removes the counter. From then on it stays, with `left` true in
  `players` and `standings`, and loses any waiting order. No truck waits for it. It trades on with the
  stock that it has, and is ranked like any other, with its visits in the record.
- To a player who has left, the season doesn't exist, and doesn't count toward their 100. They can't
  come back once it has started. A host who leaves their counter still hosts, but can't read it.
- Deleting an account leaves each season in the same way. Its `keeper` and `counter` then both read
  "A former keeper", even where it had already left or the record is open. The seasons that it hosts
  are deleted, for all of their players.
- Until the first truck, the host may remove any counter, even their own, and its order goes with it.
  That replaces the invite, and the player may rejoin by the new one. The refusals, in order, are 404
  for a stranger, 403 `host_only`, 409 `season_started`, and 404 for an unknown player.
- Until the first truck, the host may replace the invite as often as they like, even with no players.
  The old one then gets 404, like any unknown one. The refusals, in order, are 404 for a stranger, 403
  `host_only` and 409 `season_started`, and they leave the invite as it was.
- A season has at most 30 players. A member hosts at most 20 seasons, and plays in at most 100.
  Titles and counters' names have at most 80 characters.
- A new title or counter's name gets 400 `bad_request`, with its `field`, if it has a control character
  (U+0000–001F, U+007F–009F), a line separator (U+2028, U+2029) or a direction mark (U+061C, U+200E,
  U+200F, U+202A–202E, U+2066–2069). Names that were already saved stay, and are still sent as they are.
