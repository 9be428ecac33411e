# Notes

## Open questions about the spec
None.

## Rules that must always hold
1. A customer buys for a meal only when every ingredient, or a substitute that they accept, is in
   stock. Then they buy all of it, and otherwise none of it.
2. The goods delivered to my counter always equal those sold, spoiled and still on hand. What I throw
   out counts as spoiled.
3. Until the season has ended and its host opens the record, no reply or refusal tells anyone more
   about customers than their own register's totals.
4. My stock never takes more room than my shelves and my freezer have.
5. Nobody is sold spoiled goods.
6. Each fortnight has one truck, which only the host sends. It brings just what my counter showed: my
   order by hand, or else my standing order's `packs`, or else nothing.
7. A family stops coming only after my counter has let them down.
8. Once a record is open, its counters, profits and ranks never change for as long as the season
   exists.
9. After the first truck, nobody but me can take me out of a season, short of deleting it.
10. A standing order never takes a good above its level, and leaves one short only when another pack
    of it won't fit.
11. Nobody but me can throw out my stock, or see or change my standing order, beyond `has_ordered`.
12. A throw-out takes all of the packs that I name and no others, or else takes nothing. It takes
    nothing if it names any truck but the next.
13. Nobody joins by an invite that has been replaced.

## Other rules that a player would notice

### Customers
- A meal takes one pack of each ingredient. Customers shop for their meals one after another, and
  take the first substitute in the catalog's list that's in stock and that they accept.
- Each customer refuses up to three goods as substitutes, but still buys them if a meal calls for them.
- A family comes on the same day each week, for three to five meals from its four favorites.
- Up to three travelers come each day, for one or two of their kind's favorite meals. One more comes on
  each day of the season's rush, which is one fortnight that isn't announced.
- A day's customers come in a random order.
- A visit adds 3 to a family's grudge for each meal given up and 1 for each with a swap, and takes
  off 1 for each as wanted. It never ends below 0. Once it reaches their patience, which is 12 to
  30, they never come back to that counter. Travelers hold no grudge.

### Orders and trucks
- The truck comes on a fortnight's first morning, which is the first day of a good's shelf life.
- An order by hand, even an empty one, counts as an order. It takes the standing order's place for that
  truck alone, whichever was sent first.
- Withdrawing an order or removing a standing order succeeds even if there's none.
- A standing order's level is 0 for a good that it doesn't list. All stock on hand counts toward a
  level, however old, and a good that's over its level stays.
- Room is shared out one pack at a time. Among the goods that are below their level and whose next pack
  fits, it goes to the one with the smallest fraction of its level, counting what's on hand and what
  it has been given. Fractions are compared exactly, and a tie goes to the first in the catalog.
- A standing order only counts for `has_ordered` if `wait` is false. Nobody has ordered after the last
  truck.
- Stock may be thrown out as often as its player likes, until the last truck. Zeros, or no goods at
  all, throw nothing out.

### What a player is shown
- Until the record opens, others see only a counter's name, its keeper, and whether it has ordered or
  left. Only the host is shown the invite.
- `order` and a standing order's `levels` are shown as they were sent, zeros too. A counter's `on_hand`,
  and a standing order's `packs` and `short`, are in the catalog's order and leave out zeros. Those two
  ignore any order by hand, and are empty after the last truck.
- A fortnight's totals are for each good that the counter stocked. They never say who bought, or on
  which day. `from_standing_order` is true if the truck went by one, even if that brought nothing.
- A fortnight's `carried_in` is always the last one's `on_hand`. Packs that were thrown out in between
  are in its `spoiled`, even if none of that good was left, and have no figure of their own.
- Equal profits share a rank.

### Joining and leaving
- Until the first truck, the host may replace the invite as often as they like, even with no players,
  and may turn away any player, even themselves. That player may rejoin by the new invite.
- Leaving before the first truck removes the counter. From then on it stays, with `left` true, and its
  player can't come back. No truck waits for it. It trades on with the stock that it has, and is ranked
  like any other, with its visits in the record.
- A player who leaves or is turned away loses their order and their standing order, and the season no
  longer counts toward their 100. A host who leaves their counter still hosts, but can't read it.
- Deleting an account leaves each season in the same way, and renames even a counter that had already
  left or whose record is open. `DELETE /me` waits up to five seconds for the counters to be left, so
  that the next truck brings them nothing.

### Refusals
- A refusal changes nothing. A request about a season gets the first of these that applies to it:
  1. 400, with the `field`, for a body that can't be read.
  2. 404 for an invite that's unknown or replaced, for anyone who's outside the season or has left it,
     or for a request about a counter from someone who has none there.
  3. 403 `host_only`, or `record_closed`.
  4. 409 `season_started`, `season_ended` or `season_not_ended`.
  5. 409 `wrong_truck`, if it names any truck but the next.
  6. What's wrong with the request itself: 409 `already_playing` and then `season_full`, `no_room`,
     `not_on_hand`, `no_players` for a first truck, `orders_missing`, or 404 for an unknown player.
- `no_room` names the shelves before the freezer. `not_on_hand` names the first good in the catalog that
  there's too little of, and says how many are on hand.
- A throw-out's `next_truck` may be null, which is like leaving it out. Anything else but a whole number
  gets 400, as does one that has an exponent or doesn't fit in 64 bits.
- A title or a counter's name gets 400 if it has more than 80 characters, a control character
  (U+0000–001F, U+007F–009F), a line separator (U+2028, U+2029) or a direction mark (U+061C, U+200E,
  U+200F, U+202A–202E, U+2066–2069).

### Data that an older build saved
- A season still plays if it has a name that would now be refused, or has started and has no counters.
  A fortnight from before there were standing orders has `from_standing_order` false.
