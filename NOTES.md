# Notes

## Open questions about the spec
- **Are "register totals" one sum, or a line for each good?** Here they're packs sold and takings
  for each good, over the whole fortnight. They never say who bought, or on which day.
- **Do players compete for the same customers?** Here they don't. Every counter in a season meets
  its own copy of the same people, so profits can be compared and nobody can spoil another's game.
- **May the host play, or look at the record early?** The host may play, and so sees nothing early.
- **Should a second counter be able to give away demand?** Here it can. A player who joins again under
  another name, and stocks plenty for one meal, reads from that register just what their first counter
  failed to sell. Drawing each counter's visits separately would blur that, but bring luck into the
  standings. An invite for each player would let the host keep second accounts out.
- **Should the record keep a player who leaves?** Here it doesn't, even once it's open, so the ranks
  can change and a second account leaves no trace. If everyone leaves midway, the season can't end,
  and can only be deleted. The alternative is to keep their counter in the record, marked as left.
- **Should a perfect keeper be able to keep every family?** Here about one family in ten leaves within
  six fortnights whatever is ordered, since bread, lettuce, milk and tomatoes never last to the next
  truck. Longer shelf lives, or no grudge for what couldn't have been stocked, would change that.
- **May a title or a counter's name have control characters?** Here it may, and marks that reverse
  text too, and other players are sent them. Accounts' names refuse control characters.
- **May anyone sign up?** Here they may, and seasons are kept in memory until they're deleted. One
  account can hold about 80 MB, so many accounts can fill a server. A public one would need a limit on
  members, or seasons that expire.

## Rules that must always hold
1. A customer buys for a meal only when every ingredient, or a substitute that they accept, is in
   stock. Then they buy all of it, and otherwise none of it.
2. The goods delivered to my counter always equal those sold, spoiled and still on hand.
3. Nobody learns what customers wanted until the season has ended and its host opens the record.
4. My stock never takes more room than my shelves and my freezer have.
5. Nobody is sold spoiled goods.
6. Each fortnight has one truck, which only the host sends, and it brings me just what I ordered.
7. A family stops coming only after my counter has let them down.

## Other rules that a player would notice
- The truck comes on a fortnight's first morning, which is the first day of a good's shelf life.
- A meal takes one pack of each ingredient. Customers shop for their meals one after another, and
  take the first substitute in the catalog's list that's in stock and that they accept.
- Each customer refuses up to three goods as substitutes, but still buys them if a meal calls for them.
- A family comes on the same day each week, for three to five meals from its four favorites.
- Up to three travelers come each day, for one or two meals. One more comes on each day of the
  season's rush, which is one fortnight that isn't announced. Travelers hold no grudge.
- A traveler's meals are among their kind's favorites. A day's customers come in a random order.
- A visit adds 3 to a family's grudge for each meal given up and 1 for each with a swap, and takes
  off 1 for each as wanted. It never ends below 0. Once it reaches their patience, which is 12 to
  30, they never come back to that counter. The record still has what they would have wanted.
- Prices are fixed, and goods come on account, so only space limits an order. Profit is takings less
  the cost of all that was delivered, and may be negative. Leftover stock is worth nothing.
- Equal profits share a rank.
- An empty order counts as an order. If a truck is forced, a player who hasn't ordered gets nothing,
  and trades on with the stock that they have.
- An order or a sending that names any truck but the next is refused, as is a truck with no players.
- A fortnight's totals leave out the goods that the counter didn't stock.
- Until the record opens, others see only a counter's name, its keeper, and whether it has ordered.
  Only the host is shown the invite. To anyone outside a season, it doesn't exist.
- Leaving a season removes that counter from its record too. Deleting an account removes its counters,
  and the seasons that it hosts, for all of their players.
- A season has at most 30 players. A member hosts at most 20 seasons, and plays in at most 100.
  Titles and counters' names have at most 80 characters.
