# Notes

## Open questions about the spec
- **Are "register totals" one sum, or a line for each good?** Here they're packs sold and takings
  for each good, over the whole fortnight. They never say who bought, or on which day.
- **Do players compete for the same customers?** Here they don't. Every counter in a season meets
  its own copy of the same people, so profits can be compared and nobody can spoil another's game.
- **May the host play, or look at the record early?** The host may play, and so sees nothing early.

## Rules that must always hold
1. A customer buys for a meal only when every ingredient, or a substitute that they accept, is in
   stock. Then they buy all of it, and otherwise none of it.
2. The goods delivered to my counter always equal those sold, spoiled and still on hand.
3. Nobody learns what customers wanted until the season has ended and its host opens the record.
4. My stock never takes more room than my shelves and my freezer have.
5. Nobody is sold spoiled goods.
6. Each fortnight has one truck, which only the host sends, and it brings me just what I ordered.
7. A family stops coming only after my counter has let them down.
