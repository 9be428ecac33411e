# The Roadhouse Shelves

This is a shopkeeping game about how little a register tells you, and you play it through a JSON API.
You keep an outback grocery counter with 300 slots of shelf, 150 of freezer, and one truck a fortnight.
Eight station families drive in every week and travelers pass through, with about a hundred meals in
mind between trucks. If you're out of mince, they may settle for tinned beef. If nothing will do, they
put the pasta back too.

You see none of that, only what sold and what spoiled. Did the pasta sit there because nobody wanted
it, or because the mince ran out? At the season's end the host opens the record, and you find out:

> In 3 visits they gave up on 7 meals for want of sausages and bacon, and made do without bread in
> 3 meals.

Every counter in a season meets its own copy of the same customers, and the highest profit wins. Prices
are fixed and goods come on account, so only space limits an order. Your profit is your takings less the
cost of all that was delivered. It may be negative, and leftover stock is worth nothing. The host may
play, and sees nothing early. Even a perfect keeper may lose a family, since fresh goods don't last
until the next truck.

## Running it

    stet build
    tmp/main

The server listens on 127.0.0.1:8080 and keeps its data in data/. `HOST`, `PORT` and `DATA` change
those, and `HOSTS` lists the names that it answers to.

Anyone may sign up, and one account can hold about 150 MB of memory, so many accounts could fill a
public server. About 100 MB of that is the seasons that it hosts, once others have played and left
them. The replies that are kept for its retries can take 54 MB more.

## Playing a season

1. The host starts a season, and passes its invite to the players, who each join with a counter.
2. The host replaces the invite, which shuts the door, and then turns away any player that they don't
   know. This matters because someone with a second counter can work out the demand.
3. Each player orders goods from the catalog, and the host sends the truck. The fortnight is played at
   once, and each player reads their totals before ordering for the next truck.
4. After the last truck, the host opens the record, which ranks the counters and shows every visit.

Here's a season of one fortnight, played alone. Run it in `sh` or `bash`, against a new server:

```sh
api() { curl -s -X "$1" "127.0.0.1:8080$2" ${TOKEN:+-H "Authorization: Bearer $TOKEN"} ${3:+--json "$3"}; echo; }
field() { sed -E "s/.*\"$1\":\"([^\"]*)\".*/\1/"; }

# Sign up, host a season, and join it.
TOKEN=$(api POST /join '{"name":"ann","password":"a long password"}' | field token)
INVITE=$(api POST /seasons '{"title":"The Dry","fortnights":1}' | field invite)
ID=$(api POST /counters '{"invite":"'$INVITE'","name":"Dingo Flat"}' | field season)

# Order, send the truck, and see what sold and what spoiled.
api PUT /seasons/$ID/orders/1 '{"packs":{"tea":10,"flour":20,"milk":12,"eggs":15,"bread":9}}'
api POST /seasons/$ID/trucks/1
api GET /seasons/$ID/counter

# Open the record, and read what people really wanted.
api POST /seasons/$ID/record
PLAYER=$(api GET /seasons/$ID/record | field player)
api GET /seasons/$ID/record/$PLAYER
```

**Your stock.** Every reply that shows your counter has its `on_hand`, such as `{"pasta":5,"tea":20}`.
That's the packs that you have now, and doesn't count what's on order. A fortnight's own `on_hand` is
what it ended with.

**Standing orders.** A standing order, such as `{"levels":{"tea":10,"milk":6},"wait":true}`, serves each
truck that you haven't ordered for by hand. With `wait` true, which is the default, that's only a truck
that the host forces. Your counter's `standing_order` shows the `packs` that it would bring next, and
what would still be `short` for want of room.

**Throwing out.** To make room for truck 2, throw stock out with `{"packs":{"tea":180},"next_truck":2}`.
Nothing goes if that isn't the next truck, or if you name more of any good than you have. You may leave
`next_truck` out, but a late request can then take goods that have just come. Past fortnights stay as
they were, and the next one counts those packs in its `carried_in` and its `spoiled`.

**The record.** Every pack that was `wanted` was either `bought`, `swapped` for a substitute, `missing`
with no substitute, `put_back` because the meal lacked something else, or wanted by a family that
`stayed_away`.

**Names.** Look carefully at who has joined. Two names can look alike, since "ann" may have a Cyrillic
"a", and a counter's name can look blank. In a season that has started, a deleted account's `keeper` and
`counter` both read "A former keeper". A living player can take that name too, and then only `left`
tells them apart.

**Deleting your account.** This also deletes the seasons that you host, for all of their players. Those
seasons can outlast the reply by a moment.

## Routes

| Route | Who | What it does |
|-|-|-|
| `GET /catalog` | Anyone | Each good's size, shelf life, cost and price, and each meal's ingredients and substitutes |
| `POST /join`, `POST /login` | Anyone | Takes `name` and `password`, and returns a bearer `token` |
| `POST /logout`, `DELETE /me` | Member | Ends the session, or the account. Ten minutes after logging in, that needs the `password` |
| `POST /seasons` | Member | Hosts a season with a `title` and 1 to 13 `fortnights` (6 by default), and returns its `invite` |
| `GET /seasons` | Member | The seasons that you host or play in |
| `POST /counters` | Member | Joins by an `invite`, before the first truck, with a `name` for your counter. A season takes 30 players, and its host may be one |
| `GET /seasons/:id` | Host, player | The phase, the `next_truck`, and who has ordered or `left` |
| `PUT /seasons/:id/orders/:truck` | Player | Orders `packs` for the next truck, in place of any earlier order. They have to fit beside your stock |
| `DELETE /seasons/:id/orders/:truck` | Player | Withdraws your order for the next truck |
| `PUT /seasons/:id/standing-order` | Player | Sets the `levels` that each truck tops your stock up to, unless you order by hand. They have to fit an empty counter. With `wait` false, no truck waits for you |
| `DELETE /seasons/:id/standing-order` | Player | Removes your standing order |
| `POST /seasons/:id/throw-out` | Player | Throws `packs` out of your stock at once, the oldest first, with no fee or refund. It may name the `next_truck` |
| `POST /seasons/:id/trucks/:truck` | Host | Delivers the orders and plays the fortnight. With `?force=true`, it doesn't wait for missing orders |
| `GET /seasons/:id/counter` | Player | Your stock `on_hand`, free slots, order, standing order and profit, and each fortnight's register totals and spoiled goods |
| `POST /seasons/:id/record` | Host | Opens the record, after the last fortnight |
| `GET /seasons/:id/record` | Host, player | The standings, who stopped coming and why, and each family's tastes |
| `GET /seasons/:id/record/:player` | Host, player | Every visit to one counter, and the true demand for each good |
| `DELETE /seasons/:id/counter` | Player | Leaves the season. Once the first truck has come, the counter trades on and stays in the record, marked `left` |
| `POST /seasons/:id/invite` | Host | Before the first truck, replaces the invite, and returns the season with the new one. Its players and their orders stay |
| `DELETE /seasons/:id/players/:player` | Host | Before the first truck, turns a player away by their `id` in `players`, and replaces the invite |
| `DELETE /seasons/:id` | Host | Deletes the season |
| `GET /healthz` | Anyone | Says whether the server is ready |

A refusal looks like `{"error":"no_room","message":"that needs 151 freezer slots, and 150 are free"}`.
A member hosts at most 20 seasons, and plays in at most 100. NOTES.md has the finer rules.

### Retrying

To retry a write safely, send it with an `idempotency-key` header. That matters most for a throw-out,
since each one throws out more. For a day, a repeat then gets the first reply and isn't done again, so
it can still show the names of a player who has since deleted their account. A member may use 2,000 keys
in that time, and a write with another gets 429 `too_many`. A write with no key isn't counted.

A key does nothing on `/join`, `/login`, `/logout` and `DELETE /me`. If the reply to `/join` is lost,
log in, since a repeat may only say that the name is `taken`.

## What's proved, and what's tested

The proofs trust the store and the rest of Stet's library, and are about code that runs to its end.
They stop short of HTTP. So for every rule below, it's only tested that a request is read as you sent
it, and that its reply has the right figures and goes to the right caller.

### Proved

**Shopping**
- A customer tries for each of their own meals, and buys for one exactly when every ingredient, or a
  substitute that they accept, is in stock. They buy a pack for each ingredient or nothing, and only
  settle if their first choice is out. No sale is ever tried on a good that's out.
- In a fortnight, a counter sells just the whole meals in its diary, which is the hidden list of its
  visits. That the diary is then saved for the record, and that its visitors are the season's
  customers, each on their own day, are only tested.
- You only lose a family on a visit where it had to swap or go without. Nobody else's visit changes
  its grudge against you. How much a grudge grows, and that it's carried from one visit to the next,
  are only tested.

**Customers**
- Up to three travelers come each day, for one or two meals. One more comes each day in the season's
  rush, which is one fortnight.
- A family only comes on its own weekday, for three to five meals from among its favorites. Nobody
  refuses more than three goods as substitutes.
- A new draw of customers starts from 64 fresh random bits.
- It's only tested that each season gets such a draw, that the customers and their order vary, that a
  family comes every week, and that travelers keep to their kind's favorites.

**Stock**
- For every good, what was delivered equals what was sold, spoiled and is still on hand. What's thrown
  out counts as spoiled.
- Each fortnight's totals match the stock, carry in what the last one left on hand, and balance too.
- Your counter's `on_hand` gives the packs of each good that you have now. That it's in the catalog's
  order, and leaves out zeros, is only tested.
- Stock always fits its shelves and freezer, and none of it is past its shelf life, which counts from
  the day that it's delivered. A day's end takes away only what won't keep.
- That the oldest pack sells first is only tested. So is that a fortnight takes nothing from your stock
  but what sells or goes off.

**Throwing out**
- If you have all the packs that you name, just those are thrown out, and otherwise none are. Their
  slots are freed. Your orders, your past fortnights and your profit stay as they were, and so does
  every other counter.
- A throw-out that names any truck but the next is refused, and throws nothing out.
- That the oldest packs go first, and the order and words of the refusals, are only tested.

**Standing orders**
- What a standing order brings always fits, and takes no good above its level. It leaves a good short
  only when another pack of it won't fit. What's shown as `short` is only tested.
- With no order by hand, the next truck brings just the `packs` that your counter shows, or nothing if
  it shows no standing order. A fortnight is saved as `from_standing_order` just when it had a standing
  order and no order by hand.
- When room is short, each pack goes to the good with the smallest fraction of its level, among those
  whose next pack fits. A tie goes to the first in the catalog. That's proved of the choice of one
  pack, and the whole sharing out is only tested.

**Hidden demand**
- Until a season's record is open, every answer and refusal about it comes from the seasons and
  counters alone, and never from the hidden customers or diaries. That goes for the host too. An open
  record shows nothing of any other season's customers or diaries.
- Only a truck lets demand change a counter, and then only by its register's totals. Had any other
  customers come, who bought as many of each good and left as many on hand, the counter would be saved
  exactly as it is. So beyond those totals, it keeps no trace of a swap, a meal that was given up, or who
  bought what and when, and has none to show. That covers any field that's added to it or its stock.
- What you're shown of your counter is worked out from no other counter.
- The checks that are made as a change is saved never refuse it because of demand. They only refuse
  you for hosting or playing in too many seasons.

That leaves these ways for demand to get out:
- Someone who sees two counters' totals, as with a second account, can tell what one of them failed to
  sell.
- The totals themselves could say too much, if a pack went missing whenever someone swapped, say. What
  sold is proved to be the whole meals that were bought, but that the rest only went off or was thrown
  out is only tested.
- Something could be copied to your counter from a rival's, or another reply could show theirs. That
  neither happens is only tested.
- A counter that an older build saved still has the order in which its goods first sold and spoiled,
  until its next truck. No reply shows that, which is only tested.
- A request could be refused by the server's limits on time, memory and size, or by code that compares
  whole hidden rows with `==` and then fails. No code does that today. That neither gives demand away
  is only tested, in src/privacy.tests.
- How long a request takes is neither proved nor tested.

**Saved data.** These hold for every route, including any that's added. Each save is checked too.
- Only its host can change a season, and never by more than one truck at a time.
- Every counter has traded one fortnight for each truck that its season has sent. So a truck reaches
  all of them, once, and nobody joins late. No counter or diary outlasts its season.
- Only its player opens a counter, orders for it or changes its standing order. The host can only send
  it a truck, or remove it before the first one.
- From the first truck on, a counter lasts as long as its season. Only its player can leave it, and
  then nothing more is delivered to it, and they can't come back.
- Once a record is open, its season keeps the same counters, and the deliveries and sales that their
  profits come from. That the record lists and ranks them all, even those that were left, is only
  tested.
- A new title or counter's name has passed the check for control characters, line separators and
  direction marks. That the check has the right list is tested, on every Unicode character.
- Nobody joins a season that already has 30 players.
- A truck brings just the order by hand that was saved, and uses it up. With none, it brings the
  standing order's top-up, or else nothing.
- Between trucks, your stock only changes if you throw some out. You can't once you've left, or the
  last truck has come.
- A season's customers are never redrawn, and a diary is only added to.

**Invites.** Only joining makes a new counter, and you can only join a season by the invite that it has
at that moment. Replacing the invite saves the new one in its place, and changes no counter. That a new
invite is random, and that an earlier one never comes back, are only tested.

**Deleting an account.** Its clean-up marks each counter that stays as left, and replaces both the
keeper's name and the counter's with "A former keeper". That the clean-up is run is only tested.

### Checked as it runs

A member hosts at most 20 seasons, and plays in at most 100. A record can't be saved as open before
the last truck. Names, and the numbers of fortnights and packs, are checked as they're read.

### Only tested

- That the JSON of a counter that makes sales has nothing but what follows from its player's orders and
  throw-outs, the catalog and its totals.
- That valid requests are accepted, and that strangers and rivals can't see your counter or your
  standing order, or tell that you threw stock out.
- That a standing order's levels have to fit an empty counter, and what `wait` does to `has_ordered`.
- That no truck waits for a player who has left, and that the season leaves their list and their 100.
- That only the host is shown the invite, that turning a player away replaces it, and the refusals of
  either way to replace it.
- That seasons which were saved with names that are now refused, or before there were standing orders,
  still open and play.
- That a truck is saved whole or not at all, through races, crashes and disk failures.
- Takings, profit, ranks, grudges and the record's visits. src/replay.tests plays a season on the
  server, and works those out again on a plain model.
- Which substitute is taken first, and the record's demand and stories.
- That a member is held to 2,000 idempotency keys, and that those are enough to play 100 of
  the longest seasons and host 20 in a day.
