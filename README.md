# The Roadhouse Shelves

This is a shopkeeping game about how little a register tells you, and you play it through a JSON API.
You keep an outback grocery counter with 300 slots of shelf, 150 of freezer, and one truck a fortnight.
Eight station families drive in every week and travelers pass through, with about a hundred meals in
mind between trucks. If you're out of mince, they may settle for tinned beef. If nothing will do, they
put the pasta back too.

You see none of that, only what sold and what spoiled. Did the pasta sit there because nobody wanted
it, or because the mince ran out? At the season's end the host opens the record, and you find out:

> In 3 visits they gave up on 7 meals for want of sausages and bacon, and made do without bread in
> 3 meals.

Every counter in a season meets its own copy of the same customers, and the highest profit wins. Prices
are fixed and goods come on account, so only space limits an order. Your profit is your takings less the
cost of all that was delivered. It may be negative, and leftover stock is worth nothing. The host may
play, and sees nothing early. Even a perfect keeper may lose a family, since fresh goods don't last
until the next truck.

## Running it

    stet build
    tmp/main

The server listens on 127.0.0.1:8080 and keeps its data in data/. `HOST`, `PORT` and `DATA` change
those, and `HOSTS` lists the names that it answers to.

Anyone may sign up, and one account can hold about 150 MB of memory, so many accounts could fill a
public server. About 100 MB of that is the seasons that it hosts, once others have played and left
them. The replies that are kept for its retries can take 54 MB more.

## Playing a season

1. The host starts a season, and passes its invite to the players, who each join with a counter.
2. The host replaces the invite, which shuts the door, and then turns away any player that they don't
   know. This matters because someone with a second counter can work out the demand.
3. Each player orders goods from the catalog, and the host sends the truck. The fortnight is played at
   once, and each player reads their totals before ordering for the next truck.
4. After the last truck, the host opens the record, which ranks the counters and shows every visit.

Here's a season of one fortnight, played alone. Run it in `sh` or `bash`, against a new server:

```sh
api() { curl -s -X "$1" "127.0.0.1:8080$2" ${TOKEN:+-H "Authorization: Bearer $TOKEN"} ${3:+--json "$3"}; echo; }
field() { sed -E "s/.*\"$1\":\"([^\"]*)\".*/\1/"; }

# Sign up, host a season, and join it.
TOKEN=$(api POST /join '{"name":"ann","password":"a long password"}' | field token)
INVITE=$(api POST /seasons '{"title":"The Dry","fortnights":1}' | field invite)
ID=$(api POST /counters '{"invite":"'$INVITE'","name":"Dingo Flat"}' | field season)

# Order, send the truck, and see what sold and what spoiled.
api PUT /seasons/$ID/orders/1 '{"packs":{"tea":10,"flour":20,"milk":12,"eggs":15,"bread":9}}'
api POST /seasons/$ID/trucks/1
api GET /seasons/$ID/counter

# Open the record, and read what people really wanted.
api POST /seasons/$ID/record
PLAYER=$(api GET /seasons/$ID/record | field player)
api GET /seasons/$ID/record/$PLAYER
```

**Your stock.** Every reply that shows your counter has its `on_hand`, such as `{"pasta":5,"tea":20}`.
That's the packs that you have now, and doesn't count what's on order. A fortnight's own `on_hand` is
what it ended with.

**Standing orders.** A standing order, such as `{"levels":{"tea":10,"milk":6},"wait":true}`, serves each
truck that you haven't ordered for by hand. With `wait` true, which is the default, that's only a truck
that the host forces. Your counter's `standing_order` shows the `packs` that it would bring next, and
what would still be `short` for want of room.

**Throwing out.** To make room for truck 2, throw stock out with `{"packs":{"tea":180},"next_truck":2}`.
Nothing goes if that isn't the next truck, or if you name more of any good than you have. You may leave
`next_truck` out, but a late request can then take goods that have just come. Past fortnights stay as
they were, and the next one counts those packs in its `carried_in` and its `spoiled`.

**The record.** Every pack that was `wanted` was either `bought`, `swapped` for a substitute, `missing`
with no substitute, `put_back` because the meal lacked something else, or wanted by a family that
`stayed_away`.

**Names.** Look carefully at who has joined. Two names can look alike, since "ann" may have a Cyrillic
"a", and a counter's name can look blank. In a season that has started, a deleted account's `keeper` and
`counter` both read "A former keeper". A living player can take that name too, and then only `left`
tells them apart.

**Deleting your account.** This also deletes the seasons that you host, for all of their players. Those
seasons can outlast the reply by a moment.

## Routes

| Route | Who | What it does |
|-|-|-|
| `GET /catalog` | Anyone | Each good's size, shelf life, cost and price, and each meal's ingredients and substitutes |
| `POST /join`, `POST /login` | Anyone | Takes `name` and `password`, and returns a bearer `token` |
| `POST /logout`, `DELETE /me` | Member | Ends the session, or the account. Ten minutes after logging in, that needs the `password` |
| `POST /seasons` | Member | Hosts a season with a `title` and 1 to 13 `fortnights` (6 by default), and returns its `invite` |
| `GET /seasons` | Member | The seasons that you host or play in |
| `POST /counters` | Member | Joins by an `invite`, before the first truck, with a `name` for your counter. A season takes 30 players, and its host may be one |
| `GET /seasons/:id` | Host, player | The phase, the `next_truck`, and who has ordered or `left` |
| `PUT /seasons/:id/orders/:truck` | Player | Orders `packs` for the next truck, in place of any earlier order. They have to fit beside your stock |
| `DELETE /seasons/:id/orders/:truck` | Player | Withdraws your order for the next truck |
| `PUT /seasons/:id/standing-order` | Player | Sets the `levels` that each truck tops your stock up to, unless you order by hand. They have to fit an empty counter. With `wait` false, no truck waits for you |
| `DELETE /seasons/:id/standing-order` | Player | Removes your standing order |
| `POST /seasons/:id/throw-out` | Player | Throws `packs` out of your stock at once, the oldest first, with no fee or refund. It may name the `next_truck` |
| `POST /seasons/:id/trucks/:truck` | Host | Delivers the orders and plays the fortnight. With `?force=true`, it doesn't wait for missing orders |
| `GET /seasons/:id/counter` | Player | Your stock `on_hand`, free slots, order, standing order and profit, and each fortnight's register totals and spoiled goods |
| `POST /seasons/:id/record` | Host | Opens the record, after the last fortnight |
| `GET /seasons/:id/record` | Host, player | The standings, who stopped coming and why, and each family's tastes |
| `GET /seasons/:id/record/:player` | Host, player | Every visit to one counter, and the true demand for each good |
| `DELETE /seasons/:id/counter` | Player | Leaves the season. Once the first truck has come, the counter trades on and stays in the record, marked `left` |
| `POST /seasons/:id/invite` | Host | Before the first truck, replaces the invite, and returns the season with the new one. Its players and their orders stay |
| `DELETE /seasons/:id/players/:player` | Host | Before the first truck, turns a player away by their `id` in `players`, and replaces the invite |
| `DELETE /seasons/:id` | Host | Deletes the season |
| `GET /healthz` | Anyone | Says whether the server is ready |

A refusal looks like `{"error":"no_room","message":"that needs 151 freezer slots, and 150 are free"}`.
A member hosts at most 20 seasons, and plays in at most 100. NOTES.md has the finer rules.

### Retrying

To retry a write safely, send it with an `idempotency-key` header. That matters most for a throw-out,
since each one throws out more. For a day, a repeat then gets the first reply and isn't done again, so
it can still show the names of a player who has since deleted their account. A member may use 2,000 keys
in that time, and a write with another gets 429 `too_many`. A write with no key isn't counted.

A key does nothing on `/join`, `/login`, `/logout` and `DELETE /me`. If the reply to `/join` is lost,
log in, since a repeat may only say that the name is `taken`.

## What's proved, and what's only tested

The proofs trust the store and the rest of Stet's library, cover code that runs to its end, and stop
short of HTTP. `stet prove --list-claims` lists them in full.

### Proved

- **Shopping.** A customer buys for a meal exactly when every ingredient, or a substitute that they
  accept, is in stock, and then buys all of it. A counter sells nothing else. You only lose a family on
  a visit where it had to swap or go without.
- **Stock.** What was delivered equals what was sold, spoiled and is still on hand, and each fortnight's
  totals balance too. Stock always fits, and none is past its shelf life. `on_hand` is what you have.
- **Trucks.** Only the host sends a truck, and it reaches every counter once. It brings just your order
  by hand, or else the `packs` that your standing order showed, or else nothing.
- **Your counter.** Only you can order for it, change its standing order or throw out its stock.
- **Standing orders.** What one brings always fits, and takes no good above its level. It leaves a good
  short only when another pack of it won't fit.
- **Throwing out.** Just the packs that you name go, or else none do. None go if you name any truck but
  the next. Your orders, your past fortnights and your profit stay as they were.
- **Joining.** You can only join a season by its current invite, before the first truck, and while it
  has fewer than 30 players.
- **Leaving.** From the first truck on, a counter lasts as long as its season. Only its player can leave
  it, and then nothing more is delivered to it. A deleted account's clean-up leaves its counters, and
  replaces their `keeper` and `counter`.
- **The record.** A season's customers are never redrawn, and its visits are only added to. Once the
  record is open, its counters keep the deliveries and sales that their profits come from.
- **Hidden demand.** Until the record opens, no answer or refusal comes from the hidden customers or
  visits, even for the host. A truck leaves no trace of them in a counter but its register's totals.
  What you're shown of your counter comes from no other, and an open record shows no other season's
  customers.

The limits on a member's seasons, and on names and numbers, are checked on every request.

### Only tested

- **HTTP.** Valid requests are accepted and read as they were sent. Replies have the right figures, and
  refusals have the right words and order. Others can't see your counter, and only the host sees the
  invite.
- **Customers.** Each season gets a fresh draw of customers. They come on their own days, take
  substitutes in the catalog's order, and hold grudges as NOTES.md says.
- **Stock.** The oldest packs sell first, and are thrown out first.
- **Standing orders.** Levels have to fit an empty counter, scarce room is shared out evenly, and `short`
  and `wait` work as described.
- **Results.** Takings, profits and ranks are right, and the record has every counter and visit, with
  the right demand and stories. src/replay.tests works most of a season out again on a plain model.
- **Invites and leaving.** A new invite is random, and turning a player away makes one. No truck waits
  for a player who has left, and deleting an account runs its clean-up.
- **Names.** The check on titles and names refuses the right characters.
- **Saving.** A truck is saved whole or not at all, through races, crashes and disk failures. Older
  builds' data still plays. Idempotency keys work, and are limited, as described above.

### How demand could still get out

- Someone who sees two counters' totals, as with a second account, can tell what one of them failed to
  sell. Nobody can tell whether two accounts are one person, so it's up to the host to keep them out.
- The totals could say too much, if a pack went missing whenever someone swapped, say. It's only tested
  that unsold packs leave your stock just by going off or being thrown out.
- Something could be copied to your counter from a rival's, or another reply could show theirs. It's
  only tested that neither happens.
- The HTTP layer could add to a reply, or send it to the wrong caller. It's only tested that it doesn't.
- Two seasons could share their customers, so that one's record gave the other away. A draw is proved to
  start from 64 fresh random bits, but it's only tested that each season gets its own.
- A counter that an older build saved still has the order in which its goods first sold and spoiled,
  until its next truck. It's only tested that no reply shows that.
- A request could be refused by the server's limits on time, memory and size, or by code that compares
  whole hidden rows with `==` and then fails. No code does that today. It's only tested that neither
  gives demand away.
- How long a request takes is neither proved nor tested.
