# The Roadhouse Shelves

A shopkeeping game, served as a JSON API. You keep an outback grocery counter with 300 slots of
shelf, 150 of freezer, and one truck a fortnight. Eight station families drive in every week and
travelers pass through, with about a hundred meals in mind between trucks. If you're out of mince,
they may settle for tinned beef. If nothing will do, they put the pasta back too.

You see none of that, only what sold and what spoiled. Did the pasta sit there because nobody wanted
it, or because the mince ran out? At the season's end the host opens the record, and you find out:

> In 3 visits they gave up on 7 meals for want of sausages and bacon, and made do without bread in
> 3 meals.

Every player in a season meets the same customers, and the highest profit wins.

## Running it

    stet build
    tmp/main

It listens on 127.0.0.1:8080 and keeps its data in data/. `HOST`, `PORT` and `DATA` change those, and
`HOSTS` lists the names that it answers to. Here's a season of one fortnight, played alone:

```sh
api() { curl -s -X "$1" "127.0.0.1:8080$2" ${TOKEN:+-H "Authorization: Bearer $TOKEN"} ${3:+--json "$3"}; echo; }
field() { sed -E "s/.*\"$1\":\"([^\"]*)\".*/\1/"; }

TOKEN=$(api POST /join '{"name":"ann","password":"a long password"}' | field token)
INVITE=$(api POST /seasons '{"title":"The Dry","fortnights":1}' | field invite)
ID=$(api POST /counters '{"invite":"'$INVITE'","name":"Dingo Flat"}' | field season)

api PUT /seasons/$ID/orders/1 '{"packs":{"tea":10,"flour":20,"milk":12,"eggs":15,"bread":9}}'
api POST /seasons/$ID/trucks/1
api GET /seasons/$ID/counter

api POST /seasons/$ID/record
PLAYER=$(api GET /seasons/$ID/record | field player)
api GET /seasons/$ID/record/$PLAYER
```

## Routes

| Route | Who | What it does |
|-|-|-|
| `GET /catalog` | Anyone | Each good's size, shelf life, cost and price, and each meal's ingredients and substitutes |
| `POST /join`, `POST /login` | Anyone | Takes `name` and `password`, and returns a bearer `token` |
| `POST /logout`, `DELETE /me` | Member | Ends the session, or the account. Ten minutes after logging in, that needs the `password` |
| `POST /seasons` | Member | Hosts a season with a `title` and 1 to 13 `fortnights` (6 by default), and returns its `invite` |
| `GET /seasons` | Member | The seasons that you host or play in |
| `POST /counters` | Member | Joins by an `invite`, before the first truck, with a `name` for your counter. A host may join too |
| `GET /seasons/:id` | Host, player | The phase, the `next_truck`, and who has ordered |
| `PUT /seasons/:id/orders/:truck` | Player | Orders `packs` for the next truck, in place of any earlier order. They have to fit beside your stock |
| `POST /seasons/:id/trucks/:truck` | Host | Delivers the orders and plays the fortnight. With `?force=true`, it doesn't wait for missing orders |
| `GET /seasons/:id/counter` | Player | Your free slots, order and profit, and each fortnight's register totals and spoiled goods |
| `POST /seasons/:id/record` | Host | Opens the record, after the last fortnight |
| `GET /seasons/:id/record` | Host, player | The standings, who stopped coming and why, and each family's tastes |
| `GET /seasons/:id/record/:player` | Host, player | Every visit to one counter, and the true demand for each good |
| `DELETE /seasons/:id/counter` | Player | Leaves the season |
| `DELETE /seasons/:id` | Host | Deletes the season |
| `GET /healthz` | Anyone | Says whether the server is ready |

A refusal looks like `{"error":"no_room","message":"that needs 151 freezer slots, and 150 are free"}`.

In the record, every pack that was `wanted` was either `bought`, `swapped` for a substitute,
`missing` with no substitute, `put_back` because the meal lacked something else, or wanted by a
family that `stayed_away`.

## What's proved, and what's tested

Proved:
- A customer buys for a meal exactly when every ingredient, or a substitute that they accept, is in
  stock. They buy a pack for each ingredient or nothing, and only settle if their first choice is out.
- For every good, what was delivered equals what was sold, spoiled and is still on hand. Each
  fortnight's totals balance too. Copying them into a reply is only tested.
- Until the last truck has come and the record is open, reading a season, a counter or the record
  gives the same answer whatever the hidden customers and visits are, even for the host. That the
  routes send just those answers, for the right caller, is only tested, and timing isn't covered.
- Stock always fits its shelves and freezer, and none of it is past its shelf life.
- A truck brings a counter just what its accepted order lists, once.
- Only its host can move a season on, and never by more than one truck at a time.
- A family is only lost on a visit where it had to swap or go without.

Checked on every change: only its player or its host changes a counter, and a season's customers
are never redrawn.

Only tested: that strangers and rivals can't see your counter; that a truck reaches every counter or
none through races, crashes and disk failures; that the oldest pack sells first and nothing is thrown
out early; how customers are drawn; profit and ranks; and the record's counts and stories.
