# The Packhouse Season

A citrus packing game for new supervisors, served as a JSON API. A manager defines orchards, buyers and a season. Each day a player inspects a small sample, sets size bands and puts packers on outlets. The service runs every orange down the line, and reports the cartons, the orders and the good fruit that those settings lost.

## Run it

    stet build
    export MANAGER_NAME=meg MANAGER_PASSWORD='a long password'
    tmp/main &

It listens on `HOST` and `PORT` (127.0.0.1:8080), and saves in `DATA` (data/). To add another manager, restart it with a new name and password.

## Play a shift

This needs curl and jq. [demo/season.sh](demo/season.sh) sets up a five-day season, and shows the manager's requests.

    season=$(demo/season.sh)
    token=$(curl -s 127.0.0.1:8080/join --json '{"name": "ann", "password": "another password"}' | jq -r .token)
    call() { route=$1; shift; curl -s "127.0.0.1:8080$route" --oauth2-bearer "$token" "$@"; }

    game=$(call /games --json "{\"season\": \"$season\"}" | jq -r .id)
    call /games/$game | jq -c '.today, .orders[]'
    call /games/$game/shifts/1 --json '{
      "boundaries_mm": [60, 70, 79],
      "outlets": [
        {"job": "pack", "band": 3, "order": 1, "packers": 4},
        {"job": "pack", "band": 2, "order": 2, "packers": 3},
        {"job": "pack", "band": 3, "order": 2, "packers": 3},
        {"job": "store", "band": 4, "grade": "fancy"}
      ]}' | jq

## How the line works

- **Bands.** Each boundary starts the next band, so above, band 3 is 70 to 78 mm. Bands, outlets, orders and days count from 1.
- **Outlets.** An outlet matches one band and one grade: its order's if it packs, or the one you name if it stores. Grades are `fancy`, `choice` and `cull`, and cull always goes to juice. An orange drops at the first matching outlet that has room.
- **Packers.** One orange passes each tick, and a packer takes `packing_ticks` over each. An outlet has no room while its table is full, or once its order or the storage is filled. Storing needs no packers.
- **Overflow.** Fruit that found only full tables goes around again after the rest, and packers clear their tables between laps. After `max_laps` it goes to juice.
- **Cartons.** A full carton ships, unless more than `max_off_size` of its oranges are outside the buyer's size range. A wide band catches more fruit, but risks whole cartons. Failed and part-filled cartons go to juice.
- **Storage.** Stored fruit runs first the next day, and may be stored again. It spoils after `shelf_days` nights.
- **Score.** You earn each carton's price, an order's bonus when you fill it, and a little for each orange that's juiced.

A report splits the juice into `cull`, `lost` and `surplus`. `lost` is the most good oranges in the juice that the day's short orders could have used between them. An orange serves at most one order, whose grade and size range it has to fit, and an order uses no more than it ended the shift short of. The other good oranges are `surplus`.

`losses` gives the causes with advice, costliest first, and `outlets` and `bands` show where to look. Fruit that came closest to shipping is counted first: `failed_inspection`, `part_carton`, `overflow`, `spoiled`, `outlet_closed`, then `no_outlet`. A cause's `lost` is what its fruit adds to the most that the orders could have used of the causes before it.

## Routes

| Who | Route | |
|-|-|-|
| Anyone | `POST /join`, `POST /login` | Send `name` and `password`, and get a bearer `token` |
| | `GET /healthz` | |
| Player | `GET /me`, `DELETE /me`, `POST /logout` | |
| | `GET /seasons`, `GET /seasons/:id` | Days, orders and equipment |
| | `POST /games`, `GET /games`, `DELETE /games/:id` | Your own games |
| | `GET /games/:id` | Today's sample, the orders, the storage and the earnings |
| | `POST /games/:id/shifts/:day` | Plays the day and returns its report. Any day but the next gets 409 |
| | `GET /games/:id/shifts/:day` | That report again |
| | `GET /games/:id/shifts/:day/oranges` | Each finished carton, and where every orange went |
| Manager | `GET`, `POST /orchards`; `PUT`, `DELETE /orchards/:id` | `spread_mm` is the sizes' standard deviation, and `drift_mm` how far a day's mean may stray |
| | `GET`, `POST /buyers`; `PUT`, `DELETE /buyers/:id` | |
| | `POST /seasons`, `DELETE /seasons/:id` | Up to 30 days of 10,000 oranges, and 100 orders |
| | `GET /seasons/:id/standings` | Every game, by earnings. A manager may read any of them |

Lists take `limit` and `from`, which is the previous page's `next`. An error has `error`, `message` and, where one is at fault, `field`.

A season may also set `seed` (random), `sample_size` (30), `juice_price` (0.02 an orange) and `equipment`: `outlets` (6), `packers` (10), `packing_ticks` (16), `table_size` (12), `max_laps` (3), `storage_size` (400) and `shelf_days` (2).

## How it's checked

**Proved,** for every shift that runs to its end:
- Every orange that was picked that day or came out of storage ends up in exactly one carton, in storage or in the juice bin.
- A carton ships only with its buyer's exact count and grade, and within their allowance for size. A carton that's closed and meets those terms does ship.
- At each pass, an orange goes to the first matching outlet that has room. How fast packers make room is only tested.
- An order never gets more cartons than it asked for, or any outside its days.
- Only the next day can be played, and a refused plan leaves the game as it was. That good plans are accepted is only tested.

It's also proved that a route can open a saved game or shift only for its player or a manager. That trusts the library's sign-in and store, and doesn't cover the indexes of each game's player, season and earnings, whose privacy is only tested.

**Checked at run time,** on every change to the data: only a manager changes orchards, buyers and seasons, only its player changes a game, and a season or a played shift is never edited.

**Only tested:** laps and the reasons for juice (against a separate model of the line), how fruit is grown and sampled, earnings, reports, their losses (against a search of every way to share a few oranges, and with the orders shuffled), the JSON, and races, crashes and disk faults. A script plays the largest seasons on the built server.
