# The Packhouse Season

The Packhouse Season is a game that trains new supervisors at a citrus packhouse, and it's served as a JSON API. A manager defines orchards, buyers and a season. Each day a player inspects a small sample, sets size bands and puts packers on outlets. The service runs every orange down the line, and reports the cartons, the orders and the good fruit that those settings lost. When the season is over, a debrief says why orders were missed.

Where each orange goes, what it earns and how losses are counted are all proved. Reading requests, writing replies, speed and surviving a crash are only tested. [How it's checked](#how-its-checked) has the details. Before you let others play, read [Run it for a class](#run-it-for-a-class).

## Play a season

You need Stet, curl 7.82 or later, and jq. Paste these blocks into one shell, at the top of the project, one at a time or all at once.

First, build the server, start it on a new, empty data folder, and wait until it's listening. [demo/season.sh](demo/season.sh) then sets up a five-day season, and shows the requests that a manager sends.

    stet build
    export MANAGER_NAME=meg MANAGER_PASSWORD='a long password'
    DATA=$(mktemp -d) tmp/main > tmp/main.log 2>&1 &
    server=$!
    curl -s --retry 30 --retry-delay 1 --retry-connrefused -o /dev/null 127.0.0.1:8080/healthz
    season=$(demo/season.sh)

Join as a player, start a game, and look at the first day's sample and the orders.

    token=$(curl -s 127.0.0.1:8080/join --json '{"name": "ann", "password": "another password"}' | jq -r .token)
    call() { route=$1; shift; curl -s "127.0.0.1:8080$route" --oauth2-bearer "$token" "$@"; }
    game=$(call /games --json "{\"season\": \"$season\"}" | jq -r .id)
    call /games/$game | jq -c '.today, .orders[]'

Play day 1. This plan makes four size bands, packs for the two orders that are open, and stores the largest fancy fruit. The reply is the day's report.

    call /games/$game/shifts/1 --json '{
      "boundaries_mm": [60, 70, 79],
      "outlets": [
        {"job": "pack", "band": 3, "order": 1, "packers": 4},
        {"job": "pack", "band": 2, "order": 2, "packers": 3},
        {"job": "pack", "band": 3, "order": 2, "packers": 3},
        {"job": "store", "band": 4, "grade": "fancy"}
      ]}' | jq -c '{earned, juice}, .losses[0]'

Leave the line idle for the other four days, ask for the debrief, and stop the server.

    for day in 2 3 4 5; do
      call /games/$game/shifts/$day --json '{"boundaries_mm": [], "outlets": []}' | jq -c '{day, earned}'
    done
    call /games/$game/debrief | jq -c '{earnings, forgone}, .losses[0], (.missed[] | {order, short, forgone, within_reach})'
    kill $server

### Read what came back

Each new season has its own fruit, so your figures will differ. Day 1's report looks like this:

    {"earned":217.26,"juice":{"cull":197,"surplus":536,"lost":230}}
    {"cause":"part_carton","lost":102,"surplus":8,"advice":"Cartons weren't full when the shift ended. …"}

The shift earned 217.26. Of the oranges that went to juice, 197 were cull, 536 were more than the day's orders could use, and 230 were good fruit that those orders needed. The costliest cause was unfinished cartons, which lost 102 of the 230.

The debrief begins like this:

    {"earnings":430.66,"forgone":1404}
    {"cause":"no_outlet","lost":3583,"advice":"No outlet was set for fruit that an order needed. …"}
    {"order":1,"short":1,"forgone":64,"within_reach":64}

The season earned 430.66, and the missed orders would have paid 1,404 more. The idle days did the most harm, since 3,583 oranges that those orders could have used had no outlet. Order 1 ended one carton short, which cost 64 with its bonus. Its `within_reach` is 64 too, so there was enough fruit to fill it.

## How the line works

- **Bands.** Each boundary starts the next band, so above, band 3 is 70 to 78 mm. Bands, outlets, orders and days count from 1.
- **Outlets.** An outlet matches one band and one grade: its order's if it packs, or the one you name if it stores. Grades are `fancy`, `choice` and `cull`, and cull always goes to juice. An orange drops at the first matching outlet that has room.
- **Packers.** One orange passes each tick, and a packer takes `packing_ticks` over each. An outlet has no room while its table is full, or once its order or the storage is filled. Storing needs no packers.
- **Overflow.** Fruit that found only full tables goes around again after the rest, and packers clear their tables between laps. After `max_laps` it goes to juice.
- **Cartons.** A full carton ships, unless more than `max_off_size` of its oranges are outside the buyer's size range. A wide band catches more fruit, but risks whole cartons. Failed cartons go to juice.
- **Part cartons.** After the last lap, each order's part cartons are combined, which needs no packers. Their oranges are lined up by outlet and then as they landed, counted off from the front, and inspected as usual. A combined carton belongs to its first orange's outlet, and is listed after the others, by order. The oranges left at the end go to juice as `part_carton`. So does a good carton whose order is already filled, since a buyer never gets more than they ordered.
- **Storage.** Stored fruit runs first the next day, and may be stored again. It spoils after `shelf_days` nights.
- **Score.** You earn each carton's price, an order's bonus when you fill it, and a little for each orange that's juiced.

## What a report says

A report splits the juice into `cull`, `lost` and `surplus`. `lost` is the most good oranges in the juice that the day's short orders could have used between them. An orange serves at most one order, whose grade and size range it has to fit, and an order uses no more than it ended the shift short of. The order's first day has to be at most `shelf_days` days after the orange was picked, so spoiled fruit isn't lost to an order that opened too late for it. The other good oranges are `surplus`.

**A report ignores the crew's limit, and never counts stored fruit as lost.** So it may count overflow that no plan could have packed, and storing fruit can lower `lost` and your pay together.

`losses` gives the causes with advice, costliest first, and `outlets` and `bands` show where to look. Fruit that came closest to shipping is counted first: `failed_inspection`, `part_carton`, `overflow`, `spoiled`, `outlet_closed`, then `no_outlet`. A cause's `lost` is what its fruit adds to the most that the orders could have used of the causes before it.

## What a debrief says

Adding up the reports misleads, since they count an order's shortfall again each day, and call fruit surplus that should have been stored. So once the last day is played, a debrief looks at the whole season.

A *leftover* is a fancy or choice orange that was juiced on any day, or is in storage at the end. It *could have served* a missed order if it has the buyer's grade, is inside their size range, and one of the order's days falls from the day it was picked to `shelf_days` days later. If `storage_size` is 0, only the day it was picked counts. For that order, its cause is `left_in_storage` if it was in storage when the order's last day ended, whatever became of it later. Otherwise it's `not_stored` if it was juiced before the order's first day, or else the reason it was juiced.

**A debrief ignores the crew, the outlets and how full the storage was.** So it may count fruit as lost that no plan could have packed or stored.

- `earnings` is the game's, and `earned_from` splits it into `cartons`, `bonuses` and `juice`. `forgone` is what the missed orders would still have paid.
- `oranges` splits all that was `picked` into `packed`, `cull`, `lost` and `surplus`. `lost` is the most leftovers that the missed orders could have used between them, in whole cartons or not. Each serves at most one order, and an order uses no more than it ended the season short of.
- `losses` gives each cause that lost something, with advice, largest first. Causes rank as in a report, then `left_in_storage` and `not_stored`. A cause's `lost` is what it adds to the most that the orders could have used under the causes before it.
- `missed` has each missed order, the cartons that it was `short`, and its `forgone`. Its `fruit` counts all the leftovers that could have served it, even those that another order could have used, by the day they were juiced and their cause. Those left in storage have the order's last day.
- `within_reach` is what that order alone could have paid for its `fruit`: whole cartons up to `short`, and the bonus if that fills it. If it's less than `forgone`, too few leftovers were in the buyer's size range, because the harvest was short or other orders got the fruit. The buyer's allowance for off-size fruit might still have let you fill the order.

## Routes

| Who | Route | |
|-|-|-|
| Anyone | `POST /join`, `POST /login` | Send `name` and `password`, and get a bearer `token` |
| | `GET /healthz` | |
| Player | `GET /me`, `POST /logout` | |
| | `DELETE /me` | Removes your account and games. The only manager gets 409 `last_manager` |
| | `GET /seasons`, `GET /seasons/:id` | Days, orders and equipment |
| | `POST /games`, `GET /games`, `DELETE /games/:id` | Your own games |
| | `GET /games/:id` | Today's sample, the orders, the storage and the earnings |
| | `POST /games/:id/shifts/:day` | Plays the day and returns its report. Any day but the next gets 409 |
| | `GET /games/:id/shifts/:day` | That report again |
| | `GET /games/:id/shifts/:day/oranges` | Each finished carton, and where every orange went |
| | `GET /games/:id/debrief` | Why orders were missed. Until the last day is played, it gets 409 `season_not_over` |
| Manager | `GET`, `POST /orchards`; `PUT`, `DELETE /orchards/:id` | `spread_mm` is the sizes' standard deviation, and `drift_mm` how far a day's mean may stray |
| | `GET`, `POST /buyers`; `PUT`, `DELETE /buyers/:id` | |
| | `POST /seasons`, `DELETE /seasons/:id` | Up to 30 days of 10,000 oranges, and 100 orders |
| | `GET /seasons/:id/standings` | Every game, by earnings. A manager may read any of them |
| | `GET /players` | Every account's `id`, `name` and `is_manager`, oldest first |
| | `DELETE /players/:id` | Removes a player and their games, as their own `DELETE /me` would. A manager's id gets 403, even your own |

Lists take `limit` and `from`, which is the previous page's `next`. An error has `error`, `message` and, where one is at fault, `field`.

A season may also set `seed` (random), `sample_size` (30), `juice_price` (0.02 an orange) and `equipment`: `outlets` (6), `packers` (10), `packing_ticks` (16), `table_size` (12), `max_laps` (3), `storage_size` (400) and `shelf_days` (2).

## Run it for a class

`stet build` writes the server to tmp/main. It listens on `HOST` and `PORT` (127.0.0.1:8080), and saves in `DATA` (data/). `MANAGER_NAME` and `MANAGER_PASSWORD` create the first manager. To add another manager, restart it with a password and a name that no manager or player has, and that hasn't been `MANAGER_NAME` before. So a restart doesn't bring back a manager who has left, though anyone may join under that name as a player. A name is used up even if it added nobody because a player had it.

**Run it where only staff can reach it.** Anyone who can reach the service may join, a removed player too, and accounts aren't limited. One account's 50 games of the largest season can take about 3 MB of memory and 250 MB of disk, or 320 MB with very uneven fruit. Its replies to requests that have an `idempotency-key` are also kept on disk for a day, up to 100,000 of them, and 10,000 large ones take about 60 MB.

A manager can remove players even when the memory is full. Give the server at least 128 MB, or nobody may be able to log in then.

Played shifts are kept on disk, and the rest in memory. If the data is from a release that kept shifts in memory, back it up first: the first start moves them, and that release can't open it afterward.

A debrief of the largest season takes about a quarter of a second. Large ones are worked out one at a time, so that others can still play, and 100 players who ask at once have theirs within a minute on two cores. One that has waited 20 seconds, or finds too many waiting, gets 503 with `retry-after`, so ask again then.

**A large debrief needs about 10 MB of free memory.** Once saved games take about two thirds of the limit, it gets that 503 every time, even alone, until games are deleted or `STET_MEMORY` is raised. In 128 MB there's room for 1,500 games that each store 5,000 oranges, and refusals begin at about 2,100. Shifts and small debriefs go on a little longer.

## How it's checked

`stet prove --thorough` runs the proofs, which hold for every input. `stet test --thorough --scripts` runs the tests, which try only some.

The proofs cover the answers that the game works out. That it always reaches one without crashing is only tested, and so are reading requests and writing replies. Games that an older release saved haven't been checked against these rules, and their earlier shifts may not have combined part cartons.

### Proved of a shift

- **Oranges.** Every orange that was picked that day or came out of storage ends up in exactly one carton, in storage or in the juice bin.
- **Cartons.** A carton ships only with its buyer's exact count and grade, and within their allowance for size. Every full carton that meets those terms ships, except a combined carton whose order is already filled. An order never gets more cartons than it asked for, or any outside its days.
- **Outlets.** On every lap, each orange that isn't cull or spoiled goes to the first matching outlet that has room. A day's cartons, storage, juice and reasons for juice are exactly those that the [rules of the line](src/line_rules.stet) give, including the packers' pace and how part cartons are combined.
- **Combining.** It changes nothing that was stored or shipped during the laps, nor any outlet's `taken` or `turned_away`. A combined carton holds only fruit that was in its own order's part cartons after that shift's last lap.
- **No harm.** The storage is never overfilled. Cull and spoiled fruit are never packed or stored. No orange is juiced for want of room while an outlet could have stored it.
- **Plans.** A plan is accepted if, and only if, it's for the season's next day, its boundaries rise, it fits the outlets and the crew, and it names only bands that exist and orders that are open. Each orange is then in exactly one band. A refused plan leaves the game as it was. If it's for the wrong day, the player is told which day is next, or that the season is over.
- **Earnings.** A shift earns each carton's price, the bonus of each order that it filled, and the price of its juice. Nothing is paid for twice, and earnings never fall. A report shows its shift's plan and earnings.
- **Losses.** `lost` is exactly the most juiced fruit that the day's short orders could have shared, going by grade, size and age, and it's split among the causes as described above. Fruit is never lost to an order that opened after it could last be packed. Listing the orders differently changes no cause's `lost` or `surplus`. `cull`, `lost` and `surplus` add up to the juice.

### Proved of a debrief

- **Losses.** `lost` is exactly the most leftovers that the missed orders could have shared, and it's split among the causes as described above. Listing the orders differently doesn't change it.
- **Days.** A missed order's `fruit` never names a day after the order closed. In `losses`, fruit that was in storage then counts for that order only as `left_in_storage`.
- **Oranges.** `packed`, `cull`, `lost` and `surplus` add up to all that was picked, and the last two add up to the leftovers.
- **Pay.** What the cartons and bonuses earned, plus `forgone`, is what filling every order would have paid. `earned_from` adds up to `earnings`.

### Proved of every route

These trust the library's sign-in and store.

- An account is removed only by its owner or a manager, and a manager's only by its owner.
- A manager's account is removed only while there's another manager, and no route demotes or disables it.
- Only a manager changes orchards, buyers and seasons. A season or a played shift is never edited. A game starts in a season that exists, and stays in it.
- A new game has no earnings, cartons or stored fruit. It changes only when its next shift is played by the rules above, and that shift is saved with it.
- Games are deleted one at a time, even when their player is removed.
- A game has one saved shift for each day played, and only its player changes either. A removed player's games are deleted in that player's name.
- A game's earnings and shipped cartons are the sums of its shifts', and its storage is what the last one stored.
- Only a game's player or a manager can read it or its shifts. Who played each game, in which season and for what earnings is also kept in indexes, and their privacy is only tested.

### Proved of the secrets

A season's summary and view, and the reason that a plan or a day is refused, don't depend on the seed or on an orchard's figures. A game's view depends on them only through today's sample, and a shift and its report only through that day's fruit. A debrief depends on them only through the shifts that were played.

This is proved of the functions that build those replies, in [src/secrecy.stet](src/secrecy.stet). That the routes add nothing more is only tested. The proof says nothing of timing, or of what can be worked out from the fruit: a player with this code could try seeds until one gave their sample, so don't choose a small one.

### Checked at run time

Every change to the data is checked for who made it, that it edits no season or played shift, and that a game keeps its season and has a shift for each day played. Two rules are only checked that way: a season isn't deleted while it has games, and a player has at most 50.

### Only tested

- Nothing panics on generated seasons and requests. A script plays and debriefs the largest seasons on the built server, and saves more shifts than its memory could hold.
- A removal that's allowed goes through, ends the account's tokens and password, and frees its name. Logging out and the list of accounts are only tested too.
- All of a removed account's games are deleted, whoever removed it. Each step is proved to delete one of its games, unless none is left, and to change no other.
- No reply to a player depends on a season's secrets, or on another player's starting a game or playing a shift. Each test runs the server in two worlds, and compares the replies.
- Tests alone cover how fruit is grown, a report's figures for oranges, orders, outlets and bands, the standings, and the JSON. A plan that has been read and accepted is proved to be the one that's played and saved, but reading it is only tested.
- The right saved shifts are fetched when you ask for a report, its oranges or a debrief.
- A debrief waits for the last day, and takes under two seconds when it's asked for alone. The order of its `losses` and the rest of its list of `missed` orders are only tested too.
- A class of 100 gets its large debriefs within a minute while another player plays, and a crowd or a full memory gets 503 and never 500. Scripts try both on the built server, with two cores and 128 MB.
- The advice on `overflow` and `part_carton` is compared with what happens in random games. Whether the rest is good advice isn't checked.
- The server is run through races, crashes and disk faults.

The line, the losses, the debrief and the accounts are also tested against separate, plain models.
