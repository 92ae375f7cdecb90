# Reviews

## 2027-01-08, at d396563: no bug found

### What I tried
All of it was on the built server, over HTTP.

- **The rules.** 11,102 random games (33,273 shifts) matched a separate model in each orange's place, the samples, the pay, and the reports' and debriefs' figures. They offered 3,850 combined cartons, of which 269 were good but for a filled order. The ticket's cases 6 and 7 give its figures.
- **Odd input.** Extreme numbers and seeds, fractions of a cent, missing, repeated and unknown fields, odd names and days, and one list's cursor in another. Nothing panicked or showed another player's game.
- **Callers.** Strangers on the routes for games and the manager's lists, repeated idempotency keys, 16 plans for one day at once, a race for the 50th game, and the last two managers leaving together.
- **Stored data.** Eight kills during play lost none of 1,947 acknowledged shifts, and a removal finished after a kill. Data from two older builds played on, and a second server on the same folder was refused. With a data file cut short, altered or missing, the server read everything back, refused to start, or answered 500 for the damaged shift.
- **Size.** 618 seasons of 300,000 oranges and 100 overlapping orders, in 128 MB. The slowest shift took 0.05 s, and the slowest debrief 0.34 s. Forty debriefs at once all succeeded, the last after 6.3 s.

### For the owner to decide
Each follows the written rules, but could teach a player the wrong thing. Unless it says otherwise, the fruit is fancy and 75 mm, a buyer wants cartons of 10 from 60 to 90 mm at 10.00, and plans have no boundaries.

1. **A report counts spoiled fruit as lost to an order that opened only after it spoiled.** `shelf_days` is 1. Day 1 has 10 oranges, and days 2 and 3 have only cull. One carton is wanted on day 3 only. Store on days 1 and 2, and pack on day 3. That day's report has `spoiled` `lost` 10, though no plan could have shipped them, and the debrief has `lost` 0. README.md defines a report's `lost` by grade and size alone, but NOTES.md's rule 8 says "could still have used, and no more". Should they be surplus?
2. **`within_reach` can be 0.00 for an order that the leftovers could have filled.** Day 1 has 2 oranges of 55 mm, and day 2 has 8 of 75 mm. One carton is wanted on day 2, with `max_off_size` 2. Play with no outlets, and the debrief has `forgone` 10.00 and `within_reach` 0.00, which blames the harvest. Store and then pack, and the order is filled. NOTES.md says that the allowance is ignored, but all three of the demo's buyers have one. Should it count?
3. **A good combined carton for a filled order gets the wrong advice.** This is NOTES.md's open question. Three outlets take turns at 28 oranges for order 1, and orders 1 and 2 each want one carton. Order 1 is filled during the laps, so the combined carton is juiced, and order 2 is missed. The report has `part_carton` `lost` 10, and says "send it enough fruit to finish the last", though order 1 was sent too much. Holding the carton back looks right, since a buyer never gets more than they ordered. Should the advice cover this case?
4. **A debrief can point to a day after the order closed.** Day 1 has 10 oranges, day 2 has only cull, and one carton is wanted on day 1 only. Store on day 1, and set no outlets on day 2. The debrief has `no_outlet` `lost` 10, on day 2. The mistake was storing them on day 1, and no outlet on day 2 could have helped. Should that have its own cause?
5. **The standings mix shifts from before and after combining.** In the ticket's case 7, the same plan on like fruit earns 0.32 before and 10.12 after, and the standings don't say which rules a game had. Is it enough to start a new season?

## 2027-01-08, at ae5bbbf: no bug found

### What I tried
This looked where the review above didn't. All of it was on the built server.

- **The fruit.** 1.8 million oranges from six orchards fit their means, spreads, drifts and grades, and a day's first oranges are a fair sample. No two of 2,880 days from neighbouring, huge and random seeds were alike.
- **Hard debriefs.** Twenty of the largest seasons, built or searched for to make sharing the leftovers slow, took 0.3 s at most.
- **Accounts.** Missing, invalid and reused `MANAGER_NAME`s, names that differ in case or accents, logging out across a restart, and the ten minutes of `DELETE /me` on a real clock. An idempotency key gave nothing to another player, a removed one or their name's next owner. While one address guessed the manager's password, she logged in at once from others, and got 429 from that one.
- **Lists.** The standings of 600 games, mostly tied, paged in order with none missed or repeated, even when each page's last game was deleted.
- **A whole class.** 100 players played the largest season at once in 128 MB, through three restarts. With retries, all 3,000 reports matched a game that was played alone, and no game or shift was doubled.
- **Running out.** With the memory nearly full, and after a restart, the manager logged in and removed 46 players, whose 2,300 games went in 3 s. A shift that couldn't be written got 507, left the game as it was, and was played later.
- **The data folder.** It works through a link. When it was swapped for an older copy while in use, one more shift was saved to the original, and then writes were refused and the log said why.

### For the owner to decide
The five questions above still stand. In 6 and 7, there's one day of 100 fancy oranges of 75 mm, and the crew is one packer. One order wants 10 cartons of 10, from 60 to 90 mm, at 10.00. Plans have no boundaries.

6. **The debrief's advice on `overflow` can cost most of a day's pay, and the report then looks better.** Pack at one outlet, and 5 cartons ship, `earned` is 51.00 and `lost` is 50. The debrief says "Put more packers on the orders that end soonest, and a storing outlet behind them." Replay with that storing outlet, and it takes the fruit that would have gone around. One carton ships and `earned` is 10.16, but the report's `lost` falls to 8, since stored fruit is never lost. Should the advice warn against storing on an order's last day?
7. **A report blames the settings for fruit that no plan could have packed.** The first plan in 6 ships all that one packer can. Its report still has `overflow` `lost` 49, and says "Move packers to the outlets that turned fruit away", though there are none to move. README.md warns that a debrief ignores the crew, but not that a report does. Should a report say when the crew was the limit?
8. **A class that asks for very large debriefs together can wait minutes.** This is the server library holding off callers, so I don't count it as a bug, but some of its refusals are 500 `over_cpu`, which doesn't look worth retrying. Should debriefs queue, or should README.md ask for more memory?
   - The season has 30 days of 10,000 oranges, of 80 mm with a spread of 15, half fancy and 40% choice. Its 100 orders each want 5,000 cartons of 10, in overlapping ranges from 60–70 to 89–99 mm, and the storage holds 5,000. Each game packs at 20 outlets and stores at two. One debrief alone takes 0.26 s.
   - 100 players asked at once, and retried as `retry-after` said, or else each second. After 77 s, 34 had a debrief with `STET_MEMORY` at 128M, and 8 at 256M. At 512M, all had one in 13 s. Every debrief that came was the same.
   - With the memory nearly full (2,200 games that each store 5,000 oranges, in 128 MB), a like debrief got 500 each time even alone, while shifts could still be played.
   - The demo's season isn't affected: 100 debriefs at once took 0.2 s in 128 MB.
