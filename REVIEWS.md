# Reviews

## 2027-01-08, at d396563: no bug found

### What I tried
All of it was on the built server, over HTTP.

- **The rules.** 11,102 random games (33,273 shifts) matched a separate model in each orange's place, the samples, the pay, and the reports' and debriefs' figures. They offered 3,850 combined cartons, of which 269 were good but for a filled order. The ticket's cases 6 and 7 give its figures.
- **Odd input.** Extreme numbers and seeds, fractions of a cent, missing, repeated and unknown fields, odd names and days, and one list's cursor in another. Nothing panicked or showed another player's game.
- **Callers.** Strangers on the routes for games and the manager's lists, repeated idempotency keys, 16 plans for one day at once, a race for the 50th game, and the last two managers leaving together.
- **Stored data.** Eight kills during play lost none of 1,947 acknowledged shifts, and a removal finished after a kill. Data from two older builds played on, and a second server on the same folder was refused. With a data file cut short, altered or missing, the server read everything back, refused to start, or answered 500 for the damaged shift.
- **Size.** 618 seasons of 300,000 oranges and 100 overlapping orders, in 128 MB. The slowest shift took 0.05 s, and the slowest debrief 0.34 s. Forty debriefs at once all succeeded, the last after 6.3 s.

### For the owner to decide
Each follows the written rules, but could teach a player the wrong thing. Unless it says otherwise, the fruit is fancy and 75 mm, a buyer wants cartons of 10 from 60 to 90 mm at 10.00, and plans have no boundaries.

1. **A report counts spoiled fruit as lost to an order that opened only after it spoiled.** `shelf_days` is 1. Day 1 has 10 oranges, and days 2 and 3 have only cull. One carton is wanted on day 3 only. Store on days 1 and 2, and pack on day 3. That day's report has `spoiled` `lost` 10, though no plan could have shipped them, and the debrief has `lost` 0. README.md defines a report's `lost` by grade and size alone, but NOTES.md's rule 8 says "could still have used, and no more". Should they be surplus?
2. **`within_reach` can be 0.00 for an order that the leftovers could have filled.** Day 1 has 2 oranges of 55 mm, and day 2 has 8 of 75 mm. One carton is wanted on day 2, with `max_off_size` 2. Play with no outlets, and the debrief has `forgone` 10.00 and `within_reach` 0.00, which blames the harvest. Store and then pack, and the order is filled. NOTES.md says that the allowance is ignored, but all three of the demo's buyers have one. Should it count?
3. **A good combined carton for a filled order gets the wrong advice.** This is NOTES.md's open question. Three outlets take turns at 28 oranges for order 1, and orders 1 and 2 each want one carton. Order 1 is filled during the laps, so the combined carton is juiced, and order 2 is missed. The report has `part_carton` `lost` 10, and says "send it enough fruit to finish the last", though order 1 was sent too much. Holding the carton back looks right, since a buyer never gets more than they ordered. Should the advice cover this case?
4. **A debrief can point to a day after the order closed.** Day 1 has 10 oranges, day 2 has only cull, and one carton is wanted on day 1 only. Store on day 1, and set no outlets on day 2. The debrief has `no_outlet` `lost` 10, on day 2. The mistake was storing them on day 1, and no outlet on day 2 could have helped. Should that have its own cause?
5. **The standings mix shifts from before and after combining.** In the ticket's case 7, the same plan on like fruit earns 0.32 before and 10.12 after, and the standings don't say which rules a game had. Is it enough to start a new season?
