# Notes

## What must always hold
1. Every orange ends up in exactly one carton, in storage or in the juice bin.
2. A carton ships only with the exact count and grade its buyer asked for. A buyer never gets more cartons than they ordered, or any outside the order's days.
3. Fruit goes to the first matching outlet that has room.
4. A combined carton holds only fruit that was packed for its own order in that shift. Combining never changes the outlet that an orange drops at, what's stored, or a carton that was filled during the laps.
5. Each day is played once, in order, and its result never changes. Its result is where its oranges went and what they earned.
6. Everyone who plays a season gets the same fruit, sample, crew and orders.
7. A game's earnings and shipped cartons are the sums of its shifts', and its storage is what its last shift stored. No carton or bonus is paid for twice.
8. A report counts as lost all the juiced fruit that the day's orders could still have used, and no more, so never fruit whose order opened after it could last be packed. The way that the orders are listed never changes any cause's lost or surplus.
9. A debrief counts as lost all the leftovers that the missed orders could have used between them, and no more, however the orders are listed. It never blames a day after an order closed for missing that order.
10. A debrief adds up. It counts every orange picked exactly once, as packed, cull, lost or surplus. What the cartons and bonuses earned, plus its `forgone`, is what filling every order would have paid.
11. Only its player can play a game, and only that player and the managers can see it. Only a manager defines orchards, buyers and seasons.
12. Players never see a season's seed, or anything of an orchard but its name and the fruit that they sample or run.
13. Only its owner or a manager can remove an account, and only its owner can remove a manager's. That deletes all of its games, and changes nobody else's.
14. A packhouse that has a manager always keeps at least one.

## Other rules

### Seasons
- One server is one packhouse, whose managers share everything.
- A season keeps its orchards and buyers as they were when it was made.
- Any seed is accepted, and not even a manager can read one back.
- An order is open all season unless it gives its days. One that's missed still pays for the cartons it got, and has no penalty.
- Sampled oranges are part of the day's fruit, and run with it. Oranges are 20 to 200 mm.

### Shifts
- A day is a day of the harvest, and a player may play the next one at once.
- A plan may leave outlets and packers idle, even all of them.
- An outlet's packers work together on one orange at a time, and it keeps its place on the table until it's packed.
- Fruit that matches no outlet, or only closed ones, goes straight to juice and doesn't go around.
- Fruit gets into storage only by an outlet that the player sets. What's there when the season ends stays there, and earns nothing.
- A combined carton that fails inspection is `failed_inspection`, whether or not its order is filled.
- In a shift's list of juice, combined cartons that failed follow the overflow. The `part_carton` oranges come last, by outlet and then as they landed.

### Reports, debriefs and standings
- A report gives each order's status as it stands the next morning.
- A report's losses and a debrief are worked out from the saved shifts each time they're read, so they follow today's rules however old the game is.
- A small debrief may go ahead of large ones that are waiting, and a 404 or a 409 doesn't wait for a turn.
- A player may replay a season whose fruit they've seen, and delete a poor game, so the standings aren't an exam. They may mix shifts from before and after part cartons were first combined, and names may look alike.

### Accounts
- Someone else's game gets 404, as does a manager's attempt to play or delete it.
- From ten minutes after signing in, `DELETE /me` needs the account's `password`. Without it the answer is 403, even for the only manager.
- A removed account's tokens and password stop working at once. Its games go one by one over the next few seconds, even across a restart, but what a manager defined stays.
- A removed account's name is free at once. Whoever takes it gets a new id and no games.
