# Notes

## What must always hold
1. Every orange ends up in exactly one carton, in storage or in the juice bin.
2. A carton ships only with the exact count and grade its buyer asked for.
3. Fruit goes to the first matching outlet that has room.
4. A buyer never gets more cartons than they ordered, or any outside the order's days.
5. Each day is played once, in order, and its result never changes. Its result is where its oranges went and what they earned.
6. Everyone who plays a season gets the same fruit, sample, crew and orders.
7. Only I can play my game, and only I and the managers can see it. Only a manager defines orchards, buyers and seasons.
8. A report counts as lost all the juiced fruit that the day's orders could still have used, and no more.
9. The way the manager happened to list the orders never changes any cause's lost or surplus.
10. A game's earnings and shipped cartons are the sums of its shifts', and its storage is what its last shift stored. No carton or bonus is paid for twice.
11. Players never see a season's seed, or anything of an orchard but its name and the fruit that they sample or run.
12. A packhouse that has a manager always keeps at least one.
13. Only I or a manager can remove my account, and nobody else can remove a manager's.
14. Removing a player deletes all of their games, and changes nobody else's.
15. A debrief counts as lost all the leftovers that the missed orders could have used between them, and no more, however the orders are listed.
16. A debrief counts every orange picked exactly once, as packed, cull, lost or surplus.
17. What my cartons and bonuses earned, plus a debrief's `forgone`, is what filling every order would have paid.
18. Combining part cartons never changes the outlet that an orange drops at, what's stored, or a carton that was filled during the laps.
19. A combined carton holds only fruit that was packed for its own order in that shift.
20. A report never counts fruit as lost to an order that opened after it could last be packed.
21. A debrief never blames a day after an order closed for missing that order.

## Other rules
- A day is a day of the harvest, and a player may play the next one at once.
- A buyer gives a size range, and how many oranges in a carton may fall outside it. A carton with more goes to juice.
- Fruit gets into storage only by an outlet that the player sets. What's left of an order's part cartons once they're combined goes to juice.
- A combined carton that fails inspection is `failed_inspection`, whether or not its order is filled.
- In a shift's list of juice, combined cartons that failed follow the overflow. The `part_carton` oranges come last, by outlet and then as they landed.
- A shift that was played before part cartons were combined keeps its result. Every later shift combines, even in the same game.
- Anyone who can reach the service may join, a removed player too, and accounts aren't limited.
- One server is one packhouse, whose managers share everything.
- A player may replay a season whose fruit they've seen, and delete a poor game, so the standings aren't an exam. They may mix games from before and after combining, and names may look alike.
- A season keeps its orchards and buyers as they were when it was made. It can't be edited, and can be deleted only while it has no games.
- Any seed is accepted, and not even a manager can read one back.
- Sampled oranges are part of the day's fruit, and run with it. Oranges are 20 to 200 mm.
- A better grade doesn't stand in for the one that was ordered.
- A plan is refused if it packs for an order that isn't open that morning. It may leave outlets and packers idle, even all of them.
- An order is open all season unless it gives its days. One that's missed still pays for the cartons it got, and has no penalty.
- An outlet's packers work together on one orange at a time, and it keeps its place on the table until it's packed.
- Fruit that matches no outlet, or only closed ones, goes straight to juice and doesn't go around.
- Fruit that's in storage when the season ends stays there, and earns nothing.
- In a report, fruit that only a later day's order could have used is surplus, though the debrief may count it as lost. In both, fruit that only a buyer's allowance for off-size fruit would have let in is surplus, and it adds nothing to `within_reach`.
- A report gives each order's status as it stands the next morning.
- A report's losses and a debrief are worked out from the saved shifts each time they're read, so they follow today's rules however old the game is.
- A debrief waits for the last day to be played, even if every order is already filled or missed.
- Players take turns at large debriefs, and a small one may go ahead of them. A 404 or a 409 doesn't wait for a turn.
- A player may keep 50 games.
- From ten minutes after signing in, `DELETE /me` needs my `password`. Without it the answer is 403, even for the only manager.
- Whoever removes an account, its tokens and password stop working at once. Its games go one by one over the next few seconds, even across a restart, but what a manager defined stays.
- A removed account's name is free at once. Whoever takes it gets a new id and no games.
- Someone else's game gets 404, as does a manager's attempt to play or delete it.
