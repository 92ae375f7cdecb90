# Notes

## Open questions
- Is "one shift per day" a calendar day? Here it's a day of the harvest, and a player may play the next one at once.
- The spec makes count and grade exact, but not size. Here a buyer also gives a size range, and how many oranges in a carton may fall outside it. A carton with more goes to juice.
- The spec doesn't say how fruit gets into storage. Here the player sends it there by an outlet. A part-filled carton is a leftover, and goes to juice.
- Who may play? Here anyone who can reach the service may join. One server is one packhouse, whose managers share everything.

## What must always hold
1. Every orange ends up in exactly one carton, in storage or in the juice bin.
2. A carton ships only with the exact count and grade its buyer asked for.
3. Fruit goes to the first matching outlet that has room.
4. A buyer never gets more cartons than they ordered, or any outside the order's days.
5. Each day is played once, in order, and its result never changes.
6. Everyone who plays a season gets the same fruit, sample, crew and orders.
7. Only I can play my game, and only I and the managers can see it. Only a manager defines orchards, buyers and seasons.
