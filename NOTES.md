# Notes

## Open questions
The brief is silent on these. Each says what the program does today.

- **What does a turn cost if the destination can't be reached after it?** It has no finite cost, and on real roads it means that the map has a mistake. So that turn isn't offered, and the owner is warned about the map.
- **When does a driver "know" a junction?** When she has got it right on each of her last two journeys through it. Changing its lanes doesn't reset that.
- **How strongly do later journeys favor her misses?** Fully: while she has a missed junction, every journey that the app sets goes through one.
- **Are whole minutes fine enough?** A lane takes 1 to 120 of them, which keeps ties exact.
- **May she look at the map in the middle of a journey?** Yes. The journey's own screen hides the times and the lanes ahead, but this is a drill and not an exam.

## Rules that always hold

### Who may see and do what
- Nobody gets in without an invitation from an owner. A visitor sees only the sign-in form.
- A driver may study the map, drive her own journeys, and see her own results.
- A driver never sees another driver's journeys or results.
- Only an owner changes the map, sets a journey for a driver, or manages people.
- An owner sees every driver's journeys and which junctions each knows, and may try the drill too.
- Nobody takes a turn in someone else's journey, not even an owner.

### The map
- A lane joins two different junctions, and both are on the map.
- No two junctions have the same name.

### Journeys
- Any route that's tied for quickest earns full credit, and no slower route does.
- A wrong turn costs exactly the time that it adds to the best remaining route. So a journey's costs add up to the time that it lost, and no turn costs less than nothing.
- A journey is driven and scored on the lanes as they were when it began, whatever the owner does meanwhile.
- A turn follows a lane from where the driver is, in a direction that the lane allows.
- A turn is never taken back, and a journey that has ended never changes.
- A driver has one journey under way at most, and can always reach its destination.
- She isn't told whether a turn was right until the journey ends.
- While she has a missed junction, each journey that the app sets takes her through one, whichever quickest route she picks.
