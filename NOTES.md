# Notes

## Open questions
The brief and the tickets are silent on these. Each says what the program does today.

- **Can a junction be Known while a miss there is set aside?** Yes, once her last two journeys there are right. Otherwise removing a destination would keep it from ever being Known. It's Missed again if the choice comes back.
- **Is a lane that's removed and drawn again the same lane?** No, just as with a junction. What was Known by it stays Learning until she has driven the new one twice. Closing a lane and reopening it keeps her standing.

## Rules that always hold

### Who may see and do what
- Nobody gets in without an invitation from an owner. A visitor sees only the sign-in form.
- Nobody gets in on an invitation whose recorded sender is no longer an active owner.
- A driver may study the map, drive her own journeys, and see her own results.
- A driver never sees another driver's journeys or results.
- Only an owner changes the map, sets a journey for a driver, or manages people.
- An owner sees every driver's journeys and which junctions each knows, and may try the drill too.
- Nobody takes a turn in someone else's journey, not even an owner.

### The map
- A lane joins two different junctions, and both are on the map.
- No junction is given another's name. Names are the same if they differ only in case, the size of a space, the kind of apostrophe, or characters that don't show.

### Journeys
- Any route that's tied for quickest earns full credit, and no slower route does.
- A wrong turn costs exactly the time that it adds to the best remaining route. So a journey's costs add up to the time that it lost, and no turn costs less than nothing.
- A journey is driven and scored on the lanes as they were when it began, whatever the owner does meanwhile.
- A turn follows a lane from where the driver is, in a direction that the lane allows.
- A turn is never taken back, and a journey that has ended never changes.
- A driver has one journey under way at most, and can always reach its destination.
- She isn't told whether a turn was right until the journey ends.

### What she knows
- A miss is a junction together with the destination that she was heading for. She can have several at one junction.
- It's put right by a later journey to that destination, on which she has a choice at that junction and loses no time there. A choice is two lanes that both lead on to the destination.
- It's set aside while today's map gives her no choice there for that destination, or the destination is gone.
- A junction is Missed while it has a miss that's neither put right nor set aside. It's never Known then.
- A junction that isn't Missed is Known only if her last two journeys that count there lost no time there, and each lane that she took from it on them is still a quickest way to that journey's destination on today's map. Any other where she has made a choice is Learning.
- Standings aren't saved, so undoing an edit to a lane brings them back. No edit changes a journey's score, or a junction's counts and minutes lost.
- While she has a miss that's neither put right nor set aside, each journey that the app sets goes to its destination, and through its junction by every quickest route. A journey that an owner has set comes first.

## Other rules that a user would notice
- Credit is the quickest time as a percentage of hers, rounded down.
- A turn after which the destination can't be reached isn't offered. The owner's map warns of junctions that are cut off.
- She may look at the map in the middle of a journey, though the journey's own screen hides the times and the lanes ahead.
- A journey that's given up earns no credit, and counts as 0 in the average of her last ten. The turns that she took still count for or against their junctions.
- A junction counts once in a journey, and she got it wrong if any turn from it lost time. A turn that was the only one on offer doesn't count.
- A junction where no journey could give her a choice has nothing to learn, as when its ways out lead only to separate dead ends. It's left out of every total and list of junctions to learn, for as long as that's so.
- Her page, and an owner's page for her, name the destinations of each Missed junction.
- The app goes back first to the miss that she last got wrong longest ago, which on one journey is the earlier turn. With no misses, it picks among the junctions that she doesn't know yet, and after that it sets refreshers.
- Of the journeys that would do, it picks one that has three to six turns, and isn't among her last twelve. If it can't have both, it avoids the repeat.
- A driver's page lists her latest 100 journeys, and counts them all.
- A journey never expires, and may take any number of turns.
- An owner can set one journey ahead for each driver, and has to cancel it to set another. It waits while it has no route, and is dropped if its start or destination is removed. Giving it up uses it up.
- A lane takes a whole number of minutes, from 1 to 120, and may be one way or closed. Two lanes may join the same junctions, if their names differ.
- A lane is drawn bending round a junction that it only passes, where there's room.
- She takes a turn by its sign, its key or its letter on the map. Pressing a lane's line does nothing.
- Removing a junction removes its lanes, and what drivers knew of it. Past journeys still show it.
- When an owner is disabled or made a driver, each unaccepted invitation that they were the last to send is withdrawn, and whoever did it is told how many. Enabling or promoting them brings none back.
- The sample district can only be loaded onto an empty map.
- The Drivers screen leaves out owners, and drivers who have been disabled.
