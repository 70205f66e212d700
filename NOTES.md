# Notes

## Open questions
None.

## Rules that always hold

### Who may see and do what
- Nobody gets in without an invitation from an owner. A visitor sees only the sign-in form.
- Nobody gets in on an invitation whose recorded sender is no longer an active owner.
- A driver may study the map and the rounds, drive her own journeys and runs, and see her own results.
- A driver never sees another driver's journeys, runs or results, or which legs another has learned.
- Only an owner changes the map or the rounds, sets a journey for a driver, puts her down to learn a round, or manages people.
- Only an owner fits in a drop, or asks where one would go.
- An owner sees every driver's journeys and runs, and which junctions and legs each knows, and may try the drill too.
- Nobody takes a turn in someone else's journey or run, not even an owner.

### The map
- A lane joins two different junctions, and both are on the map.
- No junction is given another's name. Names are the same if they differ only in case, the size of a space, the kind of apostrophe, or characters that don't show.
- Dragging a junction changes only where it's drawn. It chooses nothing, and leaves any open form as it was.
- A form never saves a junction that has been typed over, and never leaves out one that has been typed without saying so.
- Wherever a junction is typed, a whole name means that junction, ahead of any other that contains it. Names match as above.

### Journeys
- Any route that's tied for quickest earns full credit, and no slower route does.
- A wrong turn costs exactly the time that it adds to the best remaining route. So a journey's costs add up to the time that it lost, and no turn costs less than nothing.
- A journey is driven and scored on the lanes as they were when it began, whatever the owner does meanwhile.
- A turn follows a lane from where the driver is, in a direction that the lane allows.
- A turn is never taken back, and a journey that has ended never changes.
- A driver has one journey or run under way at most, and can always reach its destination.
- She isn't told whether a turn was right until the journey ends.

### Rounds and runs
- A round has 3 to 20 stops, each a junction on the map, and none twice running. No round is given another's name, as with junctions.
- A round is only saved if every leg has a route. While a later edit leaves one with none, the round is Blocked, names that leg, and can't be started.
- Enter in "Add a stop" never saves the round, and Save saves nothing while that field holds anything but spaces.
- A junction that's a stop can't be removed. Clearing the map removes every round, after a warning.
- A run is driven and scored on the lanes and stops as they were when it began, and its turns' costs add up to exactly the time that it lost.
- Each leg is driven and scored as a journey to its stop, in order. Passing a later stop early doesn't deliver there.
- She's told nothing of how she did until the run ends. Then, and not before, each leg counts as one journey, in order.
- A run's credit is the quickest total as a percentage of hers, rounded down. If she gives up it earns none, finished legs keep theirs, the leg that she's on is given up, and later legs don't count.

### Fitting in a drop
- It adds just that one stop, between two others, and no such place where it could have been saved by hand gives a quicker round on today's map. If places tie, it takes the earliest.
- The minutes that an owner confirms are exactly what the round's quickest time goes up by.
- An answer, its Confirm and its mark on the map only show while the field holds that junction's whole name, and suggestions never cover the answer or Confirm.
- Nothing is saved until she confirms, nor if the stops, the place or either figure has changed by then. Confirming twice adds it once.
- If the round is Blocked, or no place will do, she's told why and nothing changes.

### What she knows
- A miss is a junction together with the destination that she was heading for. She can have several at one junction.
- It's put right by a later journey to that destination, on which she has a choice at that junction and loses no time there. A choice is two lanes that both lead on to the destination.
- It's set aside while today's map gives her no choice there for that destination, or the destination is gone.
- A junction is Missed while it has a miss that's neither put right nor set aside. It's never Known then.
- A junction that isn't Missed is Known only if her last two journeys that count there lost no time there, and each lane that she took from it on them is still a quickest way to that journey's destination on today's map. Any other where she has made a choice is Learning.
- Standings aren't saved, so undoing an edit to a lane brings them back. No edit changes a journey's score, or a junction's counts and minutes lost.
- While she has a miss that's neither put right nor set aside, each journey that the app sets goes to its destination, and through its junction by every quickest route. A journey that an owner has set comes first.
- She has learned a leg if her latest ended journey between its stops, in a run or alone, arrived and lost no time, its lanes are still a quickest route today, and no junction on it is Missed for that destination. She's Ready for a round while she has learned every leg.
- Nobody is Ready for a round unless she has driven each leg by a route that's quickest today.
- Start gives her, in this order: a journey that an owner has set, a return to a miss, the first unlearned leg that has a route in the round that she's down to learn, or a journey through a junction. Her page says which is next.

## Other rules that a user would notice
- Credit is the quickest time as a percentage of hers, rounded down.
- A turn after which the destination can't be reached isn't offered. The owner's map warns of junctions that are cut off.
- She may look at the map's times, and a round's, in the middle of a journey or a run, though the journey's own screen hides the times and the lanes ahead.
- A journey that's given up earns no credit, and counts as 0 in the average of her last ten. The turns that she took still count for or against their junctions. That's so even if she took none, so giving up a run at once costs her its first leg.
- A junction counts once in a journey, and she got it wrong if any turn from it lost time. A turn that was the only one on offer doesn't count.
- A junction can be Known while a miss there is set aside. It's Missed again if the choice comes back.
- A lane that's removed and drawn again is a new lane, so what she knew or had learned by it has to be driven again. Closing a lane and reopening it keeps her standing.
- A junction where no journey could give her a choice has nothing to learn, as when its ways out lead only to separate dead ends. It's left out of every total and list of junctions to learn, for as long as that's so.
- Her page, and an owner's page for her, name the destinations of each Missed junction.
- The app goes back first to the miss that she last got wrong longest ago, which on one journey is the earlier turn. With no misses and no leg to learn, it picks among the junctions that she doesn't know yet, and after that it sets refreshers.
- Of the journeys that would do, it picks one that has three to six turns, and isn't among her last twelve. If it can't have both, it avoids the repeat.
- A driver's page lists her latest 100 journeys, and counts them all.
- A journey never expires, and may take any number of turns.
- An owner can set one journey ahead for each driver, and has to cancel it to set another. It waits while it has no route, and is dropped if its start or destination is removed. Giving it up uses it up.
- A journey that an owner has set goes on waiting while she drives a run.
- A round needn't end where it began, and may have a junction's name. A Blocked round can't be saved, even to rename it, until its legs all have routes.
- Enter in "Add a stop" adds the highlighted suggestion, or says that there's no such junction. In the empty field it does nothing, unless she has moved to a suggestion herself. If the suggestions are closed, it adds a whole name, and reopens them for part of one.
- A round's page draws its quickest route, but not for someone who has a journey or a run under way, since that would tell her how she's doing. She still sees its stops and times then.
- A round that has 20 stops has no room for a drop.
- A junction that's already a stop may be fitted in again, but never beside itself. The answer says that it's already a stop.
- If a drop is saved from another window, or Confirm's replies are lost, the panel stays open and goes on to offer a second visit.
- A junction that's chosen in a field stays chosen if it's renamed elsewhere, and the field takes its new name. Once the suggestions are closed, Escape takes back what was typed over it.
- The answer for a drop follows edits to the round and the map while it's shown. The first Confirm after it has changed saves nothing, and says so, even if it has changed back. Renaming the round or a junction doesn't count as a change.
- A leg that comes twice in a round counts twice in "2 of 3 legs", and is named once.
- A run's legs are all dated by when the run began. Her page lists all of her past runs, under the names that their rounds had then.
- An owner can't open a run until it has ended, just as with a journey.
- A driver is down to learn one round at most, which may be Blocked. That lasts until an owner cancels it or removes the round, even once she's Ready, so a leg that she loses is given to her again.
- A lane takes a whole number of minutes, from 1 to 120, and may be one way or closed. Two lanes may join the same junctions, if their names differ.
- On the map's screen, an owner's finger that starts on a junction drags it, in any direction and at any zoom. One that starts elsewhere scrolls or pans, and so does a driver's anywhere.
- A lane is drawn bending round a junction that it only passes, where there's room.
- A lane's minutes, or a closed lane's cross, go in its middle. If they would touch another lane's there at a phone's width, they move along their own lane, clear of other minutes, lanes and junctions. With no such room they go where they cover least. On a map of over 60 junctions they stay in the middle.
- A junction's name goes above it, or on another side if it would cover a label there. On a map of over 60 junctions, where there's no room to be found, it stays above.
- She takes a turn by its sign, its key or its letter on the map. Pressing a lane's line does nothing.
- Removing a junction removes its lanes, and what drivers knew of it. Past journeys still show it.
- When an owner is disabled or made a driver, each unaccepted invitation that they were the last to send is withdrawn, and whoever did it is told how many. Enabling or promoting them brings none back.
- Disabling someone who is invited ends her link, and enabling her doesn't bring it back. Inviting her again sends a new one, and gives her the role that's in the form.
- Two people may have the same name.
- The sample district can only be loaded onto an empty map.
- The Drivers screen leaves out owners, and drivers who have been disabled.
