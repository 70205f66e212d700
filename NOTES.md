# Notes

## Open questions
None.

## Rules that always hold

### Who may see and do what
- Nobody gets in without an invitation from an owner, nor on one whose recorded sender is no longer an active owner. A visitor sees only the sign-in form.
- A driver may study the map and the rounds, drive her own journeys and runs, and see her own results. She never sees another driver's journeys, runs or results, or which legs another has learned.
- Only an owner changes the map or the rounds, asks where a drop would go, sets a journey for a driver, puts her down to learn a round, or manages people.
- An owner sees which junctions and legs each driver knows, and each of her journeys and runs once it has ended. An owner may try the drill too, but nobody takes a turn for someone else.

### The map and the rounds
- A lane joins two different junctions, and both are on the map.
- A round has 3 to 20 stops, each a junction on the map, and none twice running. So a junction that's a stop can't be removed, and clearing the map removes every round, after a warning.
- A round is only saved if every leg has a route. While a later edit leaves one with none, the round is Blocked, names that leg, and can't be started, or saved even to rename it.
- No junction is given another junction's name, and no round another round's. Names are the same if they differ only in case, the size of a space, the kind of apostrophe, or characters that don't show.
- Dragging a junction changes only where it's drawn. It chooses nothing, and leaves any open form as it was.

### Journeys and runs
- A journey or a run is driven and scored on the lanes and stops as they were when it began, whatever the owner does meanwhile.
- A turn costs exactly the time that it adds to the best remaining route. So no turn costs less than nothing, and the costs of a journey or a run add up to the time that it lost.
- The credit for a journey or a run is its quickest time as a percentage of hers, rounded down. So any route that ties for quickest earns full credit, and no slower one does. One that's given up earns none.
- A turn follows a lane from where she is, in a direction that the lane allows. She's only offered turns after which she can still arrive.
- A turn is never taken back, and a journey or a run that has ended never changes.
- A driver has one journey or run under way at most, and isn't told how she's doing until it ends.
- A run's legs are driven in order, each as a journey to its stop, so passing a later stop early doesn't deliver there. Once the run ends, and not before, each leg counts as one journey, in order. If she gives up, finished legs keep their credit, the one that she's on is given up, and later ones don't count.

### What she knows
- A miss is a junction together with the destination that she was heading for. She can have several at one junction.
- It's put right by a later journey to that destination, on which she has a choice at that junction and loses no time there. A choice is two lanes that both lead on to the destination.
- It's set aside for as long as today's map gives her no choice there for that destination, or the destination is gone.
- A junction is Missed while it has a miss that's neither put right nor set aside.
- Any other is Known only if her last two journeys that count there lost no time there, and each lane that she took from it on them is still a quickest way to that journey's destination on today's map. Otherwise it's Learning, once she has made a choice there.
- She's Ready for a round just while she has learned every leg. She has learned one if her latest ended journey between its stops, in a run or alone, arrived and lost no time, its lanes are still a quickest route today, and no junction on it is Missed for that destination.
- Standings aren't saved, so undoing an edit to a lane brings them back. No edit changes a journey's score, or a junction's counts and minutes lost.
- Start gives her, in this order: a journey that an owner has set, a return to a miss, the first unlearned leg that has a route in the round that she's down to learn, or a journey through a junction. A return goes to the miss's destination, and through its junction by every quickest route. Her page says which is next.

### Fitting in a drop
- It adds just that one stop, between two others, and no such place where it could have been saved by hand gives a quicker round on today's map. If places tie, it takes the earliest.
- The minutes that an owner confirms are exactly what the round's quickest time goes up by.
- Nothing is saved until she confirms, nor if the stops, the place or either figure has changed by then. Confirming twice adds it once.
- If the round is Blocked or has 20 stops, or no place will do, she's told why and nothing changes.

### Typing a junction
- A whole name means that junction, ahead of any other that contains it. Names match by the rule that makes two the same.
- A form never saves a junction that has been typed over, and never leaves out one that has been typed without saying so. So Enter in "Add a stop" never saves the round, and Save saves nothing while that field holds anything but spaces.
- A drop's answer, its Confirm and its mark on the map only show while the field holds that junction's whole name, and suggestions never cover the answer or Confirm.

## Other rules that a user would notice

### Driving
- She takes a turn by its sign, its key or its letter on the map. Pressing a lane's line does nothing.
- A journey never expires, and may take any number of turns.
- Her journey's screen hides the times and the lanes ahead, and a round's page draws no route while she has a journey or a run under way. She may still look up the map's times, and a round's.
- A journey that's given up counts as 0 in the average of her last ten. The turns that she took still count for or against their junctions.
- Her page lists her latest 100 journeys, and counts them all. It lists all of her past runs, under the names that their rounds had then. A run's legs are all dated by when the run began.

### Standings and the next journey
- A junction counts once in a journey, and she got it wrong if any turn from it lost time. A turn that was the only one on offer doesn't count.
- A junction where no journey could give her a choice has nothing to learn, as when its ways out lead only to separate dead ends. It's left out of every total and list of junctions to learn, for as long as that's so.
- Her page, and an owner's page for her, name the destinations of each Missed junction.
- A lane that's removed and drawn again is a new lane, so what she knew or had learned by it has to be driven again.
- A leg that comes twice in a round counts twice in "2 of 3 legs", and is named once.
- The app goes back first to the miss that she last got wrong longest ago, which on one journey is the earlier turn. With no misses and no leg to learn, it picks among the junctions that she doesn't know yet, and after that it sets refreshers.
- Of the journeys that would do, it picks one that has three to six turns, and isn't among her last twelve. If it can't have both, it avoids the repeat.
- An owner can set one journey ahead for each driver, and has to cancel it to set another. It waits while it has no route or she drives a run, and is dropped if its start or destination is removed. Giving it up uses it up.
- A driver is down to learn one round at most, which may be Blocked. That lasts until an owner cancels it or removes the round, even once she's Ready, so a leg that she loses is given to her again.

### Editing the map
- A lane takes a whole number of minutes, from 1 to 120, and may be one way or closed. Two lanes may join the same junctions, if their names differ.
- Removing a junction removes its lanes, and what drivers knew of it. Past journeys still show it.
- The owner's map warns of junctions that are cut off.
- An owner's finger that starts on a junction drags it, in any direction and at any zoom. With a mouse, only the main button does.
- A lane is drawn bending round a junction that it only passes, where there's room.
- A lane's minutes, or a closed lane's cross, go in its middle. If they would touch another lane's there at a phone's width, they move along their own lane, clear of other minutes, lanes and junctions. With no such room they go where they cover least.
- A junction's name goes above it, or on another side if it would cover a label there.
- The sample district can only be loaded onto an empty map.

### Editing a round, and fields for a junction
- A round needn't end where it began, and may have a junction's name.
- A junction that's already a stop may be fitted in again, but never beside itself. The answer says that it's already a stop.
- The answer for a drop follows edits to the round and the map while it's shown. The first Confirm after it has changed saves nothing, and says so, even if it has changed back. Renaming the round or a junction doesn't count as a change.
- Enter in "Add a stop" adds the highlighted suggestion, or says that there's no such junction. In the empty field it does nothing, unless she has moved to a suggestion herself. If the suggestions are closed, it adds a whole name, and reopens them for part of one.
- A junction that's chosen in a field stays chosen if it's renamed elsewhere, and the field takes its new name. Once the suggestions are closed, Escape takes back what was typed over it.

### People
- Whoever disables an owner, or makes them a driver, is told how many of their invitations that withdrew. Enabling or promoting them brings none back.
- Disabling someone who is invited ends her link for good. Inviting her again sends a new one, and gives her the role that's in the form.
- The Drivers screen leaves out owners, and drivers who have been disabled.
