# Delivery Roads Drill

A web app that teaches a relief driver the local lanes. The owner of a delivery firm draws the junctions and the lanes between them. A driver is given a start and a destination, and chooses one turn at a time. On arrival she sees her route beside the quickest, and where she lost time. Her next journeys go back through the junctions that she missed, and the owner sees which ones each driver knows.

The owner also enters the firm's rounds. A driver rehearses one as a run, from stop to stop, and the owner sees who is Ready for each. A driver who is put down to learn a round is given its legs until she is. When the firm takes on a drop, "Fit in a drop" on a round's page shows the owner where it adds least, and saves it there once she confirms.

Where lanes cross or run side by side, their minutes move along them so that each can be read. **That's only done on a map of up to 60 junctions.** On a larger one they stay in the middle, and on a crowded one there may be no room, so one lane's can cover another's. "All lanes", under the map, lists every lane's minutes.

## Starting it

    ADMIN_EMAIL=you@example.com ADMIN_PASSWORD='a long password' stet run --watch

Open http://127.0.0.1:8081 and sign in with those, which makes you the owner. Under Map, draw your own or load the sample district. Under Rounds, add your rounds. Under People, invite your drivers. Until mail is set up (below), each invitation's link is printed in the terminal. The server also starts with no settings, but nobody can sign in until it has an owner.

Disabling an owner, or making them a driver, withdraws the unaccepted invitations that they were the last to send. **An older invitation, whose sender wasn't saved, stays.** Withdraw it under People, or send it again to make it yours.

`stet test` runs the tests, which need Node 22.15 or later, Chromium and, with `--scripts`, Python 3. `stet prove` checks the proofs.

## What's proved
The proofs are about the server, and not the page. [Where they stop](#where-the-proofs-stop) is below.

Of every saved journey, whatever the owner edits meanwhile:
- It's driven and scored on a copy of the map as it was when it began, and that copy never changes.
- Its quickest time is right. Some route along open lanes takes that long, and none takes less.
- Its turns follow on along open lanes, and stop at the destination, which she can always still reach.
- A turn costs exactly the time that it adds to the best remaining route, and never less than nothing. It counts as a choice exactly when another lane would also have got her there.
- On arrival her costs add up to the time that she lost. Her credit is the quickest time as a percentage of hers, rounded down, so it's full for a tie and only then.
- A turn is never taken back, and a journey that has ended never changes.

Of every saved run, whatever the owner edits meanwhile:
- It keeps copies of the map and of the round as they were when it began, and those never change.
- It has a leg from each stop to the next, and each is scored as a journey is above, on that map. No leg has a turn until the one before it has arrived, and a run that has ended never changes.
- At the last stop, her turns' costs add up to the time that she lost on the whole run. Her credit is the quickest total as a percentage of hers, rounded down. A run that's given up has none.

Of driving:
- She's offered just the open lanes by which she could still arrive, and there's always one. She may take any of them and no other, and the turn that's saved is the one that she chose. On a run, that holds for the leg that she's on.
- A review has the journey's own turns and figures. The quickest route that it shows really is quickest, and follows hers up to her first wrong turn. Each wrong turn comes with every turn that would have been right.
- A run has no review until it ends. It then has its own totals, and a review of each leg that she finished or gave up. Those legs count among her journeys, in order, from then on.
- She can't begin a journey or a run while the server finds one of hers under way, and Start returns her to that one. Finding it is only tested.

Of the map, rounds and drops:
- No lane is left with an end that isn't on the map.
- A round is only saved if every leg has a route. She can start a run of it as long as that's still so, and nothing of hers is found under way.
- The quickest time on a round's page is the sum of its legs' quickest times on today's map.
- A drop is given a place exactly when the round isn't Blocked, and could be saved by hand with that junction between two of its stops. No other such place gives a quicker round, and no earlier one ties. The two figures are the round's new quickest time, and exactly what that goes up by.
- Confirming only succeeds if the answer that's sent back is still right for the round and the map. It adds just that stop at that place, and changes no other stop, round or lane.

Of what she knows:
- Her progress lists just the junctions where some journey on today's map would give her a choice. Their counts and minutes lost come from all of her journeys that have ended, and no others.
- A junction is Missed exactly while she has a miss there that's still to put right, and each such miss's destination is named. A miss is a wrong turn on the way to one destination, and NOTES.md says when it's put right or set aside.
- Any other junction is Known exactly when her last two journeys with a choice there lost no time there, by lanes that are still quickest on today's map.
- Every round is listed with just the legs that she hasn't learned. She has learned one if her latest ended journey along it arrived and lost no time, its lanes are a quickest route today, and no junction on it is Missed for that destination. So if she's Ready, she has driven each leg by a route that no other beats today.
- An owner gets the same on that driver's page. The Drivers screen works out standings and legs by the same rules, but that it shows them against the right driver and junction is only tested.

Of the journey that Start gives her, on a map of any size:
- A journey that an owner has set comes first, if it has a route. It goes on waiting while she starts any other or a run. It's never replaced by another, and Cancel removes only the one that the owner was shown.
- Next comes a return to a miss that's still to put right, through that junction to that destination. None of her other misses dates from an earlier journey.
- Next comes the first unlearned leg that has a route, in the round that she's down to learn. Her progress names that leg by the same rule.
- Any journey but a set one or a leg gives her a choice at the junction that it's meant to teach, whichever quickest route she takes.

Of who may do and see what:
- Only an owner changes the map or the rounds, sets a driver's journey, or changes which round she's down to learn. Only its driver changes a journey or a run.
- A saved journey or run is only opened for its driver or an owner, apart from the server's own checks and indexes.
- What a driver gets for the page of a journey, a run or a round, or for her progress, including a refusal, is the same whatever other drivers' journeys and runs there are.
- If an invitation's sender is saved, it's the owner who sent it. Disabling that owner or making them a driver takes everyone who's waiting on their invitations out of the saved names, and nobody else. Enabling or promoting them takes nobody out. That those people's accounts and links go too is only tested.

### Where the proofs stop
- They begin with the request that the server gets, and end at its answer. So they don't say that the page sends what was chosen, such as a drop's junction, or draws what it's told.
- They take the map and a set journey as they're saved. That those are saved as the owner entered them is only tested.
- They're about calls that return, so they don't rule out a panic or say how long a call takes. They assume that Stet's store and accounts work as documented, and that ids sort in the order that they were made.
- Rows that another release saved aren't proved. A new release checks their scores and their lanes' ends, and doesn't start if one is wrong.

## What's checked on every change
The server refuses to give a junction or a round another's name, to save a round without 3 to 20 stops or with one twice running, to leave a round with a stop that isn't on the map or a driver down to learn a round that's gone, to save a person's name that's set by anyone but them or an owner, or to let anyone accept an invitation whose saved sender is no longer an active owner. It also checks the proved rules about saved data again.

## What's only tested
- That she isn't told whether a turn was right until the journey or the run ends. The same turn is made right in one world and wrong in another, and her replies from each route are compared, apart from giving up.
- That no other reply tells a driver about another's results, and who may use each route.
- Which of two misses on one journey comes first, and that a journey is new and has three to six turns if any that would do can. The last two are compared with a model on generated towns of 30 junctions.
- Which names count as the same, and that lanes side by side have different ones.
- A round's quickest route, each leg's time on its page, which legs it names as blocking it, and that removing it leaves those who are learning other rounds alone.
- That confirming a drop succeeds while its answer is unchanged, that confirming twice adds it once, and which reason is given when a drop is refused.
- Her totals and her average, the lists of her past journeys and runs, and the counts on the Drivers screen.
- Inviting people, roles and passwords. That each invitation's sender is saved until it's accepted, that a withdrawn account and its link are gone, and the count of those withdrawn are compared with a model on generated runs.
- Everything on the page. That the sample map's names cover no other name, lane's minutes or turn's letter is measured in Chromium, at a phone's width and wider. Names are placed by an estimate of their width, so a much wider font could still touch.
- That a form shows and saves just the junction that its field names, and that a stop that's typed is never silently left out, are tried on generated runs of typing, keys, clicks and renames. That a drag only moves a junction is tried under each panel, and a finger's drag with Chromium's touch emulation, but not on a real phone.
- That lanes' minutes are apart wherever there's room is tried on generated maps, and measured in Chromium on each kind of drawing.
- Stale screens, calls at the same moment, lost replies and restarts.
- A map of 300 junctions on the built server, with its scores, its misses, two runs of 20 stops and 17 drops compared to a separate program's (test/large_map.py).

## Finding your way around
- NOTES.md has the rules, and the questions that the brief left open.
- share/road_map.stet is the map, share/round.stet is a round, and share/place_names.stet says which names are the same. In src/, routing, scoring, journey, run, atlas, knowledge, readiness, planner and fitting are the drill's rules, as plain functions. state.stet has what's saved, access.stet says who may see it, and the other files export what the page calls.
- To check what the proofs say, begin with `Journey.agrees_with`, which states the brief's scoring by the map's lanes alone, and `Run.agrees_with`, then `standing_from`, readiness.stet's `has_learned` and `comes_next`, which state the standings, a learned leg and the choice of a journey, `Fit.is_best`, which states where a drop goes, and the claims on the exports. src/privacy.stet and the files that end in _lemmas are only for proofs.
- site/src/ is the page, with a file for each screen.

The page uses Stet's look, data_table, zoomable, sortable, dialog, toasts, tabs, combobox and shortcuts. It has no menus or tooltips, since every action has a visible button. A lane's direction and a person's role are plain selects, as they have four options at most, and so is the round to learn, as a firm has few. A round's stops don't use MultiSelect, since a junction may come again. A junction's field doesn't use SearchableSelect, which keeps its text to itself and has its own rule for matching names. Dragging a junction doesn't use gestures, which follows a whole picture and not its pieces.

## Putting it online
Stet's pages are experimental.

For a hosting service, run `stet release --verify --target x86_64-linux-gnu` and then `stet deploy docker`, which adds a Dockerfile and out/backup. Ship everything in out/, and give it these settings. `stet doc DEPLOY BACKUPS` has the rest.
- HOST=0.0.0.0 serves other machines, and PORT is 8080 by default. HOSTS lists the names that people call it by, separated by commas, such as notes.example.com or a router's nas.lan or nas.fritz.box. The server refuses any other, apart from an address or a local name such as localhost.
- STET_BEHIND_PROXY=https says that a proxy in front of it handles TLS. With no proxy, as on a local network, set it to `none`. Passwords and cookies then travel unencrypted.
- DATA is the folder that it saves in, which has to be on a disk that lasts. After the first start, set DATA_THERE=1, so that it won't start empty if that disk is missing. Back it up with `out/backup --from FOLDER --to NEW_FOLDER`, and never with cp.
- ADMIN_EMAIL and ADMIN_PASSWORD add an owner. Use an address that's yours, since its mail can reset the password. If no owner can sign in, a new address adds another. Owners can demote or disable each other.
- SMTP is the mail relay's HOST:PORT, and SMTP_LOGIN is user:password@HOST if it needs a login. MAIL_FROM is the sender's address, and SITE_URL is where a mail's links lead.
