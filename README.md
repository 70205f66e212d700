# Delivery Roads Drill

This web app teaches a relief driver the local lanes. The owner of a delivery firm draws the junctions and the lanes between them. A driver is given a start and a destination, and chooses one turn at a time. On arrival she sees her route beside the quickest, and where she lost time. Her next journeys go back through the junctions that she missed, and the owner sees which ones each driver knows.

The owner can also enter the firm's rounds, which are lists of stops. A driver rehearses a round as a run, in which each leg is a journey from one stop to the next. She's Ready for the round once she has learned every leg. When the firm takes on a new drop, "Fit in a drop" on the round's page shows where it adds least time.

## A first journey

Start the server from this folder.

    ADMIN_EMAIL=you@example.com ADMIN_PASSWORD='a long password' stet run

1. Open http://127.0.0.1:8080 and sign in with that address and password, which makes you the owner.
2. Under Map, press "Load a sample district".
3. Under People, invite a driver named Ann, at ann@example.com. Until mail is set up, the link in her invitation is printed in the terminal.
4. Under Drivers, choose Ann. In "Set the next journey", type `Depot` in From and `Surgery` in To, and press "Set it". Without this, the app would choose a journey for her.
5. Open her link, set a password, and sign in as ann@example.com.
6. Press "Start the journey". Take Sidings Road, Wharf Road and Canal Side, and then Lock Lane, which is the wrong turn.

Her review now says this.

> **92%** Arrived, 1 min slower than the quickest route.
>
> 1 min lost at Lock Cottages by taking Lock Lane to Surgery. The quickest turn was New Road to Glasshouses.

Below that, her route takes 13 minutes and the quickest takes 12. From Lock Cottages, Lock Lane takes 5 minutes and the way by New Road takes 4, so that turn cost her 1. Her credit is 12 as a percentage of 13, rounded down. "Next journey" sends her through Lock Cottages to Surgery again, from another start.

## Limits and a warning

- **Labels are only moved apart on a map of up to 60 junctions.** On a larger map, each lane's minutes stay in its middle and each name stays above its junction. There, or where a crowded map has no room, one label can cover another. "All lanes", under the map, lists every lane's minutes.
- Disabling an owner, or making them a driver, withdraws the unaccepted invitations that they were the last to send. **An older invitation, whose sender wasn't saved, stays.** Withdraw it under People, or send it again to make it yours.

## What's proved

`stet prove` proves these things of the server. NOTES.md gives each rule in full.

- **Scores are right.** A journey or a run is scored on a copy of the map and the stops as they were when it began. No route beats its quickest time, each turn costs exactly what it adds to the best remaining route, and on arrival those costs add up to the time lost. Only a tie for quickest earns full credit.
- **She can always arrive.** She's offered just the open lanes by which she still could, and the turn that's saved is the one that she chose. A turn is never taken back.
- **A review is true.** It has her own turns and figures, a route that really is quickest, and every turn that would have been right where she went wrong. There's none until the journey or the run ends.
- **Her progress follows the rules.** Which junctions are Missed or Known, and which legs she has left, follow from her ended journeys and today's map. If she's Ready, she has driven each leg by a route that no other beats today.
- **Start gives her what she needs.** A journey that an owner has set comes first if it has a route, then a return to her oldest miss, and then the next leg of the round that she's down to learn. A journey that's meant to teach a junction gives her a choice there, whichever quickest route she takes.
- **Rounds and drops add up.** A round is only saved if every leg has a route, and the time on its page is its quickest today. A drop goes in the earliest place that adds least, and confirming it adds just that stop, and only while the answer is still right.
- **Drivers are kept apart.** Only its driver changes a journey or a run. Her progress, and the page that she gets for a journey, a run or a round, are the same whatever other drivers have driven. Only an owner changes the map or the rounds, or sets what a driver does next.

The proofs begin at the request that the server gets and end at its answer, so they say nothing of the page. They don't rule out a panic, or say how long a call takes. They assume that Stet's store and accounts work as documented, and that ids sort in the order that they were made. Rows that another release saved aren't proved, but a new release checks their scores and doesn't start if one is wrong.

## What's only tested

`stet test --scripts` runs the tests, which need Node 22.15 or later, Chromium and Python 3. They cover these things, which aren't proved.

- Everything on the page is only tested, including what its forms send and where labels go. Touch is tried with Chromium's emulation, and not on a real phone. Names are placed by an estimate of their width, so a much wider font could make them touch.
- The map and a set journey are saved as the owner entered them, and a journey or a run that's under way is found, so that she can't begin another.
- Nothing tells her whether a turn was right until the end, and no other reply tells her about another driver.
- The Drivers screen shows each standing against the right driver. Totals, averages, the lists of past journeys and a round's drawn route are right.
- The app picks a new journey of three to six turns if it can, and of two misses on one journey it returns to the earlier first.
- Inviting people, roles and passwords work, and a withdrawn invitation's link is dead.
- Stale screens, calls at the same moment, lost replies and restarts do no harm.
- On a map of 300 junctions, the built server's scores, misses and drops match a separate program's (test/large_map.py).

A few more rules are checked on every change, and not proved. The server refuses to give a junction or a round another's name, to leave a round with a stop that isn't on the map, or to let anyone accept an invitation whose saved sender is no longer an active owner.

## Finding your way around

- SPEC.md is the owner's brief, NOTES.md has the rules, and AGENTS.md says how to work on the code.
- share/ has what the server and the page both use, such as the map, a round and a leg.
- src/ is the server. The drill's rules are plain functions in routing, scoring, journey, run, atlas, knowledge, readiness, planner and fitting. state.stet has what's saved, access.stet says who may see it, and the other files export what the page calls. src/helpers/ has what the tests share.
- site/src/ is the page, with a file for each screen.
- To check what the proofs say, begin with `Journey.agrees_with`, which states the scoring by the map's lanes alone. Then read `Run.agrees_with`, `standing_from`, readiness.stet's `has_learned`, `comes_next`, `Fit.is_best` and the claims on the exports. privacy.stet and the files that end in _lemmas are only for proofs.

The page uses Stet's look, data_table, zoomable, sortable, dialog, toasts, tabs, combobox and shortcuts. It has no menus or tooltips, since every action has a visible button. A lane's direction, a person's role and the round to learn are plain selects, as they have few options. A round's stops don't use MultiSelect, since a junction may come again. A junction's field doesn't use SearchableSelect, which keeps its text to itself and has its own rule for matching names. Dragging a junction doesn't use gestures, which follows a whole picture and not its pieces.

## Putting it online
Stet's pages are experimental.

For a hosting service, run `stet release --verify --target x86_64-linux-gnu` and then `stet deploy docker`, which adds a Dockerfile and out/backup. Ship everything in out/, and give it these settings. `stet doc DEPLOY BACKUPS` has the rest.
- HOST=0.0.0.0 serves other machines, and PORT is 8080 by default. HOSTS lists the names that people call it by, separated by commas, such as notes.example.com or a router's nas.lan or nas.fritz.box. The server refuses any other, apart from an address or a local name such as localhost.
- STET_BEHIND_PROXY=https says that a proxy in front of it handles TLS. With no proxy, as on a local network, set it to `none`. Passwords and cookies then travel unencrypted.
- DATA is the folder that it saves in, which has to be on a disk that lasts. After the first start, set DATA_THERE=1, so that it won't start empty if that disk is missing. Back it up with `out/backup --from FOLDER --to NEW_FOLDER`, and never with cp.
- ADMIN_EMAIL and ADMIN_PASSWORD add an owner. Use an address that's yours, since its mail can reset the password. If no owner can sign in, a new address adds another. Owners can demote or disable each other.
- SMTP is the mail relay's HOST:PORT, and SMTP_LOGIN is user:password@HOST if it needs a login. MAIL_FROM is the sender's address, and SITE_URL is where a mail's links lead.
