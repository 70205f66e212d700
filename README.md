# Delivery Roads Drill

A web app that teaches a relief driver the local lanes. The owner of a delivery firm draws the junctions and the lanes between them. A driver is given a start and a destination, and chooses one turn at a time. On arrival she sees her route beside the quickest, and where she lost time. Her next journeys go back through the junctions that she missed, and the owner sees which ones each driver knows.

## Starting it

    ADMIN_EMAIL=you@example.com ADMIN_PASSWORD='a long password' stet run --watch

Open http://127.0.0.1:8081 and sign in with those, which makes you the owner. Under Map, draw your own or load the sample district. Under People, invite your drivers. Until mail is set up (below), each invitation's link is printed in the terminal. The server also starts with no settings, but nobody can sign in until it has an owner.

`stet test` runs the tests, which need Node 22.15 or later, Chromium and, with `--scripts`, Python 3. `stet prove` checks the proofs.

## What's proved
For every map and every route:
- The quickest time is right. Some route along open lanes takes that long, and none takes less.
- A turn costs exactly the time that it adds to the best remaining route, and never less than nothing. A journey's costs add up to the time that it lost.
- A journey that arrives earns full credit if it ties for quickest, and only then.
- While a journey is under way there's always a turn on offer, and she may take any that is.

For every change that the server can make:
- Only an owner changes the map, and only its driver changes a journey.
- A journey begins on a copy of the map as it is at that moment, and that copy never changes.
- A turn is never taken back, and a journey that has ended never changes.

Also, a saved journey is only opened for its driver or an owner, apart from by the store's own rules and indexes.

The proofs assume that each call returns, and that Stet's store works as documented.

## What's checked on every change
The server refuses to save a journey whose turns or costs disagree with its copy of the map, a second journey under way for one driver, a lane with a missing end, two junctions with one name, or a journey that's set by anyone but an owner.

## What's only tested
- Choosing the next journey. The test that it uses for "every quickest route goes through this junction" is proved, but picking the junction and the journey is only compared with a search of every route on small maps.
- Which junctions a driver knows. One journey's effect on a junction is proved, and gathering those from her journeys is tested.
- That no reply tells a driver about another's results, or about her own turns before she arrives.
- Everything on the page, and the queries that pass it the figures and routes to show.
- Stale screens, calls at the same moment, lost replies and restarts.
- A map of 300 junctions on the built server, with its scores compared to a separate program's (test/large_map.py).

## Finding your way around
- NOTES.md has the rules, and the questions that the brief left open.
- share/road_map.stet is the map. In src/, routing, scoring, journey, knowledge and planner are the drill's rules, as plain functions. state.stet has what's saved, access.stet says who may see it, and the other files export what the page calls.
- site/src/ is the page, with a file for each screen.

The page uses Stet's look, data_table, zoomable, dialog, toasts, tabs, combobox and shortcuts. It has no menus or tooltips, since every action has a visible button. A lane's direction and a person's role are plain selects, as they have four options at most.

## Putting it online
Stet's pages are experimental.

For a hosting service, run `stet release --verify --target x86_64-linux-gnu` and then `stet deploy docker`, which adds a Dockerfile and out/backup. Ship everything in out/, and give it these settings. `stet doc DEPLOY BACKUPS` has the rest.
- HOST=0.0.0.0 serves other machines, and PORT is 8080 by default. HOSTS lists the names that people call it by, separated by commas, such as notes.example.com or a router's nas.lan or nas.fritz.box. The server refuses any other, apart from an address or a local name such as localhost.
- STET_BEHIND_PROXY=https says that a proxy in front of it handles TLS. With no proxy, as on a local network, set it to `none`. Passwords and cookies then travel unencrypted.
- DATA is the folder that it saves in, which has to be on a disk that lasts. After the first start, set DATA_THERE=1, so that it won't start empty if that disk is missing. Back it up with `out/backup --from FOLDER --to NEW_FOLDER`, and never with cp.
- ADMIN_EMAIL and ADMIN_PASSWORD add an owner. Use an address that's yours, since its mail can reset the password. If no owner can sign in, a new address adds another. Owners can demote or disable each other.
- SMTP is the mail relay's HOST:PORT, and SMTP_LOGIN is user:password@HOST if it needs a login. MAIL_FROM is the sender's address, and SITE_URL is where a mail's links lead.
