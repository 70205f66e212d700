# Reviews

## 2027-01-09, again, at 06bc657
This looked where the review below didn't: the round's form, the map's editor, touch screens, accounts and a long history. I found four bugs, all on the page, and none in the server. They were seen in Chromium on the built server, at 1280 by 900 unless it says otherwise. Each begins with the sample district and the round Morning: Depot, Surgery, Windmill Top, Depot. The code hasn't changed since the review below, so its two bugs are still open.

### Bugs, worst first
**1. A mistyped stop saves the round without it.**
- Input: on Morning's page, press Edit and remove stop 4. In "Add a stop", type `Depto` and press Enter, which is the key that adds a stop.
- Right answer: nothing is saved, and the form stays open and says that there's no such junction. She was adding a stop, and hadn't pressed Save. The form for setting a journey refuses such text, with "Choose a junction from the list."
- What it did: it saved her half-made edit as **Depot, Surgery, Windmill Top**, and closed the form with no warning. A new round goes the same way once it has three stops, and `st marys` for St Mary's is enough to do it.
- A stop that's spelled right can be lost too. Type `Hollow Farm`, press Tab and then Save. The round is saved without Hollow Farm, and nothing says so.

**2. Dragging a junction also chooses it, which changes or discards the form that's open.**
- Input: on the map, choose Depot, press "Add a lane" and click Gasworks Fork. Name it `Cut`, with 4 minutes. Drag Market Cross 40 pixels up, out of the way, and press "Add it".
- Right answer: Cut joins Depot to Gasworks Fork. The page says to click the other end, and to drag a junction to move it, and she only moved Market Cross.
- What it did: the drag replaced the To field, and Cut was saved from Depot to **Market Cross**. The field does show the new name. A lane's ends can't be edited, so she has to remove it and draw it again.
- The same drag closes "Edit junction" or a lane's form, and what she had typed there is lost without warning. I lost a new landmark for Depot, and a new time for Back Lane.

**3. On a touch screen, a junction can't be dragged until the map is zoomed in.**
- Input: open the map as an owner with Chromium's touch emulation, at 390 by 800 or 1024 by 768. Drag Mill Ford about 60 pixels with one finger, across, up, down or at a slant.
- Right answer: it moves. The panel says "drag it to move it", and without a keyboard there's no other way.
- What it did: it stayed where it was, every time. After "Zoom in" the drag works, but nothing tells her that. I had no real phone to try.

**4. A junction's whole name in lower case adds a different stop.** This is minor, as the list of stops shows it before she saves.
- Input: add a junction called Bus Station. In a round's "Add a stop", type `station` and press Enter.
- Right answer: Station. NOTES.md says that names are the same if they differ only in case, and the form for setting a journey takes `station` as Station.
- What it did: it added **Bus Station**. Typing `Station` adds Station.

### For the owner to decide
These break no rule in README.md or NOTES.md, but could hurt someone. I tried each.
- **May a driver take another's name?** Ann renamed herself to match another driver, and the Drivers screen then had two of that name. Neither it nor her page gives an address, so an owner could read the wrong one as Ready.
- **Should a dead invitation say so?** I disabled someone who was invited, and enabled her again. Her link no longer worked, and "Forgot your password?" sent her nothing. People has no button to send it again, so the owner has to know to fill in the invitation afresh.
- **Should inviting someone again keep her role?** Cy was invited as an owner. Inviting her address again, with the form's role left as it comes, made her a driver without a word.

### What I tried, and found right
- 20 drivers at once on the sample, with 17,400 journeys and legs, and 10 drivers on 300 junctions. The Drivers screen's standings, legs, journey counts and averages matched each driver's own page. It loaded in under a second, and its standings were the same after the server was killed.
- 110 drivers in the tables, and a journey of 1,500 turns.
- Two owners editing one lane or one round, with "Keep mine" and "Use theirs". Reordering stops that repeat, by pointer, touch and keys. Going back in the browser from a half-filled form or an open question.
- Double clicks on Start, Disable, Withdraw and a stop's remove button, where the second click lands on another button. Turns by key after a reload and behind a dialog. Map edits on a slow network, and offline.
- Setting a journey by whole, partial and lower-case names, and a junction or a round that's removed or renamed under an open form.
- An owner demoted and then disabled with her page open, and a driver signing in there. An invitation sent while mail was down, which arrived after a restart. ADMIN_EMAIL set to an invited, a disabled and a driver's address.
- A second server on the same data, and a saved file cut short. Each refused to start, and said why.

Two blemishes that I haven't counted: a 40-letter name with no spaces makes a driver's pages wider than a phone, and a link to a run's twelfth leg can open at the top of the run when it's loaded afresh.

## 2027-01-09, at f9447ef
I found two bugs, both in the Drop field of "Fit in a drop", and none in the server. Both were seen in Chromium at 1280 by 900, on the built server. They begin with the sample district and the round Morning: Depot, Surgery, Windmill Top, Depot, which takes 26 minutes.

### Bugs, worst first
**1. Confirm saves a junction that's no longer the one in the Drop field.**
- Input: on Morning's page, press "Fit in a drop" and choose Hollow Farm, by name or on the map. Replace the field's text with `quarry gate` or `Quarry`, and press Confirm.
- Right answer: Quarry Gate is fitted in, adding 6 minutes and making 32 (the ticket's case 3), or nothing is saved until she picks from the list. The ticket has the owner choose the junction, and she has taken Hollow Farm back. The form for a new lane refuses such text, with "Choose a junction from the list."
- What it did: it saved Depot, Surgery, **Hollow Farm**, Windmill Top, Depot, at 34 minutes, with no warning. The suggestion "Quarry Gate" covers the line of the answer that names Hollow Farm. So the panel reads "Quarry Gate / Surgery and Windmill Top / It adds 8 min / New quickest time 34 min / Confirm", and only the mark on the map shows otherwise.
- It can happen with no earlier choice, too. Add Station Yard, 5 minutes from Station, and type `Station Y`. The one suggestion is Station Yard, which would add 10 minutes. The panel says 0, and Confirm saves **Station**.
- Emptying the field, or leaving it by Tab, also keeps the old answer and its Confirm.

**2. Typing a junction's whole name hides the answer behind a list of every junction.** This is minor, and saves nothing by itself.
- Input: press "Fit in a drop", and type `Quarry Gate` a letter at a time.
- Right answer: the list still has just the junctions that match, and she can see the place and the figures, which the ticket says she's told.
- What it did: at the last letter the list grew to every junction on the map, with Canal Bridge first. It covered the answer, Confirm and Cancel until she pressed Enter or Tab. A click where Confirm is changed the drop to Hollow Farm.

### For the owner to decide
These follow README.md or NOTES.md, but could hurt someone. I tried each.
- **Should a disabled owner's older invitations go too?** On the release before senders were saved, an owner invited a spare address as an owner. After the upgrade I disabled her, and 0 invitations were withdrawn. The spare address then accepted, and signed in as an owner.
- **Should a run with no turns count?** Ann was Ready for Morning, with an average of 100. She pressed "Start a run" and gave up at once, which is the only way to back out. She then had 2 of 3 legs, and an average of 75.
- **Should the panel close once its drop has been saved?** If Confirm's replies are lost for minutes, it stays open and offers a second visit. The next press is stopped, with "Your earlier try was saved". The one after that saves Hollow Farm twice, making 44 minutes. A second window that's open on the same drop also goes on to offer a second visit. Both say that it's already a stop.
- **Should she see times while she drives?** In the middle of a run she can read every lane's minutes on the map, and each leg's quickest time on the round's page. So Ready and Known needn't mean that she drove from memory.

### What I tried, and found right
- On 60 random maps with ties and one-way, closed and 120-minute lanes: 1,475 drops asked about and 849 confirmed twice, and runs with wrong turns, all against a separate program. Driving well always ended with her Ready and every junction Known.
- 32 confirmations at once, one sent again after the server was killed, one junction's answer sent for another, and calls from a visitor and from drivers.
- In Chromium: a drop beside an open edit of the same round, a junction removed or a lane retimed under an open answer, a restart during Confirm, double clicks, and a run driven by keys through a closure and a restart.
- Invisible, accented and 40-emoji names, and inviting an address that's taken.
- 300 junctions with 30 rounds of 19 stops, where no call took over 0.2 seconds.

### What's called proved
In a scratch copy, `stet prove` still passed with these three slips. The committed code has none of them.
- A run of six or more stops isn't found as under way, so its driver could begin a journey as well.
- Setting a driver's journey swaps its start and its destination.
- The Drivers screen works out every row from the owner's own journeys.
