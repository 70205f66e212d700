# Reviews

## 2027-01-09, at f9447ef
I found two bugs, both in the Drop field of "Fit in a drop", and none in the server. Both were seen in Chromium at 1280 by 900, on the built server. They begin with the sample district and the round Morning: Depot, Surgery, Windmill Top, Depot, which takes 26 minutes.

### Bugs, worst first
**1. Confirm saves a junction that's no longer the one in the Drop field.**
- Input: on Morning's page, press "Fit in a drop" and choose Hollow Farm, by name or on the map. Replace the field's text with `quarry gate` or `Quarry`, and press Confirm.
- Right answer: Quarry Gate is fitted in, adding 6 minutes and making 32 (the ticket's case 3), or nothing is saved until she picks from the list. The ticket has the owner choose the junction, and she has taken Hollow Farm back. The form for a new lane refuses such text, with "Choose a junction from the list."
- What it did: it saved Depot, Surgery, **Hollow Farm**, Windmill Top, Depot, at 34 minutes, with no warning. The suggestion "Quarry Gate" covers the line of the answer that names Hollow Farm. So the panel reads "Quarry Gate / Surgery and Windmill Top / It adds 8 min / New quickest time 34 min / Confirm", and only the mark on the map shows otherwise.
- It can happen with no earlier choice, too. Add Station Yard, 5 minutes from Station, and type `Station Y`. The one suggestion is Station Yard, which would add 10 minutes. The panel says 0, and Confirm saves **Station**.
- Emptying the field, or leaving it by Tab, also keeps the old answer and its Confirm.

**2. Typing a junction's whole name hides the answer behind a list of every junction.** This is minor, and saves nothing by itself.
- Input: press "Fit in a drop", and type `Quarry Gate` a letter at a time.
- Right answer: the list still has just the junctions that match, and she can see the place and the figures, which the ticket says she's told.
- What it did: at the last letter the list grew to every junction on the map, with Canal Bridge first. It covered the answer, Confirm and Cancel until she pressed Enter or Tab. A click where Confirm is changed the drop to Hollow Farm.

### For the owner to decide
These follow README.md or NOTES.md, but could hurt someone. I tried each.
- **Should a disabled owner's older invitations go too?** On the release before senders were saved, an owner invited a spare address as an owner. After the upgrade I disabled her, and 0 invitations were withdrawn. The spare address then accepted, and signed in as an owner.
- **Should a run with no turns count?** Ann was Ready for Morning, with an average of 100. She pressed "Start a run" and gave up at once, which is the only way to back out. She then had 2 of 3 legs, and an average of 75.
- **Should the panel close once its drop has been saved?** If Confirm's replies are lost for minutes, it stays open and offers a second visit. The next press is stopped, with "Your earlier try was saved". The one after that saves Hollow Farm twice, making 44 minutes. A second window that's open on the same drop also goes on to offer a second visit. Both say that it's already a stop.
- **Should she see times while she drives?** In the middle of a run she can read every lane's minutes on the map, and each leg's quickest time on the round's page. So Ready and Known needn't mean that she drove from memory.

### What I tried, and found right
- On 60 random maps with ties and one-way, closed and 120-minute lanes: 1,475 drops asked about and 849 confirmed twice, and runs with wrong turns, all against a separate program. Driving well always ended with her Ready and every junction Known.
- 32 confirmations at once, one sent again after the server was killed, one junction's answer sent for another, and calls from a visitor and from drivers.
- In Chromium: a drop beside an open edit of the same round, a junction removed or a lane retimed under an open answer, a restart during Confirm, double clicks, and a run driven by keys through a closure and a restart.
- Invisible, accented and 40-emoji names, and inviting an address that's taken.
- 300 junctions with 30 rounds of 19 stops, where no call took over 0.2 seconds.

### What's called proved
In a scratch copy, `stet prove` still passed with these three slips. The committed code has none of them.
- A run of six or more stops isn't found as under way, so its driver could begin a journey as well.
- Setting a driver's journey swaps its start and its destination.
- The Drivers screen works out every row from the owner's own journeys.
