# Reviews

## 2027-01-09, at f40d123
One small bug, on the page. I found no lost data, no overfull logger, and no way to see or change what isn't yours.

### The bug
**The withdrawal's dialog goes on promising room that it would no longer free.**
- Input: a run with a capacity of 1,000 has two approved requests. Ann's "Aero map" has Pitot airspeed 200 and Front ride height 100. Bo's "Bouncing" has Pitot airspeed 100, Front ride height 400 and Yaw rate 100. Ann's "Same" is waiting, with Front ride height 400 and Yaw rate 100. Bo presses Withdraw on Bouncing, and the dialog says "That frees 400 samples/s". While it's open, telemetry approves Same. Bo then confirms.
- Right answer: withdrawing Bouncing now frees 0, so Bo shouldn't be confirming it under a figure of 400. SPEC.md has the app show what a withdrawal would free, and rule 9 in NOTES.md says that's "on the run as it then stands". NOTES.md lets an approval's cost and the lock's dialog be out of date, and makes no such exception for a withdrawal.
- What it did, in Chromium on the built server: 20 seconds after the approval, the card behind the dialog said "0 freed if withdrawn", and the dialog still said 400. The withdrawal went through with no message, and the load stayed at 700. Bo gave up an approved request and freed nothing. He has to queue again to get it back, and can't once the run's day has passed.

### For the owner to decide
I saw each of these. NOTES.md allows them all, but they could hurt someone.
1. **A list can still be locked without a standing channel, and with no warning.** Open the lock's dialog with nothing missing, have someone give Fuel flow a standing rate, and confirm. The dialog never names it, the lock is final, and a locked run has no warning.
2. **"Suggest a list" can trade away the standing channels.** With a capacity of 200, "Standing channels" at 160, and two waiting High requests of 100 each, it ticks "Standing channels" to come off. The bar names that request, but the warning only comes once the swap is applied. The button is then refused for lack of room, which is the open question in NOTES.md.
3. **With over 20 candidates, a suggestion can be far from the best.** With a capacity of 500, one High request for Wheel speed 400, and then twenty High ones for Pitot airspeed 500, it grants 1 where 20 would fit. The page does say that it may not be the best.
4. **Nothing shows that a sensor was retired after the lock,** even before the run's day, so the list that goes on the car looks sound. A draft's CSV file has no such mark either.
5. **Retiring one standing sensor after a press holds up the lock.** "Standing channels" is then unmeasurable, but nothing is missing, so there's no button. Telemetry has to work out that it should defer the request and press again.
6. **An author can erase the reason for a decline,** by revising with no change. The request is waiting again, with no sign that it was ever declined.

### What I tried
- On the built server: 150 drawn desks of up to 15 candidates, with many ties, against a search of every list. Six callers at once, sending, approving, swapping, withdrawing, pressing for the standing channels and changing the capacity, with six kills and restarts. Every load, cost and warning matched a plain model, and no accepted request was lost.
- People: calls from a visitor, inviting again or deleting someone of a higher role, a member's address in other capitals, disabling an invitee and a sender, and a restart with an invitee's address as ADMIN_EMAIL. In scenes: an expired invitation, a day that passes on an open page, and a lost reply to "Ask again on…".
- In Chromium, at desktop and phone sizes: double clicks and taps, a card that moves while its dialog is open, a lock that crosses a slow or offline save, one revision in two tabs, a run deleted under a half-written request, 41 sensors on a form, and odd rates, dates and names, in the CSV file too.
- The largest run, 300 requests of 40 sensors: its desk opened in 4 seconds, and an approval showed in about 2.

## 2027-01-09, a second review, at a95f8cd
Two small bugs, each against a line of NOTES.md. I found no loss of saved data, no overfull logger and no access leak. The code hasn't changed since the review above, so its bug is still open.

### The bugs
**1. A half-written request is erased when its author's session ends, though they never signed out.**
- Input: Ann signed in 30 days ago, less two minutes. She opens "New request", types a title and a purpose, and picks Fuel flow. Five minutes later her session has run out, as every session does after 30 days. She reloads the page and signs in again.
- Right answer: the form has what she wrote. NOTES.md says that it "stays on its author's device until they send it, cancel it or sign out", and she did none of those.
- What it did, in a scene: the form was empty, and her text was nowhere on the page. It only said "Your last change may not have been saved before you left. Please check." The title came back if she signed in without reloading, or reloaded while the session lasted.
- The same happened in Chromium on the built server, with no wait: write a request, close the tab, change your password on another device, and then open the form and sign in. If the owner wants this, for the garage's shared laptops, then it's NOTES.md that's wrong.

**2. One sensor can be listed twice, under names that differ only by a space.**
- Input: telemetry adds the sensor "Knock 1", and then "Knock1". On a run with a capacity of 1,000, Ann asks for the first at 600, and Bo for the second at 600. Telemetry approves Ann's, and then Bo's.
- Right answer: the second name is refused. NOTES.md says that a sensor can't be given another's name, "whatever the capitals, the spacing or any invisible marks". Both would then ask for one sensor, and Bo's request would be free.
- What it did, on the built server: it added both with no warning, and refused Bo's request with "There's no room. That would add 600 samples/s, and only 400 are free." It also took "Yawrate" beside "Yaw rate". A doubled space and a no-break space were refused, as they should be.

### For the owner to decide
I saw each of these. Nothing rules them out, but they could hurt someone.
1. **A telemetry engineer can let back in an engineer whom an admin has disabled.** It takes one press of "Enable", and the leaver's old password works again. NOTES.md doesn't say who may disable or enable people.
2. **A suggestion's ticks outlive the desk that they were best for.** After "Suggest a list" ticked two Normal requests, a High one of 900 arrived, on a run with a capacity of 1,000. The bar didn't change, and approved the two with no word, which filled the logger.
3. **A look at the "Logger list" tab drops every tick,** with no word. That's where telemetry would check a swap before applying it.
4. **The revision form doesn't mark a retired sensor.** It prices it and says "That fits", and the author only hears otherwise on sending.
5. **A sensor's form closes if someone else's new sensors push its row onto the table's next page.** Three did that to Wheel speed in the usual set. The standing rate that was being typed isn't saved, though a notice quotes it.

### What I tried
- Upgrades: data from the releases at 8997410 and f61ce1b, with an old page, a draft and an invitation open, and then going back. Also a second server on the same folder, and the store's files cut short or with a bit changed. Each kept the data, refused to start, or logged what it had dropped.
- The request form, in Chromium: 48 drawn runs of adding, removing, retyping, reloading and leaving, against a plain model, half of them over plain HTTP by a local name. Also jumps through history between two forms, typing during a slow send, a send while offline, and control characters that go through a revision and the lock.
- The rest of the page: Back with a dialog open, nine tabs in one browser, an Italian browser, the furthest time zones, two people editing one sensor or run, and the Sensors and People screens on a phone.
- People: being disabled or demoted with a page open, another person signing in on the same laptop, a reset link from before being disabled, and two admins removing each other at once.
- Size: suggestions for 20 requests over 800 sensors took under 0.1 seconds. The largest run locked from Chromium, and its CSV file had all 800 rows. With 400 runs and 8,000 requests, a restart after a kill took under a second.
- I didn't try a release build, its backups or a real mail relay.
