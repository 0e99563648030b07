# Reviews

## 2027-01-09, at f40d123
One small bug, on the page. I found no lost data, no overfull logger, and no way to see or change what isn't yours.

### The bug
**The withdrawal's dialog goes on promising room that it would no longer free.**
- Input: a run with a capacity of 1,000 has two approved requests. Ann's "Aero map" has Pitot airspeed 200 and Front ride height 100. Bo's "Bouncing" has Pitot airspeed 100, Front ride height 400 and Yaw rate 100. Ann's "Same" is waiting, with Front ride height 400 and Yaw rate 100. Bo presses Withdraw on Bouncing, and the dialog says "That frees 400 samples/s". While it's open, telemetry approves Same. Bo then confirms.
- Right answer: withdrawing Bouncing now frees 0, so Bo shouldn't be confirming it under a figure of 400. SPEC.md has the app show what a withdrawal would free, and rule 9 in NOTES.md says that's "on the run as it then stands". NOTES.md lets an approval's cost and the lock's dialog be out of date, and makes no such exception for a withdrawal.
- What it did, in Chromium on the built server: 20 seconds after the approval, the card behind the dialog said "0 freed if withdrawn", and the dialog still said 400. The withdrawal went through with no message, and the load stayed at 700. Bo gave up an approved request and freed nothing. He has to queue again to get it back, and can't once the run's day has passed.

### For the owner to decide
I saw each of these. NOTES.md allows them all, but they could hurt someone.
1. **A list can still be locked without a standing channel, and with no warning.** Open the lock's dialog with nothing missing, have someone give Fuel flow a standing rate, and confirm. The dialog never names it, the lock is final, and a locked run has no warning.
2. **"Suggest a list" can trade away the standing channels.** With a capacity of 200, "Standing channels" at 160, and two waiting High requests of 100 each, it ticks "Standing channels" to come off. The bar names that request, but the warning only comes once the swap is applied. The button is then refused for lack of room, which is the open question in NOTES.md.
3. **With over 20 candidates, a suggestion can be far from the best.** With a capacity of 500, one High request for Wheel speed 400, and then twenty High ones for Pitot airspeed 500, it grants 1 where 20 would fit. The page does say that it may not be the best.
4. **Nothing shows that a sensor was retired after the lock,** even before the run's day, so the list that goes on the car looks sound. A draft's CSV file has no such mark either.
5. **Retiring one standing sensor after a press holds up the lock.** "Standing channels" is then unmeasurable, but nothing is missing, so there's no button. Telemetry has to work out that it should defer the request and press again.
6. **An author can erase the reason for a decline,** by revising with no change. The request is waiting again, with no sign that it was ever declined.

### What I tried
- On the built server: 150 drawn desks of up to 15 candidates, with many ties, against a search of every list. Six callers at once, sending, approving, swapping, withdrawing, pressing for the standing channels and changing the capacity, with six kills and restarts. Every load, cost and warning matched a plain model, and no accepted request was lost.
- People: calls from a visitor, inviting again or deleting someone of a higher role, a member's address in other capitals, disabling an invitee and a sender, and a restart with an invitee's address as ADMIN_EMAIL. In scenes: an expired invitation, a day that passes on an open page, and a lost reply to "Ask again on…".
- In Chromium, at desktop and phone sizes: double clicks and taps, a card that moves while its dialog is open, a lock that crosses a slow or offline save, one revision in two tabs, a run deleted under a half-written request, 41 sensors on a form, and odd rates, dates and names, in the CSV file too.
- The largest run, 300 requests of 40 sensors: its desk opened in 4 seconds, and an approval showed in about 2.
