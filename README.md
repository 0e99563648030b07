# Room on the Data Logger

This is a racing team's desk for measurement requests. Engineers ask for sensors to be recorded during a practice run, each at so many samples per second, and the car's logger only has room for so many. One recording serves everyone who needs that sensor at that rate or slower. So the desk shows what each request would really add, and what withdrawing an approved one would free. A telemetry engineer approves, defers or declines each request, and then locks the run's list and downloads it for the car.

On this page, "telemetry" means a telemetry engineer or an admin. The code calls them staff.

## An example
You need Stet, and Node 22.15 or later. Start the server from this folder, which saves its work in data/:

    ADMIN_EMAIL=you@example.com ADMIN_PASSWORD=a-long-password stet run --watch

1. Open http://127.0.0.1:8081, and sign in with that address and password. You're an admin, so you can both ask and decide.
2. Go to Sensors, and press "Start with the usual sensors".
3. Go to Runs, and press "Plan a run". Call it FP1, at Monza, on today or any later day, with a capacity of 1000. Press "Open for requests".
4. Press "New request", and give it the title "Aero map". Add Pitot airspeed at 200 Hz, and Front ride height at 100 Hz. The panel says that it would add 300 samples/s, and "That fits, and leaves 700 free." Press "Send to the desk", and then "Approve" on its card.
5. Make a second request, "Bouncing", for Pitot airspeed at 100 Hz, Front ride height at 400 Hz and Yaw rate at 100 Hz. It asks for 600 samples/s, but 200 of those are recorded for Aero map anyway, so it would add only 400. Send it and approve it.
6. The desk now shows 700 samples/s recording, and 300 free. Withdrawing Aero map would free 100, and withdrawing Bouncing would free 400.
7. Press "Lock the list". The dialog says "The car will record 3 sensors, at 700 samples/s in all." Press "Lock it".
8. Open the "Logger list" tab, and press "Download CSV". The file is named for the day and the run, as in "2027-03-05 Monza FP1.csv", and has these lines:

       Sensor,System,Rate (Hz)
       Front ride height,Aero,400
       Pitot airspeed,Aero,200
       Yaw rate,Chassis,100

## What else it does
**It helps to choose when there isn't room for everyone.** Telemetry marks requests High or Low, and ticks some to come off and others to go on in one swap. "Suggest a list" ticks the swap that grants the most, by priority. The same desk always gives the same suggestion, within two seconds.

**It looks after the channels that every run needs,** such as oil pressure. Telemetry gives such a sensor a standing rate. Until a run is locked, its desk warns of the ones that its list lacks, and "Add the standing channels" puts them on in one press, if there's room.

**People join by invitation.** Invite the team on the People screen. With no mail settings, the server prints each invitation. Any admin can demote or disable another. When someone is disabled or demoted, the open invitations that they could no longer send end too.

NOTES.md has the rules in full.

## Limits
- A run takes at most 300 requests, and one person can make 30 of them. A form may still say "That fits" on a full run, or after its author's 30 requests, and sending it is then refused with the reason.
- A sensor that's listed twice is paid for twice, so "Knock1" is refused beside "Knock 1". Punctuation still counts, so "Knock-1" is accepted as another sensor. Twins that were saved earlier stay as two, and you can retire one.
- Invitations from before the app saved senders have no known sender, so they stand whoever leaves. The People screen shows those as "invited", with no name, and you can delete them or send them again.
- When a session ends under an open page, the page hides the screen and its notices once it hears of that, which an offline page can't. What's hidden is still in the browser, so that its owner can sign in and carry on, and the browser's developer tools can show it. Signing out removes it.

## What's proved
This command checks the proofs, and then runs the tests:

    stet prove --thorough && stet test --thorough --scripts

Below, the car "can measure" a request if none of its sensors is retired, or asked for above its top rate. A request is "unchanged" if it still has the words, sensors, rates, status and priority that the page sent with the decision.

### Every change that the server can save
These are about the logger and the record:
- On every run, the approved requests' sensors, each at its highest rate, add up to no more than the capacity.
- What a request asks for doesn't change as it's approved, or while it stays approved.
- A locked run's details and requests never change, and none is waiting.
- No request is erased, and none is added to a run that has 300 or more.

These are about who may do what:
- Only its author makes, rewords or withdraws a request. Only telemetry decides one, plans or locks a run, or changes a sensor.
- A new request is waiting and Normal. The one exception is telemetry's own "Standing channels", which may start approved and High if it asks for just the standing rates of the sensors on the car.
- Only telemetry sets a priority, and never on a withdrawn request. An author's revision makes a High request Normal, and leaves the other priorities alone.

These are about the sensors:
- The car can measure a request when it's sent, reworded or approved, and can measure every approved request when the run is locked. A sensor can still be retired or slowed afterward.
- While any request on any run names a sensor, that sensor isn't renamed or removed.
- No standing rate is above its sensor's top rate, and at most 40 sensors have one. That limit is proved, but the counting is only tested.

### What each action does
- Sending or revising a request changes just that request.
- Approving, deferring, declining, withdrawing or setting a priority changes just the chosen requests, and only if they're unchanged.
- A swap defers just the ticked requests that were approved, with its reason, and approves just the other ticked ones. It happens whole or not at all, and only if they're unchanged.
- Locking defers just what was waiting, and only if the run and all its requests are unchanged.
- "Add the standing channels" makes one request, in the presser's name, approved and High, for just the standing rates of the sensors on the car. It changes no other request. It needs something to be missing and leaves nothing missing, so a second press is refused.

None of those actions changes another run or a sensor. Saving a sensor's form, as when setting or clearing a standing rate, changes no run or request. That retiring or refitting a sensor changes none is only tested.

Until the lock, the following are always accepted for unchanged requests. That any other valid action is accepted is only tested.
- Telemetry can approve waiting, deferred or declined requests that the car can measure, and that fit.
- Telemetry can apply a swap that has no withdrawn request, if the car can measure those going on, and the resulting load fits.
- Telemetry can set the priority of a request that isn't withdrawn.
- An author can withdraw a request that's waiting, approved or deferred.

### The figures
- The logger's list that the server sends has every sensor of every approved request, once, at the highest rate that one of them needs, and nothing else. So leaving one request out never lowers a rate that another needs.
- The cost that the server sends for a request is exactly what approving it would then add, and the saving is exactly what withdrawing it would then free.
- The server reports a standing channel as missing exactly when the run is unlocked, the sensor is on the car, and no approved request needs it at that rate or faster.
- A suggestion is only given for an unlocked run, ticks only waiting and approved requests, and leads to a list that the car can measure. That it's the best is only tested.
- Three of the page's own sums are right for the desk that it has: what a form's sensors would add, the load that the ticks would leave, and the highest rate at which another approved request needs a sensor.

Loads and costs are proved against a plain version of the arithmetic, which shares no code with the real one.

### What the proofs leave out
- They say nothing about signing in, or who is given which role.
- They don't cover what the page feeds those three sums, what it draws, or whether it sends what the person really read. A figure on the screen may be out of date until the page hears of a change.
- They don't cover Stet's store, the limit on a call's size, sending a reply, or a call that panics or runs out of memory.
- They don't cover what an earlier release saved. A list that was locked then may have a sensor that was already retired.

## What's checked as it runs
The rules about every change are also checked before each one is saved. A release doesn't start if a saved run is overfull, or the saved standing rates break their limits. These rules aren't proved, but are checked on every call:
- A suggested list fits. The search's answer is checked with the proved arithmetic, and isn't sent if it fails.
- Only telemetry can set someone else's name.
- No sensor is given a name that differs from another's only in capitals, spaces or invisible marks.
- No invitation stays open once its known sender is disabled, or given a role that couldn't send it.
- A rate, a capacity, a text and a request's sensors stay within the limits on their types.

## What's only tested
The files that end in .tests are in src/. A "drawn" test makes up its inputs at random, and most of those compare the program with a plain model that calls none of its code.

### Requests and decisions
- A valid request, revision, deferral, decline or lock is accepted, and a revision saves what was typed. Every action is tried from every status (actions.tests). Long runs of four people's calls, with old screens and restarts, are compared with the model (long_runs.tests).
- People who act at once leave a desk that the model explains. Approvals, swaps, priorities, withdrawals, revisions, adding the standing channels, a cut in capacity, a change to a sensor and the lock are raced in some of their orders (races.tests). Other tests lose replies, and crash and restart the server.
- A batch or a swap is just what was ticked, even after a look at the other tab (ticks.tests, swaps.tests). A decision is stopped by a change that wasn't read (unread.tests).
- A suggestion is the best list. Drawn sets of up to 9 candidates are compared with trying every list, and sets of 21 to 50 with two plain lists (best_list.tests). Sets of 20, what the page says, and that only telemetry gets one are tried by example (suggestions.tests).
- Adding the standing channels is refused just when it should be (standing_channels.tests, long_runs.tests).
- Editing a run or a sensor saves what was typed, and the limits on dates and on each person's requests hold. Twins that are already saved can still be used (saved_twins.tests).

### What the page shows
- On drawn desks, each card, each sensor's line, the form's quote and the ticks' bar agree with the model (prices.tests). So does an open lock or withdrawal dialog, after each of a run of drawn calls (dialogs.tests).
- The logger's list and its CSV file, the cards' priorities and order, the standing rates and the warnings about them are read back by example (desk.tests, priorities.tests, standing_rates.tests, standing_channels.tests). So is the example above (example.tests).
- What the car can't measure is marked, its refusals say why, and neither a form nor the ticks' bar says that it fits (unmeasurable.tests, prices.tests). A form promises nothing on a locked or passed run, and says why beside its button (closed_runs.tests).
- A half-written request comes back after a reload or a link, and isn't sent without a sensor that was typed (ask_form.tests).
- No button looks busy at rest. That test reads the attribute which dims one, and not its color (busy.tests).

### Who can see what
- Strangers can't join, visitors see nothing, and engineers see no email addresses (account.tests, people.tests, access.tests). No rows are `Private`, since the whole team may read them all.
- Just the right invitations end, and their links then fail. Drawn runs of inviting, joining and leaving are compared with a model (invitations.tests).
- An ended session shows only the sign-in. That's tried in Chromium, with notices, toasts, dialogs, menus and tooltips on the screen, and with replies on their way (ended_sessions.tests).

### Size and speed
- A run with 300 of the largest requests can be locked (full_run.tests, and test/full_run.mjs on the built server). Eight presses at once add its standing channels only once (test/standing_channels.mjs).
- A suggestion repeats, and takes under two seconds on the built server, for 300 requests of 40 sensors and for hard sets of 20 (test/suggestions.mjs). Those took about 10 ms and 60 ms.

## Finding your way in the code
Start at share/logger.stet, which has the arithmetic, and then read src/run.stet. The plain versions that they're proved against are at their ends, and the lemmas are in share/proofs/ and src/proofs/.

The tables are in src/state.stet, and the rules about every change are in src/rules.stet and src/invariants.stet. The tables can only be read through src/access.stet. The search for the best list is in src/best_list.stet.

The page is in site/src/, and what its screens share is in site/src/common/. It uses Stet's look, data tables, dialogs, tabs, menus, toasts, tooltips and combobox. A request's sensors are picked with a plain combobox and not `MultiSelect`, since each needs a row with its own rate and cost. Questions are asked in an `AlertDialog` and not by `dialog.confirm`, whose words can't change while it's open. A claim keeps the page from using that.

## Putting it online
Stet's pages are experimental, and `stet doc KNOWN.pages` lists their known bugs.

For a hosting service, run `stet release --verify --target x86_64-linux-gnu` and then `stet deploy docker`, which adds a Dockerfile and out/backup. Ship everything in out/, and give it these settings. `stet doc DEPLOY BACKUPS` has the rest.
- HOST=0.0.0.0 serves other machines, and PORT is 8080 by default. HOSTS lists the names that people call it by, separated by commas, such as notes.example.com or a router's nas.lan or nas.fritz.box. The server refuses any other, apart from an address or a local name such as localhost.
- STET_BEHIND_PROXY=https says that a proxy in front of it handles TLS. With no proxy, as on a local network, set it to `none`. Passwords and cookies then travel unencrypted.
- DATA is the folder that it saves in, which has to be on a disk that lasts. After the first start, set DATA_THERE=1, so that it won't start empty if that disk is missing. Back it up with `out/backup --from FOLDER --to NEW_FOLDER`, and never with cp.
- ADMIN_EMAIL and ADMIN_PASSWORD add an admin. Use an address that's yours, since its mail can reset the password. If no admin can sign in, a new address adds another.
- SMTP is the mail relay's HOST:PORT, and SMTP_LOGIN is user:password@HOST if it needs a login. MAIL_FROM is the sender's address, and SITE_URL is where a mail's links lead.
