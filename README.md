# Room on the Data Logger

A racing team's desk for measurement requests. Engineers ask for sensors at so many samples per second. One recording serves everyone who needs that sensor at that rate or slower, so the desk shows what each request would really add to the car's logger, and what withdrawing an approved one would free. The telemetry engineer approves, defers or declines, then locks the run's list and downloads it.

When there isn't room for everyone, telemetry marks requests High or Low, and ticks some to come off and others to go on in one swap. "Suggest a list" ticks the swap that grants the most, by priority.

Telemetry can give a sensor a standing rate, for a channel that every run needs, such as oil pressure. Until a run is locked, its desk warns of the ones that its list lacks, and "Add the standing channels" puts them on in one press, if there's room.

    ADMIN_EMAIL=you@example.com ADMIN_PASSWORD=… stet run --watch    # serves http://127.0.0.1:8081
    stet prove --thorough && stet test --thorough --scripts          # checks it

Both need Node 22.15 or later. Sign in, add the car's sensors (there's a usual set to start from), plan a run, and invite the team on the People screen. Nobody can join uninvited. With no mail settings, the server prints each invitation. Any admin can demote or disable another.

A sensor that's listed twice is paid for twice, so "Knock1" is refused beside "Knock 1". Punctuation still counts, so "Knock-1" is accepted as another sensor. Twins that were saved earlier stay as two, and you can retire one.

A run takes at most 300 requests, and one person can make 30 of them. A form may still say "That fits" on a full run, or after its author's 30 requests, and sending it is then refused with the reason.

When someone is disabled or demoted, the open invitations that they could no longer send end too. Invitations from before the app saved senders have no known sender, so they stand whoever leaves. The People screen shows those as "invited", with no name, and you can delete them or send them again.

When a session ends under an open page, the page hides the screen and its notices once it hears of that, which an offline page can't. What's hidden is still in the browser, so that its owner can sign in and carry on, and the browser's developer tools can show it. Signing out removes it.

Start reading at share/logger.stet, which has the arithmetic, and then src/run.stet, src/state.stet and src/access.stet. The search for the best list is in src/best_list.stet, and the page is in site/. NOTES.md has the rules.

## What's proved
Here "telemetry" includes admins. The car can measure a request if none of its sensors is retired, or asked for above its top rate. A request is "unchanged" if it still has the words, sensors, rates, status and priority that the page sent with the decision.

For every change that the server can save:
- On every run, the approved requests' sensors, each at its highest rate, add up to no more than the capacity.
- Only its author makes, rewords or withdraws a request. Only telemetry decides one, plans or locks a run, or changes a sensor.
- A new request is waiting and Normal. The one exception is telemetry's own "Standing channels", which may start approved and High if it asks for just the standing rates of the sensors on the car.
- Only telemetry sets a priority, and never on a withdrawn request. An author's revision makes a High request Normal, and leaves the other priorities alone.
- What a request asks for doesn't change as it's approved, or while it stays approved.
- A locked run's details and requests never change, and none is waiting.
- No request is erased, and none is added to a run that has 300 or more.
- The car can measure a request when it's sent, reworded or approved, and can measure every approved request when the run is locked. A sensor can still be retired or slowed afterward.
- While any request on any run names a sensor, that sensor isn't renamed or removed.
- No standing rate is above its sensor's top rate.
- At most 40 sensors have a standing rate. The limit is proved, but the counting is only tested.

For each action:
- Sending or revising a request changes just that request.
- Approving, deferring, declining, withdrawing or setting a priority changes just the chosen requests, and only if they're unchanged.
- A swap defers just the ticked requests that were approved, with its reason, and approves just the other ticked ones. It happens whole or not at all, and only if they're unchanged.
- Locking defers just what was waiting, and only if the run and all its requests are unchanged.
- "Add the standing channels" makes one request, in the presser's name, approved and High, for just the standing rates of the sensors on the car. It changes no other request. It needs something to be missing and leaves nothing missing, so a second press is refused.
- None of those actions changes another run or a sensor.
- Saving a sensor's form, as when setting or clearing a standing rate, changes no run or request. That retiring or refitting a sensor changes none is only tested.
- A suggestion is only given for an unlocked run, ticks only waiting and approved requests, and leads to a list that the car can measure. That it's the best is only tested.

Until the lock, these are always accepted for unchanged requests. That any other valid action is accepted is only tested.
- Telemetry approves waiting, deferred or declined requests that the car can measure, and that fit.
- Telemetry applies a swap that has no withdrawn request, if the car can measure those going on, and the resulting load fits.
- Telemetry sets the priority of a request that isn't withdrawn.
- An author withdraws a request that's waiting, approved or deferred.

For the figures:
- The logger's list that the server sends has every sensor of every approved request, once, at the highest rate that one of them needs, and nothing else. So leaving one request out never lowers a rate that another needs.
- The cost that the server sends for a request is exactly what approving it would then add, and the saving is exactly what withdrawing it would then free.
- The server reports a standing channel as missing exactly when the run is unlocked, the sensor is on the car, and no approved request needs it at that rate or faster.
- Three of the page's own sums are right for the desk that it has: what a form's sensors would add, the load that the ticks would leave, and the highest rate at which another approved request needs a sensor.

Loads and costs are proved against a plain version of the arithmetic, which shares no code with the real one. It's at the ends of share/logger.stet and src/run.stet, and the lemmas are in share/proofs/ and src/proofs/.

The proofs don't cover:
- Signing in, or who is given which role.
- The rest of the page: what it feeds those three sums, what it draws, and whether it sends what the person really read. A figure on the screen may be out of date until the page hears of a change.
- Stet's store, the limit on a call's size, sending a reply, or a call that panics or runs out of memory.
- What an earlier release saved. A list that was locked then may have a sensor that was already retired.

## What's checked as it runs
- The rules about every change are also checked before each one is saved, and a release doesn't start if a saved run is overfull, or the saved standing rates break their limits.
- A suggested list fits. The search isn't proved, so its answer is checked on every call with the proved arithmetic, and isn't sent if it fails.
- Only staff can set someone else's name.
- No sensor is given a name that differs from another's only in capitals, spaces or invisible marks.
- No invitation stays open once its known sender is disabled, or given a role that couldn't send it.
- The limits on a rate, a capacity, a text and a request's sensors, which are on their types.

## What's only tested
- What the page draws, and the CSV file. On drawn desks, each card, each sensor's line, the form's quote and the bar for a batch or a swap are compared with a plain model (src/prices.tests).
- That an open lock or withdrawal dialog follows the desk. Both are compared with the model after each of a run of drawn calls (src/dialogs.tests).
- That a suggestion is the best list. Drawn sets of up to 9 candidates are compared with trying every list, and sets of 21 to 50 with the two plain lists (src/best_list.tests). Sets of 20, and what the page says, are tried by example (src/suggestions.tests).
- That a suggestion repeats, and takes under two seconds on the built server, for 300 requests of 40 sensors and for hard sets of 20 (test/suggestions.mjs). Those took about 10 ms and 60 ms.
- That no button looks busy at rest (src/busy.tests). That reads the attribute which dims one, and not its color.
- The cards' priorities and order (src/priorities.tests), and that only telemetry gets a suggestion.
- The standing rates on a sensor's form and on the Sensors screen (src/standing_rates.tests). What the warning and the lock's dialog say, and that a press is refused just when it should be (src/standing_channels.tests, src/bench.tests). Eight presses at once on the largest run (test/standing_channels.mjs).
- The marks on what the car can't measure, that neither a form nor the ticks' bar then says that it fits, and the words of those refusals (src/unmeasurable.tests, src/prices.tests).
- That a form promises nothing on a locked or passed run, and says why beside its button (src/closed_runs.tests).
- That an ended session shows only the sign-in, in Chromium. That's tried with notices, toasts, dialogs, menus and tooltips on the screen, and with replies on their way (src/ended_sessions.tests).
- That a batch or a swap is just what was ticked, even after a look at the other tab (src/ticks.tests, src/swaps.tests), and that a decision is stopped by a change that wasn't read (src/unread.tests).
- That a half-written request comes back after a reload or a link, and isn't sent without a sensor that was typed (src/ask_form.tests).
- That a valid request, revision, deferral, decline or lock is accepted, and that a revision saves what was typed. Every action is tried from every status (src/actions.tests), and long runs of four people's calls, with old screens and restarts, are compared with the model (src/bench.tests).
- That editing a run or a sensor saves what was typed, and that twins which are already saved can still be used (src/saved_twins.tests).
- Races between approvals, swaps, priorities, withdrawals, revisions, adding the standing channels, a cut in capacity, a change to a sensor and the lock, in some of their orders (src/races.tests). Lost replies, crashes and restarts.
- That just the right invitations end, and that their links then fail. Drawn runs of inviting, joining and leaving are compared with a plain model (src/invitations.tests).
- That strangers can't join, visitors see nothing, and engineers see no email addresses. No rows are `Private`, since the whole team may read them all. The tables can only be read through src/access.stet.
- The limits on dates and on each person's requests, and that a run with 300 of the largest requests can be locked (src/full_run.tests, and test/full_run.mjs on the built server).

## Parts of the page
It uses Stet's look, data tables, dialogs, tabs, menus, toasts, tooltips and combobox. A request's sensors are picked with a plain combobox and not `MultiSelect`, since each needs a row with its own rate and cost. Questions are asked in an `AlertDialog` and not by `dialog.confirm`, whose words can't change while it's open. A claim keeps the page from using that.

## Putting it online
Stet's pages are experimental, and `stet doc KNOWN.pages` lists their known bugs.

For a hosting service, run `stet release --verify --target x86_64-linux-gnu` and then `stet deploy docker`, which adds a Dockerfile and out/backup. Ship everything in out/, and give it these settings. `stet doc DEPLOY BACKUPS` has the rest.
- HOST=0.0.0.0 serves other machines, and PORT is 8080 by default. HOSTS lists the names that people call it by, separated by commas, such as notes.example.com or a router's nas.lan or nas.fritz.box. The server refuses any other, apart from an address or a local name such as localhost.
- STET_BEHIND_PROXY=https says that a proxy in front of it handles TLS. With no proxy, as on a local network, set it to `none`. Passwords and cookies then travel unencrypted.
- DATA is the folder that it saves in, which has to be on a disk that lasts. After the first start, set DATA_THERE=1, so that it won't start empty if that disk is missing. Back it up with `out/backup --from FOLDER --to NEW_FOLDER`, and never with cp.
- ADMIN_EMAIL and ADMIN_PASSWORD add an admin. Use an address that's yours, since its mail can reset the password. If no admin can sign in, a new address adds another.
- SMTP is the mail relay's HOST:PORT, and SMTP_LOGIN is user:password@HOST if it needs a login. MAIL_FROM is the sender's address, and SITE_URL is where a mail's links lead.
