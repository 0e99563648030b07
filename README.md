# Room on the Data Logger

A racing team's desk for measurement requests. Engineers ask for sensors at so many samples per second. One recording serves everyone who needs that sensor at that rate or slower, so the desk shows what each request would really add to the car's logger, and what withdrawing an approved one would free. The telemetry engineer approves, defers or declines, then locks the run's list and downloads it.

When there isn't room for everyone, telemetry marks requests High or Low, and ticks some to come off and others to go on in one swap. "Suggest a list" ticks the swap that grants the most, by priority.

Telemetry can give a sensor a standing rate, for a channel that every run needs, such as oil pressure. Until a run is locked, its desk warns of the ones that its list lacks, and "Add the standing channels" puts them on in one press, if there's room.

    ADMIN_EMAIL=you@example.com ADMIN_PASSWORD=… stet run --watch    # serves http://127.0.0.1:8081
    stet prove --thorough && stet test --thorough --scripts          # checks it

Both need Node 22.15 or later. Sign in, add the car's sensors (there's a usual set to start from), plan a run, and invite the team on the People screen. Nobody can join uninvited. With no mail settings, the server prints each invitation. Any admin can demote or disable another.

When someone is disabled or demoted, the open invitations that they could no longer send end too. Invitations from before the app saved senders have no known sender, so they stand whoever leaves. The People screen shows those as "invited", with no name, and you can delete them or send them again.

Start reading at share/logger.stet, which has the arithmetic, and then src/run.stet, src/state.stet and src/access.stet. The search for the best list is in src/best_list.stet, and the page is in site/. NOTES.md has the rules and the open questions.

## What's proved
Loads and costs are proved against a plain version of the arithmetic, which shares no code with the real one. It's at the ends of share/logger.stet and src/run.stet, and the lemmas are in share/proofs/ and src/proofs/.

For every change that the server can save, whichever mutation makes it:
- On every run, the approved requests' sensors, each at its highest rate, add up to no more than the capacity.
- Only its author makes, rewords or withdraws a request. Only telemetry or an admin decides one, plans or locks a run, or changes a sensor.
- A new request is waiting and Normal, with one exception: telemetry's or an admin's own "Standing channels" may start approved and High, if it asks for just the standing rates of the sensors that are on the car.
- A reworded request is never High. Only telemetry or an admin changes a priority, and not on a withdrawn request, except that an author's revision makes High Normal.
- Approving a request doesn't change what it asks for, and neither can anything while it's approved.
- A locked run's details and requests never change, and none is waiting. No request is erased.
- No request is added to a run that has 300 or more.
- A new or reworded request names only sensors that are on the car, at rates that they can give. So does a request at the moment that it's approved, and so does every approved request on a run at the moment that it's locked.
- While any request on any run names a sensor, that sensor isn't renamed or removed.
- No standing rate is above its sensor's top rate. None is set if more than 40 sensors would then have one. Counting them is only tested.

For today's mutations:
- Approving, deferring, declining or withdrawing changes just the requests that were named, and only if they're as they were seen. Submitting or revising changes just the one request. Locking defers just what was waiting, and only if the run and every request are as they were seen. None of them changes another run or a sensor.
- A swap defers just the approved requests that were named, with its reason, and approves just the others. It's accepted exactly when the run is unlocked, it names one or more requests once each, they're as they were seen and not withdrawn, those going on can be measured, and the resulting load fits. Otherwise nothing changes.
- Setting a priority changes nothing else. It's accepted exactly when the run is unlocked, and the request is as it was seen and isn't withdrawn. A revision leaves Low as Low, and makes the others Normal.
- Adding or editing a sensor, and so setting or clearing a standing rate, changes no run or request.
- Adding the standing channels makes one request, in the presser's name, approved and High, for just the standing rates of the sensors that are on the car. It changes no other request, run or sensor. It's only accepted on an unlocked run where something is missing, and it leaves nothing missing, so a second press is refused. That it's accepted whenever it should be is only tested.
- A suggestion is only given for an unlocked run, ticks only waiting and approved requests, and leads to a list that has nothing unmeasurable. That it's the best is only tested.
- An approval is accepted whenever its requests are as they were seen, are waiting, deferred or declined, can be measured, and fit on an unlocked run. Until the lock, an author can withdraw any request that's waiting, approved or deferred, unless it has changed since they saw it.

For the figures:
- The logger's list that the server sends has every sensor of every approved request, once, at the highest rate that one of them needs, and nothing else.
- The standing channels that the server says are missing are exactly those whose sensors are on the car, and that no approved request needs at that rate or faster. For a locked run there are none.
- The cost that the server sends for a request is exactly what approving it would then add, and the saving is exactly what withdrawing it would free.
- After one request is left out, every other approved one still gets its rates.
- The function that prices a form on the page gives what approving those needs would add. The one behind the bar gives the load that applying its ticks would leave, on the desk that's shown. The one behind each sensor's line finds the highest rate that another approved request needs.

The proofs stop at the exports and at those three functions, so they don't cover sign-in, the limit on a call's size, sending a reply, or what a view passes in and draws. "As they were seen" means as the page says that they were, priority included. They take Stet's store on trust, and say nothing of a call that panics or runs out of memory. The rules about who may change what don't cover rows that another release saved, so a list that one of those locked may have a sensor that was already retired.

## What's checked as it runs
- The rules about every change are also checked before each one is saved, and a release doesn't start if a saved run is overfull, or the saved standing rates break their limits.
- A suggested list fits. The search isn't proved, so its answer is checked on every call with the proved arithmetic, and isn't sent if it fails.
- Only staff can set someone else's name, and no sensor is given a name that reads the same as another's.
- No invitation stays open once its known sender is disabled, or given a role that couldn't send it.
- The limits on a rate, a capacity, a text and a request's sensors, which are on their types.

## What's only tested
- What the page draws, and the CSV file. On drawn desks, each card, each sensor's line, the form's quote and the bar for a batch or a swap are compared with a plain model (src/prices.tests).
- That a suggestion is the best list. Drawn sets of up to 9 candidates are compared with trying every list, and sets of 21 to 50 with the two plain lists (src/best_list.tests). Sets of 20, and what the page says, are tried by example (src/suggestions.tests).
- That a suggestion repeats, and takes under two seconds on the built server, for 300 requests of 40 sensors and for hard sets of 20 (test/suggestions.mjs). Those took about 10 ms and 60 ms.
- The cards' priorities and order (src/priorities.tests), and that only telemetry gets a suggestion.
- The standing rates on a sensor's form and on the Sensors screen (src/standing_rates.tests). What the warning and the lock's dialog say, and that a press is refused just when it should be (src/standing_channels.tests, src/bench.tests). Eight presses at once on the largest run (test/standing_channels.mjs).
- The marks on what the car can't measure, and the words of those refusals (src/unmeasurable.tests).
- That a batch or a swap is just what was ticked (src/ticks.tests, src/swaps.tests), and that a decision is stopped by a change that wasn't read (src/unread.tests).
- That a half-written request comes back after a reload or a link, and isn't sent without a sensor that was typed (src/ask_form.tests).
- That a valid request, revision, deferral, decline or lock is accepted, and that a revision saves what was typed. Every action is tried from every status (src/actions.tests), and long runs of four people's calls, with old screens and restarts, are compared with the model (src/bench.tests).
- That editing a run or a sensor saves what was typed.
- Races between approvals, swaps, priorities, withdrawals, revisions, adding the standing channels, a cut in capacity, a change to a sensor and the lock, in some of their orders (src/races.tests). Lost replies, crashes and restarts.
- That just the right invitations end, and that their links then fail. Drawn runs of inviting, joining and leaving are compared with a plain model (src/invitations.tests).
- That strangers can't join, visitors see nothing, and engineers see no email addresses. No rows are `Private`, since the whole team may read them all. The tables can only be read through src/access.stet.
- The limits on dates and on each person's requests, and that a run with 300 of the largest requests can be locked (src/full_run.tests, and test/full_run.mjs on the built server).

## Parts of the page
It uses Stet's look, data tables, dialogs, tabs, menus, toasts, tooltips and combobox. A request's sensors are picked with a plain combobox and not `MultiSelect`, since each needs a row with its own rate and cost.

## Putting it online
Stet's pages are experimental, and `stet doc KNOWN.pages` lists their known bugs.

For a hosting service, run `stet release --verify --target x86_64-linux-gnu` and then `stet deploy docker`, which adds a Dockerfile and out/backup. Ship everything in out/, and give it these settings. `stet doc DEPLOY BACKUPS` has the rest.
- HOST=0.0.0.0 serves other machines, and PORT is 8080 by default. HOSTS lists the names that people call it by, separated by commas, such as notes.example.com or a router's nas.lan or nas.fritz.box. The server refuses any other, apart from an address or a local name such as localhost.
- STET_BEHIND_PROXY=https says that a proxy in front of it handles TLS. With no proxy, as on a local network, set it to `none`. Passwords and cookies then travel unencrypted.
- DATA is the folder that it saves in, which has to be on a disk that lasts. After the first start, set DATA_THERE=1, so that it won't start empty if that disk is missing. Back it up with `out/backup --from FOLDER --to NEW_FOLDER`, and never with cp.
- ADMIN_EMAIL and ADMIN_PASSWORD add an admin. Use an address that's yours, since its mail can reset the password. If no admin can sign in, a new address adds another.
- SMTP is the mail relay's HOST:PORT, and SMTP_LOGIN is user:password@HOST if it needs a login. MAIL_FROM is the sender's address, and SITE_URL is where a mail's links lead.
