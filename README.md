# Room on the Data Logger

A racing team's desk for measurement requests. Engineers ask for sensors at so many samples per second. One recording serves everyone who needs that sensor at that rate or slower, so the desk shows what each request would really add to the car's logger, and what withdrawing an approved one would free. The telemetry engineer approves, defers or declines, then locks the run's list and downloads it.

    ADMIN_EMAIL=you@example.com ADMIN_PASSWORD=… stet run --watch    # serves http://127.0.0.1:8081
    stet prove --thorough && stet test --thorough --scripts          # checks it

Both need Node 22.15 or later. Sign in, add the car's sensors (there's a usual set to start from), plan a run, and invite the team on the People screen. Nobody can join uninvited. With no mail settings, the server prints each invitation. Any admin can demote or disable another.

Start reading at share/logger.stet, which has the arithmetic, and then src/run.stet, src/state.stet and src/access.stet. The page is in site/. NOTES.md has the rules and the open questions.

## What's proved
For every change that the server can save:
- What's approved on a run never comes to more than its capacity.
- Only its author makes, rewords or withdraws a request. Only telemetry or an admin decides one, plans or locks a run, or changes a sensor.
- Approving a request doesn't change what it asks for, and neither can anything while it's approved.
- A locked run never changes, and has nothing waiting. No request is erased.
- A sensor that's found to be asked for isn't renamed or slowed. Finding that is only tested.

For the functions that work out a run's list:
- It has every sensor of every approved request, at the highest rate that one of them needs, and nothing else.
- After one request is left out, every other approved one still gets its rates, and the load is no higher.
- Approvals are refused for lack of room exactly when the run wouldn't fit with them. Marking the chosen ones for that check is only tested.

## What's only tested
- The page and the CSV file, including each cost and saving that they show.
- That a mutation changes the request that it was given, and that one from an out-of-date screen is refused.
- Races, lost replies, crashes and restarts.
- That visitors see nothing, and engineers see no email addresses. No rows are `Private`, since the whole team may read them all. The tables can only be read through src/access.stet.
- The limits on dates, rates and the number of requests.

## Parts of the page
It uses Stet's look, data tables, dialogs, tabs, menus, toasts, tooltips and combobox. A request's sensors are picked with a plain combobox and not `MultiSelect`, since each needs a row with its own rate and cost.

## Putting it online
Stet's pages are experimental, and `stet doc KNOWN.pages` lists their known bugs.

For a hosting service, run `stet release --verify --target x86_64-linux-gnu` and then `stet deploy docker`, which adds a Dockerfile and out/backup. Ship everything in out/, and give it these settings. `stet doc DEPLOY BACKUPS` has the rest.
- HOST=0.0.0.0 serves other machines, and PORT is 8080 by default. HOSTS lists the names that people call it by, separated by commas, such as notes.example.com or a router's nas.lan or nas.fritz.box. The server refuses any other, apart from an address or a local name such as localhost.
- STET_BEHIND_PROXY=https says that a proxy in front of it handles TLS. With no proxy, as on a local network, set it to `none`. Passwords and cookies then travel unencrypted.
- DATA is the folder that it saves in, which has to be on a disk that lasts. After the first start, set DATA_THERE=1, so that it won't start empty if that disk is missing. Back it up with `out/backup --from FOLDER --to NEW_FOLDER`, and never with cp.
- ADMIN_EMAIL and ADMIN_PASSWORD add an admin. Use an address that's yours, since its mail can reset the password. If no admin can sign in, a new address adds another.
- SMTP is the mail relay's HOST:PORT, and SMTP_LOGIN is user:password@HOST if it needs a login. MAIL_FROM is the sender's address, and SITE_URL is where a mail's links lead.
