# Whose Turn to Drive

A carpool ledger that names the next driver fairly, even though a different mix of people rides each day. Coworkers tick the days that they need a ride, and the app suggests whoever is furthest behind and has enough seats. The driver then records who came. Members can report a mistake, and a coordinator corrects it. NOTES.md has the rules in full.

## Starting it

    ADMIN_EMAIL=you@example.com ADMIN_PASSWORD=a-long-password stet run --watch

Open http://127.0.0.1:8081 and sign in. Set the time zone under Settings, and invite your coworkers under People. With no mail settings, each invitation's link is printed in the terminal. The server also starts with no settings at all, but nobody can get in until there's an admin. Admins can demote or disable each other.

To check it, run `stet prove --thorough` and `stet test --thorough --scripts`. That needs Node 22.15 or later, Chromium and Python 3.9 or later.

## What's proved, and what's only tested

| Proved | Only tested |
|-|-|
| A trip splits into exactly equal parts. Everyone aboard owes one, and the driver earns the whole trip. | The figures on the screens, and their rounding. |
| For any list of trips, the ledger's balances add up to zero, and each comes only from trips that its owner was on. A last drive is the latest that they drove. | That the saved trips are the list that's used, and each statement's running balance. |
| Among a day's riders, the one who's suggested has enough seats. Nobody else with enough is further behind, or is level and drove less recently. Someone is suggested whenever two or more are riding and a car fits. | Gathering those riders with their seats and balances, the reason that's shown, the last tie-break by name, and who is "likely" later on. |
| Recording a day that already has a trip is refused. | That a first record is saved, and counts once through races, lost replies and crashes. |
| Only its driver or a coordinator adds a trip, and never for a day after today. Only a coordinator changes one, and only along with a correction that's never edited or removed. Everyone on a trip stays in the ledger. | Which date today is in the carpool's time zone, and that an out-of-date form can't undo a correction. |
| Only you set your seats or tick your days, except that leaving clears your coming days. Past ticks never change. Only a coordinator changes the settings. | Who may invite, disable and give out roles, and that visitors and those who have left are refused. |
| Only you write your report. The one function that looks inside it does so just for you or a coordinator. | That a report or an email address can't be detected in another member's replies. |

The proofs about saved data take Stet's store on trust. Nothing about the page is proved. test/ten_years.py runs 3,653 trips among 30 people through the built server, and compares each balance with its own fractions.

## Reading the code

- src/crew.stet, src/ledger.stet and src/turn.stet have the arithmetic and the choice of driver.
- src/state.stet has the saved data and lists its rules, which src/data_rules.stet spells out. src/access.stet says who may do what.
- Most other files in src/ export what the screens in site/src/ call. src/office.tests has the coworkers that the scenes use.

The page uses Stet's look, data_table, dialog, toasts, menus, combobox, avatar and icons. Two parts that might fit were left. Passengers are checkboxes and not a MultiSelect, since a driver should see everyone at once and need one tap for each. The week is a row of cards and not a data_table, since its days are never sorted or searched, and the same goes for one day's few riders.

## Putting it online
Stet's pages are experimental, and `stet doc KNOWN.pages` lists their known bugs.

For a hosting service, run `stet release --verify --target x86_64-linux-gnu` and then `stet deploy docker`, which adds a Dockerfile and out/backup. Ship everything in out/, and give it these settings. `stet doc DEPLOY BACKUPS` has the rest.
- HOST=0.0.0.0 serves other machines, and PORT is 8080 by default. HOSTS lists the names that people call it by, separated by commas, such as notes.example.com or a router's nas.lan or nas.fritz.box. The server refuses any other, apart from an address or a local name such as localhost.
- STET_BEHIND_PROXY=https says that a proxy in front of it handles TLS. With no proxy, as on a local network, set it to `none`. Passwords and cookies then travel unencrypted.
- DATA is the folder that it saves in, which has to be on a disk that lasts. After the first start, set DATA_THERE=1, so that it won't start empty if that disk is missing. Back it up with `out/backup --from FOLDER --to NEW_FOLDER`, and never with cp.
- ADMIN_EMAIL and ADMIN_PASSWORD add an admin. Use an address that's yours, since its mail can reset the password. If no admin can sign in, a new address adds another.
- SMTP is the mail relay's HOST:PORT, and SMTP_LOGIN is user:password@HOST if it needs a login. MAIL_FROM is the sender's address, and SITE_URL is where a mail's links lead.
