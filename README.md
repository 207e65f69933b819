# Whose Turn to Drive

A carpool ledger that names the next driver fairly, even though a different mix of people rides each day. Coworkers tick the days that they need a ride, and the app suggests whoever is furthest behind and has enough seats. If no car holds everyone, it suggests the fewest that do, and who goes with whom. Each car is a trip of its own. Its driver has 14 days to record who came, and after that a coordinator can. A trip can have guests, whose parts are charged to their hosts. Members can report a mistake, and a coordinator corrects it. NOTES.md has the rules in full.

## Starting it

    ADMIN_EMAIL=you@example.com ADMIN_PASSWORD=a-long-password stet run --watch

Open http://127.0.0.1:8081 and sign in. Set the time zone under Settings, and invite your coworkers under People. With no mail settings, each invitation's link is printed in the terminal. The server also starts with no settings at all, but nobody can get in until there's an admin. Admins can demote or disable each other.

To check it, run `stet prove --thorough` and `stet test --thorough --scripts`. That needs Node 22.15 or later, Chromium and Python 3.9 or later.

## Limits

- **A name doesn't prove who someone is.** Members change their own names, and look-alike names, such as one with a Cyrillic А, aren't refused. Anyone may take the name of someone who has left, who then can't be let back in until its new owner renames.
- **A balance belongs to one account.** Inviting someone at a second address starts a second balance, and a coordinator has to move each of their trips by a correction.
- **A withdrawn invitation keeps its balance,** and inviting that address again starts a new one.
- **Inviting an address that's still pending** replaces its name and role, and keeps its balance.
- **Disabling someone clears today's tick.** So disable them once their last trip is recorded, or have a coordinator record it.
- **A newcomer starts at zero,** so may be asked to drive many days running where others have carried a rider with no car. They can decline.
- **A car that isn't offered counts as no car,** and the reason for a suggestion needn't say who declined.
- **Passengers aren't notified of a charge,** however large. Their statement shows it.
- **A change of time zone can reopen yesterday's ticks.**
- **A guest's host has to be aboard.** Someone who stayed home is never charged, even for their own intern.
- **A report from before days had several cars named only its day.** If that day's trip had been removed and recorded again, it's shown with the last one, and says that it may be about an earlier one.

## What's proved, and what's only tested

The proofs are about the server. These gaps apply to all the rules below:
- **The page is only tested.** That includes the figures on the screens, their rounding, the words for a reason, which boxes a form draws and keeps in sight, and what it sends.
- **Which date today is** in the carpool's time zone is only tested. So is who may invite, disable and give out roles, and that visitors and those who have left are refused.
- **Stet's store, its sign-in and its test of whether a form is up to date** are taken on trust. Races, lost replies and crashes are only tested, and nothing is proved of a call that panics or runs out of room.

### Balances
Proved:
- A trip splits into exactly equal parts, one for each person aboard, guests too. The driver earns the whole trip.
- Each coworker aboard is charged their own part, and one for each of their guests. Nobody else is charged.
- Your balance counts each saved trip that you were on once, and no other. Your last drive is the latest trip that you drove.
- The list of balances adds up to zero, and has nobody twice. Anyone who is missing from it has left the carpool with a balance of zero.
- Your statement has a line for each trip that you were on, and no other. Its running balance starts from zero and ends at your balance.

Only tested: the counts of drives and rides, the order by name, the list of trips and its search, and the driver and head count on a statement's lines.

### Whose turn it is
Here a car only counts if its owner offered it for that day.

Proved:
- A day's waiting riders are those who ticked it and are on none of its trips. Each is there once, with their own balance, last drive and seats. On a coming day, anyone who has left is left out.
- A day lists each of its trips, with its driver.
- A coming day has a suggestion whenever two or more are waiting and there are enough seats. If there aren't, the number of missing seats is right.
- A suggestion seats each waiting rider exactly once, overfills no car, and uses the fewest cars possible.
- Nobody is asked to drive if a passenger who is further behind, or is level and drove less recently, could drive instead with enough seats for everyone.
- The reason "only car" is given only if no other car is large enough. "Furthest behind" is given only if the driver is behind everyone else who has a large enough car.
- A tie is given as the reason only if another rider with a large enough car is level. It says truly whether the driver drove least recently of those, or shares with another of them never having driven or the day of their last drive. If anyone is further behind, or is level and drove less recently, it says that it only counts those with enough seats.

Only tested: the exact choice of drivers, with its last tie-break by name, and which car each passenger gets. src/turn.tests compares those with a search of every set of drivers. Also only tested: the order of names, who is "likely" later on, which days the week shows, which trip is next, and the reminders.

### Recording a trip
Proved:
- A record is accepted exactly when all of these hold:
  - It's from the driver or a coordinator.
  - Its day has come, and is in 2000 or later.
  - It has a driver and at least one coworker as a passenger, all known to the carpool, and none of them is already on a trip that day.
  - Each guest's host is aboard, and at most 15 are aboard with the guests.
  - If it's a member's, its day is at most 14 days back, and anyone on it who has left has a tick for that day.
- It's saved as a new trip on that day, with the people and the guests that were sent. Nothing else changes.
- The people whom the server sends for a day's forms are just those whom these rules allow you, each with the trip that they're already on. For a coordinator that's everyone, even those who have left, and any of them as the driver.
- The server gives a coordinator a form for every day from 2000 to today on which anyone is still free.

Only tested: which days have a member's form, what a form begins with, its warnings, and the words of a refusal.

### Correcting a trip
Proved:
- A coordinator's correction is accepted exactly when its form is up to date, it changes the driver, passengers or guests, and the result is a valid trip with nobody from another of that day's trips.
- A removal is accepted exactly when the trip is still as the coordinator saw it.
- Either does what was asked to that one trip, and adds one correction with their reason. Nothing else changes.

Only tested: that a form keeps the guests that weren't touched, that other trips' open forms still save, and the history that's shown.

### Ticks and profiles
Proved:
- A tick is accepted exactly when its day is from today to a year ahead, and you're on none of that day's trips. It's saved as you chose it.
- Repeating a week changes no tick that's there, and adds none to a day on which you're on a trip. Each tick that it adds is as yours was seven days before, with your car or without.
- Disabling someone clears all their coming days.
- A name and seats that are accepted are saved as they were typed.

Only tested: which days a repeat adds, and that a valid profile or valid settings are accepted.

### Reports
Proved:
- A member's list has just their own reports, and a coordinator's has them all.
- Sending or closing a report tells a member nothing about anyone else's.
- Only one function can look inside a report, and it does so just for its author or a coordinator.

Only tested: that no other reply gives a report away, that a valid one is saved and shown with its trip, and that no reply gives a member someone's email address.

### Whatever is asked of the server
These are proved of every change, and are also checked before each is saved:
- Nobody is on two trips on one day, and everyone on a trip stays in the ledger.
- Only its driver or a coordinator adds a trip, and never for a day after today or before 2000.
- Only a coordinator adds a trip that's more than 14 days back, or that has someone who has left and has no tick for that day.
- A trip always says who first recorded it, and when. A new trip never takes over a removed trip's history.
- Only a coordinator changes or removes a trip. That adds a correction, and nothing else does.
- A correction says truly who changed what and when, and is never edited or removed.
- Only you set your seats or tick your days, except that leaving clears your coming days.
- No tick changes on a day that has passed. A change of time zone can bring back yesterday.
- Only you write your report, and only a coordinator changes the settings.
- Nobody is given the name of someone who is still in the carpool. Which names count as the same is only tested.

Data from an earlier release is checked at startup against the first of those rules alone. The balances' adding up to zero rests on that check.

### The broad tests
- src/model.tests compares the server with a plain model of a week, through generated actions and crashes.
- src/access.tests searches for a request that breaks a rule. Joining without an invitation is always refused. A run can also fail to save some other kind of change, such as withdrawing an invitation or removing a trip, and then says so under "Not tested".
- src/leavers.tests changes the day under an open form in generated ways. No tick may go out of sight, and the save has to have just those who are shown.
- src/names.tests puts spaces and invisible characters in names, and reads back the order of the line, the forms and each table.
- src/layout.tests measures in Chromium that the longest name fits on each screen, that sixty riders and a form with guests fit on a phone, and that the balances don't scroll sideways.
- test/ten_years.py runs 3,653 trips among 30 people and their guests through the built server, and compares each balance with its own fractions. test/sixty_riders.py times a full week.
- test/old_data.py starts the built server on data from the last release that had one trip a day, and test/data_before_guests.py on data from the last without guests.

## Reading the code

- src/crew.stet and src/ledger.stet have the arithmetic, and src/turn.stet and src/seating.stet choose the cars.
- src/state.stet has the saved data and lists its rules, which src/data_rules.stet spells out. src/access.stet says who may do what.
- src/zero_sum.stet and src/privacy.stet are proofs, and never run.
- Most other files in src/ export what the screens in site/src/ call. src/office.tests has the coworkers that the scenes use.

The page uses Stet's look, data_table, dialog, toasts, menus, combobox, avatar and icons. Two parts that might fit were left. Passengers are checkboxes and not a MultiSelect, since a driver should see everyone at once and need one tap for each. Hosts are rows and not a MultiSelect, since each has a number of guests. The week is a row of cards and not a data_table, since its days are never sorted or searched, and the same goes for one day's few riders.

## Putting it online
Stet's pages are experimental, and `stet doc KNOWN.pages` lists their known bugs.

For a hosting service, run `stet release --verify --target x86_64-linux-gnu` and then `stet deploy docker`, which adds a Dockerfile and out/backup. Ship everything in out/, and give it these settings. `stet doc DEPLOY BACKUPS` has the rest.
- HOST=0.0.0.0 serves other machines, and PORT is 8080 by default. HOSTS lists the names that people call it by, separated by commas, such as notes.example.com or a router's nas.lan or nas.fritz.box. The server refuses any other, apart from an address or a local name such as localhost.
- STET_BEHIND_PROXY=https says that a proxy in front of it handles TLS. With no proxy, as on a local network, set it to `none`. Passwords and cookies then travel unencrypted.
- DATA is the folder that it saves in, which has to be on a disk that lasts. After the first start, set DATA_THERE=1, so that it won't start empty if that disk is missing. Back it up with `out/backup --from FOLDER --to NEW_FOLDER`, and never with cp. Do that before upgrading from a release without guests, since that release can't open the data afterward.
- ADMIN_EMAIL and ADMIN_PASSWORD add an admin. Use an address that's yours, since its mail can reset the password. If no admin can sign in, a new address adds another.
- SMTP is the mail relay's HOST:PORT, and SMTP_LOGIN is user:password@HOST if it needs a login. MAIL_FROM is the sender's address, and SITE_URL is where a mail's links lead.
