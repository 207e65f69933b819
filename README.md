# Whose Turn to Drive

This is a web app for coworkers who share rides to work. It names the next driver fairly, even though a different mix of people rides each day.

Everyone aboard a trip owes an equal part of it, and the driver earns the whole of it, so each person has a balance. Coworkers tick the days that they need a ride, and the app suggests whoever is furthest behind and has enough seats. If no car holds everyone, it suggests the fewest that do, and who goes with whom. After the trip, its driver records who came, with any guests. Members can report a mistake, and a coordinator corrects it. NOTES.md has the rules in full.

## Your first trip

In this example, you are Ann, and you drive Bo. Start the server from this folder:

    ADMIN_EMAIL=ann@example.com ADMIN_PASSWORD=a-long-password stet run

1. Open http://127.0.0.1:8080, and sign in with that address and password.
2. Under "Do you have a car?", change your name to Ann, choose 5 seats, and press "Save".
3. Under Settings, choose your time zone, and press "Save". If today is a Saturday or a Sunday, first switch on "We ride on weekends too".
4. Under People, invite Bo at bo@example.com. No mail is set up yet, so his link is printed in the terminal.
5. Open that link in a private window, choose a password, and sign in as Bo. Give him 4 seats.
6. Under Week, tick "I need a ride" for today, in both windows. Ann is told "You pick up Bo", and Bo is told "You go with Ann". They're level and neither has driven, so the first by name goes first.
7. As Ann, press "Drove today? Record the trip". Bo is already ticked, so press "Save trip".
8. Open Balances. Ann earned the trip and owes half of it, so she's at +0.50, and Bo is at −0.50. On the next day that they both tick, it's Bo's turn.

Stop the server with Ctrl-C. It keeps what you entered in the folder data/, so delete that to start again. It also starts with no settings at all, but nobody can get in until there's an admin. Admins can demote or disable each other.

## Limits

- **A name doesn't prove who someone is.** Members change their own names, and look-alike names, such as one with a Cyrillic А, aren't refused. Anyone may take the name of someone who has left, who then can't be let back in until its new owner renames.
- **A balance belongs to one account.** Inviting someone at a second address starts a second balance, and a coordinator has to move each of their trips by a correction.
- **A withdrawn invitation keeps its balance,** and inviting that address again starts a new one.
- **Inviting an address that's still pending** replaces its name and role, and keeps its balance.
- **Disabling someone clears today's tick.** So disable them once their last trip is recorded, or have a coordinator record it.
- **A newcomer starts at zero,** so may be asked to drive many days running where others have carried a rider with no car. They can decline.
- **A car that isn't offered counts as no car,** and the reason for a suggestion needn't say who declined.
- **Passengers aren't notified of a charge,** however large. Their statement shows it.
- **A change of time zone can reopen yesterday's ticks.**
- **A guest's host has to be aboard.** Someone who stayed home is never charged, even for their own intern.
- **A report from before days had several cars named only its day.** If that day's trip had been removed and recorded again, it's shown with the last one, and says that it may be about an earlier one.

## What's proved, and what's only tested

A proof covers every input, and a test only the inputs that it tries. To run both, use `stet prove --thorough` and then `stet test --thorough --scripts`. That needs Node 22.15 or later, Chromium and Python 3.9 or later.

These are proved of the server:

- **Balances.** A trip splits into exactly equal parts, and only those aboard are charged, each for themselves and their guests. Your balance and your statement count each trip that you were on once. The list of balances adds up to zero.
- **Suggestions.** A coming day has one whenever two or more are waiting and their offered cars have enough seats. It seats each of them once, overfills no car, and uses the fewest cars. Nobody is asked to drive if a passenger who is further behind, or is level and drove less recently, could do it with enough seats for everyone. The reason that the server gives is true of those riders' seats, balances and last drives.
- **Records.** A trip is accepted exactly when its people, its day and its sender are allowed, as NOTES.md's first two sections say. It's saved as it was sent. Nobody is ever on two trips on one day. The server offers a form just the people whom you may include.
- **Corrections.** Only a coordinator changes or removes a trip, and only from a form that's up to date. That changes no other trip, and adds a correction that says truly who did what. No correction is ever edited or removed.
- **Ticks, seats and settings.** Only you set your seats or tick your days, except that leaving clears your coming days. No tick changes once its day has passed, and a repeat only copies ticks from the week before. Only a coordinator changes the settings.
- **Names.** Nobody is given the name of someone who is still in the carpool. Which names count as the same is only tested.
- **Reports.** A member's list has just their own reports, and sending or closing one tells them nothing about anyone else's.

These are only tested:

- **The whole page** is only tested, including its figures, its rounding, its words, and what a form shows and sends.
- **Accounts and dates** are only tested: who may invite, disable and give out roles, that visitors and leavers are refused, that a valid profile, report or setting is accepted, that no other reply gives away a report or an email address, and which date today is.
- **The finer choices** are only tested: the exact drivers where several would do, which car each passenger gets, who is "likely" later on, the order of names, the reminders, and which days a repeat adds.
- **The other lists** are only tested: the trips and their search, a trip's history, and the counts of drives and rides.
- **Races, lost replies and crashes** are only tested, and nothing is proved of a call that panics or runs out of room.

Stet's store, its sign-in and its test of whether a form is up to date are taken on trust. Data from an earlier release is checked at startup for just two things: that nobody is on two trips on one day, and that everyone on a trip is in the ledger. The balances' adding up to zero rests on that check.

## Reading the code

The server is in src/, the page is in site/src/, and share/ has what both use.

- src/crew.stet and src/ledger.stet have the arithmetic. src/turn.stet and src/seating.stet choose the cars, as the types in share/suggestion.stet.
- src/state.stet has the saved data and lists its rules, which src/data_rules.stet spells out. Its parts, src/state_lookups.stet and src/state_ledger.stet, read that data. src/access.stet says who may do what.
- A trip has three shapes. A form sends a `Roster` (src/rosters.stet), the store keeps a `Crew`, and a screen gets a `TripSummary` (src/summaries.stet). src/clashes.stet finds who is already on a trip, and src/trip_numbers.stet explains how trips are told apart.
- share/naming.stet has the shapes in which a name is sent, and src/names.stet compares and sorts names.
- src/zero_sum.stet and src/privacy.stet are proofs, and never run.
- Most other files in src/ export what the screens call. Both of a trip's forms draw site/src/roster_fields.stet.

The page uses Stet's look, data_table, dialog, toasts, menus, combobox, avatar and icons. Two parts that might fit were left. Passengers are checkboxes and not a MultiSelect, since a driver should see everyone at once and need one tap for each. Hosts are rows and not a MultiSelect, since each has a number of guests. The week is a row of cards and not a data_table, since its days are never sorted or searched, and the same goes for one day's few riders.

### The tests

The .tests files in src/ are named for their subjects. They share the people and calls in src/office.tests, the steps through the page in src/browsing.tests, and the plain values in src/samples.tests. These are the broadest:

- src/model.tests compares the server with a plain model of a week, through generated actions and crashes. src/turn.tests compares the suggestions with a search of every set of drivers.
- src/access.tests searches for a request that breaks a rule. A run can fail to save some kind of change, such as withdrawing an invitation, and then says so under "Not tested". It always says that of joining, which is always refused.
- src/open_forms.tests changes the day under an open form in generated ways, and src/names.tests hides spaces and invisible characters in names.
- src/layout.tests measures the screens in Chromium, with long names and sixty riders.
- The scripts in test/ run the built server on ten years of trips, on a week of sixty riders, and on data from two earlier releases.

## Putting it online

Stet's support for web pages is still experimental.

For a hosting service, run `stet release --verify --target x86_64-linux-gnu` and then `stet deploy docker`, which adds a Dockerfile and out/backup. Ship everything in out/, and give it these settings. `stet doc DEPLOY BACKUPS` has the rest.
- HOST=0.0.0.0 serves other machines, and PORT is 8080 by default. HOSTS lists the names that people call it by, separated by commas, such as notes.example.com or a router's nas.lan or nas.fritz.box. The server refuses any other, apart from an address or a local name such as localhost.
- STET_BEHIND_PROXY=https says that a proxy in front of it handles TLS. With no proxy, as on a local network, set it to `none`. Passwords and cookies then travel unencrypted.
- DATA is the folder that it saves in, which has to be on a disk that lasts. After the first start, set DATA_THERE=1, so that it won't start empty if that disk is missing. Back it up with `out/backup --from FOLDER --to NEW_FOLDER`, and never with cp. Do that before upgrading from a release without guests, since that release can't open the data afterward.
- ADMIN_EMAIL and ADMIN_PASSWORD add an admin. Use an address that's yours, since its mail can reset the password. If no admin can sign in, a new address adds another.
- SMTP is the mail relay's HOST:PORT, and SMTP_LOGIN is user:password@HOST if it needs a login. MAIL_FROM is the sender's address, and SITE_URL is where a mail's links lead.
