# Whose Turn to Drive

A carpool ledger that names the next driver fairly, even though a different mix of people rides each day. Coworkers tick the days that they need a ride, and the app suggests whoever is furthest behind and has enough seats. If no car holds everyone, it suggests the fewest that do, and who goes with whom. Each car is a trip of its own. Its driver has 14 days to record who came, and after that a coordinator can. A trip can have guests, whose parts are charged to their hosts. Members can report a mistake, and a coordinator corrects it. NOTES.md has the rules in full.

## Starting it

    ADMIN_EMAIL=you@example.com ADMIN_PASSWORD=a-long-password stet run --watch

Open http://127.0.0.1:8081 and sign in. Set the time zone under Settings, and invite your coworkers under People. With no mail settings, each invitation's link is printed in the terminal. The server also starts with no settings at all, but nobody can get in until there's an admin. Admins can demote or disable each other.

To check it, run `stet prove --thorough` and `stet test --thorough --scripts`. That needs Node 22.15 or later, Chromium and Python 3.9 or later.

## Limits

- **A name doesn't prove who someone is.** Members change their own names, and look-alikes from other alphabets count as different. Anyone may take the name of someone who has left, who then can't be let back in until its new owner renames.
- **A balance belongs to one account.** Inviting someone at a second address starts a second balance, and a coordinator has to move each of their trips by a correction.
- **A guest's host has to be aboard.** Someone who stayed home is never charged, even for their own intern.
- **A report from before days had several cars named only its day.** If that day's trip had been removed and recorded again, it's shown with the last one, and says that it may be about an earlier one.

## What's proved, and what's only tested

| Proved | Only tested |
|-|-|
| A trip splits into exactly equal parts, one for each person aboard, guests too. Each coworker is charged their own part and one for each of their guests, and the driver earns the whole trip. Nobody else is charged. | The figures on the screens, their rounding, and the guests and head counts that are shown. |
| Each balance in the list counts once every saved trip that its owner was on, and no other. The rows add up to zero. Nobody is listed twice, and anyone who's left out has left the carpool with a balance of zero. A last drive is the latest that they drove. | The counts of drives and rides, the order by name, and the list of trips. |
| A statement has a line for each trip that its owner was on, and for no other. Its running balance starts from zero and ends at their balance. | The driver and the head count on each line. |
| A day's waiting riders are just those who ticked it and are on none of its trips, once each, with their own balance and last drive, and the seats that they offer. On a coming day, anyone who has left is left out. Each of a day's trips is listed, with its driver. | Which days the week shows, which is the next trip, and the passengers shown for a recorded trip. |
| A suggestion seats each waiting rider exactly once, in offered cars, and overfills none. No fewer cars would seat everyone. Nobody is asked to drive if a passenger who is further behind, or is level and drove less recently, could take their place with enough seats for everyone. On a coming day there's a suggestion whenever two or more are waiting and the seats suffice, and if they don't, the number that are missing is right. For one car, the reasons "only car" and "furthest behind" are given just when they're true. | That the drivers are the very ones found by going down the line, with its last tie-break by name, and which car each passenger gets. src/turn.tests compares those with a search of every set of drivers. Also the reason that's given for a tie, and who is "likely" later on. |
| A record is accepted exactly when its day has come, is in 2000 or later, nobody on it is on a trip that day, it's from the driver or a coordinator, it has a known driver and at least one known passenger, each guest's host is on it, and at most 15 are aboard with the guests. A member's also has to be at most 14 days back, and anyone on it who has left has to have a tick for that day. It saves that crew, with each host's number of guests, as a new trip on that day, and changes nothing else. | That it counts once through races, lost replies and crashes, whom a form begins with and that it shows each of those ticks, that it begins with no guests, its warnings, which days have a form and whom it offers, the words of a refusal, and which date today is in the carpool's time zone. |
| A coordinator's correction is accepted exactly when its form is up to date and has a valid, different crew with nobody from another of that day's trips, and a removal when the trip is as they saw it. A crew is different even if only its guests are. Each does what was asked to that one trip, adds one correction with their reason, and changes nothing else. | That the page sends the trip as it was seen, and keeps the guests that weren't touched, that other trips' open forms still save, and the history that's shown. |
| On every route: nobody is on two trips on one day. A new trip never takes the number of one that has corrections, as each removed one does. Only its driver or a coordinator adds a trip, never for a day after today or before 2000, and it always says who first recorded it and when. Only a coordinator adds one that's more than 14 days back, or that has someone who has left and has no tick for that day. Only a coordinator changes one. A correction is added just when they do, says truly who changed what and when, and is never edited or removed. Everyone on a trip stays in the ledger. | Who may invite, disable and give out roles, and that visitors and those who have left are refused. |
| On every route: only you set your seats or tick your days, except that leaving clears your coming days. No tick changes on a day that has passed in the carpool's time zone, as that's then set. Only a coordinator changes the settings. Nobody is given a name that counts as that of someone who is still in the carpool. | Which names count as the same, marking the names of those who have left, and that valid settings are saved. |
| A tick is accepted exactly when its day is from today to a year ahead and you're on none of its trips, and is saved as it was chosen. Disabling someone clears all their coming days. Repeating a week changes no tick that's there, and adds none to a day on which you're on a trip. Each tick that it adds is as yours was seven days before, with the car or without. A profile that's accepted is saved as it was typed. | Which days a repeat adds, that a valid profile is accepted, and the reminders of trips that weren't recorded. |
| Only you write your report. A member's list has just their own, and a coordinator's has them all. The answer to sending or closing one doesn't depend on another member's, and the one function that looks inside a report does so just for its author or a coordinator. | That no other reply gives a report away, that a valid one is saved and shown with its trip, and that no reply gives a member someone's email address. |

The rules that hold on every route are also checked at run time, before each change is saved. They're about changes, so of the rows that an earlier release saved, a start only checks that everyone on a trip is in the ledger, and that nobody is on two in a day. The list's adding up to zero rests on the first.

The proofs are about calls that don't panic or run out of room. They take on trust Stet's store, its sign-in and its test of whether a form is up to date. Nothing about the page is proved. src/layout.tests measures in Chromium that the longest name fits on each screen, that sixty riders and a form with guests fit on a phone, and that the balances don't scroll sideways.

Three tests are broad. src/model.tests compares the server with a plain model of a week, through generated actions and crashes. src/access.tests searches for a request that breaks a rule, and gets every write to save but joining by yourself, which is always refused. test/ten_years.py runs 3,653 trips among 30 people and their guests through the built server, and compares each balance with its own fractions. test/old_data.py starts that server on data from the last release that had one trip a day, test/data_before_guests.py on data from the last without guests, and test/sixty_riders.py times a full week.

## Reading the code

- src/crew.stet and src/ledger.stet have the arithmetic, and src/turn.stet and src/seating.stet choose the cars.
- src/state.stet has the saved data and lists its rules, which src/data_rules.stet spells out. src/access.stet says who may do what.
- src/zero_sum.stet and src/privacy.stet are proofs, and never run.
- Most other files in src/ export what the screens in site/src/ call. src/office.tests has the coworkers that the scenes use.

The page uses Stet's look, data_table, dialog, toasts, menus, combobox, avatar and icons. Two parts that might fit were left. Passengers are checkboxes and not a MultiSelect, since a driver should see everyone at once and need one tap for each. Hosts are rows and not a MultiSelect, since each has a number of guests. The week is a row of cards and not a data_table, since its days are never sorted or searched, and the same goes for one day's few riders.

## Putting it online
Stet's pages are experimental, and `stet doc KNOWN.pages` lists their known bugs.

For a hosting service, run `stet release --verify --target x86_64-linux-gnu` and then `stet deploy docker`, which adds a Dockerfile and out/backup. Ship everything in out/, and give it these settings. `stet doc DEPLOY BACKUPS` has the rest.
- HOST=0.0.0.0 serves other machines, and PORT is 8080 by default. HOSTS lists the names that people call it by, separated by commas, such as notes.example.com or a router's nas.lan or nas.fritz.box. The server refuses any other, apart from an address or a local name such as localhost.
- STET_BEHIND_PROXY=https says that a proxy in front of it handles TLS. With no proxy, as on a local network, set it to `none`. Passwords and cookies then travel unencrypted.
- DATA is the folder that it saves in, which has to be on a disk that lasts. After the first start, set DATA_THERE=1, so that it won't start empty if that disk is missing. Back it up with `out/backup --from FOLDER --to NEW_FOLDER`, and never with cp. Do that before upgrading from a release without guests, since that release can't open the data afterward.
- ADMIN_EMAIL and ADMIN_PASSWORD add an admin. Use an address that's yours, since its mail can reset the password. If no admin can sign in, a new address adds another.
- SMTP is the mail relay's HOST:PORT, and SMTP_LOGIN is user:password@HOST if it needs a login. MAIL_FROM is the sender's address, and SITE_URL is where a mail's links lead.
