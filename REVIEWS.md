# Reviews

The five bugs below have since been fixed. The owner settled each question as the program stood, and README.md lists them as limits.

## January 8, 2027, at 76e2065

Two bugs were found. The cases use the office in src/office.tests: today is Monday, March 1, 2027, Ann (5 seats), Bo (4) and Cy (2) are members, and Di is a coordinator.

### Bugs

**1. A coordinator can't put someone who has left on a trip, unless that person is on another trip or has a tick for that day.**
- Input: Cy's first ride is with Ann on February 26, and he hadn't ticked it. Ann ticks him in that day's form, Di disables his account, and Ann saves. She's told "Cy has left the carpool and has no tick for that day. Ask a coordinator to record this trip." Di opens that day.
- Right answer: Di's form offers Cy under "People who have left", and the trip leaves Ann at +0.50 and Cy at −0.50. NOTES.md says that this limit doesn't bind a coordinator, and the server does save the trip if Di calls it directly.
- What it did: her form has only Admin, Ann, Bo and Di, and no "People who have left". She can't record the trip, so Ann earns nothing for it.
- The same loses a ride that was already saved. Record Cy's only trip on February 25, disable him, and remove it to record it on the 26th, as NOTES.md says to do for a wrong day: he isn't offered. Untick him by mistake in a correction, and the next correction can't put him back.
- For a disabled account, Di can get round it by letting him back in for a while, which nothing tells her. For someone whose invitation was withdrawn there's no way round, since they're gone from People too.

**2. A tie is explained with "never driven" when both have driven.**
- Input: on February 26 Ann drives Cy, and Bo drives Di. Ann and Bo tick March 2.
- Right answer: Ann is suggested, with a true reason: they're level, last drove on the same day, and she's first by name. Any day with two equally full cars can leave such a tie.
- What it did: the banner and the day both say "Tied with others who have never driven, and first by name." Just below, the day shows "last drove Feb 26, 2027" for each of them. The choice of Ann is right.

### For the owner to decide

Each of these was seen. They follow the notes, or could fairly be wanted.
- **Should a passenger hear of a large charge?** A driver's word is enough, and guests raise the stakes. Ann recorded Bo and 13 guests of Bo's on each of the 15 days open to her, which left him at −14.00. He only finds out by looking.
- **Should a withdrawn invitation keep its balance?** Eve is invited and rides once. Di withdraws the invitation, which is one click with no question, and invites the same address again. There are now two Eves, one who has left at −0.50 and one at 0.00. README.md only warns of this for a second address.
- **Should the reason say that someone declined to drive?** Ann is behind Bo, and unticks "I can drive". Everyone is told that it's Bo's turn because "Nobody else who's riding has enough seats", though Ann rides and has 5.
- **Should names that pass for others be refused?** Cy could become "Аnn" with a Cyrillic А, "nnA" after a right-to-left override, or "Bo and 1 guest". Drivers tick by name, so a charge could go to the wrong person. Bo could also take the name of Cy, who had left, and Di then couldn't let Cy back in.
- **May a host have stayed home?** It's refused, so an intern who rides alone is charged to someone else or left out. This is the open question in NOTES.md.
- **Should a change of time zone reopen yesterday's ticks?** After a move from UTC to Los Angeles, Bo could untick a day that had passed. No balance changes.

### What was tried, and held

- **The built server:** a visitor, a member and someone who has left calling what isn't theirs; the edges of the 14 days and the 15 aboard; negative, huge and 5,000 rows of guests; twelve records, and eight corrections, of one trip at once; inviting addresses that are in use; odd time zones; and restarts after a kill, with ADMIN_EMAIL naming existing accounts. Data from both earlier releases opens.
- **Size:** 64 coworkers, 60 of them with a year of ticks, and 24,000 trips with guests. After a kill, those 60 balances equalled fractions worked out separately, and the slowest query took 0.35 seconds.
- **The page, in scenes:** out-of-date corrections and removals while guests change; lost, late and repeated saves; a double click, Cancel, a reload and Back; a tab left open overnight; invisible names and markup in names; the years 0 and 9999; and guests in the week, the trips, a statement and a report. The balances at 800 pixels and a form with two hosts at 390 were looked at in Chromium.

## January 8, 2027, again, at f4e62f7

Three more bugs were found, all small, and each was seen in Chromium. The code hasn't changed since the review above, so its two bugs are still open. The office is the same.

### Bugs

**1. A stray space in a name changes who has to drive.**
- Input: Bo saves his name as " Bo", with a space in front, as a paste can leave it. Nobody has driven yet, and Ann and Bo tick March 2.
- Right answer: Ann is suggested. NOTES.md says that the first by name is first in line, and that extra spaces don't make a name different.
- What it did: "It's Bo's turn to drive. Picking up Ann. Tied with others who have never driven, and first by name." The space can't be seen in the banner or the lists.
- With two spaces inside, "Sam Young" is likewise asked ahead of "Sam Adams". Someone invited as " Zoe" comes before Admin and Ann in People and in a trip's form.

**2. An open form can fold a ticked passenger out of sight, and then charge them.**
- Input: Ed has 2 seats. He, Ann, Cy and Di tick March 1, and on March 2 Di disables Cy's account. Ed opens March 1, whose form begins with all four ticked, and unticks Ann. Before he goes on, Ann records that she drove Bo that day. Ed then saves.
- Right answer: "Cy (has left)" stays in sight and ticked, so that Ed can see whom he's charging. NOTES.md doesn't let a form begin with a tick that's out of sight, and has it say so when someone who is ticked loses their box in other ways.
- What it did: once Ann had saved, Cy's box moved under a closed "People who have left", still ticked, and nothing said so. The only ticks in sight were Di's and Ed's, though the form counted 3 aboard and warned about seats. It saved "Ed drove Cy (has left) and Di". Cy can't sign in to see the charge or report it.

**3. Searching the trips for a day, as the list shows it, finds nothing.**
- Input: Ann drove on February 26, so Trips has a row for "Fri, Feb 26, 2027". Search for that text, or for "Fri".
- Right answer: that row, since it's what the row says.
- What it did: "No results", as if the trip had never been recorded. "Feb 26, 2027" finds it.

### For the owner to decide

Each of these was seen. They follow the notes, or could fairly be wanted.
- **Should a newcomer with a car have to drive for weeks on end?** A rider with no car keeps falling behind, so all the drivers drift ahead of zero, where a newcomer starts. Ann and Bo took turns for 100 days with Di aboard, and each stood at +16.67. Ed then joined with a car, and with each suggestion followed, he drove 17 days running.
- **Should disabling someone clear their tick for today?** Cy ticks March 1, his last day, and rides with Ann and Bo. Di disables him at 5 p.m. Ann's form, opened after that, has no box for him and doesn't say why. Saved as it comes, it charges Bo 1/2 in place of 1/3, and nobody is reminded that Cy is missing.
- **Should inviting an address again ask first?** Eve is invited as a coordinator, hasn't accepted, and has ridden once. An admin invites "Fay" at Eve's address, and leaves the role as it comes. The page only says that the invitation is on its way, but Eve is now a member called Fay, at −0.50. A plain resend with the role left alone would demote her in the same way.

### What was tried, and held

- **Accounts, on the built server:** two admins demoting each other at once; two members and an invitation racing for one name; accepting an invitation while it's withdrawn; a coordinator resending or withdrawing an admin's invitation; a link that a resend replaced; and an invitation made while mail was down, which went out after a kill and a restart.
- **Its data folder:** a second server on it is kept out, and a link to it works. If its log is emptied, missing or overwritten in the middle, or DATA_THERE finds no data, it refuses to start. If the log is cut short in mid-line, it starts with what's left and logs a warning.
- **The page:** signing out with a half-typed report, and a coworker signing in on that browser; being disabled or demoted with a tab open; ticks that arrive late or not at all; a double click on "Mark as settled" and on a coordinator's "Save trip"; a guests' change after an unrelated refusal; a trip removed under an open report form; a half-typed time zone; the balances from 320 to 1,024 pixels, in six browser languages at UTC−11; dark mode on a phone; and random steps from a day's screen. Six files of the project's scenes also pass in Chromium.
- **Not tried:** `stet deploy docker` and out/backup, which need tools that this copy of Stet lacks. `stet release` passed, but couldn't be verified for the same reason. In that run the request search never saved a removal, though README.md says that it saves every kind of change but joining.
