# Reviews

## January 8, 2027, at 76e2065

Two bugs were found. The cases use the office in src/office.tests: today is Monday, March 1, 2027, Ann (5 seats), Bo (4) and Cy (2) are members, and Di is a coordinator.

### Bugs

**1. A coordinator can't put someone who has left on a trip, unless that person is on another trip or has a tick for that day.**
- Input: Cy's first ride is with Ann on February 26, and he hadn't ticked it. Ann ticks him in that day's form, Di disables his account, and Ann saves. She's told "Cy has left the carpool and has no tick for that day. Ask a coordinator to record this trip." Di opens that day.
- Right answer: Di's form offers Cy under "People who have left", and the trip leaves Ann at +0.50 and Cy at −0.50. NOTES.md says that this limit doesn't bind a coordinator, and the server does save the trip if Di calls it directly.
- What it did: her form has only Admin, Ann, Bo and Di, and no "People who have left". She can't record the trip, so Ann earns nothing for it.
- The same loses a ride that was already saved. Record Cy's only trip on February 25, disable him, and remove it to record it on the 26th, as NOTES.md says to do for a wrong day: he isn't offered. Untick him by mistake in a correction, and the next correction can't put him back.
- For a disabled account, Di can get round it by letting him back in for a while, which nothing tells her. For someone whose invitation was withdrawn there's no way round, since they're gone from People too.

**2. A tie is explained with "never driven" when both have driven.**
- Input: on February 26 Ann drives Cy, and Bo drives Di. Ann and Bo tick March 2.
- Right answer: Ann is suggested, with a true reason: they're level, last drove on the same day, and she's first by name. Any day with two equally full cars can leave such a tie.
- What it did: the banner and the day both say "Tied with others who have never driven, and first by name." Just below, the day shows "last drove Feb 26, 2027" for each of them. The choice of Ann is right.

### For the owner to decide

Each of these was seen. They follow the notes, or could fairly be wanted.
- **Should a passenger hear of a large charge?** A driver's word is enough, and guests raise the stakes. Ann recorded Bo and 13 guests of Bo's on each of the 15 days open to her, which left him at −14.00. He only finds out by looking.
- **Should a withdrawn invitation keep its balance?** Eve is invited and rides once. Di withdraws the invitation, which is one click with no question, and invites the same address again. There are now two Eves, one who has left at −0.50 and one at 0.00. README.md only warns of this for a second address.
- **Should the reason say that someone declined to drive?** Ann is behind Bo, and unticks "I can drive". Everyone is told that it's Bo's turn because "Nobody else who's riding has enough seats", though Ann rides and has 5.
- **Should names that pass for others be refused?** Cy could become "Аnn" with a Cyrillic А, "nnA" after a right-to-left override, or "Bo and 1 guest". Drivers tick by name, so a charge could go to the wrong person. Bo could also take the name of Cy, who had left, and Di then couldn't let Cy back in.
- **May a host have stayed home?** It's refused, so an intern who rides alone is charged to someone else or left out. This is the open question in NOTES.md.
- **Should a change of time zone reopen yesterday's ticks?** After a move from UTC to Los Angeles, Bo could untick a day that had passed. No balance changes.

### What was tried, and held

- **The built server:** a visitor, a member and someone who has left calling what isn't theirs; the edges of the 14 days and the 15 aboard; negative, huge and 5,000 rows of guests; twelve records, and eight corrections, of one trip at once; inviting addresses that are in use; odd time zones; and restarts after a kill, with ADMIN_EMAIL naming existing accounts. Data from both earlier releases opens.
- **Size:** 64 coworkers, 60 of them with a year of ticks, and 24,000 trips with guests. After a kill, those 60 balances equalled fractions worked out separately, and the slowest query took 0.35 seconds.
- **The page, in scenes:** out-of-date corrections and removals while guests change; lost, late and repeated saves; a double click, Cancel, a reload and Back; a tab left open overnight; invisible names and markup in names; the years 0 and 9999; and guests in the week, the trips, a statement and a report. The balances at 800 pixels and a form with two hosts at 390 were looked at in Chromium.
