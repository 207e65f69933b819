# Notes

## Open questions
There are none.

## Rules that always hold

### Who may see and do what
- A visitor sees only the sign-in form. People get in by invitation.
- A member sees everyone's name, seats, days, trips and balance, and every correction.
- Only you tick your days, and only you say how many seats your car has. If you leave the carpool,
  your coming days are cleared.
- A member records only a trip that they drove. A coordinator can record one for any driver.
- By no route does a member add a trip more than 14 days back, by the carpool's time zone, or one with
  someone who has left and has no tick for that day. Neither limit binds a coordinator.
- Only a coordinator corrects or removes a trip, or changes the carpool's settings.
- A report of a mistake is seen only by the person who wrote it and by coordinators.
- Only coordinators see email addresses, invite people and disable them. An admin is a coordinator
  who also gives out roles.
- Nobody can take, be invited under or come back with the name of someone who is still in the
  carpool. Case, extra spaces and invisible characters don't make a name different.

### The ledger
- Everyone aboard, the driver too, owes exactly the same part of a trip, and the driver earns the
  whole of it.
- Everyone's balances add up to exactly zero.
- A day you didn't ride never changes your balance.
- A day has one trip. If two people record it, only the first is saved, and the second is told.
- No trip is recorded for a day that hasn't come, or for a year before 2000.
- A trip's form never begins with a tick that's out of sight.
- A trip has a driver and at least one passenger, and nobody is aboard twice.
- A saved trip never changes without a correction that says who changed it, and why. Corrections are
  never edited or removed.
- A correction is only added when a coordinator changes or removes that trip, and is in their name.
- A trip always says who first recorded it, and when, however it's corrected.
- Nobody drops out of the ledger, even if they leave the carpool.
- Data that an earlier release saved still opens, with every trip and balance as it was.

### Whose turn it is
- The suggested driver is riding that day, and has a seat for everyone who is.
- No other such rider is further behind.
- Ties go to whoever drove least recently. Never having driven is the least recent of all.
- Somebody is suggested whenever two or more are riding and one of them has enough seats.
- Someone who has left is never counted among a coming day's riders.
- Nobody changes their tick for a day that has passed.
- Repeating a week never offers your car on a day when you didn't offer it the week before.

## Other rules that you'd notice
- Seats include the driver's. A car has 2 to 15, and a trip has at most 15 people.
- Someone who hasn't said how many seats they have counts as having no car.
- You may decline to drive, however far behind you are. Untick "I can drive", and you aren't
  suggested for that day.
- Suggestions go by recorded trips, so one person can be suggested for several days running. Where
  the planned days would change the answer, the app also names who is likely by then.
- If riders are level and none of them has ever driven, the first by name is suggested.
- Where no car holds everyone, nobody is suggested, and the app says how large the largest car is.
- Within a member's limits, a driver's word is enough. Passengers don't confirm a trip.
- A trip with more people than its driver's car has seats is saved after a warning.
- Leaving, or having no car, doesn't change a balance. So a rider with no car keeps falling behind.
- Members change their own names, and a new name shows in old trips too.
- The name of someone who has left may be taken. They can't come back until its new owner renames.
- A look-alike from another alphabet, such as a Cyrillic А, makes a different name.
- Inviting someone at a second address starts a second balance. A coordinator moves their trips to
  it by corrections.
- Days can be ticked up to a year ahead. Today's ticks close when its trip is recorded.
- For a day more than 14 days back that has no trip, even one before 2000, a member is told to ask
  a coordinator, and gets no form. A coordinator can record any day from the year 2000 on.
- A trip can include people who hadn't ticked it. But if one of those has left by the time that a
  member saves it, the whole record is refused. The refusal names them, and says to ask a
  coordinator.
- A day's second recorder is told that it has a trip, ahead of those two refusals.
- A member's form offers only people whom they may include. If someone who is ticked loses their box
  by leaving while a form is open, it says so, and they stay ticked until you press "Untick them".
- A member can report a mistake in a trip of any age.
- "Today" is the date in the carpool's time zone, which is UTC until a coordinator sets it. Changing
  the zone can bring back yesterday, whose ticks can then be changed again.
- A trip's form begins with you as the driver, unless others ticked that day and you didn't.
- Someone who has left is shown as "Cy (has left)".
- A long name wraps. Your own is shortened with "…" in a wide screen's top bar, which has one line.
- If an earlier release let two people have one name, neither can save their seats until one renames.
- Balances are kept exactly, and shown in trips to two decimals.
- An admin who is added by the server's settings is called "Admin", or if that's taken, "Admin 2"
  and so on.
- A trip that was planned and never recorded counts for nothing. Those who ticked it, and the
  coordinators, are reminded of it for a week.
- Saturdays and Sundays are shown if the settings say so, or if they have a tick or a trip.
- "Repeat the week before" only adds ticks. Each is as it was seven days before, with your car or
  without.
- Removing a trip frees its day, so a trip on the wrong day is removed and recorded again.
- A member has at most one open report for each trip. It stays open until they withdraw it or a
  coordinator marks it as settled, even if the trip is corrected.
- Someone can be put on a trip as soon as they're invited.
