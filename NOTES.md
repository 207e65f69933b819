# Notes

## Open questions
None.

## Rules that always hold

### Who may see and do what
- A visitor sees only the sign-in form. People get in by invitation.
- A member sees everyone's name, seats, days, trips and balance, and every correction.
- Only you tick your days, and only you say how many seats your car has. If you leave the carpool,
  your coming days are cleared.
- A member records only a trip that they drove. A coordinator can record one for any driver.
- By no route does a member add a trip more than 14 days back, by the carpool's time zone, or one with
  someone who has left and has no tick for that day. Neither limit binds a coordinator.
- A coordinator can enter on the page any trip that the rules allow them.
- Only a coordinator corrects or removes a trip, or changes the carpool's settings.
- A report of a mistake is seen only by the person who wrote it and by coordinators.
- Only coordinators see email addresses, invite people and disable them. An admin is a coordinator
  who also gives out roles.
- Nobody can take, be invited under or come back with the name of someone who is still in the
  carpool. Case, extra spaces and invisible characters don't make a name different.
- Extra spaces and invisible characters play no part in the order of names, in the line or in any
  list. A name is still saved and shown as it was typed.

### The ledger
- Everyone aboard, the driver and each guest too, owes exactly the same part of a trip, and the driver
  earns the whole of it.
- A guest has no name, account or balance. Their part is charged just once, to their host.
- Everyone's balances add up to exactly zero.
- A car that you weren't in never changes your balance. So a guest's host is always aboard.
- Each car is a trip of its own. By no route is anyone on two trips on one day.
- Two records for one day that have anyone in common are the same trip. Only the first is saved, even
  if the second is a coordinator's. Records with nobody in common are all saved, whatever was suggested.
- No trip is recorded for a day that hasn't come, or for a year before 2000.
- No form charges someone whose tick is out of sight, unless it has said so. Whoever is ticked stays
  in sight for as long as they have a box.
- A trip has a driver and at least one coworker as a passenger, and nobody is aboard twice.
- A saved trip never changes without a correction that says who changed it, and why. Corrections are
  never edited or removed.
- A correction is only added when a coordinator changes or removes that trip, and is in their name.
- A correction, a removal or a report is about one trip, and shows which. It stays with that trip even
  if its driver is corrected, and never passes to another.
- A report that was saved with only its day, before days had several cars, stays with the last trip
  that the day had by then. If one was removed before that, it says that it may be about an earlier one.
- Guests that a correction doesn't touch stay as they were, with the same host, whoever now drives.
- Changing one trip never changes another, or makes another's open form out of date.
- A trip always says who first recorded it, and when, however it's corrected.
- Nobody drops out of the ledger, even if they leave the carpool.
- Data that an earlier release saved still opens, with every trip and balance as it was, and each
  correction and report with its trip.

### Whose turn it is
- A day's waiting riders are those who ticked it and are on none of its trips. They stand in line by
  who is furthest behind, then who drove least recently, then name. Never having driven is the least
  recent of all.
- A suggestion seats every waiting rider exactly once, overfills no car, and uses the fewest offered
  cars possible.
- Nobody is asked to drive if a passenger who is further behind, or is level and drove less recently,
  could take their place with enough seats for everyone.
- There's a suggestion whenever two or more are waiting on a coming day and the offered seats suffice.
- The reason given for a suggestion is true of that day's riders and the cars that they offer.
- Guests play no part in ticks, reminders or the seats of a suggestion.
- Someone who has left is never counted among a coming day's riders.
- Nobody changes their tick for a day that has passed.
- Repeating a week never offers your car on a day when you didn't offer it the week before.

## Other rules that you'd notice
- Seats include the driver's. A car has 2 to 15, and a trip has at most 15 people, with its guests.
- Someone who hasn't said how many seats they have counts as having no car.
- You may decline to drive, however far behind you are. Untick "I can drive", and you aren't
  suggested for that day.
- Suggestions go by recorded trips, so one person can be suggested for several days running. Where
  making every suggested trip on earlier days would change who drives, the app also names the likely
  drivers, directly under the suggested ones and as legibly.
- If riders are level, and have never driven or last drove on the same day, the first by name is first
  in line. The reason says which it was.
- If someone with too few seats is ahead of a tied driver in line, the reason adds "That's among the
  riders who have enough seats."
- Drivers are chosen by going down the line, and taking each car's owner unless that makes it
  impossible to seat everyone in the fewest cars.
- The others are seated in line order, each in the car with the fewest aboard that has a free seat. A
  tie goes to the driver who is earlier in line. Passengers are shown by name.
- A driver who is left without passengers is shown as driving alone, which isn't a trip.
- If all the offered cars together are too small, nobody is suggested, and the app says how many seats
  are missing.
- The next trip is the first coming day with two or more waiting. Its banner tells a rider first whom
  they go with or pick up.
- Within a member's limits, a driver's word is enough. Passengers don't confirm a trip.
- A trip with more people than its driver's car has seats, counting guests, is saved after a warning.
- Whoever records a trip can add guests, and says who is the host of each. A host may have several,
  and may be the driver. A new trip's form begins with none.
- A form has a row for each host and their number of guests. Two rows for one host add up, and 0 is
  the same as no row.
- Unticking a host doesn't take their guests off. The form says so, and is refused until the host is
  ticked again, or the guests are removed or given another host.
- A correction may do no more than add guests, take them off or change their host.
- If a trip's guests change after its correction form was opened, the form's next save is refused as
  out of date. It then takes in the change, or asks whose guests to keep if both changed them.
- A saved trip's guests are shown beside their host, as in "Cy and 1 guest", and are in every head
  count. A host's statement has one line for the trip, with the whole change. The counts of drives and
  rides ignore guests.
- Leaving, or having no car, doesn't change a balance. So a rider with no car keeps falling behind.
- Members change their own names, and a new name shows in old trips too.
- The name of someone who has left may be taken. They can't come back until its new owner renames.
- Days can be ticked up to a year ahead. Your tick for today closes when you're on a trip, and a
  repeat then leaves it alone.
- For a day more than 14 days back, even one before 2000, a member gets no form. Unless they're on one
  of its trips, they're told to ask a coordinator, who can record any day from the year 2000 on.
- A trip can include people who hadn't ticked it. But if one of those has left by the time that a
  member saves it, the whole record is refused. The refusal names them, and says to ask a
  coordinator.
- A record that has someone who is already on a trip is refused ahead of those two refusals. That
  names those in common, and who first recorded their trips.
- A correction that would put someone on two trips is refused, naming them.
- A form offers only people who are on no other trip that day, and a member's only those whom they
  may include. So a member who is on a trip gets no form for another. A coordinator's forms offer
  everyone who has left, even by a withdrawn invitation.
- Those who have left are folded under "People who have left". One who is ticked or chosen as the
  driver is listed with the others, and unticking them doesn't fold them away again.
- Someone who is ticked can lose their box while a form is open, by being put on another trip, or in a
  member's form by leaving. The form says so, and they stay ticked until you press "Untick them". If
  it's the chosen driver who goes, the form asks again who drove.
- A member can report a mistake in a trip of any age.
- "Today" is the date in the carpool's time zone, which is UTC until a coordinator sets it.
- A trip's form begins with you as the driver, unless you're already on a trip, or others ticked that
  day and you didn't.
- If one offered car holds all the waiting riders, the form begins with them ticked. Otherwise it
  begins with any passengers who are suggested for you today, and on a past day with none.
- Someone who has left is shown as "Cy (has left)".
- A long name wraps. Your own is shortened with "…" in a wide screen's top bar, which has one line.
- If an earlier release let two people have one name, neither can save their seats until one renames.
- Balances are kept exactly, and shown in trips to two decimals.
- The balances table doesn't scroll sideways. Its bars are left out below 784 pixels.
- An admin who is added by the server's settings is called "Admin", or if that's taken, "Admin 2"
  and so on.
- A trip that was planned and never recorded counts for nothing. While two or more are waiting on a
  past day, they and the coordinators are reminded of it, for a week.
- On a past day that has a trip, the week doesn't show a single rider who ticked it and didn't come.
- Saturdays and Sundays are shown if the settings say so, or if they have a tick or a trip.
- "Repeat the week before" only adds ticks. Each is as it was seven days before, with your car or
  without.
- Removing a trip frees those who were on it, so a trip on the wrong day is removed and recorded again.
  The removed trip stays on its day's page, with its history and its open reports.
- A member has at most one open report for each trip. It stays open until they withdraw it or a
  coordinator marks it as settled, even if the trip is corrected or removed.
- The search in Trips finds a day as it's shown, or as 2027-02-26. A weekday has to be typed as it's
  shown, such as "Wed", so that "Ed" doesn't find every Wednesday.
- Someone can be put on a trip as soon as they're invited.
