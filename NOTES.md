# Notes

## Open questions
None.

## Rules that always hold

### Who may see and do what
- People get in only by invitation, and a visitor sees only the sign-in form.
- A member sees everyone's name, seats, days, trips and balance, and every correction. A report of a
  mistake is seen only by its author and by coordinators, and email addresses only by coordinators.
- Only you say how many seats your car has, and only you tick your days, until they've passed. Leaving
  clears your coming days.
- A member records only a trip that they drove, at most 14 days back by the carpool's time zone, and
  with nobody who has left and has no tick for that day. None of that binds a coordinator, who can
  enter on the page any trip that the other rules allow.
- Only a coordinator corrects or removes a trip, changes the settings, or invites and disables people.
  An admin is a coordinator who also gives out roles.
- Nobody can take, be invited under or come back with the name of someone who is still in the
  carpool. Case, extra spaces and invisible characters don't make a name different.
- Extra spaces and invisible characters play no part in the order of names, in the line or in any
  list. A name is still saved and shown as it was typed.

### The ledger
- Everyone aboard, the driver and each guest too, owes exactly the same part of a trip, and the driver
  earns the whole of it. A guest has no name, account or balance. Their part is charged just once, to
  a host who is aboard.
- Balances are exact and add up to zero. Only a trip that you were on changes yours, and nobody drops
  out of the ledger, even if they leave.
- Each car is a trip of its own, with a driver, at least one coworker as a passenger, and at most 15
  aboard. None is recorded for a day that hasn't come, or for a year before 2000.
- Nobody is aboard twice on one day, whether by a record or by a correction. Of two records with anyone
  in common only the first is saved, even if the second is a coordinator's. Records with nobody in
  common are all saved, whatever was suggested.
- No form charges someone whose tick is out of sight, unless it has said so. Whoever is ticked stays
  in sight for as long as they have a box.
- A saved trip changes only with a coordinator's correction, which says who changed it and why.
  Nothing else adds a correction, and none is edited or removed. The trip still says who first
  recorded it, and when.
- A correction, a removal or a report is about one trip, shows which, and never passes to another. It
  changes no other trip, and makes no other trip's open form out of date. Guests that a correction
  doesn't touch keep their host, whoever now drives.
- Data that an earlier release saved still opens, with every trip and balance as it was, and each
  correction and report with its trip.

### Whose turn it is
- A day's waiting riders are those who ticked it and are on none of its trips. On a coming day, that's
  never someone who has left. They stand in line by who is furthest behind, then who drove least
  recently, then name. Never having driven is the least recent of all.
- A coming day has a suggestion whenever two or more are waiting and the offered seats suffice. It
  seats each of them exactly once, overfills no car, and uses the fewest offered cars possible.
- Nobody is asked to drive if a passenger who is further behind, or is level and drove less recently,
  could take their place with enough seats for everyone.
- The reason given for a suggestion is true of that day's riders and the cars that they offer.
- Repeating a week only adds ticks. Each is as yours was seven days before, with your car or without.

## Other rules that you'd notice

### People
- A car has 2 to 15 seats, with the driver's. Someone who hasn't said counts as having no car.
- Someone can be put on a trip as soon as they're invited. Once they've left, they're shown as
  "Cy (has left)".
- A new name shows in old trips too. If an earlier release let two people have one name, neither can
  save their seats until one renames.
- A long name wraps. Your own is shortened with "…" in a wide screen's top bar, which has one line.
- An admin who is added by the server's settings is called "Admin", or if that's taken, "Admin 2"
  and so on.

### The week
- "Today" is the date in the carpool's time zone, which is UTC until a coordinator sets it.
- Days can be ticked up to a year ahead. Your tick for today closes when you're on a trip, and a
  repeat then leaves it alone. Untick "I can drive", and you aren't suggested, however far behind.
- Saturdays and Sundays are shown if the settings say so, or if they have a tick or a trip.
- Drivers are chosen by going down the line, and taking each car's owner unless that makes it
  impossible to seat everyone in the fewest cars. If all the offered cars are too small, the app says
  how many seats are missing.
- The others are seated in line order, each in the car with the fewest aboard that has a free seat. A
  tie goes to the driver who is earlier in line. Passengers are shown by name, and a driver who has
  none is shown as driving alone, which isn't a trip.
- A tie that's settled by name says whether its riders have never driven, or last drove on the same
  day. If someone with too few seats is ahead of a tied driver, the reason adds "That's among the
  riders who have enough seats."
- Suggestions go by recorded trips, so one person can be suggested for several days running. Where
  making every suggested trip on earlier days would change who drives, the app also names the likely
  drivers, directly under the suggested ones and as legibly.
- The next trip is the first coming day with two or more waiting. Its banner tells a rider first whom
  they go with or pick up.
- While two or more are waiting on a past day, they and the coordinators are reminded of it, for a
  week. If that day has a trip, a single rider who didn't come isn't shown.

### A trip's form
- It begins with you as the driver, unless you're already on a trip, or others ticked that day and you
  didn't. If one offered car holds all the waiting riders, they're ticked. Otherwise it begins with any
  passengers who are suggested for you today, and on a past day with none.
- It offers everyone who is on no other trip that day and whom you may include, whether or not they
  ticked it. So a member who is on a trip gets no form. Nor does one who is more than 14 days late,
  even for a day before 2000, and they're told to ask a coordinator unless they're on one of its trips.
- Those who have left, even by a withdrawn invitation, are folded under "People who have left". One who
  is ticked or chosen as the driver is listed with the others, and unticking doesn't fold them away.
- Someone who is ticked can lose their box while it's open, by being put on another trip, or in a
  member's form by leaving. It says so, and they stay ticked until you press "Untick them". If it's the
  chosen driver who goes, it asks again who drove.
- A refusal names the people that it's about. For a record that has someone who is already on a trip,
  it also says who first recorded that trip, and comes ahead of a member's limits. A refusal by one of
  those limits says to ask a coordinator.
- A trip with more people than its driver's car has seats, counting guests, is saved after a warning.

### Guests
- A new trip's form has no guests. Whoever fills it in adds a row for each host, who may be the
  driver, with their number of guests. Two rows for one host add up, and 0 is the same as no row.
- Unticking a host doesn't take their guests off. The form says so, and is refused until the host is
  ticked again, or the guests are removed or given another host.
- A change of guests is enough for a correction. If they change after a correction's form was opened,
  its next save is refused as out of date. It then takes in the change, or asks whose guests to keep
  if both changed them.
- Guests are shown beside their host, as in "Cy and 1 guest", and are in every head count of a trip. A
  host's statement has one line for the trip, with the whole change. Only coworkers count in a
  suggestion's seats, or in the counts of drives and rides.

### After a trip
- Removing a trip frees those who were on it, so a trip on the wrong day is removed and recorded again.
  The removed trip stays on its day's page, with its history and its open reports.
- Passengers don't confirm a trip, but can report one of any age. A member has at most one open report
  for each trip. It stays open until they withdraw it or a coordinator marks it as settled, even if the
  trip is corrected or removed.
- Balances are shown in trips, to two decimals. Their table doesn't scroll sideways, and its bars are
  left out below 784 pixels.
- The search in Trips finds a day as it's shown, or as 2027-02-26. A weekday has to be typed as it's
  shown, such as "Wed", so that "Ed" doesn't find every Wednesday.
