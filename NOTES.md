# Notes

## Rules that must always hold
1. A clinic is never shown as open during a dated closure, even in hours that run past midnight. If
   it's closed on holidays, that goes for each listed date too, unless it gave that date its own
   hours.
2. A phrase with a word that the service doesn't know is held, with each such word marked, and
   never reaches the directory.
3. Within the limits that README.md gives, hours that a phrase closes are never listed as opening
   hours, and words about certain dates never change the hours of the rest of the year.
4. Whatever the list of holidays holds, a phrase reads the same, and reading the service's own
   restatement, in either language, gives exactly the same open minutes. The list makes no
   difference to the minutes of a phrase that doesn't mention holidays.
5. A district's gaps are exactly the minutes in which none of its clinics is open, and taking a
   clinic off never changes them.
6. No upload is accepted, and the list of holidays never changes, until that editor has been shown
   the coverage that would be lost, for those very rows or dates, and for the list and the directory
   as they then stand.
7. Only an editor changes the directory, takes a clinic off it or changes the list of holidays, and
   a restart doesn't undo any of those.
8. A clerk sees and sends only their own region's uploads.
9. An upload is decided once, and older hours never replace newer ones, even if their clinic has been
   taken off the directory since.
10. A removed editor can do nothing, even after a restart. Starting the service with their name
    makes a new account, which none of their old sessions opens.
11. At least one editor always remains, even if two remove each other at once.

## Other rules
Times
- Times with no am or pm are read only if they fit between 6 am and 10 pm in just one way. So "9-5"
  is read, and "7-9" is held. If just one end says am or pm, the shorter reading is taken.
- "9h à 5h", "1h à 4h" and "9am-9am" are held as likely slips. "The next day" settles the first and
  the last, and "du matin" the second.
- A range of over 12 hours is held if one end says its half of the day, and the other is written
  like "5 h" or "05:00", as in "de midi à 5 h" or "01:00-05:00 pm". But beside "minuit" or "le
  lendemain", a time from 6 h on is on the 24-hour clock. "12 h du matin" or "du soir" is held.
- "The next day" doesn't settle "9am-12am", or a bare start, as in "9-12:30am". "12am-midnight" is
  held too, since it may start at noon.
- Minutes are counted on the wall clock, so a day on which the clocks change still has 1,440.

Days and dates
- A range with no year is the one that's under way, if there is one, and otherwise the next. Dates
  in the past are allowed, back to the year 2000.
- A range includes its last day, so "closed Dec 24 until Jan 3" closes January 3.
- A date in digits has to be written as 2027-12-25, since 03/04 differs between the two languages.
- A weekday that's written before a date is part of it, even across a comma, and has to match it.
  So "closed Monday, March 1" and "closed Mon. March 1" close just that date. Across a line break or
  a closing bracket, the two are held.
- "1-3 July 10-14" is held, since either range may be the days. So are "Dec 25, 2 Jan 9-12", "31 et
  1er janvier" and "17 h 24 et 25 décembre". But "17 h 30" is half past, unless the 31st comes next.
- Hours for a date, a holiday or a day of the month replace only the hours that start on that day.
- Hours for a range of dates are held, and so is a range straight after hours, as in "Sat 9-1 May
  1-31".
- Later hours for fewer weekdays add to the earlier hours if they overlap none. Otherwise they
  replace, on their own days, all the hours of each earlier clause that names those days and more.
  So in "Mon-Sat 9am-5pm; Mon-Fri 6pm-9pm; Fri 6pm-8pm", Friday is open only from 6 pm to 8 pm. Any
  other overlap, or hours for a day that's also closed, is held.

Lists
- "And" between two days, or two ranges of hours, makes one list, as in "closed 12-1 Wed and Fri".
  Without it, dates or holidays don't join weekdays, so "closed holidays, Sat 9-1" is two clauses.
- Clauses that run together are held if they can be cut apart in two ways, as in "Mon 9-12, 1-5 Tue,
  Wed 8-4", "closed Dec 25 and Wed closed 1-3" or "closed Dec 25, Sundays, Mon-Fri 9-5". A line
  break counts as a comma, so that a list can go on after it.
- After a list of closed days, "for lunch" and "24 hours" count as hours, and are held. "The first
  and third Monday" is such a list. "Sun and Wed closed 1-5" closes 1-5 on both.

Closures
- A closed date, holiday or day of the month loses both of its nights: the end of the night before,
  and all of the night that starts on it, even its hours on the next morning. But "closed Sundays"
  only takes away Sunday's own hours, so Saturday night still runs past midnight.
- A closure with hours closes just those hours on the days named, and does so even on a date that
  has special hours.
- A closure at the end of a phrase cuts all the hours before it, so "Mon-Fri 9-5; Sat 9-3, closed
  July 1-31" closes the weekdays too.
- A break that names no days applies to the days of the hours written before it, back to the last
  hours that had their own break. On those days it also cuts a date's special hours, even ones
  written after it. If it cuts the hours of two or more clauses, the reading lists `shared_break`.
- Lunch is noon to 1 pm, and the reading says so. But times straight after "closed for lunch" are
  the lunch's own.
- In "weekdays 9 to 5, closed for lunch, except the first Monday", the exception closes that whole
  day, so that nobody is sent to a locked door. The reading says that this was assumed.
- "Except Friday 9-12" and "except 9-12 on Friday" are held, since they don't say open or closed.
- Days after "except", or closed in brackets, are held if they could be an exception to just the
  hours before them and would close other hours too, as in "Mon-Fri 9-5, Sat 9-1 except July 1-31".
- A phrase with closures and no opening hours is held, unless it only says "closed".

Where a closure stops (README.md has the rules)
- "Except Sunday" is a closure too. But in "daily except Sunday 9-5", the hours are those of
  "daily".
- A slash or a bracket isn't a comma there, and the period of "Dec." or "p.m." isn't a full stop. If
  several signs come between, one that sets the hours apart is enough, even with "and" after it.
- "Hours" and "opening hours" don't say "open". "For lunch" and "24 hours" are a closure's hours.
- A weekday has hours once an earlier clause has given it weekly ones. "The first Sunday" is a day
  of the month, and not a weekday.
- A bare range could be days if it's two whole numbers that rise from 1 or more, even ones before
  the closed date. So "closed Dec 25, 9-12 Sat" and "daily except Dec 25, 9-17" are held, and "9-5"
  or "9h-12h" there is read. That rule doesn't reach across a full stop, a semicolon or "closed".
- A weekday in brackets is held after "July 3 closed" too, and even if "open" follows it. But
  "closed July 3 (open Sat 9-12)" is read, and that rule stops at a full stop or a semicolon.
- "Except open" after closed dates or holidays is held across any sign, even a full stop, and even
  if the closure names weekdays too.

Holidays in a phrase
- A closure of a date or of a day of the month beats holiday hours, and the phrase isn't held for
  that.
- Holiday hours apply on any weekday, even one that the phrase says is closed. If some weekday has
  no weekly hours, the reading lists `holiday_any_weekday`, and so does that of its restatement.
- A date that has its own hours is no holiday for that clinic. Neither its holiday hours nor its
  holiday closures start on that date.
- Holiday hours together with a whole-day holiday closure are held as `conflict`. That includes
  "daily 9-5 except holidays; holidays 10-2".
- "The statutory holidays" and "tous les jours fériés" are just the holidays. "Weekend public
  holidays" is held, as "Monday holidays" is.
- In lists, breaks and exceptions, holidays follow the rules for dates, and may fall on any day. So
  "Mon-Fri 9-5, Sat 9-1 except holidays" and "daily 9-5; holidays 10-2 except Dec 25" are held.
  So is "except", straight after holiday hours, with a weekday that their clause doesn't name, as
  in "holidays 10-2 except Sundays".

The list of holidays
- No date in a change may be repeated, added if it's listed, or removed if it isn't, so renaming a
  holiday takes two changes. The dates are checked before the token is.
- A change's preview covers each district that has a clinic whose hours mention holidays. It ends
  with its last day, so for a holiday on that day, it leaves out the next morning.
- `last_holiday` is the latest date of the list as it stands, even in the preview of a change.

Uploads
- Each phrase is in one language, which is found from its words. Its messages are in that language.
- A row replaces all of its clinic's hours. A clinic that's closed for good is listed as closed
  until an editor takes it off.
- An id has 1 to 64 lower-case letters, digits or hyphens, and a clinic's is its region's own. A bad
  id, name or size refuses the whole upload.
- A spreadsheet is refused if it has words outside its four columns.
- A row is also held if its district isn't in the clerk's region, or its clinic is listed twice.
- An upload has up to 1,000 rows and 1 MiB, and a phrase up to 8,000 bytes and 64 ranges of hours and
  closures. A region can have 20 uploads waiting.
- A preview's token lasts until midnight, until the hours change in a district that it covers or
  would now cover, or until the list of holidays differs, even in a name. Taking a clinic off such a
  district ends it too.
- Losing coverage doesn't stop an editor from accepting an upload.

Taking a clinic off
- It goes by the hours that are listed, whatever uploads are waiting.
- Accepting a waiting row that was sent after the upload that closed the clinic lists the clinic
  again, even if the row only says "closed".

Accounts and districts
- Any editor can remove any other.
- A removed clerk's waiting uploads can still be accepted, and no reply says which clerk sent one.
- A district can't be changed or removed once it's added.
- Starting the service with a name that's in use changes nothing, even if it's now a clerk's.
