# Reviews
Of the bugs below, only the second review's 4, 5 and 6 still stand. The phrases of each review's
first three are now held. The owner has settled the first review's bug 4, and both lists of
questions, as the program stands.

## 2027-01-07, at 187ddc1
Tried on the built server:
- About 250 hand-written phrases in both languages. 150,000 drawn ones gave no panic, and none was
  held as `cannot_restate`.
- Spreadsheets that are cut short, ragged, doubled, or have stray or repeated columns.
- Strangers and another region's clerk, repeats, racing acceptances and removals, `kill -9` after
  taking a clinic off, removing an editor, and calendars in the years 0 and 9999.
- 2,000 clinics in 1,000 districts, half with 64 rules. No call took over about 3 s. Previewing 50
  holidays at once then gets 507, while 12 work. No real directory is like that.

All of the bugs are in reading phrases. Each phrase below is `clear`. The first of each bug was also
uploaded, accepted and seen in the public calendar, on January 7, 2027.

### Bugs, worst first
**1. The second of two closures is listed as the only hours that the clinic is open.**
- Input: `Mon-Fri 9am-5pm, closed Dec 24 1pm-5pm and Dec 31 1pm-5pm`, or `lun-ven 9h-17h, fermé le
  24 décembre de 13h à 17h et le 31 décembre de 13h à 17h`.
- Right: open from 9 am to 1 pm on both dates, or else held. The phrase closes both afternoons, and
  a clinic is never to be shown as open during a dated closure (SPEC.md, and rule 1 of NOTES.md).
- Got: December 24 is right. December 31 is **open from 1 pm to 5 pm**, and closed in the morning.
  The only assumption listed is `next_such_date`.
- Likewise with the hours first: `closed 1pm-5pm on Dec 24 and 2pm-5pm on Dec 31`. And every week:
  `Mon-Fri 9am-5pm, closed for lunch 12-1 Mon-Thu and 12-2 Fri` is open on Fridays only from noon to
  2 pm, and `Mon-Fri 9am-5pm, closed Wed 12pm-1pm and Fri 1pm-2pm` only from 1 pm to 2 pm.

**2. A range of days in a list of closed dates becomes opening hours for the dates after it.**
- Input: `Mon-Fri 9am-5pm, closed July 5-9, 12-16, Aug 2`.
- Right: closed July 5 to 9, July 12 to 16 and August 2, or else held, as it is without ", Aug 2".
  It's the same rule as in bug 1.
- Got: open as usual from July 12 to 16, and **open on August 2 from noon to 4 pm**. The only
  assumption listed is `next_such_date`.
- Likewise, `closed July 1, 19-23, Aug 2` opens August 2 from 7 pm to 11 pm, and `closed July 5-9,
  12-16, weekends and holidays` opens every weekend and holiday from noon to 4 pm.

**3. An exception to a dated closure applies all year, except in that closure.**
- Input: `Mon-Fri 9am-5pm. Closed July 1 to July 31, except open Saturdays 9am-noon`.
- Right: held, as `closed July 1-31 except open July 15 9-12` is. The phrase opens Saturdays only in
  July, and says nothing of any other Saturday.
- Got: **open every Saturday outside July**, such as January 9, and closed on July 3. So the
  district's Saturday morning gaps are hidden. The only assumption listed is `next_such_date`.
- Likewise, `lun-ven 9h-17h, fermé du 1er au 31 juillet sauf ouvert le mercredi de 9h à 12h` takes
  away Wednesday afternoons all year, and leaves July's Wednesdays closed.

**4. Later hours for one weekday also remove earlier hours that they don't overlap.**
- Input: `Mon-Sat 9am-5pm; Mon-Fri 6pm-9pm; Fri 6pm-8pm`.
- Right: Friday from 9 am to 5 pm and from 6 pm to 8 pm. NOTES.md says that later hours "replace the
  earlier hours that they overlap, and otherwise add to them".
- Got: Friday only from 6 pm to 8 pm, with `replaces_usual_hours` listed. parse.tests expects the
  same of `Mon-Tue 9-12, Mon-Tue 1-5, Tue 10-12`, so the owner may prefer to change NOTES.md.

### For the owner to decide
Each of these was tried, and could hurt a user. README.md or NOTES.md gives or allows the first seven.
1. A restart with a removed editor's name still in `EDITOR_NAME` lets them log in again, with the
   password in the settings. An unattended restart is enough.
2. A preview ends after 366 days. `closed Jan 10 2028 to Dec 31 2028`, for a district's only clinic,
   is accepted with nothing `losing`, and no later preview is asked for.
3. A date with no year applies once. `closed Dec 25` is open on later Christmases. Sent today,
   `closed Dec 24 to Jan 10` closes the next few days, and leaves next December open.
4. A clinic that's `closed holidays` is shown as open on any holiday that the editors haven't listed.
5. `Mon-Fri 8-9pm` and `Mon-Fri 8am-9` are each read as one hour, though 13 are likely meant.
6. A year covers only its own date. `closed Dec 24 and Dec 31, 2028` closes December 24 of 2027, and
   leaves that of 2028 open. `closed Dec 24 and 31, 2028` closes both in 2028.
7. `Mon-Fri 9-5, closed Thursday and Friday, July 2` closes every Thursday.
8. `sam 1h30-16h30` opens at 1:30 am, with no assumption listed, though `1h à 4h` is held as a slip.
9. A slash is a comma, so `closed 2027-12-20/2027-12-31` leaves the days between open. And `Mon-Fri
   9-5, closed 12-24` isn't held as a date in digits, but closes every afternoon.

## 2027-01-07, at 88723f4
A second look at the same code, so the four bugs above still stand. Tried on the built server:
- About 190 more phrases, mostly closures that mix dates, weekdays and hours.
- Data written by two earlier releases (2ba500d and 9b854a8), with waiting uploads, opened by this one.
- A journal that's cut short, emptied, missing or has a bit flipped, and a second server on the same
  data. Each is refused with a reason. Data reached through a link opens.
- A token across a restart and across a change of date, a repeated `Idempotency-Key`, excluding 999
  rows, and paging through 1,000 rows and 1,200 uploads.
- Clerks with accented or email names, a changed password, a removed clerk, and 25 wrong passwords.
- Spreadsheets with a byte-order mark, tabs, blank rows and line breaks in cells.

Only the phrases gave bugs. Each phrase below is `clear`. The first of each bug was also uploaded,
accepted and seen in the public calendar, on January 7, 2027.

### Bugs, worst first
In bugs 1 to 3, as in the last review's first two, hours that the phrase closes become opening hours.
Bugs 1 and 3 show a clinic as open during a dated closure, against SPEC.md and rule 1 of NOTES.md.
For any of the six, holding the phrase would be right too.

**1. Closing some Fridays' afternoons closes every Friday, and opens just those afternoons.**
- Input: `lun-ven 9h-17h, fermé les vendredis 2 et 9 juillet de 13h à 17h`, or `Mon-Fri 9am-5pm,
  closed Fridays July 2 and 9 from 1pm to 5pm`.
- Right: open from 9 am to 1 pm on July 2 and 9, and as usual on other Fridays. Without its hours,
  the French phrase is held.
- Got: **open from 1 pm to 5 pm on July 2 and 9**, and closed on all other Fridays, such as January
  8. The only assumption listed is `next_such_date`.
- Likewise: `closed Thu-Fri, July 1 and 2, 1pm-5pm`, which closes all other Thursdays and Fridays.

**2. A weekday after a closure's dates turns the closed hours into opening hours, for every week.**
- Input: `Mon-Fri 9am-5pm. July 1 to August 31: closed Fridays 1pm-5pm`, or `lun-ven 9h-17h, fermé
  du 1er juillet au 31 août le vendredi de 13h à 17h`.
- Right: the usual hours, less the summer's Friday afternoons.
- Got: **closed for all of July and August**, and open on all other Fridays only from 1 pm to 5 pm.
  It lists `next_such_date` and `replaces_usual_hours`.
- Likewise with one date. `Mon-Fri 9am-5pm, closed Dec 24 (Friday) from 1pm to 5pm` closes all of
  December 24, and takes away every Friday morning, though `closed Friday, Dec 24 from 1pm to 5pm` is
  read rightly. And `Mon-Fri 9am-5pm, closed July 3 (Saturday) 9am-noon` **opens all other Saturday
  mornings**, which hides the district's gaps.

**3. A closure's hours, after a comma, open the closed dates that follow them.**
- Input: `Mon-Fri 9am-5pm, closed Dec 24, 1pm-5pm, Dec 25 and Dec 26`.
- Right: closed on the afternoon of December 24, and on December 25 and 26. The phrase opens nothing
  after "closed", and NOTES.md holds clauses that can be cut apart in two ways.
- Got: closed all of December 24, and **open on December 25 and 26 from 1 pm to 5 pm**, which are a
  Saturday and a Sunday. The only assumption listed is `next_such_date`.
- The last review's bug 1 is wider too, since the first closure needs no hours. `closed weekends
  and 1pm-5pm on Wednesdays` and `fermé le midi et le mercredi de 13h à 17h` each leave Wednesday open
  only from 1 pm to 5 pm. `closed for lunch (Fridays 12-2)` leaves Friday open only from noon to 2 pm.

**4. After a date, "the first and last Friday" loses the first Friday.**
- Input: `Mon-Fri 9am-5pm, closed July 1 and the first and last Friday of each month`.
- Right: closed on July 1 and on both Fridays, as it is when the date comes last. With "first and
  third", it's held.
- Got: **open on the first Friday of every month**, such as February 5. The restatement leaves it
  out, and the only assumption listed is `next_such_date`.
- Likewise, "the second and last Friday" leaves the second Friday open, and closes July 2 instead.

**5. "Except open" keeps the usual hours if it also names a day that had none.**
- Input: `Mon-Fri 8am-noon, except open Fri and Sat 1pm-5pm`, or `lun-ven 8h-12h, sauf ouvert vendredi
  et samedi de 13h à 17h`.
- Right: Friday only from 1 pm to 5 pm, as it is without "and Sat". "Except" takes Friday out of the
  usual hours.
- Got: **Friday is also open from 8 am to noon**, with no assumption listed.
- Likewise if its days span two clauses: `Mon-Wed 8am-noon, Thu-Fri 9am-noon, except open Wed and Thu
  1pm-5pm` keeps both mornings.

**6. A lunch whose day and hours come first closes the whole day.**
- Input: `Mon-Fri 9am-5pm, Wed 12pm-1pm closed for lunch`.
- Right: Wednesday from 9 am to noon and from 1 pm to 5 pm, and the other days from 9 am to 5 pm.
- Got: **never open on Wednesdays**, and closed for lunch on the other four days. The restatement has
  Wednesday both open and closed from noon to 1 pm. It lists `lunch_hour`, `replaces_usual_hours` and
  `shared_break`.

### For the owner to decide
Each of these was tried, and could hurt a user.
1. `Fermé du 1er au 31 juillet en tout temps` and `Closed Sundays, 24 hours` list the clinic as open
   around the clock at all other times. If those words belong to the closure, the phrase has no
   opening hours, and NOTES.md would hold it.
2. `Mon-Fri 9am-5pm and 6pm-9pm (except Friday)` closes all of Friday, with no assumption listed,
   though only the evening may be meant. It's held if "Mon-Fri" is written before each range.
3. In `Fri 10pm-6am, closed Fri 2am-3am`, the closure falls before the night starts, and closes nothing.
   The clinic is shown as open from 2 am to 3 am that night, with no assumption listed.
4. `closed July 1/27` closes July 1 and July 27, though 27 may be the year.
5. `Fri 6-12pm` is read as 6 am to noon, though `9-12am` is held as a likely slip.
6. A district that's added with a mistyped region or name can't be changed or removed. It stays in the
   public list, and its id stays taken.
7. A removed clerk's waiting uploads can still be accepted, and no reply says which clerk sent an
   upload. So an editor who removes a clerk for misuse can't pick out that clerk's uploads.
