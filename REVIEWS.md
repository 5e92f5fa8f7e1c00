# Reviews

## 2027-01-07, at 187ddc1
Tried on the built server:
- About 250 hand-written phrases in both languages. 150,000 drawn ones gave no panic, and none was
  held as `cannot_restate`.
- Spreadsheets that are cut short, ragged, doubled, or have stray or repeated columns.
- Strangers and another region's clerk, repeats, racing acceptances and removals, `kill -9` after
  taking a clinic off, removing an editor, and calendars in the years 0 and 9999.
- 2,000 clinics in 1,000 districts, half with 64 rules. No call took over about 3 s. Previewing 50
  holidays at once then gets 507, while 12 work. No real directory is like that.

All of the bugs are in reading phrases. Each phrase below is `clear`. The first of each bug was also
uploaded, accepted and seen in the public calendar, on January 7, 2027.

### Bugs, worst first
**1. The second of two closures is listed as the only hours that the clinic is open.**
- Input: `Mon-Fri 9am-5pm, closed Dec 24 1pm-5pm and Dec 31 1pm-5pm`, or `lun-ven 9h-17h, fermé le
  24 décembre de 13h à 17h et le 31 décembre de 13h à 17h`.
- Right: open from 9 am to 1 pm on both dates, or else held. The phrase closes both afternoons, and
  a clinic is never to be shown as open during a dated closure (SPEC.md, and rule 1 of NOTES.md).
- Got: December 24 is right. December 31 is **open from 1 pm to 5 pm**, and closed in the morning.
  The only assumption listed is `next_such_date`.
- Likewise with the hours first: `closed 1pm-5pm on Dec 24 and 2pm-5pm on Dec 31`. And every week:
  `Mon-Fri 9am-5pm, closed for lunch 12-1 Mon-Thu and 12-2 Fri` is open on Fridays only from noon to
  2 pm, and `Mon-Fri 9am-5pm, closed Wed 12pm-1pm and Fri 1pm-2pm` only from 1 pm to 2 pm.

**2. A range of days in a list of closed dates becomes opening hours for the dates after it.**
- Input: `Mon-Fri 9am-5pm, closed July 5-9, 12-16, Aug 2`.
- Right: closed July 5 to 9, July 12 to 16 and August 2, or else held, as it is without ", Aug 2".
  It's the same rule as in bug 1.
- Got: open as usual from July 12 to 16, and **open on August 2 from noon to 4 pm**. The only
  assumption listed is `next_such_date`.
- Likewise, `closed July 1, 19-23, Aug 2` opens August 2 from 7 pm to 11 pm, and `closed July 5-9,
  12-16, weekends and holidays` opens every weekend and holiday from noon to 4 pm.

**3. An exception to a dated closure applies all year, except in that closure.**
- Input: `Mon-Fri 9am-5pm. Closed July 1 to July 31, except open Saturdays 9am-noon`.
- Right: held, as `closed July 1-31 except open July 15 9-12` is. The phrase opens Saturdays only in
  July, and says nothing of any other Saturday.
- Got: **open every Saturday outside July**, such as January 9, and closed on July 3. So the
  district's Saturday morning gaps are hidden. The only assumption listed is `next_such_date`.
- Likewise, `lun-ven 9h-17h, fermé du 1er au 31 juillet sauf ouvert le mercredi de 9h à 12h` takes
  away Wednesday afternoons all year, and leaves July's Wednesdays closed.

**4. Later hours for one weekday also remove earlier hours that they don't overlap.**
- Input: `Mon-Sat 9am-5pm; Mon-Fri 6pm-9pm; Fri 6pm-8pm`.
- Right: Friday from 9 am to 5 pm and from 6 pm to 8 pm. NOTES.md says that later hours "replace the
  earlier hours that they overlap, and otherwise add to them".
- Got: Friday only from 6 pm to 8 pm, with `replaces_usual_hours` listed. parse.tests expects the
  same of `Mon-Tue 9-12, Mon-Tue 1-5, Tue 10-12`, so the owner may prefer to change NOTES.md.

### For the owner to decide
Each of these was tried, and could hurt a user. README.md or NOTES.md gives or allows the first seven.
1. A restart with a removed editor's name still in `EDITOR_NAME` lets them log in again, with the
   password in the settings. An unattended restart is enough.
2. A preview ends after 366 days. `closed Jan 10 2028 to Dec 31 2028`, for a district's only clinic,
   is accepted with nothing `losing`, and no later preview is asked for.
3. A date with no year applies once. `closed Dec 25` is open on later Christmases. Sent today,
   `closed Dec 24 to Jan 10` closes the next few days, and leaves next December open.
4. A clinic that's `closed holidays` is shown as open on any holiday that the editors haven't listed.
5. `Mon-Fri 8-9pm` and `Mon-Fri 8am-9` are each read as one hour, though 13 are likely meant.
6. A year covers only its own date. `closed Dec 24 and Dec 31, 2028` closes December 24 of 2027, and
   leaves that of 2028 open. `closed Dec 24 and 31, 2028` closes both in 2028.
7. `Mon-Fri 9-5, closed Thursday and Friday, July 2` closes every Thursday.
8. `sam 1h30-16h30` opens at 1:30 am, with no assumption listed, though `1h à 4h` is held as a slip.
9. A slash is a comma, so `closed 2027-12-20/2027-12-31` leaves the days between open. And `Mon-Fri
   9-5, closed 12-24` isn't held as a date in digits, but closes every afternoon.
