# Notes

## Open questions
1. **What does "except the first Monday" except, in "weekdays 9 to 5, closed for lunch, except the
   first Monday"?** It could be the opening hours or the lunch break. We close the whole day, so
   that nobody is sent to a locked door, and tell the editor that we assumed it.
2. **When is lunch?** With no times given, we take noon to 1 pm, and say so.
3. **Which night does a dated closure cancel?** We close both: the end of the night before, and all
   of the night that starts on the closed date, even its hours on the next morning.
4. **Is a date with no year a yearly closure?** We take only its next occurrence, and say so.
5. **Which days are holidays?** The spec has no list, so "closed on holidays" is held.
6. **How far ahead is "upcoming"?** An editor's preview covers the next 366 days.

## Rules that must always hold
1. A clinic is never shown as open during a dated closure, even in hours that run past midnight.
2. A phrase with a word that the service doesn't know is held, with each such word marked, and
   never reaches the directory.
3. Reading the service's own restatement, in either language, gives exactly the same open minutes.
4. A district's gaps are exactly the minutes in which none of its clinics is open.
5. No update is accepted until an editor has been shown the coverage that it would lose, for those
   very rows and the directory as it then stands.
6. Only an editor changes the directory. A clerk sees and sends only their own region's uploads.
7. An upload is decided once, and older hours never replace newer ones.
