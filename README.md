# Clinic Opening Hours Intake

This is an HTTP service for a provincial health portal that lists walk-in clinics. The clinics'
opening hours arrive as loose phrases in English or French, such as "weekdays 9 to 5, closed for
lunch". The service reads them into calendars, and shows when a district would have nothing open.

Each region's clerks upload the phrases, with a row for each clinic. A row is *clear* if the service
could read it, and otherwise it's *held*. An editor previews which districts would lose coverage,
and then accepts the clear rows into the public directory and returns the rest. Editors also keep
the province's list of holidays.

## A first run
Build the service, and start it with a first editor:

    stet build
    EDITOR_NAME=eve EDITOR_PASSWORD='a long password' tmp/main

It listens on 127.0.0.1:8080, and keeps its data in data/. The examples need curl and Python 3, and
each builds on those before it. Run them in a second shell, starting with these helpers:

    api=127.0.0.1:8080
    field() { python3 -c "import json, sys; print(json.load(sys.stdin)['$1'])"; }
    get() { curl -s -w '\n' "$api$2" -H "Authorization: Bearer $1"; }
    post() { curl -s -w '\n' "$api$2" -H "Authorization: Bearer $1" -H 'Content-Type: application/json' -d "$3"; }
    log_in() { curl -s $api/login -d "name=$1&password=$2" | field token; }

Eve, the editor, adds a district and a clerk for its region:

    eve=$(log_in eve 'a long password')
    post $eve /districts '{"id": "hull", "name": "Hull", "region": "west"}'
    post $eve /clerks '{"name": "ann", "password": "another password", "region": "west"}'
    ann=$(log_in ann 'another password')

Ann, the clerk, uploads two rows, and Eve looks at how they were read:

    id=$(post $ann /uploads '{"rows": [
      {"clinic": "main", "name": "Main Street", "district": "hull",
       "hours": "weekdays 9 to 5, closed for lunch, except the first Monday"},
      {"clinic": "parc", "name": "Clinique du Parc", "district": "hull",
       "hours": "samedi de 9 h à 13 h, sur rendez-vous"}]}' | field id)
    get $eve /uploads/$id/rows

The first row is restated as "Open Monday to Friday from 9 am to 5 pm. Closed Monday to Friday from
noon to 1 pm. Closed the first Monday of each month.", with a list of what was assumed. The second
is held, and its unknown words are marked: `samedi de 9 h à 13 h, [[sur]] [[rendez]]-[[vous]]`.

Eve previews the upload, and sees that no district is `losing` coverage. She accepts it with that
preview's token, which lists Main Street and returns the other row. Hull's gaps are then the times
when Main Street is closed:

    get $eve /uploads/$id/preview
    token=$(get $eve /uploads/$id/preview | field preview)
    post $eve /uploads/$id/accept "{\"preview\": \"$token\"}"
    get $eve '/districts/hull/gaps?days=7'

An upload changes only the clinics that it names, so a clerk needn't send the others again.

## Holidays
The province has one list of holidays, which is empty at first. Editors must keep it filled, since
a clinic that's "closed holidays" is shown with its usual hours on any date that isn't listed.
Previews and gaps give `last_holiday`, the list's latest date or null, to show when it's running
out. A phrase that doesn't mention holidays keeps its usual hours on them.

An editor previews a change, and then makes it. It reaches listed clinics and waiting uploads at
once. It has 1 to 50 dates, each from today to the preview's last day, which is 365 days later:

    day=$(python3 -c 'import datetime as d; print(d.date.today() + d.timedelta(30))')
    add="\"add\": [{\"date\": \"$day\", \"name\": \"Founders' Day\"}]"
    token=$(post $eve /holidays/preview "{$add}" | field preview)
    post $eve /holidays "{$add, \"preview\": \"$token\"}"
    get $eve /holidays

## Taking a clinic off
An editor can take off a clinic that has closed for good, or was listed under a mistyped id. Its
clerk has to upload it as closed first, and that upload has to be accepted. The clinic then has no
opening hours to lose, so taking it off needs no preview of its own:

    id=$(post $ann /uploads '{"rows": [{"clinic": "main", "name": "Main Street",
      "district": "hull", "hours": "closed permanently"}]}' | field id)
    token=$(get $eve /uploads/$id/preview | field preview)
    post $eve /uploads/$id/accept "{\"preview\": \"$token\"}"
    curl -s -X DELETE $api/regions/west/clinics/main -H "Authorization: Bearer $eve"
    get $eve /districts/hull/clinics

It leaves its district's list, and its calendar gets 404. Decided uploads still show its rows. An
upload that was sent before the one that closed it can't bring it back, since that row is returned
as `superseded`. If it reopens, its clerk sends a new upload with the same id, in any district of
the region.

## Routes
| Route | Who | What |
|-|-|-|
| `POST /login`, `/logout`, `/password` | anyone with an account | `name` and `password` give a `token`. To change one, send `password` and `new_password` |
| `POST /clerks`, `GET /clerks`, `DELETE /clerks/:id` | editor | Each clerk has one region |
| `GET /editors`, `DELETE /editors/:id` | editor | Each has an `id` and a `name`. Removing one ends their password and sessions at once, and undoes none of their decisions. Removing oneself gets 409 `own_account` |
| `POST /districts` | editor | Each district is in one region |
| `POST /readings` | clerk, editor | Reads `{"hours": …}` and saves nothing |
| `POST /uploads`, `/uploads/csv` | clerk | Rows or columns of `clinic`, `name`, `district` and `hours` |
| `GET /uploads?pending=true`, `/uploads/:id`, `/uploads/:id/rows` | its region's clerks, editor | Each row's status, with its schedule and restatements, or its marked words |
| `GET /uploads/:id/preview?exclude=2&exclude=5` | the same | The districts that are `losing`, and each changed district's first 10 `lost`, `gained` and `gaps` periods |
| `GET /uploads/:id/preview/:district` | the same | All of one district's periods. It takes `exclude` too |
| `POST /uploads/:id/accept` | editor | Takes the `preview` token from their own preview, the same `exclude`, and perhaps a `note` |
| `POST /uploads/:id/return` | editor | Returns every row, perhaps with a `note` |
| `POST /holidays/preview` | editor | Takes `add` (each a `date` and `name`), `remove` (dates), or both, and changes nothing. It answers as an upload's preview does, but with all of the `lost` periods |
| `POST /holidays` | editor | Takes the same, with the `preview` token from their own preview. It answers 204, or 409 `stale_preview` |
| `GET /holidays` | anyone | Each `date` and `name`, in date order |
| `GET /districts/:id/gaps?days=14` | clerk, editor | When nothing will be open, for up to 366 days |
| `GET /districts`, `/districts/:id/clinics` | anyone | The directory |
| `GET /regions/:region/clinics/:id/calendar?from=2027-03-01&days=14` | anyone | A clinic's open periods |
| `DELETE /regions/:region/clinics/:id` | editor | Takes a clinic off the directory, and answers 204. One with any opening hours gets 409 `has_hours`, even if they're all past or all closed. One that isn't listed in that region gets 404 |
| `GET /healthz` | anyone | Whether it's up |

A list takes `limit` and `cursor`, and has a `next` cursor until its last page.

## Phrases
### What a clerk should write
The service reads phrases like these, and src/phrase/vocabulary.stet has every word that it knows.
A clerk can try a phrase with `POST /readings` before uploading it.

| | English | French |
|-|-|-|
| Weekly | `Mon-Fri 8:30-12 and 1-5, Sat 9am-noon` | `du lundi au vendredi de 8 h 30 à 17 h` |
| Nights | `Fri-Sat 10pm-2am`, `24/7` | `ven-sam 22h-2h`, `en tout temps` |
| Breaks | `daily 9-5, closed for lunch` | `en semaine 9h-17h, fermé de midi à 13 h` |
| Monthly | `weekdays 9-5 except the last Friday` | `le 1er samedi du mois de 9 h à midi` |
| Dates | `24/7, Dec 24 9-12, closed Dec 25 to Jan 2` | `7j/7 8h-20h, fermé du 24 au 26 décembre 2027` |
| Holidays | `Mon-Fri 8am-8pm, weekends and holidays 9-4`, `24/7, closed statutory holidays` | `lun-ven 9h-17h, fermé les jours fériés` |
| Never open | `closed permanently` | `fermé jusqu'à nouvel ordre` |

A few habits avoid most holds and misreadings:
- Write a sentence for each part, and start it with "Open" or "Closed".
- Give each time its am or pm, and write `noon` or `midnight` for 12 o'clock.
- Give each date its month and year. A date with no year isn't yearly, and means only its next
  occurrence. The reading says so.
- Write "and" between weekdays and "holidays", as in `closed weekends and holidays`.
- Give weekly hours only if they apply all year. For a season, list the dates that are open, and
  close the others, as in `closed July 1-2 and July 4-9. Open July 3 9am-noon`.

### What's held
A held row can't be accepted, and its reading marks the words at fault. A phrase is held if it has a
word that the service doesn't know, contradicts itself or could mean two things. These are the
wordings that a clerk is likeliest to meet, and NOTES.md says how the other unclear cases are
settled. An example that only closes is meant to follow the clinic's usual hours, such as `Mon-Fri
9am-5pm,`.

| What's held | Example | Write this instead |
|-|-|-|
| "The holidays", which often means the Christmas break | `closed the holidays` | `closed statutory holidays`, or the dates |
| Holidays after weekdays, with only a space or a comma | `closed Monday holidays`, `Sat, Sun, holidays 9-4` | `closed Mondays and holidays`, `Sat, Sun and holidays 9-4` |
| Hours after "closed" and a list of two or more days or dates. A single range, or one word such as "weekends", is no list | `closed Dec 25 and Dec 31 12-5` | `closed 12-5 on Dec 25 and Dec 31`, or a closure for each |
| Hours straight after a closure that say neither "open" nor "closed", whether they come before or after their own days. The next section has four exceptions | `closed Dec 24 1pm-5pm and Dec 31 1pm-5pm` | `closed Dec 24 1pm-5pm and closed Dec 31 1pm-5pm`, or `closed Dec 24 1pm-5pm and open Dec 31 9am-noon` |
| A bare range straight after a closed date, even across a comma, that could be more days of its month | `closed July 5-9, 12-16, weekends` | `closed July 5-9, July 12-16 and weekends`, or `closed July 5-9, open 12-16 weekends` |
| Hours that start with a weekday in brackets, straight after a closed date | `closed July 3 (Saturday) 9am-noon` | `closed Saturday, July 3 9am-noon`, or for every Saturday, `closed July 3. Open Saturdays 9am-noon` |
| "Except open" straight after closed dates or holidays, unless it names only dates | `closed July 1 to July 31, except open Saturdays 9am-noon` | A season's dates, as above, or just dates, as in `closed holidays except open Dec 27 10am-2pm` |

Those are held as `ambiguous`, except that holidays after only a comma get `missing_hours`. Likely
slips of am and pm are held as `unclear_time`, in closures too:

| What's held | Example | Write this instead |
|-|-|-|
| A range of over 12 hours that runs past midnight, unless it says "the next day" or "le lendemain" | `Mon 9am-5am` | `Mon 9am-5pm`, or `Mon 9am-5am the next day` |
| A range of over 12 hours that starts or ends at exactly 12 am, written with "am". But "12am-12am" is the whole day | `Mon 9am-12am` | `Mon 9am-noon`, or `Mon 9am-midnight` |
| A range that ends from 12 am to 12:59 am, written with "am", whose start could be in either half of the day, unless it says "the next day" | `Mon 9-12am` | `Mon 9am-noon`, or `Mon 9pm-midnight` |

### What an editor must check
A clear row can still be misread, so an editor should compare each restatement with its phrase. The
limits below are known, and most of them can show a clinic as open when its clerk meant closed.

In four cases, hours straight after a closure need neither "open" nor "closed". They're read as
opening hours, even if the clerk meant them as closed:

| When | Example, after `Mon-Fri 9am-5pm,` |
|-|-|
| A full stop comes between | `closed Dec 24 1pm-5pm. Dec 31 9am-noon` |
| A semicolon comes between, and the closure doesn't have both days and hours | `closed Dec 25; Dec 24 9am-noon` |
| A comma or a line break comes between, and the closure is a break that names no days, or ends with "closed" | `closed for lunch, Fri 9am-3pm` or `Sun closed, Dec 24 9am-noon` |
| They're only for weekdays that have no hours yet | `closed Wed 1pm-5pm, Sat 9am-1pm`. So `July 1 to August 31: closed Saturdays 9am-noon` opens the other Saturdays |

Other words beside a closure can become opening hours too:
- Hours that say "open" without "except" apply all year. `Closed July 1-31. Open Saturdays 9am-noon`
  opens every Saturday but July's.
- Hours that follow other opening hours are open. `closed Dec 24 1pm-5pm, Sat 9am-1pm and Dec 31
  1pm-5pm` opens the afternoon of December 31.
- So are hours that come before the word "closed", which should go first. `July 1, 12-16, Aug 2
  closed` opens July 1 from noon to 4 pm. `Mon-Fri 9am-5pm, Wed 12pm-1pm closed for lunch` takes
  noon to 1 pm for Wednesday's only hours, and so closes all of that day.
- `Closed Sundays, 24 hours` and `Fermé du 1er au 31 juillet en tout temps`, as whole phrases, list
  the clinic as open around the clock at all other times.

A closure can cover less than was meant:
- A slash is a comma. `closed 2027-12-20/2027-12-31` leaves the days between open, and `closed July
  1/28` takes the 28 for a day and not a year.
- `closed 12-24` closes every afternoon, and leaves the morning of December 24 open.
- `closed Dec 25` leaves later Christmases open. Sent on January 7, `closed Dec 24 to Jan 10` closes
  the next few days, and leaves next December open.
- A year covers only its own date. Sent in 2027, `closed Dec 24 and Dec 31, 2028` leaves December 24
  of 2028 open.
- `closed July 1 and the first and last Friday` leaves the first Friday open, so the date should go
  last.
- In `Fri 10pm-6am, closed Fri 2am-3am`, the closure falls before the night starts, and closes
  nothing.

Hours can be kept or moved:
- `Mon-Fri 8am-noon, except open Fri and Sat 1pm-5pm` keeps Friday morning. The clerk should write
  `Mon-Thu 8am-noon, Fri and Sat 1pm-5pm`.
- `sam 1h30-16h30` opens at 1:30 am, and `Fri 6-12pm` is open from 6 am to noon.

## Operating it
The service takes its settings from the environment:

| Setting | Default | What it's for |
|-|-|-|
| `HOST`, `PORT` | 127.0.0.1, 8080 | Where it listens |
| `DATA` | data/ | Where it keeps its data |
| `TIME_ZONE` | America/Toronto | The wall clock that all times are on |
| `EDITOR_NAME`, `EDITOR_PASSWORD` | | An editor to add as it starts |

To add another editor, start it once with another name and password. After removing an editor, take
their name out of `EDITOR_NAME`. Otherwise the next start adds them afresh, though without their old
sessions.

Before upgrading the service, return the uploads that are waiting. A stored row keeps the reading
that it was given, so one that the new release would hold could still be accepted. Likewise, a held
row stays held, and a listed clinic keeps any misread hours, until it's uploaded again. Back up the
data too, since an earlier release won't open data that uses something newer, such as a holiday or a
clinic that's been taken off.

## What's proved, and what isn't
`stet prove` checks the proofs, and `stet test --scripts` runs the tests.

### Proved
The proofs about open hours start from a clinic's schedule, as the service read it. They don't show
that the phrase was read rightly, and "What an editor must check" has some that aren't.

Calendars and gaps
- A calendar has exactly the minutes that the schedule opens and doesn't close. A date's hours
  replace a holiday's, which replace a month's, which replace the week's.
- Nothing is open on a closed date, in a night that would have started on one, or in a date's closed
  hours, even past midnight.
- A clinic that's closed on holidays isn't open on a listed date, even in a night that runs into it,
  unless it gives that date its own hours. The list makes no difference to a clinic whose hours
  don't mention holidays.
- A district's gaps are exactly the upcoming minutes in which none of its listed clinics is open.

Previews
- An upload's preview counts just its clear rows that aren't excluded or superseded. A clinic that
  moves counts in both districts.
- The preview of an upload, or of a change to the holidays, names as `losing` exactly the districts
  that would lose an open minute by its last day. It looks only 366 days ahead, so a later loss
  isn't shown.
- Accepting an upload, or changing the holidays, needs a matching preview token, and then makes just
  the change that the token was worked out for. A clerk's preview has no token.
- What makes a token match is only tested: that it comes from this editor's preview of this change,
  made today, and that the districts' hours and the holidays haven't changed since. A token isn't a
  secret, so an editor who was set on not looking could work out their own.

The directory
- Only an editor changes the directory or the holidays.
- A clinic's hours are always those of a clear row. An earlier upload never replaces them, even once
  the clinic has been taken off.
- An upload is decided once, and its rows never change.
- A clinic can be taken off exactly when it's listed and has no opening hours. That removes just
  that clinic, leaves the uploads as they are, and changes no district's gaps. Nothing removes a
  clinic that has opening hours.
- A clerk uploads only for their own region. Looking up another region's upload is refused just as
  if it didn't exist. That each route looks uploads up that way, and that no list or other reply
  gives one away, are only tested.

Phrases
- A phrase with anything but numbers, known words and signs, and spaces is held, and each unknown
  word is marked. Ignoring case and accents, and building the vocabulary from its lists, are only
  tested.
- A range of times is never read as over 12 hours and past midnight, unless it was found to say "the
  next day". Finding those words, and the other reasons for holding a phrase, are only tested.

The proofs are about calls that return, and take the store's word for what its tables do.

### Checked on every call
Before a phrase counts as clear, both of its restatements are parsed, and have to give the very same
schedule, and so the same minutes whatever holidays are listed. If one didn't, just that row would
be held, as `cannot_restate`. That no phrase is held this way is only tested, on drawn phrases in
both languages.

### Only tested
These jobs around the proved code are only tested:
- Signing in, and who becomes an editor or a clerk.
- Reading the clock, and handing the proved code the right caller, clinic, rows and days. That
  includes giving a clinic's calendar the stored list of holidays.
- Storing each row with the reading of its whole phrase, and holding it for a wrong district or a
  repeated clinic.
- Checking a change's dates, and keeping the holidays' names.
- Writing the replies: the periods that are open, `lost`, `gained` or `gaps`, their counts,
  `last_holiday`, the marked words, which refusal is given, and what became of each row.

That a phrase is read as its writer meant it is only tested. The tests in src/phrase/drawn/ draw
what a writer means, put it in English or French, and compare six weeks of open minutes. They also
compare clauses that run together with the same clauses set apart, and check that a closure which
runs on into more days or hours is held, or else read as it was meant. A wording that they don't
draw may still be misread.

What survives a crash is only tested, by the scenes in src/scenes/, which run the whole service.

It's also only tested that a removed editor can do nothing, even after a restart, and that one of
two editors who remove each other remains. Both rest on the store, which refuses a change whose
caller has been removed.
