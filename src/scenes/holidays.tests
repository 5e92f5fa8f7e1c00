// Previewing and changing the list of holidays.
import tasks
import time
import server/scenarios { anonymous, kill, start, TestClient, wait }
import /src/main { with_server }
import ./steps {
  accept, accept_with, add_region, adding, change_dates, change_dates_with, Dates, listed_dates,
  log_in, periods, preview, preview_dates, removing, SentHoliday, start_with_editor, upload,
  with_province_on_january_7, with_server_on_january_7,
}

const three_holidays: List<Text> = ["2027-07-01", "2027-09-06", "2027-12-25"]

// It's January 7. Hull and Aylmer each have a clinic that's closed on holidays, and Chelsea's never
// closes.
fn with_holiday_clinics(scene: fn(TestClient, TestClient)) {
  with_server_on_january_7(() => {
    eve = log_in("eve")
    ann = add_region(eve, "west", "ann", ["hull", "aylmer", "chelsea"])
    id = upload(ann, [
      ("a", "hull", "Mon-Fri 9-5, closed holidays"),
      ("b", "aylmer", "Mon-Fri 9-5, closed holidays"),
      ("c", "aylmer", "daily 10am-2pm"),
      ("d", "chelsea", "24/7"),
    ])

    expect accept(eve, id).int_at("decision.accepted") == 4
    expect change_dates(eve, adding(three_holidays)).status() == 204
    scene(eve, ann)
  })
}

// Some Wednesdays in a row, from January 13.
fn wednesdays(count: Int) -> Dates {
  first = time.Date { year: 2027, month: 1, day: 13 }.day_number()
  dates = List.filled_by(count, at => "{time.Date.from_day_number(first + 7 * at)}")
  adding(dates)
}

test "anyone can read the list of holidays, which is empty at first" with scenarios {
  with_server(() => {
    expect anonymous().get("/holidays").json_at("holidays") == "[]"
  })
}

test "a holiday's preview shows the districts that would lose coverage, and changes nothing"
    with scenarios {
  with_holiday_clinics((eve, _) => {
    shown = preview_dates(eve, adding(["2027-06-24"]))
    expect shown.json_at("losing") == `["aylmer","hull"]`
    expect shown.text_at("through") == "2028-01-07"
    expect shown.int_at("districts.0.lost.minutes") == 240
    expect periods(shown, "districts.0.lost.periods")
      == ["06-24T09:00..06-24T10:00", "06-24T14:00..06-24T17:00"]
    expect shown.int_at("districts.1.lost.minutes") == 480
    expect listed_dates() == three_holidays
  })
}

test "a holiday's preview lists every lost period, for up to 50 dates" with scenarios {
  with_holiday_clinics((eve, _) => {
    shown = preview_dates(eve, wednesdays(50))
    expect shown.int_at("districts.0.lost.periods.size") == 100
    expect shown.int_at("districts.0.gaps.periods.size") == 10
    expect preview_dates(eve, wednesdays(51)).status() == 400
  })
}

test "a new holiday reaches listed clinics at once, and outlasts a crash" with scenarios {
  with_holiday_clinics((eve, _) => {
    expect change_dates(eve, adding(["2027-06-24"])).status() == 204
    for _ in 0..2 {
      gaps = eve.get("/districts/hull/gaps?days=366")
      expect periods(gaps, "gaps").has("06-23T17:00..06-25T09:00")
      expect gaps.text_at("last_holiday") == "2027-12-25"
      calendar = anonymous().get("/regions/west/clinics/a/calendar?from=2027-06-24&days=2")
      expect periods(calendar, "open") == ["06-25T09:00..06-25T17:00"]
      kill()
      start([])
    }

    shown = preview_dates(eve, removing("2027-06-24"))
    expect shown.json_at("losing") == "[]" and shown.int_at("districts.1.gained.minutes") == 480
  })
}

test "one change adds and removes holidays, which are listed in date order" with scenarios {
  with_holiday_clinics((eve, _) => {
    dates = Dates { ..adding(["2028-01-07", "2027-01-07"]), remove: ["2027-09-06"] }
    expect change_dates(eve, dates).status() == 204
    expect listed_dates() == ["2027-01-07", "2027-07-01", "2027-12-25", "2028-01-07"]

    first = anonymous().get("/holidays?limit=3")
    expect anonymous().get("/holidays?cursor={first.text_at("next")}").json_at("holidays")
      == `[{"date":"2028-01-07","name":"Day 2028-01-07"}]`
  })
}

test "previews and gaps give the list's latest date, or null" with scenarios {
  with_holiday_clinics((eve, ann) => {
    id = upload(ann, [("a", "hull", "24/7")])
    for (last, change) in [
      (`"2027-12-25"`, removing("2027-12-25")),
      (`"2027-09-06"`, Dates { remove: ["2027-07-01", "2027-09-06"] }),
      ("null", adding(["2027-06-24"])),
    ] {
      replies = [
        ann.get("/districts/hull/gaps"),
        preview(ann, id),
        ann.get("/uploads/{id}/preview/hull"),
        preview_dates(eve, change),
      ]
      expect replies.all(reply => reply.contains(`"last_holiday":` + last))
      expect change_dates(eve, change).status() == 204
    }
  })
}

test "a new holiday reaches a waiting upload, and removing one can lose coverage too"
    with scenarios {
  with_holiday_clinics((eve, ann) => {
    id = upload(ann, [("d", "chelsea", "holidays 10-2")])
    rule = eve.get("/uploads/{id}/rows").json_at("rows.0.reading.schedule.open.0")
    expect rule == `{"holidays":true,"from":"10:00","to":"14:00","ends_next_day":false}`
    before = preview(eve, id).int_at("districts.0.lost.minutes")
    expect change_dates(eve, adding(["2027-06-24"])).status() == 204
    expect preview(eve, id).int_at("districts.0.lost.minutes") == before - 240

    expect accept(eve, id).status() == 200
    expect preview_dates(eve, removing("2027-06-24")).json_at("losing") == `["chelsea"]`
  })
}

test "a change to the holidays and an upload each make the other's preview stale" with scenarios {
  with_holiday_clinics((eve, ann) => {
    max = start_with_editor("max")
    dates = adding(["2027-10-11"])
    token = preview_dates(eve, dates).text_at("preview")
    expect accept(max, upload(ann, [("d", "chelsea", "24/7, closed holidays")])).status() == 200
    refused = change_dates_with(eve, dates, token)
    expect refused.status() == 409 and refused.text_at("error") == "stale_preview"

    shown = preview_dates(eve, dates)
    expect shown.text_at("districts.1.district") == "chelsea"
    expect shown.int_at("districts.1.lost.minutes") == 1440
    expect change_dates_with(max, dates, shown.text_at("preview")).status() == 409
    expect listed_dates() == three_holidays

    id = upload(ann, [("e", "chelsea", "Mon 9-5")])
    waiting = preview(max, id).text_at("preview")
    expect change_dates_with(eve, dates, shown.text_at("preview")).status() == 204
    expect accept_with(max, id, waiting).text_at("error") == "stale_preview"
  })
}

test "a holiday's preview only counts for its own dates, list, districts and day" with scenarios {
  with_holiday_clinics((eve, ann) => {
    dates = adding(["2027-06-24", "2027-10-11"])
    var token = preview_dates(eve, dates).text_at("preview")
    match each(0..4) {
      0 => token = preview_dates(eve, adding(["2027-06-24"])).text_at("preview")
      1 => expect change_dates(eve, removing("2027-12-25")).status() == 204
      // This clinic doesn't mention holidays, but it covers for one that does.
      2 => expect accept(eve, upload(ann, [("c", "aylmer", "closed")])).status() == 200
      else => wait(24h)
    }

    expect change_dates_with(eve, dates, token).text_at("error") == "stale_preview"

    // A change in a district that it doesn't cover doesn't matter, and nor does the dates' order.
    token = preview_dates(eve, adding(["2027-10-11", "2027-06-24"])).text_at("preview")
    expect accept(eve, upload(ann, [("d", "chelsea", "daily 9-5")])).status() == 200
    expect change_dates_with(eve, dates, token).status() == 204
  })
}

test "a bad date refuses the whole change, and its preview" with scenarios {
  with_holiday_clinics((eve, _) => {
    good = "2027-06-24"
    token = preview_dates(eve, adding([good])).text_at("preview")
    var refused: List<Dates> = [
      Dates {},
      Dates { add: [], remove: [] },
      removing("2027-07-02"),
      Dates { ..adding([good]), remove: ["2027-07-02"] },
      adding([good, good]),
      Dates { ..adding([good]), remove: [good] },
      Dates { remove: ["2027-07-01", "2027-07-01"] },
      Dates { add: [SentHoliday { date: good, name: " " }] },
      Dates { add: [SentHoliday { date: good, name: "n".repeat(201) }] },
    ]
    for bad in ["2027-01-06", "2028-01-08", "2027-02-30", "2027-07-01"] {
      refused.extend([adding([bad]), adding([good, bad])])
    }

    for dates in refused {
      expect preview_dates(eve, dates).status() == 400
      expect change_dates_with(eve, dates, token).status() == 400
    }

    expect listed_dates() == three_holidays
  })
}

test "a change is refused for its first fault, before its token is looked at" with scenarios {
  with_province_on_january_7((eve, _, _) => {
    expect change_dates(eve, adding(["2027-07-01"])).status() == 204
    for (dates, code) in [
      (Dates {}, "date_count"),
      (adding(["2027-01-06", "2027-01-06"]), "date_out_of_range"),
      (Dates { ..adding(["2027-07-01"]), remove: ["2027-07-01"] }, "repeated_date"),
      (Dates { ..adding(["2027-07-01"]), remove: ["2027-07-02"] }, "already_listed"),
      (removing("2027-07-02"), "not_listed"),
    ] {
      for refused in [preview_dates(eve, dates), change_dates_with(eve, dates, "wrong")] {
        expect refused.status() == 400 and refused.text_at("error") == code
      }
    }
  })
}

test "only an editor previews or changes the holidays" with scenarios {
  with_holiday_clinics((eve, ann) => {
    dates = adding(["2027-06-24"])
    token = preview_dates(eve, dates).text_at("preview")
    for (client, status) in [(ann, 403), (anonymous(), 401)] {
      expect preview_dates(client, dates).status() == status
      expect change_dates_with(client, dates, token).status() == status
    }

    expect listed_dates() == three_holidays
  })
}

test "a holiday and an upload that are harmless apart can't both go in unseen" with scenarios {
  with_holiday_clinics((eve, ann) => {
    (id, dates) = (upload(ann, [("d", "chelsea", "24/7 except holidays")]), adding(["2027-06-26"]))
    max = start_with_editor("max")
    expect change_dates(eve, Dates { remove: three_holidays }).status() == 204
    shown = [preview(max, id), preview_dates(eve, dates)]
    expect shown.all(reply => reply.json_at("losing") == "[]")

    results = simulate(only: [], () => tasks.map_index(2, at => {
      token = shown[at].text_at("preview")
      (if at == 0 {
        accept_with(max, id, token)
      } else {
        change_dates_with(eve, dates, token)
      }).status()
    }))

    expect results is [200, 409] | [409, 204]
    again = if results[0] == 409 { preview(max, id) } else { preview_dates(eve, dates) }
    expect again.json_at("losing") == `["chelsea"]`
  })
}

test "of two changes to the holidays at once, only one is made" with scenarios {
  with_server(() => {
    eve = log_in("eve")
    dates: List<Text> = ["2027-06-24", "2027-07-01"]
    tokens = dates.map(date => preview_dates(eve, adding([date])).text_at("preview"))
    results = simulate(only: [], () => tasks.map_index(2, at => {
      change_dates_with(eve, adding([dates[at]]), tokens[at]).status()
    }))

    expect results.sorted() == [204, 409]
    expect listed_dates() == [dates[if results[0] == 204 { 0 } else { 1 }]]
  })
}

test "whatever fails, a change to the holidays is saved whole or not at all" with scenarios {
  with_holiday_clinics((eve, _) => {
    dates = Dates { ..adding(["2027-06-24", "2027-10-11"]), remove: ["2027-07-01"] }
    token = preview_dates(eve, dates).text_at("preview")
    reply = simulate(() => change_dates_with(eve, dates, token))

    if reply.end is :status(204) or listed_dates() != three_holidays {
      expect listed_dates() == ["2027-06-24", "2027-09-06", "2027-10-11", "2027-12-25"]
    }
  })
}
