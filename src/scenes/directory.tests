// The districts, their clinics and calendars, and their gaps.
import server/scenarios { anonymous, kill, start }
import /src/main { with_server }
import ./steps {
  accept, add_district, log_in, periods, upload, with_province, with_province_on_january_7,
}

test "an editor adds a district, which outlasts a crash and which anyone can list" with scenarios {
  with_server(() => {
    eve = log_in("eve")
    expect add_district(anonymous(), "hull", "west").status() == 401
    expect add_district(eve, "hull", "west").status() == 201
    expect add_district(eve, "hull", "east").status() == 409
    expect add_district(eve, "Hull", "west").status() == 400

    kill()
    start([])
    expect anonymous().get("/districts").json_at("districts")
      == `[{"id":"hull","name":"District hull","region":"west"}]`
  })
}

test "anyone can read a clinic's hours and calendar once they're accepted" with scenarios {
  with_province((eve, ann, _) => {
    id = upload(ann, [("a", "hull", "ven-dim 22h-2h, fermé le 6 mars"), ("b", "hull", "bientôt")])
    expect anonymous().get("/districts/hull/clinics").int_at("clinics.size") == 0
    expect accept(eve, id).status() == 200

    listed = anonymous().get("/districts/hull/clinics")
    expect listed.int_at("clinics.size") == 1
    expect listed.text_at("clinics.0.schedule.restatement.en")
      == "Open Friday to Sunday from 10 pm to 2 am the next day. Closed on March 6, 2027."

    calendar = "/regions/west/clinics/a/calendar"
    expect periods(anonymous().get("{calendar}?from=2027-03-05&days=4"), "open")
      == ["03-05T22:00..03-06T00:00", "03-07T22:00..03-08T02:00"]
    expect periods(anonymous().get("{calendar}?days=1"), "open") == ["03-01T00:00..03-01T02:00"]
    expect anonymous().get("{calendar}?from=0000-01-01").status() == 200
    expect anonymous().get("{calendar}?from=9999-12-31").status() == 400
    expect anonymous().get("/regions/west/clinics/b/calendar").status() == 404
  })
}

test "a night in which the clocks change is one period, on the wall clock" with scenarios {
  with_province_on_january_7((eve, ann, _) => {
    expect accept(eve, upload(ann, [("a", "hull", "Sat 10pm-6am")])).status() == 200
    for (saturday, sunday) in [("03-13", "03-14"), ("11-06", "11-07")] {
      calendar = anonymous().get("/regions/west/clinics/a/calendar?from=2027-{saturday}&days=2")
      expect periods(calendar, "open") == ["{saturday}T22:00..{sunday}T06:00"]
      expect calendar.int_at("open.0.minutes") == 480
    }
  })
}

test "a district's gaps start now, on the province's clock" with scenarios {
  with_province((eve, ann, _) => {
    id = upload(ann, [("a", "hull", "weekdays 9-5, closed for lunch"), ("b", "hull", "Tue 11-7")])
    expect accept(eve, id).status() == 200
    expect periods(ann.get("/districts/hull/gaps?days=2"), "gaps") == [
      "03-01T04:00..03-01T09:00",
      "03-01T12:00..03-01T13:00",
      "03-01T17:00..03-02T09:00",
      "03-02T19:00..03-03T00:00",
    ]
    expect ann.get("/districts/aylmer/gaps?days=1").int_at("minutes") == 20 * 60
    expect ann.get("/districts/nowhere/gaps").status() == 404
  })
}

test "TIME_ZONE sets the province's clock" with scenarios {
  with_province_on_january_7((_, ann, _) => {
    scenarios.move_clock(73m)  // It's 10:13 UTC.
    start(["TIME_ZONE=America/Halifax"])
    expect ann.get("/districts/hull/gaps").text_at("gaps.0.from") == "2027-01-07T06:13"
  })
}
