// These tests run the real server on a simulated network, disk and clock. It starts on Monday
// 2027-03-01, just after 09:00 UTC.
import json
import random
import tasks
import time
import server/access_test { Customer }
import server/request_search
import server/scenarios { Reply, TestClient, anonymous, as_user, kill, start, wait }
import server/two_worlds

fn with_server(scene: fn()) {
  scenarios.run(main, settings: ["EDITOR_NAME=eve", "EDITOR_PASSWORD=eve password"], scene)
}

fn try_log_in(name: Str) -> Reply {
  anonymous().post("/login", "name={name}&password={name}+password", :form)
}

fn log_in(name: Str) -> TestClient { as_user(name).with_login(try_log_in(name)) }

fn add_district(editor: TestClient, id: Str, region: Str) -> Reply {
  district = json.object().put("id", id).put("name", "District {id}").put("region", region)
  editor.post("/districts", district.finish())
}

test "an editor adds a district, which outlasts a crash and which anyone can list" with scenarios {
  with_server(() => {
    eve = log_in("eve")
    expect add_district(anonymous(), "hull", "west").status() == 401
    expect add_district(eve, "hull", "west").status() == 201
    expect add_district(eve, "hull", "east").status() == 409
    expect add_district(eve, "Hull", "west").status() == 400

    kill()
    start([])
    expect anonymous().get("/districts").json_at("districts")
      == `[{"id":"hull","name":"District hull","region":"west"}]`
  })
}

fn add_clerk(editor: TestClient, name: Str, region: Str) -> Reply {
  clerk = json.object().put("name", name).put("password", "{name} password").put("region", region)
  editor.post("/clerks", clerk.finish())
}

test "an editor adds and removes clerks, who can't do so themselves" with scenarios {
  with_server(() => {
    eve = log_in("eve")
    id = add_clerk(eve, "ann", "west").text_at("id")
    ann = log_in("ann")
    expect add_clerk(ann, "bob", "west").status() == 403
    expect add_district(ann, "hull", "west").status() == 403
    expect eve.get("/clerks").text_at("clerks.0.name") == "ann"

    expect eve.delete("/clerks/{id}").status() == 204
    expect ann.post("/logout", "").status() == 401
    expect eve.get("/clerks").int_at("clerks.size") == 0
  })
}

fn start_with_editor(name: Str) -> TestClient {
  kill()
  start(["EDITOR_NAME={name}", "EDITOR_PASSWORD={name} password"])
  log_in(name)
}

// One field of each item in a reply's list.
fn column(reply: Reply, list: Str, field: Str) -> List<Text> {
  List.filled_by(reply.int_at("{list}.size"), at => reply.text_at("{list}.{at}.{field}"))
}

fn editor_names(page: Reply) -> List<Text> { column(page, "editors", "name") }

test "an editor lists the editors in full pages, which have no clerks" with scenarios {
  with_server(() => {
    eve = log_in("eve")
    _ = add_clerk(eve, "ann", "west")
    _ = start_with_editor("max")
    _ = start_with_editor("ida")
    _ = add_clerk(eve, "bob", "east")
    expect editor_names(eve.get("/editors")) == ["eve", "max", "ida"]

    first = eve.get("/editors?limit=2")
    expect editor_names(first) == ["eve", "max"]
    last = eve.get("/editors?limit=1&cursor={first.text_at("next")}")
    expect editor_names(last) == ["ida"] and not last.body.contains(`"next"`)

    expect log_in("ann").get("/editors").status() == 403
    expect anonymous().get("/editors").status() == 401
  })
}

test "a clerk replaces the password that the editor gave them" with scenarios {
  with_server(() => {
    _ = add_clerk(log_in("eve"), "ann", "west")
    change = `{"password":"ann password","new_password":"known only to ann"}`
    expect log_in("ann").post("/password", change).status() == 200
    expect anonymous().post("/login", "name=ann&password=ann+password", :form).status() == 401
    expect anonymous().post("/login", "name=ann&password=known+only+to+ann", :form).status() == 200
  })
}

test "logging out ends just that session, even after a restart" with scenarios {
  with_province((_, first, _) => {
    second = log_in("ann")
    expect first.post("/logout", "").status() == 204
    for _ in 0..2 {
      expect first.get("/uploads").status() == 401
      expect second.get("/uploads").status() == 200
      kill()
      start([])
    }
  })
}

fn try_phrase(client: TestClient, hours: Str) -> Reply {
  client.post("/readings", json.object().put("hours", hours).finish())
}

test "a clerk can try a phrase, and is told its schedule or its unknown words" with scenarios {
  with_server(() => {
    eve = log_in("eve")
    clear = try_phrase(eve, "Fri 10pm-2am, closed March 12 and the last Friday")
    expect clear.json_at("schedule.open")
      == `[{"weekdays":["friday"],"from":"22:00","to":"02:00","ends_next_day":true}]`
    expect clear.json_at("schedule.closed")
      == `[{"first_date":"2027-03-12","last_date":"2027-03-12"},{"weekdays":["friday"],"nth":"last"}]`
    expect clear.text_at("assumptions.0.code") == "next_such_date"
    again = try_phrase(eve, clear.text_at("schedule.restatement.fr"))
    expect again.json_at("schedule") == clear.json_at("schedule")

    held = try_phrase(eve, "lundi de 9 h à 17 h, fermé les jours chômés")
    expect held.json_at("held.words") == `["jours","chômés"]`
    expect held.text_at("held.marked") == "lundi de 9 h à 17 h, fermé les [[jours]] [[chômés]]"
    expect held.text_at("held.message") == "Les mots marqués ne sont pas reconnus."
  })
}

test "a clerk is told how to rewrite hours that follow a list of closed days" with scenarios {
  with_server(() => {
    eve = log_in("eve")
    english = try_phrase(eve, "daily 9-5, closed Dec 25 and Dec 31 12-5")
    expect english.text_at("held.code") == "ambiguous"
    expect english.contains("Put the hours first, or write a closure for each day.")
    french = try_phrase(eve, "7j/7 9h-17h, fermé les 25 et 31 décembre de midi à 17 h")
    expect french.text_at("held.code") == "ambiguous"
    expect french.contains("Mettez les heures en premier")

    expect try_phrase(eve, "daily 9-5, closed Dec 25; closed Dec 31 12-5")
        .json_at("schedule.closed")
      == `[{"first_date":"2027-12-25","last_date":"2027-12-25"},`
        + `{"first_date":"2027-12-31","last_date":"2027-12-31",`
        + `"from":"12:00","to":"17:00","ends_next_day":false}]`
    expect try_phrase(eve, "daily 9-5, closed Dec 24-26 12-5").json_at("schedule.closed")
      == `[{"first_date":"2027-12-24","last_date":"2027-12-26",`
        + `"from":"12:00","to":"17:00","ends_next_day":false}]`
  })
}

test "a date with no year goes by the province's clock" with scenarios {
  with_server(() => {
    wait(18h)  // It's March 2 in UTC, but still March 1 in Toronto.
    reply = try_phrase(log_in("eve"), "24/7, closed March 1")
    expect reply.text_at("schedule.closed.0.first_date") == "2027-03-01"
  })
}

// Adds a region's districts and its clerk, and returns the clerk, logged in.
fn add_region(editor: TestClient, region: Str, clerk: Str, districts: [Str]) -> TestClient {
  for id in districts { expect add_district(editor, id, region).status() == 201 }
  expect add_clerk(editor, clerk, region).status() == 201
  log_in(clerk)
}

// Ann is the clerk of the west, which has hull and aylmer. Bob's is the east, which has gaspe.
fn set_up_province(scene: fn(TestClient, TestClient, TestClient)) {
  eve = log_in("eve")
  ann = add_region(eve, "west", "ann", ["hull", "aylmer"])
  scene(eve, ann, add_region(eve, "east", "bob", ["gaspe"]))
}

fn with_province(scene: fn(TestClient, TestClient, TestClient)) {
  with_server(() => set_up_province(scene))
}

// The clock goes back before anyone logs in, since a session from the future doesn't count.
fn with_server_on_january_7(scene: fn()) {
  with_server(() => {
    scenarios.move_clock(-53 * 24h)
    scene()
  })
}

fn with_province_on_january_7(scene: fn(TestClient, TestClient, TestClient)) {
  with_server_on_january_7(() => set_up_province(scene))
}

data SentRow is json.Json { clinic: Text, name: Text, district: Text, hours: Text }

// Each row is a clinic, its district and its hours.
fn send(clerk: TestClient, rows: [(Str, Str, Str)]) -> Reply {
  sent = rows.map(((clinic, district, hours)) => SentRow {
    clinic,
    name: "Clinic {clinic}",
    district,
    hours,
  })

  clerk.post("/uploads", json.object().put("rows", sent).finish())
}

fn upload(clerk: TestClient, rows: [(Str, Str, Str)]) -> Text { send(clerk, rows).text_at("id") }

fn statuses(client: TestClient, id: Str) -> Text {
  column(client.get("/uploads/{id}/rows"), "rows", "status").join(" ")
}

test "each row of an upload is clear or held by itself" with scenarios {
  with_province((eve, ann, _) => {
    id = upload(ann, [
      ("a", "hull", "weekdays 9 to 5"),
      ("b", "hull", "weekdays 9 to 5, by appointment"),
      ("c", "gaspe", "24/7"),
      ("d", "nowhere", "24/7"),
      ("e", "hull", "24/7"),
      ("e", "aylmer", "24/7"),
    ])

    expect statuses(eve, id) == "clear held held held held held"
    expect eve.get("/uploads/{id}").int_at("held") == 5
    rows = ann.get("/uploads/{id}/rows")
    expect rows.text_at("rows.1.reading.held.marked") == "weekdays 9 to 5, [[by]] [[appointment]]"
    expect rows.text_at("rows.2.fault") == "district_not_in_region"
    expect rows.text_at("rows.4.fault") == "clinic_listed_twice"
    expect send(ann, []).status() == 400
  })
}

test "an upload that's too large, or isn't UTF-8, is refused and not saved" with scenarios {
  with_province((_, ann, _) => {
    latin_1 = concat(["clinic,name,district,hours\na,Rivi", [u8(0xe8)], "re,hull,24/7\n"])
    sheet = ann.call_with_bytes("POST", "/uploads/csv", latin_1)
    expect sheet.status() == 400 and sheet.text_at("error") == "not_utf8"

    many = send(ann, List.filled(1_001, ("a", "hull", "24/7")))
    expect many.status() == 400 and many.text_at("error") == "row_count"
    expect many.contains("an upload has 1 to 1,000 rows")

    (longest, too_long) = ("24/7".pad_end(8_000), "24/7".pad_end(8_001))
    expect send(ann, [("a", "hull", "24/7"), ("b", "hull", too_long)]).status() == 400
    expect ann.get("/uploads").int_at("uploads.size") == 0

    id = upload(ann, [("a", "hull", "24/7"), ("b", "hull", longest)])
    expect statuses(ann, id) == "clear clear"
  })
}

test "an editor is told when a row's break was taken to be for several clauses" with scenarios {
  with_province((eve, ann, _) => {
    id = upload(ann, [("a", "hull", "Mon-Fri 9am-5pm; Sat 9am-3pm (closed noon-1pm)")])
    kill()
    start([])
    expect eve.get("/uploads/{id}/rows").text_at("rows.0.reading.assumptions.0.code")
      == "shared_break"
  })
}

test "a clerk sees only their region's uploads, and an editor sees all but sends none"
    with scenarios {
  with_province((eve, ann, bob) => {
    id = upload(ann, [("a", "hull", "24/7")])
    newer = upload(bob, [("a", "gaspe", "24/7")])
    expect bob.get("/uploads/{id}").status() == 404
      and bob.get("/uploads/{id}/rows").status() == 404
    expect bob.get("/uploads").int_at("uploads.size") == 1
    expect eve.get("/uploads").int_at("uploads.size") == 2
    expect eve.get("/uploads").text_at("uploads.0.id") == newer
    expect send(eve, [("a", "hull", "24/7")]).status() == 403
  })
}

fn preview(client: TestClient, id: Str, exclude: [Int] = []) -> Reply {
  client.get("/uploads/{id}/preview?{exclude.map(row => "exclude={row}").join("&")}")
}

fn accept_with(editor: TestClient, id: Str, token: Str, exclude: [Int] = []) -> Reply {
  form = json.object().put("preview", token).put("exclude", exclude)
  editor.post("/uploads/{id}/accept", form.finish())
}

fn accept(editor: TestClient, id: Str, exclude: [Int] = []) -> Reply {
  accept_with(editor, id, preview(editor, id, exclude).text_at("preview"), exclude)
}

test "an editor accepts the clear rows and returns the rest, once" with scenarios {
  with_province((eve, ann, _) => {
    id = upload(ann, [("a", "hull", "24/7"), ("b", "hull", "soon"), ("c", "hull", "24/7")])
    expect accept_with(ann, id, preview(eve, id).text_at("preview")).status() == 403
    expect accept_with(eve, id, "", exclude: [4]).status() == 400
    expect accept(eve, id, exclude: [3]).int_at("decision.accepted") == 1

    expect statuses(ann, id) == "accepted returned returned"
    rows = ann.get("/uploads/{id}/rows")
    expect rows.text_at("rows.1.returned_as") == "held"
    expect rows.text_at("rows.2.returned_as") == "excluded"
    expect accept_with(eve, id, "").text_at("error") == "already_decided"
  })
}

test "a row is returned if its clinic has hours from a later upload" with scenarios {
  with_province((eve, ann, _) => {
    older = upload(ann, [("a", "hull", "24/7"), ("b", "hull", "24/7")])
    expect accept(eve, upload(ann, [("a", "hull", "closed")])).status() == 200
    expect accept(eve, older).status() == 200
    expect statuses(ann, older) == "returned accepted"
    expect ann.get("/uploads/{older}/rows").text_at("rows.0.returned_as") == "superseded"
  })
}

test "a row that's returned for several reasons is given the first of them" with scenarios {
  with_province((eve, ann, _) => {
    id = upload(ann, [
      ("a", "hull", "24/7"),
      ("b", "hull", "ask"),
      ("c", "gaspe", "24/7"),
      ("c", "hull", "24/7"),
    ])

    sent = ann.get("/uploads/{id}/rows")
    expect sent.text_at("rows.2.fault") == "district_not_in_region"
    expect sent.text_at("rows.3.fault") == "clinic_listed_twice"

    expect accept(eve, upload(ann, [("a", "hull", "24/7"), ("b", "hull", "24/7")])).status() == 200
    expect accept(eve, id, exclude: [1, 2]).status() == 200
    expect column(ann.get("/uploads/{id}/rows"), "rows", "returned_as")
      == ["superseded", "held", "held", "held"]
  })
}

test "a region has at most 20 uploads waiting, and returning one makes room" with scenarios {
  with_province((eve, ann, bob) => {
    ids = List.filled_by(20, _ => upload(ann, [("a", "hull", "24/7")]))
    refused = send(ann, [("a", "hull", "24/7")])
    expect refused.text_at("error") == "too_many_pending"
    expect refused.contains("20 uploads are already waiting for an editor")
    expect send(bob, [("a", "gaspe", "24/7")]).status() == 201

    expect eve.post("/uploads/{ids[0]}/return", `{"note":"Wrong file"}`).status() == 200
    expect statuses(ann, ids[0]) == "returned"
    expect ann.get("/uploads/{ids[0]}").text_at("decision.note") == "Wrong file"
    expect send(ann, [("a", "hull", "24/7")]).status() == 201
  })
}

// Shows a list of periods in 2027, as in "03-01T09:00..03-01T17:00".
fn periods(reply: Reply, path: Str) -> List<Text> {
  List.filled_by(reply.int_at("{path}.size"), at => {
    "{reply.text_at("{path}.{at}.from")}..{reply.text_at("{path}.{at}.to")}".replace("2027-", "")
  })
}

test "anyone can read a clinic's hours and calendar once they're accepted" with scenarios {
  with_province((eve, ann, _) => {
    id = upload(ann, [("a", "hull", "ven-dim 22h-2h, fermé le 6 mars"), ("b", "hull", "bientôt")])
    expect anonymous().get("/districts/hull/clinics").int_at("clinics.size") == 0
    expect accept(eve, id).status() == 200

    listed = anonymous().get("/districts/hull/clinics")
    expect listed.int_at("clinics.size") == 1
    expect listed.text_at("clinics.0.schedule.restatement.en")
      == "Open Friday to Sunday from 10 pm to 2 am the next day. Closed on March 6, 2027."

    calendar = "/regions/west/clinics/a/calendar"
    expect periods(anonymous().get("{calendar}?from=2027-03-05&days=4"), "open")
      == ["03-05T22:00..03-06T00:00", "03-07T22:00..03-08T02:00"]
    expect periods(anonymous().get("{calendar}?days=1"), "open") == ["03-01T00:00..03-01T02:00"]
    expect anonymous().get("{calendar}?from=0000-01-01").status() == 200
    expect anonymous().get("{calendar}?from=9999-12-31").status() == 400
    expect anonymous().get("/regions/west/clinics/b/calendar").status() == 404
  })
}

test "a night in which the clocks change is one period, on the wall clock" with scenarios {
  with_province_on_january_7((eve, ann, _) => {
    expect accept(eve, upload(ann, [("a", "hull", "Sat 10pm-6am")])).status() == 200
    for (saturday, sunday) in [("03-13", "03-14"), ("11-06", "11-07")] {
      calendar = anonymous().get("/regions/west/clinics/a/calendar?from=2027-{saturday}&days=2")
      expect periods(calendar, "open") == ["{saturday}T22:00..{sunday}T06:00"]
      expect calendar.int_at("open.0.minutes") == 480
    }
  })
}

test "a row whose closed hours may be taken for opening hours changes nothing" with scenarios {
  with_province((eve, ann, _) => {
    expect accept(eve, upload(ann, [("a", "hull", "Mon-Fri 9am-5pm")])).status() == 200
    id = upload(ann, [
      ("a", "hull", "Mon-Fri 9am-5pm, closed Dec 24 1pm-5pm and Dec 31 1pm-5pm"),
      ("b", "hull", "Sat 9am-1pm"),
    ])

    expect statuses(ann, id) == "held clear"
    expect ann.get("/uploads/{id}/rows").text_at("rows.0.reading.held.code") == "ambiguous"
    expect preview(eve, id).json_at("losing") == "[]"
    expect accept(eve, id).status() == 200
    expect statuses(ann, id) == "returned accepted"
    calendar = anonymous().get("/regions/west/clinics/a/calendar?from=2027-12-31&days=1")
    expect periods(calendar, "open") == ["12-31T09:00..12-31T17:00"]
  })
}

test "a district's gaps start now, on the province's clock" with scenarios {
  with_province((eve, ann, _) => {
    id = upload(ann, [("a", "hull", "weekdays 9-5, closed for lunch"), ("b", "hull", "Tue 11-7")])
    expect accept(eve, id).status() == 200
    expect periods(ann.get("/districts/hull/gaps?days=2"), "gaps") == [
      "03-01T04:00..03-01T09:00",
      "03-01T12:00..03-01T13:00",
      "03-01T17:00..03-02T09:00",
      "03-02T19:00..03-03T00:00",
    ]
    expect ann.get("/districts/aylmer/gaps?days=1").int_at("minutes") == 20 * 60
    expect ann.get("/districts/nowhere/gaps").status() == 404
  })
}

test "TIME_ZONE sets the province's clock" with scenarios {
  with_province_on_january_7((_, ann, _) => {
    scenarios.move_clock(73m)  // It's 10:13 UTC.
    start(["TIME_ZONE=America/Halifax"])
    expect ann.get("/districts/hull/gaps").text_at("gaps.0.from") == "2027-01-07T06:13"
  })
}

test "a preview shows the districts that would lose coverage, and changes nothing" with scenarios {
  with_province((eve, ann, _) => {
    first =
      upload(ann, [("a", "hull", "daily 9-5"), ("b", "hull", "daily 9-3"), ("c", "aylmer", "24/7")])
    expect preview(eve, first).int_at("losing.size") == 0
    expect accept(eve, first).status() == 200

    id = upload(ann, [("a", "hull", "daily 8-5, closed Dec 25"), ("c", "aylmer", "24/7")])
    shown = preview(eve, id)
    expect shown.json_at("losing") == `["hull"]`
    expect shown.text_at("through") == "2028-02-29"
    expect shown.text_at("districts.1.district") == "hull"
    expect shown.int_at("districts.1.lost.minutes") == 120
    expect periods(shown, "districts.1.lost.periods") == ["12-25T15:00..12-25T17:00"]
    expect shown.int_at("districts.1.gained.count") == 365
    expect shown.int_at("districts.1.gained.periods.size") == 10
    expect preview(eve, id, exclude: [1]).int_at("losing.size") == 0

    // The gaps that it foretells are those that accepting it leaves.
    foretold = eve.get("/uploads/{id}/preview/hull").json_at("gaps.periods")
    expect foretold != eve.get("/districts/hull/gaps?days=366").json_at("gaps")
    expect accept(eve, id).status() == 200
    expect foretold == eve.get("/districts/hull/gaps?days=366").json_at("gaps")
  })
}

test "a preview reaches its last day, and only the districts that it touches" with scenarios {
  with_province_on_january_7((eve, ann, _) => {
    expect accept(eve, upload(ann, [("a", "hull", "Mon-Fri 9am-5pm")])).status() == 200
    last_day = upload(ann, [("a", "hull", "Mon-Fri 9am-5pm, closed Jan 7 2028")])
    shown = preview(eve, last_day)
    expect shown.json_at("losing") == `["hull"]` and shown.int_at("districts.0.lost.minutes") == 480
    expect eve.get("/uploads/{last_day}/preview/aylmer").status() == 404

    later = upload(ann, [("a", "hull", "Mon-Fri 9am-5pm, closed Jan 10 2028")])
    expect preview(eve, later).json_at("losing") == "[]"
    expect accept(eve, later).status() == 200
    calendar = anonymous().get("/regions/west/clinics/a/calendar?from=2028-01-10&days=1")
    expect calendar.json_at("open") == "[]"
  })
}

test "a clinic that moves is a loss to the district that it leaves" with scenarios {
  with_province((eve, ann, _) => {
    expect accept(eve, upload(ann, [("a", "hull", "24/7")])).status() == 200
    id = upload(ann, [("a", "aylmer", "24/7")])
    expect preview(eve, id).json_at("losing") == `["hull"]`
    expect accept(eve, id).status() == 200
    expect anonymous().get("/districts/hull/clinics").int_at("clinics.size") == 0
  })
}

test "a preview only counts for its own rows, and on its own day" with scenarios {
  with_province((eve, ann, bob) => {
    id = upload(ann, [("a", "hull", "24/7"), ("b", "hull", "24/7")])
    partial = preview(eve, id, exclude: [1]).text_at("preview")
    expect accept_with(eve, id, partial).text_at("error") == "stale_preview"

    yesterday = preview(eve, id).text_at("preview")
    wait(24h)
    expect accept_with(eve, id, yesterday).text_at("error") == "stale_preview"

    // A change in another district doesn't matter.
    token = preview(eve, id).text_at("preview")
    expect accept(eve, upload(bob, [("a", "gaspe", "24/7")])).status() == 200
    expect accept_with(eve, id, token).status() == 200
  })
}

test "an editor can't accept a loss that only a clerk or another editor was shown" with scenarios {
  with_province((eve, ann, _) => {
    expect accept(eve, upload(ann, [("a", "hull", "24/7")])).status() == 200
    id = upload(ann, [("a", "hull", "closed")])
    by_clerk = preview(ann, id)
    expect by_clerk.json_at("losing") == `["hull"]` and not by_clerk.body.contains(`"preview"`)

    ida = start_with_editor("ida")
    token = preview(ida, id).text_at("preview")
    expect accept_with(eve, id, token).text_at("error") == "stale_preview"
    expect eve.get("/districts/hull/gaps").int_at("minutes") == 0
    expect accept_with(ida, id, token).status() == 200
  })
}

test "two closings that are harmless apart can't both be accepted unseen" with scenarios {
  with_province((eve, ann, _) => {
    expect accept(eve, upload(ann, [("a", "hull", "24/7"), ("b", "hull", "24/7")])).status() == 200
    ids = [upload(ann, [("a", "hull", "closed")]), upload(ann, [("b", "hull", "closed")])]
    shown = ids[..].map(id => preview(eve, id))
    expect shown.all(reply => reply.int_at("losing.size") == 0)

    results = simulate(only: [], () => tasks.map_index(2, at => {
      accept_with(eve, ids[at], shown[at].text_at("preview")).status()
    }))

    expect results.sorted() == [200, 409]
    refused = ids[if results[0] == 409 { 0 } else { 1 }]
    expect preview(eve, refused).json_at("losing") == `["hull"]`
  })
}

test "a clerk uploads a spreadsheet, with commas or semicolons" with scenarios {
  with_province((_, ann, _) => {
    sheet = each(
      "clinic,name,district,hours\na,Main,hull,\"Mon 9-5, Tue 9-1\"\nb,Park,hull,ask\n",
      "\u{feff}hours;clinic;name;district\r\nlun 9h-17h, mar 9h-13h;a;Rivière;hull\r\n?;b;Parc;hull\r\n",
    )
    expect statuses(ann, ann.post("/uploads/csv", sheet, :text).text_at("id")) == "clear held"
  })
}

test "a spreadsheet with a bad cell is refused, with its line and column" with scenarios {
  with_province((_, ann, _) => {
    reply = ann.post("/uploads/csv", "clinic,name,district,hours\nA 1,Main,hull,24/7\n", :text)
    expect reply.status() == 400
    expect reply.contains("line 2") and reply.contains("clinic")
    expect ann.post("/uploads/csv", each("", "clinic,hours\n", "a,\"b"), :text).status() == 400
  })
}

test "a spreadsheet is refused if it has words outside its four columns" with scenarios {
  with_province((_, ann, _) => {
    for extra in ["", "closures"] {
      sheet = "clinic,name,district,hours,{extra}\na,Main,hull,Mon-Fri 9-5, closed Dec 25\n"
      reply = ann.post("/uploads/csv", sheet, :text)
      expect reply.status() == 400 and reply.text_at("error") == "unknown_column"
      expect reply.contains("column 5, on line 2")
    }
  })
}

test "whatever a sheet's columns are, it's taken just when each cell with words is kept" (seed: u32)
    with scenarios {
  with_province((_, ann, _) => {
    var rng = random.new(seed)
    var columns: List<(Text, Text)> = [
      ("clinic", "a"),
      ("name", "Main"),
      ("district", "hull"),
      ("hours", "Mon 9-5"),
    ]
    for heading in ["", "notes", "Hours"] {
      if rng.below(2) == 0 {
        columns.push((heading, ["", " ", "closed Dec 25"][rng.below(3)]))
      }
    }

    rng.shuffle(edit columns)
    separator = [",", ";"][rng.below(2)]
    (header, cells) = (columns.map(it => it.0), columns.map(it => it.1))
    reply = ann.post("/uploads/csv", "{header.join(separator)}\n{cells.join(separator)}\n", :text)
    if reply.status() == 201 {
      stored = ann.get("/uploads/{reply.text_at("id")}/rows")
      expect cells.all(cell => cell.is_blank() or stored.contains(`"` + cell + `"`))
    } else {
      expect reply.status() == 400 and cells.count(cell => not cell.is_blank()) > 4
    }
  })
}

test "the list of pending uploads leaves out those that are decided" with scenarios {
  with_province((eve, ann, _) => {
    waiting = upload(ann, [("a", "hull", "24/7")])
    expect accept(eve, upload(ann, [("b", "hull", "24/7")])).status() == 200
    for client in [eve, ann] {
      pending = client.get("/uploads?pending=true&limit=1")
      expect pending.int_at("uploads.size") == 1 and pending.text_at("uploads.0.id") == waiting
    }
  })
}

// This runs many times, with a crash, a power loss or a bad disk at each write and sync in turn.
test "whatever fails, an acceptance is saved whole or not at all, and kept once it's acknowledged"
    with scenarios {
  with_province((eve, ann, _) => {
    id = upload(ann, [("a", "hull", "24/7"), ("b", "hull", "Mon 9-5"), ("c", "hull", "ask")])
    token = preview(eve, id).text_at("preview")
    reply = simulate(() => accept_with(eve, id, token))

    listed = anonymous().get("/districts/hull/clinics").int_at("clinics.size")
    if reply.end is :status(200) or listed > 0 {
      expect listed == 2 and statuses(ann, id) == "accepted accepted returned"
    } else {
      expect statuses(ann, id) == "clear clear held"
    }
  })
}

test "when one request accepts an upload and another returns it, only one succeeds" with scenarios {
  with_province((eve, ann, _) => {
    id = upload(ann, [("a", "hull", "24/7")])
    token = preview(eve, id).text_at("preview")
    results = simulate(only: [], () => tasks.map_index(2, at => {
      reply = if at == 0 {
        accept_with(eve, id, token)
      } else {
        eve.post("/uploads/{id}/return", `{}`)
      }

      reply.status()
    }))

    listed = anonymous().get("/districts/hull/clinics").int_at("clinics.size")
    expect (results, listed) is ([200, 409], 1) | ([409, 200], 0)
  })
}

fn editor_id(editor: TestClient, name: Str) -> Text {
  page = editor.get("/editors")
  at = editor_names(page).find(name) else panic("they're an editor")
  page.text_at("editors.{at}.id")
}

test "a removed editor can do nothing, even after a restart, and their decisions stay"
    with scenarios {
  with_province((eve, ann, _) => {
    max = start_with_editor("max")
    (first, second) = (upload(ann, [("a", "hull", "24/7")]), upload(ann, [("b", "hull", "24/7")]))
    decided = accept(eve, first).body
    token = preview(eve, second).text_at("preview")
    expect editor_names(max.get("/editors")) == ["eve", "max"]
    (eve_id, max_id) = (editor_id(max, "eve"), editor_id(max, "max"))
    expect max.delete("/editors/{eve_id}").status() == 204

    for _ in 0..2 {
      expect accept_with(eve, second, token).status() == 401
      expect eve.delete("/editors/{max_id}").status() == 401
      expect eve.get("/uploads").status() == 401
      expect try_log_in("eve").status() == 401
      expect max.get("/uploads/{first}").body == decided
      expect statuses(ann, first) == "accepted" and statuses(ann, second) == "clear"
      expect editor_names(max.get("/editors")) == ["max"]
      _ = start_with_editor("max")
    }

    expect max.delete("/editors/{eve_id}").status() == 404
  })
}

test "starting with a removed editor's name adds them afresh, without their old sessions"
    with scenarios {
  with_province((eve, ann, _) => {
    max = start_with_editor("max")
    id = upload(ann, [("a", "hull", "24/7")])
    (old_id, token) = (editor_id(max, "eve"), preview(eve, id).text_at("preview"))
    expect max.delete("/editors/{old_id}").status() == 204

    // A password that's refused adds nobody, and doesn't stop the service.
    start(["EDITOR_NAME=eve", "EDITOR_PASSWORD={each("", "short")}"])
    expect editor_names(max.get("/editors")) == ["max"]

    start(["EDITOR_NAME=eve", "EDITOR_PASSWORD=another password"])
    expect eve.get("/editors").status() == 401 and try_log_in("eve").status() == 401
    login = anonymous().post("/login", "name=eve&password=another+password", :form)
    afresh = as_user("eve").with_login(login)
    expect editor_id(afresh, "eve") != old_id
    expect accept_with(afresh, id, token).text_at("error") == "stale_preview"
    expect accept(afresh, id).status() == 200
  })
}

test "starting with a name that's in use changes neither its password nor its role" with scenarios {
  with_server(() => {
    max = start_with_editor("max")
    expect max.delete("/editors/{editor_id(max, "eve")}").status() == 204
    expect add_clerk(max, "eve", "west").status() == 201

    start(["EDITOR_NAME={each("eve", "max", "MAX")}", "EDITOR_PASSWORD=another password"])
    expect log_in("eve").get("/editors").status() == 403
    expect editor_names(log_in("max").get("/editors")) == ["max"]
  })
}

test "only an editor removes an editor, and only another one" with scenarios {
  with_province((eve, ann, _) => {
    (own, clerk) = (editor_id(eve, "eve"), eve.get("/clerks").text_at("clerks.0.id"))
    refused = eve.delete("/editors/{own}")
    expect refused.status() == 409 and refused.text_at("error") == "own_account"
    expect eve.delete("/editors/{clerk}").status() == 404
    expect eve.delete("/editors/nobody").status() == 404
    expect ann.delete("/editors/{own}").status() == 403
    expect anonymous().delete("/editors/{own}").status() == 401
    expect editor_names(eve.get("/editors")) == ["eve"] and ann.get("/uploads").status() == 200
  })
}

test "when two editors remove each other at once, one of them remains" with scenarios {
  with_server(() => {
    editors = [log_in("eve"), start_with_editor("max")]
    ids = [editor_id(editors[0], "eve"), editor_id(editors[0], "max")]
    results = simulate(only: [], () => tasks.map_index(2, at => {
      editors[at].delete("/editors/{ids[1 - at]}").status()
    }))

    expect results.sorted() == [204, 401]
    winner = if results[0] == 204 { 0 } else { 1 }
    expect editor_names(editors[winner].get("/editors")) == [["eve", "max"][winner]]
    expect editors[1 - winner].get("/editors").status() == 401
  })
}

test "whatever fails, a removal that's acknowledged is kept" with scenarios {
  with_server(() => {
    (eve, max) = (log_in("eve"), start_with_editor("max"))
    id = editor_id(max, "eve")
    reply = simulate(() => max.delete("/editors/{id}"))

    is_listed = editor_names(max.get("/editors")).has("eve")
    expect not (is_listed and reply.end is :status(204))
    expect eve.get("/editors").status() == if is_listed { 200 } else { 401 }
  })
}

test "anyone can read the list of holidays, which is empty at first" with scenarios {
  with_server(() => {
    expect anonymous().get("/holidays").json_at("holidays") == "[]"
  })
}

const three_holidays: List<Text> = ["2027-07-01", "2027-09-06", "2027-12-25"]

// It's January 7. Hull and Aylmer each have a clinic that's closed on holidays, and Chelsea's never
// closes.
fn with_holiday_clinics(scene: fn(TestClient, TestClient)) {
  with_server_on_january_7(() => {
    eve = log_in("eve")
    ann = add_region(eve, "west", "ann", ["hull", "aylmer", "chelsea"])
    id = upload(ann, [
      ("a", "hull", "Mon-Fri 9-5, closed holidays"),
      ("b", "aylmer", "Mon-Fri 9-5, closed holidays"),
      ("c", "aylmer", "daily 10am-2pm"),
      ("d", "chelsea", "24/7"),
    ])

    expect accept(eve, id).int_at("decision.accepted") == 4
    expect change_dates(eve, adding(three_holidays)).status() == 204
    scene(eve, ann)
  })
}

data SentHoliday is json.Json { date: Text, name: Text }

// A change to the list of holidays. Its dates needn't exist.
data Dates is json.Json {
  preview: Text? = none,
  add: List<SentHoliday>? = none,
  remove: List<Text>? = none,
}

fn adding(dates: [Text]) -> Dates {
  Dates { add: dates.map(date => SentHoliday { date, name: "Day {date}" }) }
}

fn removing(date: Str) -> Dates { Dates { remove: [date] } }

fn preview_dates(client: TestClient, dates: Dates) -> Reply {
  client.post("/holidays/preview", json.encode(dates))
}

fn change_dates_with(client: TestClient, dates: Dates, token: Str) -> Reply {
  client.post("/holidays", json.encode(Dates { ..dates, preview: token }))
}

fn change_dates(editor: TestClient, dates: Dates) -> Reply {
  change_dates_with(editor, dates, preview_dates(editor, dates).text_at("preview"))
}

fn listed_dates() -> List<Text> { column(anonymous().get("/holidays"), "holidays", "date") }

test "a holiday's preview shows the districts that would lose coverage, and changes nothing"
    with scenarios {
  with_holiday_clinics((eve, _) => {
    shown = preview_dates(eve, adding(["2027-06-24"]))
    expect shown.json_at("losing") == `["aylmer","hull"]`
    expect shown.text_at("through") == "2028-01-07"
    expect shown.int_at("districts.0.lost.minutes") == 240
    expect periods(shown, "districts.0.lost.periods")
      == ["06-24T09:00..06-24T10:00", "06-24T14:00..06-24T17:00"]
    expect shown.int_at("districts.1.lost.minutes") == 480
    expect listed_dates() == three_holidays
  })
}

// Some Wednesdays in a row, from January 13.
fn wednesdays(count: Int) -> Dates {
  first = time.Date { year: 2027, month: 1, day: 13 }.day_number()
  dates = List.filled_by(count, at => "{time.Date.from_day_number(first + 7 * at)}")
  adding(dates)
}

test "a holiday's preview lists every lost period, for up to 50 dates" with scenarios {
  with_holiday_clinics((eve, _) => {
    shown = preview_dates(eve, wednesdays(50))
    expect shown.int_at("districts.0.lost.periods.size") == 100
    expect shown.int_at("districts.0.gaps.periods.size") == 10
    expect preview_dates(eve, wednesdays(51)).status() == 400
  })
}

test "a new holiday reaches listed clinics at once, and outlasts a crash" with scenarios {
  with_holiday_clinics((eve, _) => {
    expect change_dates(eve, adding(["2027-06-24"])).status() == 204
    for _ in 0..2 {
      gaps = eve.get("/districts/hull/gaps?days=366")
      expect periods(gaps, "gaps").has("06-23T17:00..06-25T09:00")
      expect gaps.text_at("last_holiday") == "2027-12-25"
      calendar = anonymous().get("/regions/west/clinics/a/calendar?from=2027-06-24&days=2")
      expect periods(calendar, "open") == ["06-25T09:00..06-25T17:00"]
      kill()
      start([])
    }

    shown = preview_dates(eve, removing("2027-06-24"))
    expect shown.json_at("losing") == "[]" and shown.int_at("districts.1.gained.minutes") == 480
  })
}

test "one change adds and removes holidays, which are listed in date order" with scenarios {
  with_holiday_clinics((eve, _) => {
    dates = Dates { ..adding(["2028-01-07", "2027-01-07"]), remove: ["2027-09-06"] }
    expect change_dates(eve, dates).status() == 204
    expect listed_dates() == ["2027-01-07", "2027-07-01", "2027-12-25", "2028-01-07"]

    first = anonymous().get("/holidays?limit=3")
    expect anonymous().get("/holidays?cursor={first.text_at("next")}").json_at("holidays")
      == `[{"date":"2028-01-07","name":"Day 2028-01-07"}]`
  })
}

test "previews and gaps give the list's latest date, or null" with scenarios {
  with_holiday_clinics((eve, ann) => {
    id = upload(ann, [("a", "hull", "24/7")])
    for (last, change) in [
      (`"2027-12-25"`, removing("2027-12-25")),
      (`"2027-09-06"`, Dates { remove: ["2027-07-01", "2027-09-06"] }),
      ("null", adding(["2027-06-24"])),
    ] {
      replies = [
        ann.get("/districts/hull/gaps"),
        preview(ann, id),
        ann.get("/uploads/{id}/preview/hull"),
        preview_dates(eve, change),
      ]
      expect replies.all(reply => reply.contains(`"last_holiday":` + last))
      expect change_dates(eve, change).status() == 204
    }
  })
}

test "a new holiday reaches a waiting upload, and removing one can lose coverage too"
    with scenarios {
  with_holiday_clinics((eve, ann) => {
    id = upload(ann, [("d", "chelsea", "holidays 10-2")])
    rule = eve.get("/uploads/{id}/rows").json_at("rows.0.reading.schedule.open.0")
    expect rule == `{"holidays":true,"from":"10:00","to":"14:00","ends_next_day":false}`
    before = preview(eve, id).int_at("districts.0.lost.minutes")
    expect change_dates(eve, adding(["2027-06-24"])).status() == 204
    expect preview(eve, id).int_at("districts.0.lost.minutes") == before - 240

    expect accept(eve, id).status() == 200
    expect preview_dates(eve, removing("2027-06-24")).json_at("losing") == `["chelsea"]`
  })
}

test "a change to the holidays and an upload each make the other's preview stale" with scenarios {
  with_holiday_clinics((eve, ann) => {
    max = start_with_editor("max")
    dates = adding(["2027-10-11"])
    token = preview_dates(eve, dates).text_at("preview")
    expect accept(max, upload(ann, [("d", "chelsea", "24/7, closed holidays")])).status() == 200
    refused = change_dates_with(eve, dates, token)
    expect refused.status() == 409 and refused.text_at("error") == "stale_preview"

    shown = preview_dates(eve, dates)
    expect shown.text_at("districts.1.district") == "chelsea"
    expect shown.int_at("districts.1.lost.minutes") == 1440
    expect change_dates_with(max, dates, shown.text_at("preview")).status() == 409
    expect listed_dates() == three_holidays

    id = upload(ann, [("e", "chelsea", "Mon 9-5")])
    waiting = preview(max, id).text_at("preview")
    expect change_dates_with(eve, dates, shown.text_at("preview")).status() == 204
    expect accept_with(max, id, waiting).text_at("error") == "stale_preview"
  })
}

test "a holiday's preview only counts for its own dates, list, districts and day" with scenarios {
  with_holiday_clinics((eve, ann) => {
    dates = adding(["2027-06-24", "2027-10-11"])
    var token = preview_dates(eve, dates).text_at("preview")
    match each(0..4) {
      0 => token = preview_dates(eve, adding(["2027-06-24"])).text_at("preview")
      1 => expect change_dates(eve, removing("2027-12-25")).status() == 204
      // This clinic doesn't mention holidays, but it covers for one that does.
      2 => expect accept(eve, upload(ann, [("c", "aylmer", "closed")])).status() == 200
      else => wait(24h)
    }

    expect change_dates_with(eve, dates, token).text_at("error") == "stale_preview"

    // A change in a district that it doesn't cover doesn't matter, and nor does the dates' order.
    token = preview_dates(eve, adding(["2027-10-11", "2027-06-24"])).text_at("preview")
    expect accept(eve, upload(ann, [("d", "chelsea", "daily 9-5")])).status() == 200
    expect change_dates_with(eve, dates, token).status() == 204
  })
}

test "a bad date refuses the whole change, and its preview" with scenarios {
  with_holiday_clinics((eve, _) => {
    good = "2027-06-24"
    token = preview_dates(eve, adding([good])).text_at("preview")
    var refused: List<Dates> = [
      Dates {},
      Dates { add: [], remove: [] },
      removing("2027-07-02"),
      Dates { ..adding([good]), remove: ["2027-07-02"] },
      adding([good, good]),
      Dates { ..adding([good]), remove: [good] },
      Dates { remove: ["2027-07-01", "2027-07-01"] },
      Dates { add: [SentHoliday { date: good, name: " " }] },
      Dates { add: [SentHoliday { date: good, name: "n".repeat(201) }] },
    ]
    for bad in ["2027-01-06", "2028-01-08", "2027-02-30", "2027-07-01"] {
      refused.extend([adding([bad]), adding([good, bad])])
    }

    for dates in refused {
      expect preview_dates(eve, dates).status() == 400
      expect change_dates_with(eve, dates, token).status() == 400
    }

    expect listed_dates() == three_holidays
  })
}

test "a change is refused for its first fault, before its token is looked at" with scenarios {
  with_province_on_january_7((eve, _, _) => {
    expect change_dates(eve, adding(["2027-07-01"])).status() == 204
    for (dates, code) in [
      (Dates {}, "date_count"),
      (adding(["2027-01-06", "2027-01-06"]), "date_out_of_range"),
      (Dates { ..adding(["2027-07-01"]), remove: ["2027-07-01"] }, "repeated_date"),
      (Dates { ..adding(["2027-07-01"]), remove: ["2027-07-02"] }, "already_listed"),
      (removing("2027-07-02"), "not_listed"),
    ] {
      for refused in [preview_dates(eve, dates), change_dates_with(eve, dates, "wrong")] {
        expect refused.status() == 400 and refused.text_at("error") == code
      }
    }
  })
}

test "only an editor previews or changes the holidays" with scenarios {
  with_holiday_clinics((eve, ann) => {
    dates = adding(["2027-06-24"])
    token = preview_dates(eve, dates).text_at("preview")
    for (client, status) in [(ann, 403), (anonymous(), 401)] {
      expect preview_dates(client, dates).status() == status
      expect change_dates_with(client, dates, token).status() == status
    }

    expect listed_dates() == three_holidays
  })
}

test "a holiday and an upload that are harmless apart can't both go in unseen" with scenarios {
  with_holiday_clinics((eve, ann) => {
    (id, dates) = (upload(ann, [("d", "chelsea", "24/7 except holidays")]), adding(["2027-06-26"]))
    max = start_with_editor("max")
    expect change_dates(eve, Dates { remove: three_holidays }).status() == 204
    shown = [preview(max, id), preview_dates(eve, dates)]
    expect shown.all(reply => reply.json_at("losing") == "[]")

    results = simulate(only: [], () => tasks.map_index(2, at => {
      token = shown[at].text_at("preview")
      (if at == 0 {
        accept_with(max, id, token)
      } else {
        change_dates_with(eve, dates, token)
      }).status()
    }))

    expect results is [200, 409] | [409, 204]
    again = if results[0] == 409 { preview(max, id) } else { preview_dates(eve, dates) }
    expect again.json_at("losing") == `["chelsea"]`
  })
}

test "of two changes to the holidays at once, only one is made" with scenarios {
  with_server(() => {
    eve = log_in("eve")
    dates: List<Text> = ["2027-06-24", "2027-07-01"]
    tokens = dates.map(date => preview_dates(eve, adding([date])).text_at("preview"))
    results = simulate(only: [], () => tasks.map_index(2, at => {
      change_dates_with(eve, adding([dates[at]]), tokens[at]).status()
    }))

    expect results.sorted() == [204, 409]
    expect listed_dates() == [dates[if results[0] == 204 { 0 } else { 1 }]]
  })
}

test "whatever fails, a change to the holidays is saved whole or not at all" with scenarios {
  with_holiday_clinics((eve, _) => {
    dates = Dates { ..adding(["2027-06-24", "2027-10-11"]), remove: ["2027-07-01"] }
    token = preview_dates(eve, dates).text_at("preview")
    reply = simulate(() => change_dates_with(eve, dates, token))

    if reply.end is :status(204) or listed_dates() != three_holidays {
      expect listed_dates() == ["2027-06-24", "2027-09-06", "2027-10-11", "2027-12-25"]
    }
  })
}

// It's January 7. Hull has `main`, and Hull and Gaspe each have a `parc` that's closed for good.
// The scene is given Eve, Ann, and the upload that listed Hull's two.
fn with_closed_clinics(scene: fn(TestClient, TestClient, Str)) {
  with_province_on_january_7((eve, ann, bob) => {
    west = upload(ann, [("main", "hull", "Mon-Fri 9-5"), ("parc", "hull", "closed permanently")])
    east = upload(bob, [("parc", "gaspe", "fermé définitivement")])
    expect accept(eve, west).status() == 200 and accept(eve, east).status() == 200
    scene(eve, ann, west)
  })
}

fn take_off(client: TestClient, id: Str) -> Reply { client.delete("/regions/west/clinics/{id}") }

fn clinic_ids(district: Str) -> List<Text> {
  column(anonymous().get("/districts/{district}/clinics"), "clinics", "id")
}

fn expect_has_hours(reply: Reply) {
  expect reply.status() == 409 and reply.text_at("error") == "has_hours"
}

test "only an editor takes a clinic off" with scenarios {
  with_closed_clinics((_, ann, _) => {
    expect take_off(ann, "parc").status() == 403
    expect take_off(anonymous(), "parc").status() == 401
    expect clinic_ids("hull") == ["main", "parc"]
  })
}

test "a clinic that's taken off stays off after a crash, and nothing else changes" with scenarios {
  with_closed_clinics((eve, ann, listing) => {
    // The first gap starts now, and the rest are from this evening on.
    gaps = periods(eve.get("/districts/hull/gaps?days=366"), "gaps")
    rows = ann.get("/uploads/{listing}/rows").body
    expect take_off(eve, "parc").status() == 204

    for _ in 0..2 {
      expect clinic_ids("hull") == ["main"]
      expect not anonymous().get("/districts/hull/clinics?limit=1").body.contains(`"next"`)
      expect anonymous().get("/regions/west/clinics/parc/calendar").status() == 404
      expect periods(eve.get("/districts/hull/gaps?days=366"), "gaps")[1..] == gaps[1..]

      expect clinic_ids("gaspe") == ["parc"]
      calendar = anonymous().get("/regions/east/clinics/parc/calendar")
      expect calendar.status() == 200 and calendar.json_at("open") == "[]"

      expect take_off(eve, "parc").status() == 404
      expect statuses(ann, listing) == "accepted accepted"
      expect ann.get("/uploads/{listing}/rows").body == rows
      kill()
      start([])
    }
  })
}

test "a clinic that isn't listed in that region can't be taken off" with scenarios {
  with_closed_clinics((eve, _, _) => {
    expect take_off(eve, "nobody").status() == 404
    expect take_off(eve, "p".repeat(4_000)).status() == 404
    expect eve.delete("/regions/east/clinics/main").status() == 404
    expect eve.delete("/regions/north/clinics/parc").status() == 404
    expect clinic_ids("hull") == ["main", "parc"] and clinic_ids("gaspe") == ["parc"]
  })
}

test "a clinic with opening hours stays listed, even if they're all past or closed" with scenarios {
  with_closed_clinics((eve, ann, _) => {
    id = upload(ann, [
      ("flu", "hull", "Dec 24 2026 9-12"),
      ("void", "hull", "Mon 9-5, closed Mon 9-5"),
      ("relief", "hull", "holidays 10-2"),
    ])

    expect accept(eve, id).int_at("decision.accepted") == 3
    for clinic in ["main", "flu", "void", "relief"] { expect_has_hours(take_off(eve, clinic)) }
    expect clinic_ids("hull") == ["flu", "main", "parc", "relief", "void"]
  })
}

test "a clinic can be taken off once its closing has been previewed and accepted" with scenarios {
  with_closed_clinics((eve, ann, _) => {
    id = upload(ann, [("main", "hull", "closed until further notice")])
    expect_has_hours(take_off(eve, "main"))
    expect preview(eve, id).json_at("losing") == `["hull"]`
    expect accept(eve, id).status() == 200
    expect take_off(eve, "main").status() == 204
  })
}

test "a clinic that was taken off reopens as a new one, in any district" with scenarios {
  with_closed_clinics((eve, ann, _) => {
    expect take_off(eve, "parc").status() == 204
    id = upload(ann, [("parc", "aylmer", "Sat 9-1")])
    shown = preview(eve, id)
    expect shown.json_at("losing") == "[]" and shown.int_at("districts.size") == 1
    expect shown.text_at("districts.0.district") == "aylmer"
    expect shown.int_at("districts.0.gained.minutes") == 52 * 240
    expect periods(shown, "districts.0.gained.periods")[..2]
      == ["01-09T09:00..01-09T13:00", "01-16T09:00..01-16T13:00"]

    expect accept(eve, id).status() == 200
    expect clinic_ids("aylmer") == ["parc"] and clinic_ids("hull") == ["main"]
    expect periods(anonymous().get("/regions/west/clinics/parc/calendar?days=7"), "open")
      == ["01-09T09:00..01-09T13:00"]
    expect_has_hours(take_off(eve, "parc"))
  })
}

test "an upload from before a clinic closed can't bring it back, but a later one can"
    with scenarios {
  with_closed_clinics((eve, ann, _) => {
    older = upload(ann, [("parc", "aylmer", "24/7"), ("annex", "hull", "Mon 9-5")])
    closing = upload(ann, [("parc", "hull", "closed")])
    later = upload(ann, [("parc", "aylmer", "Sat 9-1")])
    expect accept(eve, closing).status() == 200
    expect take_off(eve, "parc").status() == 204
    kill()
    start([])

    expect accept(eve, older).status() == 200
    expect statuses(ann, older) == "returned accepted"
    expect ann.get("/uploads/{older}/rows").text_at("rows.0.returned_as") == "superseded"
    expect clinic_ids("aylmer").is_empty()

    expect accept(eve, later).status() == 200
    expect clinic_ids("aylmer") == ["parc"]
  })
}

test "taking a clinic off makes only its own district's previews stale" with scenarios {
  with_closed_clinics((eve, ann, _) => {
    (hull, aylmer) = (upload(ann, [("a", "hull", "24/7")]), upload(ann, [("b", "aylmer", "24/7")]))
    tokens = [hull, aylmer][..].map(id => preview(eve, id).text_at("preview"))
    expect take_off(eve, "parc").status() == 204
    expect accept_with(eve, hull, tokens[0]).text_at("error") == "stale_preview"
    expect accept_with(eve, aylmer, tokens[1]).status() == 200
  })
}

test "a clinic that reopens just as it's taken off never loses its new hours" with scenarios {
  with_closed_clinics((eve, ann, _) => {
    id = upload(ann, [("parc", "hull", "Sat 9-1")])
    token = preview(eve, id).text_at("preview")
    results = simulate(only: [], () => tasks.map_index(2, at => {
      (if at == 0 { accept_with(eve, id, token) } else { take_off(eve, "parc") }).status()
    }))

    expect results is [200, 409] | [409, 204]
    if results[0] == 409 {
      expect clinic_ids("hull") == ["main"]
      expect accept(eve, id).status() == 200
    }

    expect periods(anonymous().get("/regions/west/clinics/parc/calendar?days=7"), "open")
      == ["01-09T09:00..01-09T13:00"]
  })
}

test "whatever fails, taking a clinic off is kept once it's acknowledged, and older hours stay out"
    with scenarios {
  with_closed_clinics((eve, ann, _) => {
    older = upload(ann, [("parc", "hull", "24/7")])
    expect accept(eve, upload(ann, [("parc", "hull", "closed")])).status() == 200
    reply = simulate(() => take_off(eve, "parc"))

    if reply.end is :status(204) or clinic_ids("hull") != ["main", "parc"] {
      expect clinic_ids("hull") == ["main"]
    }

    expect preview(eve, older).int_at("accepted_rows") == 0
  })
}

// Each customer's set-up gets an editor to remove, since adding one takes a restart.
fn with_spare_editors(scene: fn()) {
  with_server(() => {
    for name in access_test.names { _ = start_with_editor("{name}3") }
    scene()
  })
}

// A customer is a region. It has a clinic in the directory, and uploads that are still pending.
fn set_up_region(name: Str) -> Customer {
  eve = log_in("eve")
  district = "{name}-town"
  _ = add_district(eve, district, name)
  _ = add_clerk(eve, name, name)
  spare_id = add_clerk(eve, "{name}2", name).text_at("id")
  clerk = log_in(name)
  _ = try_phrase(clerk, "24/7")
  _ = accept(eve, upload(clerk, [
    ("{name}-clinic", district, "Mon 9-5"),
    ("{name}-closed", district, "closed"),
    ("{name}-gone", district, "closed"),
  ]))
  _ = eve.delete("/regions/{name}/clinics/{name}-gone")
  _ = anonymous().get("/regions/{name}/clinics/{name}-clinic/calendar")
  sheet = "clinic,name,district,hours\n{name}-clinic,{name},{district},Tue 9-5\n"
    + "{name}-annex,{name},{district},Wed 9-5\n"
  pending = clerk.post("/uploads/csv", sheet, :text).text_at("id")
  _ = clerk.get("/uploads/{pending}/preview/{district}?exclude=2")
  dates = List.filled_by(4, at => "2027-07-{10 + 4 * listed_dates().size + at}")
  _ = change_dates(eve, adding(dates))
  _ = change_dates(eve, Dates { remove: copy dates[..2] })
  _ = preview_dates(eve, Dates { remove: copy dates[2..] })
  Customer {
    people: [clerk],
    staff: [eve],
    staff_only: [
      "/clerks/*",
      "/editors/*",
      "DELETE /regions/:region/clinics/:id",
      "POST /districts",
      "POST /holidays",
      "POST /holidays/preview",
      "POST /uploads/:id/accept",
      "POST /uploads/:id/return",
    ],
    leavers: [
      (log_in("{name}2"), eve.new_request("DELETE", "/clerks/{spare_id}", "")),
      (log_in("{name}3"), eve.new_request("DELETE", "/editors/{editor_id(eve, "{name}3")}", "")),
    ],
  }
}

// This finds each route by itself, and fails if a clerk can see or change another region's uploads.
test "each route keeps regions apart" with scenarios {
  set_time_limit(5m)

  // The directory and the holidays are public, and trying a phrase reads no stored data.
  access_test.run(with_spare_editors, set_up_region, [
    :shared("GET /districts/*"),
    :shared("GET /regions/*"),
    :shared("GET /holidays"),
    :shared("POST /readings"),
  ])
}

test "nobody outside a region can tell that it has an upload waiting" with scenarios {
  set_time_limit(5m)
  two_worlds.run(with_server, worlds => {
    eve = log_in("eve")
    ann = add_region(eve, "west", "ann", ["hull"])
    bob = add_region(eve, "east", "bob", ["gaspe"])
    _ = upload(bob, [("a", "gaspe", "24/7")])
    _ = worlds.secretly(owner: ann, outsiders: [bob, anonymous()], () => send(ann, [
      ("a", "hull", "Mon 9-5"),
    ]))
    worlds.also_get(["/uploads?limit=1", "/uploads?pending=true"])
  })
}

// This sends thousands of generated requests, and fails if one breaks a rule, panics or gets a 500.
test "no sequence of requests breaks a rule" (seed: request_search.Seed) with scenarios {
  set_time_limit(120s)
  request_search.run(with_spare_editors, seed, set_up_region)
}

// A plain model of the west. All of its hours are the same each day but a holiday, and start after
// the scene does.
table Shift | phrase: Str                         | usual: (Int, Int) | on_holidays: (Int, Int) {
  morning   | "daily 7am-noon"                    | (7, 12)           | (7, 12)
  daytime   | "7j/7 de 9h à 17h"                  | (9, 17)           | (9, 17)
  evening   | "daily 3pm-9pm"                     | (15, 21)          | (15, 21)
  office    | "daily 8am-4pm except holidays"     | (8, 16)           | (0, 0)
  relief    | "daily 9am-noon. Holidays 10am-8pm" | (9, 12)           | (10, 20)
  closed    | "closed"                            | (0, 0)            | (0, 0)
  unclear   | "ask"                               | (0, 0)            | (0, 0)
}

type Site = a | b | c
type Town = aylmer | hull
data Listing { town: Town, shift: Shift, upload: Int, is_taken_off: Bool = false }
type Listings = Map<Site, Listing>

// `holidays` are days of July.
data West { listings: Listings = Map(), holidays: Set<Int> = Set() }

type Change = rows(id: Text, rows: Listings, exclude: List<Int>) | holiday(day: Int, adds: Bool)

// `shown` is the token of the editor's last preview, with the west as it was then.
data Waiting { change: Change, shown: (Text, West) }

fn once_made(west: West, change: Change) -> West {
  var after = copy west
  match change {
    :holiday(day, adds) => if adds {
      after.holidays.add(day)
    } else {
      after.holidays.swap_remove(day)
    }
    :rows(_, rows, exclude) => for at, row in rows.entry_list() {
      is_older = west.listings.get(row.key) is some(listed) and listed.upload > row.value.upload
      if row.value.shift is not :unclear and not exclude.has(at + 1) and not is_older {
        after.listings[row.key] = row.value
      }
    }
  }

  after
}

// Day 0 stands for any day outside July 1 to 3.
fn open_hours(west: West, town: Town, day: Int) -> List<Int> {
  List.filled_by(24, hour => Int(hour)).filter(hour => west.listings.any((_, it) => {
    (opens, closes) = if west.holidays.has(day) { it.shift.on_holidays } else { it.shift.usual }
    it.town == town and opens <= hour < closes
  }))
}

// For each of days 0 to 3.
fn lost_hours(west: West, change: Change, town: Town) -> List<List<Int>> {
  after = once_made(west, change)
  List.filled_by(4, day => {
    kept = open_hours(after, town, day)
    open_hours(west, town, day).filter(hour => not kept.has(hour))
  })
}

fn minutes_in_a_year(hours: [List<Int>]) -> Int {
  (hours.sum(it => it.size) + 362 * hours[0].size) * 60
}

fn dates_of(day: Int, adds: Bool) -> Dates {
  if adds { adding(["2027-07-0{day}"]) } else { removing("2027-07-0{day}") }
}

// Returns the preview's token.
fn check_preview(editor: TestClient, west: West, change: Change) -> Text {
  shown = match change {
    :rows(id, _, exclude) => preview(editor, id, exclude)
    :holiday(day, adds) => preview_dates(editor, dates_of(day, adds))
  }

  losing = Town.all.filter(town => minutes_in_a_year(lost_hours(west, change, town)) > 0)
  expect shown.json_at("losing") == json.encode(losing.map(town => "{town.name}"))
  for at in 0..shown.int_at("districts.size") {
    town = Town.from_name(shown.text_at("districts.{at}.district")) else panic("it's in the west")
    expect shown.int_at("districts.{at}.lost.minutes")
      == minutes_in_a_year(lost_hours(west, change, town))
  }

  shown.text_at("preview")
}

fn make(editor: TestClient, change: Change, token: Str) -> Reply {
  match change {
    :rows(id, _, exclude) => accept_with(editor, id, token, exclude)
    :holiday(day, adds) => change_dates_with(editor, dates_of(day, adds), token)
  }
}

fn send_drawn_rows(edit rng: random.Rng, clerk: TestClient, number: Int) -> Change {
  var rows = Map<Site, Listing>()
  for _ in 0..=rng.below(3) {
    listing = Listing {
      town: Town.all[rng.below(2)],
      shift: Shift.all[rng.below(7)],
      upload: number,
    }

    rows[Site.all[rng.below(3)]] = listing
  }

  sheet = rows.map((site, it) => "{site.name},Clinic,{it.town.name},{it.shift.phrase}\n").join("")
  id = clerk.post("/uploads/csv", "clinic,name,district,hours\n{sheet}", :text).text_at("id")
  :rows(id: id, rows: rows, exclude: if rng.below(4) == 0 { [1] } else { [] })
}

fn check_taking_off(editor: TestClient, edit west: West, site: Site) {
  reply = take_off(editor, site.name)
  if edit west.listings.get(site) is some(listing) and not listing.is_taken_off {
    listing.is_taken_off = listing.shift is :closed
    expect reply.status() == if listing.is_taken_off { 204 } else { 409 }
  } else {
    expect reply.status() == 404
  }
}

fn listed_in(west: West, town: Town) -> List<Text> {
  Site.all
    .filter(site => west.listings.get(site) is some(it) and it.town == town and not it.is_taken_off)
    .map(site => "{site.name}")
}

test "previews, acceptances, holidays and removals in any order agree with a plain model" (
  seed: u32,
) with scenarios {
  set_time_limit(120s)
  with_province((eve, ann, _) => {
    var rng = random.new(seed), west = West {}, queue = List<Waiting>()
    for step in 0..18 {
      if queue.is_empty() or rng.below(2) == 0 {
        day = 1 + rng.below(3)
        is_waiting = queue.any(it => it.change is :holiday(other, _) and other == day)
        drawn: Change = if rng.below(3) == 0 and not is_waiting {
          :holiday(day: day, adds: not west.holidays.has(day))
        } else {
          send_drawn_rows(edit rng, ann, step)
        }

        queue.push(Waiting { change: drawn, shown: (check_preview(eve, west, drawn), copy west) })
        continue
      }

      Waiting { change, shown: (token, seen) } = queue.remove(rng.below(queue.size))
      if change is :rows(id, _, _) and rng.below(6) == 0 {
        expect eve.post("/uploads/{id}/return", `{}`).status() == 200
      } else {
        (reply, done) = (make(eve, change, token), if change is :rows(_, _, _) { 200 } else { 204 })
        if reply.status() == done {
          expect seen.holidays == west.holidays
          expect Town.all.all(
            town => lost_hours(west, change, town) == lost_hours(seen, change, town)
          )
        } else {
          expect reply.text_at("error") == "stale_preview" and seen != west
          expect make(eve, change, check_preview(eve, west, change)).status() == done
        }

        west = once_made(west, change)
      }

      for site in Site.all {
        if rng.below(2) == 0 { check_taking_off(eve, edit west, site) }
      }

      // It's 4 am.
      for town in Town.all {
        expect clinic_ids(town.name) == listed_in(west, town)
        open = minutes_in_a_year(List.filled_by(4, day => open_hours(west, town, day)))
        expect eve.get("/districts/{town.name}/gaps?days=366").int_at("minutes")
          == (366 * 24 - 4) * 60 - open
      }
    }
  })
}
