// The steps that the scenes share. A scene runs the real server on a simulated network, disk and
// clock. It starts on Monday 2027-03-01, just after 09:00 UTC.
import json
import server/scenarios { anonymous, as_user, kill, Reply, start, TestClient }
import /src/main { with_server }

// Replies

// One field of each item in a reply's list.
pub fn column(reply: Reply, list: Str, field: Str) -> List<Text> {
  List.filled_by(reply.int_at("{list}.size"), at => reply.text_at("{list}.{at}.{field}"))
}

// Shows a list of periods in 2027, as in "03-01T09:00..03-01T17:00".
pub fn periods(reply: Reply, path: Str) -> List<Text> {
  List.filled_by(reply.int_at("{path}.size"), at => {
    "{reply.text_at("{path}.{at}.from")}..{reply.text_at("{path}.{at}.to")}".replace("2027-", "")
  })
}

// Accounts

pub fn try_log_in(name: Str) -> Reply {
  anonymous().post("/login", "name={name}&password={name}+password", :form)
}

pub fn log_in(name: Str) -> TestClient { as_user(name).with_login(try_log_in(name)) }

pub fn start_with_editor(name: Str) -> TestClient {
  kill()
  start(["EDITOR_NAME={name}", "EDITOR_PASSWORD={name} password"])
  log_in(name)
}

pub fn add_clerk(editor: TestClient, name: Str, region: Str) -> Reply {
  clerk = json.object().put("name", name).put("password", "{name} password").put("region", region)
  editor.post("/clerks", clerk.finish())
}

pub fn editor_names(page: Reply) -> List<Text> { column(page, "editors", "name") }

pub fn editor_id(editor: TestClient, name: Str) -> Text {
  page = editor.get("/editors")
  at = editor_names(page).find(name) else panic("they're an editor")
  page.text_at("editors.{at}.id")
}

// The province

pub fn add_district(editor: TestClient, id: Str, region: Str) -> Reply {
  district = json.object().put("id", id).put("name", "District {id}").put("region", region)
  editor.post("/districts", district.finish())
}

// Adds a region's districts and its clerk, and returns the clerk, logged in.
pub fn add_region(editor: TestClient, region: Str, clerk: Str, districts: [Str]) -> TestClient {
  for id in districts { expect add_district(editor, id, region).status() == 201 }
  expect add_clerk(editor, clerk, region).status() == 201
  log_in(clerk)
}

// Ann is the clerk of the west, which has hull and aylmer. Bob's is the east, which has gaspe.
fn set_up_province(scene: fn(TestClient, TestClient, TestClient)) {
  eve = log_in("eve")
  ann = add_region(eve, "west", "ann", ["hull", "aylmer"])
  scene(eve, ann, add_region(eve, "east", "bob", ["gaspe"]))
}

pub fn with_province(scene: fn(TestClient, TestClient, TestClient)) {
  with_server(() => set_up_province(scene))
}

// The clock goes back before anyone logs in, since a session from the future doesn't count.
pub fn with_server_on_january_7(scene: fn()) {
  with_server(() => {
    scenarios.move_clock(-53 * 24h)
    scene()
  })
}

pub fn with_province_on_january_7(scene: fn(TestClient, TestClient, TestClient)) {
  with_server_on_january_7(() => set_up_province(scene))
}

// Phrases and uploads

pub fn try_phrase(client: TestClient, hours: Str) -> Reply {
  client.post("/readings", json.object().put("hours", hours).finish())
}

data SentRow is json.Json { clinic: Text, name: Text, district: Text, hours: Text }

// Each row is a clinic, its district and its hours.
pub fn send(clerk: TestClient, rows: [(Str, Str, Str)]) -> Reply {
  sent = rows.map(((clinic, district, hours)) => SentRow {
    clinic,
    name: "Clinic {clinic}",
    district,
    hours,
  })

  clerk.post("/uploads", json.object().put("rows", sent).finish())
}

pub fn upload(clerk: TestClient, rows: [(Str, Str, Str)]) -> Text {
  send(clerk, rows).text_at("id")
}

pub fn statuses(client: TestClient, id: Str) -> Text {
  column(client.get("/uploads/{id}/rows"), "rows", "status").join(" ")
}

pub fn preview(client: TestClient, id: Str, exclude: [Int] = []) -> Reply {
  client.get("/uploads/{id}/preview?{exclude.map(row => "exclude={row}").join("&")}")
}

pub fn accept_with(editor: TestClient, id: Str, token: Str, exclude: [Int] = []) -> Reply {
  form = json.object().put("preview", token).put("exclude", exclude)
  editor.post("/uploads/{id}/accept", form.finish())
}

pub fn accept(editor: TestClient, id: Str, exclude: [Int] = []) -> Reply {
  accept_with(editor, id, preview(editor, id, exclude).text_at("preview"), exclude)
}

// The directory

pub fn clinic_ids(district: Str) -> List<Text> {
  column(anonymous().get("/districts/{district}/clinics"), "clinics", "id")
}

pub fn take_off(client: TestClient, id: Str) -> Reply {
  client.delete("/regions/west/clinics/{id}")
}

// Holidays

pub data SentHoliday is json.Json { date: Text, name: Text }

// A change to the list of holidays. Its dates needn't exist.
pub data Dates is json.Json {
  preview: Text? = none,
  add: List<SentHoliday>? = none,
  remove: List<Text>? = none,
}

pub fn adding(dates: [Text]) -> Dates {
  Dates { add: dates.map(date => SentHoliday { date, name: "Day {date}" }) }
}

pub fn removing(date: Str) -> Dates { Dates { remove: [date] } }

pub fn preview_dates(client: TestClient, dates: Dates) -> Reply {
  client.post("/holidays/preview", json.encode(dates))
}

pub fn change_dates_with(client: TestClient, dates: Dates, token: Str) -> Reply {
  client.post("/holidays", json.encode(Dates { ..dates, preview: token }))
}

pub fn change_dates(editor: TestClient, dates: Dates) -> Reply {
  change_dates_with(editor, dates, preview_dates(editor, dates).text_at("preview"))
}

pub fn listed_dates() -> List<Text> { column(anonymous().get("/holidays"), "holidays", "date") }
