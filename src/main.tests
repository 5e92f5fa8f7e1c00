// These scenes try all of the routes together. Those for each feature are in scenes/.
import server/access_test { Customer }
import server/request_search
import server/scenarios { anonymous }
import server/two_worlds
import ./scenes/steps {
  accept, add_clerk, add_district, add_region, adding, change_dates, Dates, editor_id, listed_dates,
  log_in, preview_dates, send, start_with_editor, try_phrase, upload,
}

pub fn with_server(scene: fn()) {
  scenarios.run(main, settings: ["EDITOR_NAME=eve", "EDITOR_PASSWORD=eve password"], scene)
}

// Each customer's set-up gets an editor to remove, since adding one takes a restart.
fn with_spare_editors(scene: fn()) {
  with_server(() => {
    for name in access_test.names { _ = start_with_editor("{name}3") }
    scene()
  })
}

// A customer is a region. It has a clinic in the directory, and uploads that are still pending.
fn set_up_region(name: Str) -> Customer {
  eve = log_in("eve")
  district = "{name}-town"
  _ = add_district(eve, district, name)
  _ = add_clerk(eve, name, name)
  spare_id = add_clerk(eve, "{name}2", name).text_at("id")
  clerk = log_in(name)
  _ = try_phrase(clerk, "24/7")
  _ = accept(eve, upload(clerk, [
    ("{name}-clinic", district, "Mon 9-5"),
    ("{name}-closed", district, "closed"),
    ("{name}-gone", district, "closed"),
  ]))
  _ = eve.delete("/regions/{name}/clinics/{name}-gone")
  _ = anonymous().get("/regions/{name}/clinics/{name}-clinic/calendar")
  sheet = "clinic,name,district,hours\n{name}-clinic,{name},{district},Tue 9-5\n"
    + "{name}-annex,{name},{district},Wed 9-5\n"
  pending = clerk.post("/uploads/csv", sheet, :text).text_at("id")
  _ = clerk.get("/uploads/{pending}/preview/{district}?exclude=2")
  dates = List.filled_by(4, at => "2027-07-{10 + 4 * listed_dates().size + at}")
  _ = change_dates(eve, adding(dates))
  _ = change_dates(eve, Dates { remove: copy dates[..2] })
  _ = preview_dates(eve, Dates { remove: copy dates[2..] })
  Customer {
    people: [clerk],
    staff: [eve],
    staff_only: [
      "/clerks/*",
      "/editors/*",
      "DELETE /regions/:region/clinics/:id",
      "POST /districts",
      "POST /holidays",
      "POST /holidays/preview",
      "POST /uploads/:id/accept",
      "POST /uploads/:id/return",
    ],
    leavers: [
      (log_in("{name}2"), eve.new_request("DELETE", "/clerks/{spare_id}", "")),
      (log_in("{name}3"), eve.new_request("DELETE", "/editors/{editor_id(eve, "{name}3")}", "")),
    ],
  }
}

// This finds each route by itself, and fails if a clerk can see or change another region's uploads.
test "each route keeps regions apart" with scenarios {
  set_time_limit(5m)

  // The directory and the holidays are public, and trying a phrase reads no stored data.
  access_test.run(with_spare_editors, set_up_region, [
    :shared("GET /districts/*"),
    :shared("GET /regions/*"),
    :shared("GET /holidays"),
    :shared("POST /readings"),
  ])
}

test "nobody outside a region can tell that it has an upload waiting" with scenarios {
  set_time_limit(5m)
  two_worlds.run(with_server, worlds => {
    eve = log_in("eve")
    ann = add_region(eve, "west", "ann", ["hull"])
    bob = add_region(eve, "east", "bob", ["gaspe"])
    _ = upload(bob, [("a", "gaspe", "24/7")])
    _ = worlds.secretly(owner: ann, outsiders: [bob, anonymous()], () => send(ann, [
      ("a", "hull", "Mon 9-5"),
    ]))
    worlds.also_get(["/uploads?limit=1", "/uploads?pending=true"])
  })
}

// This sends thousands of generated requests, and fails if one breaks a rule, panics or gets a 500.
test "no sequence of requests breaks a rule" (seed: request_search.Seed) with scenarios {
  set_time_limit(120s)
  request_search.run(with_spare_editors, seed, set_up_region)
}
