// Taking a closed clinic off the directory.
import tasks
import server/scenarios { anonymous, kill, Reply, start, TestClient }
import ./steps {
  accept, accept_with, clinic_ids, periods, preview, statuses, take_off, upload,
  with_province_on_january_7,
}

// It's January 7. Hull has `main`, and Hull and Gaspe each have a `parc` that's closed for good.
// The scene is given Eve, Ann, and the upload that listed Hull's two.
fn with_closed_clinics(scene: fn(TestClient, TestClient, Str)) {
  with_province_on_january_7((eve, ann, bob) => {
    west = upload(ann, [("main", "hull", "Mon-Fri 9-5"), ("parc", "hull", "closed permanently")])
    east = upload(bob, [("parc", "gaspe", "fermé définitivement")])
    expect accept(eve, west).status() == 200 and accept(eve, east).status() == 200
    scene(eve, ann, west)
  })
}

fn expect_has_hours(reply: Reply) {
  expect reply.status() == 409 and reply.text_at("error") == "has_hours"
}

test "only an editor takes a clinic off" with scenarios {
  with_closed_clinics((_, ann, _) => {
    expect take_off(ann, "parc").status() == 403
    expect take_off(anonymous(), "parc").status() == 401
    expect clinic_ids("hull") == ["main", "parc"]
  })
}

test "a clinic that's taken off stays off after a crash, and nothing else changes" with scenarios {
  with_closed_clinics((eve, ann, listing) => {
    // The first gap starts now, and the rest are from this evening on.
    gaps = periods(eve.get("/districts/hull/gaps?days=366"), "gaps")
    rows = ann.get("/uploads/{listing}/rows").body
    expect take_off(eve, "parc").status() == 204

    for _ in 0..2 {
      expect clinic_ids("hull") == ["main"]
      expect not anonymous().get("/districts/hull/clinics?limit=1").body.contains(`"next"`)
      expect anonymous().get("/regions/west/clinics/parc/calendar").status() == 404
      expect periods(eve.get("/districts/hull/gaps?days=366"), "gaps")[1..] == gaps[1..]

      expect clinic_ids("gaspe") == ["parc"]
      calendar = anonymous().get("/regions/east/clinics/parc/calendar")
      expect calendar.status() == 200 and calendar.json_at("open") == "[]"

      expect take_off(eve, "parc").status() == 404
      expect statuses(ann, listing) == "accepted accepted"
      expect ann.get("/uploads/{listing}/rows").body == rows
      kill()
      start([])
    }
  })
}

test "a clinic that isn't listed in that region can't be taken off" with scenarios {
  with_closed_clinics((eve, _, _) => {
    expect take_off(eve, "nobody").status() == 404
    expect take_off(eve, "p".repeat(4_000)).status() == 404
    expect eve.delete("/regions/east/clinics/main").status() == 404
    expect eve.delete("/regions/north/clinics/parc").status() == 404
    expect clinic_ids("hull") == ["main", "parc"] and clinic_ids("gaspe") == ["parc"]
  })
}

test "a clinic with opening hours stays listed, even if they're all past or closed" with scenarios {
  with_closed_clinics((eve, ann, _) => {
    id = upload(ann, [
      ("flu", "hull", "Dec 24 2026 9-12"),
      ("void", "hull", "Mon 9-5, closed Mon 9-5"),
      ("relief", "hull", "holidays 10-2"),
    ])

    expect accept(eve, id).int_at("decision.accepted") == 3
    for clinic in ["main", "flu", "void", "relief"] { expect_has_hours(take_off(eve, clinic)) }
    expect clinic_ids("hull") == ["flu", "main", "parc", "relief", "void"]
  })
}

test "a clinic can be taken off once its closing has been previewed and accepted" with scenarios {
  with_closed_clinics((eve, ann, _) => {
    id = upload(ann, [("main", "hull", "closed until further notice")])
    expect_has_hours(take_off(eve, "main"))
    expect preview(eve, id).json_at("losing") == `["hull"]`
    expect accept(eve, id).status() == 200
    expect take_off(eve, "main").status() == 204
  })
}

test "a clinic that was taken off reopens as a new one, in any district" with scenarios {
  with_closed_clinics((eve, ann, _) => {
    expect take_off(eve, "parc").status() == 204
    id = upload(ann, [("parc", "aylmer", "Sat 9-1")])
    shown = preview(eve, id)
    expect shown.json_at("losing") == "[]" and shown.int_at("districts.size") == 1
    expect shown.text_at("districts.0.district") == "aylmer"
    expect shown.int_at("districts.0.gained.minutes") == 52 * 240
    expect periods(shown, "districts.0.gained.periods")[..2]
      == ["01-09T09:00..01-09T13:00", "01-16T09:00..01-16T13:00"]

    expect accept(eve, id).status() == 200
    expect clinic_ids("aylmer") == ["parc"] and clinic_ids("hull") == ["main"]
    expect periods(anonymous().get("/regions/west/clinics/parc/calendar?days=7"), "open")
      == ["01-09T09:00..01-09T13:00"]
    expect_has_hours(take_off(eve, "parc"))
  })
}

test "an upload from before a clinic closed can't bring it back, but a later one can"
    with scenarios {
  with_closed_clinics((eve, ann, _) => {
    older = upload(ann, [("parc", "aylmer", "24/7"), ("annex", "hull", "Mon 9-5")])
    closing = upload(ann, [("parc", "hull", "closed")])
    later = upload(ann, [("parc", "aylmer", "Sat 9-1")])
    expect accept(eve, closing).status() == 200
    expect take_off(eve, "parc").status() == 204
    kill()
    start([])

    expect accept(eve, older).status() == 200
    expect statuses(ann, older) == "returned accepted"
    expect ann.get("/uploads/{older}/rows").text_at("rows.0.returned_as") == "superseded"
    expect clinic_ids("aylmer").is_empty()

    expect accept(eve, later).status() == 200
    expect clinic_ids("aylmer") == ["parc"]
  })
}

test "taking a clinic off makes only its own district's previews stale" with scenarios {
  with_closed_clinics((eve, ann, _) => {
    (hull, aylmer) = (upload(ann, [("a", "hull", "24/7")]), upload(ann, [("b", "aylmer", "24/7")]))
    tokens = [hull, aylmer][..].map(id => preview(eve, id).text_at("preview"))
    expect take_off(eve, "parc").status() == 204
    expect accept_with(eve, hull, tokens[0]).text_at("error") == "stale_preview"
    expect accept_with(eve, aylmer, tokens[1]).status() == 200
  })
}

test "a clinic that reopens just as it's taken off never loses its new hours" with scenarios {
  with_closed_clinics((eve, ann, _) => {
    id = upload(ann, [("parc", "hull", "Sat 9-1")])
    token = preview(eve, id).text_at("preview")
    results = simulate(only: [], () => tasks.map_index(2, at => {
      (if at == 0 { accept_with(eve, id, token) } else { take_off(eve, "parc") }).status()
    }))

    expect results is [200, 409] | [409, 204]
    if results[0] == 409 {
      expect clinic_ids("hull") == ["main"]
      expect accept(eve, id).status() == 200
    }

    expect periods(anonymous().get("/regions/west/clinics/parc/calendar?days=7"), "open")
      == ["01-09T09:00..01-09T13:00"]
  })
}

test "whatever fails, taking a clinic off is kept once it's acknowledged, and older hours stay out"
    with scenarios {
  with_closed_clinics((eve, ann, _) => {
    older = upload(ann, [("parc", "hull", "24/7")])
    expect accept(eve, upload(ann, [("parc", "hull", "closed")])).status() == 200
    reply = simulate(() => take_off(eve, "parc"))

    if reply.end is :status(204) or clinic_ids("hull") != ["main", "parc"] {
      expect clinic_ids("hull") == ["main"]
    }

    expect preview(eve, older).int_at("accepted_rows") == 0
  })
}
