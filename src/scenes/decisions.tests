// Accepting and returning uploads.
import tasks
import server/scenarios { anonymous }
import ./steps { accept, accept_with, column, periods, preview, statuses, upload, with_province }

test "an editor accepts the clear rows and returns the rest, once" with scenarios {
  with_province((eve, ann, _) => {
    id = upload(ann, [("a", "hull", "24/7"), ("b", "hull", "soon"), ("c", "hull", "24/7")])
    expect accept_with(ann, id, preview(eve, id).text_at("preview")).status() == 403
    expect accept_with(eve, id, "", exclude: [4]).status() == 400
    expect accept(eve, id, exclude: [3]).int_at("decision.accepted") == 1

    expect statuses(ann, id) == "accepted returned returned"
    rows = ann.get("/uploads/{id}/rows")
    expect rows.text_at("rows.1.returned_as") == "held"
    expect rows.text_at("rows.2.returned_as") == "excluded"
    expect accept_with(eve, id, "").text_at("error") == "already_decided"
  })
}

test "a row is returned if its clinic has hours from a later upload" with scenarios {
  with_province((eve, ann, _) => {
    older = upload(ann, [("a", "hull", "24/7"), ("b", "hull", "24/7")])
    expect accept(eve, upload(ann, [("a", "hull", "closed")])).status() == 200
    expect accept(eve, older).status() == 200
    expect statuses(ann, older) == "returned accepted"
    expect ann.get("/uploads/{older}/rows").text_at("rows.0.returned_as") == "superseded"
  })
}

test "a row that's returned for several reasons is given the first of them" with scenarios {
  with_province((eve, ann, _) => {
    id = upload(ann, [
      ("a", "hull", "24/7"),
      ("b", "hull", "ask"),
      ("c", "gaspe", "24/7"),
      ("c", "hull", "24/7"),
    ])

    sent = ann.get("/uploads/{id}/rows")
    expect sent.text_at("rows.2.fault") == "district_not_in_region"
    expect sent.text_at("rows.3.fault") == "clinic_listed_twice"

    expect accept(eve, upload(ann, [("a", "hull", "24/7"), ("b", "hull", "24/7")])).status() == 200
    expect accept(eve, id, exclude: [1, 2]).status() == 200
    expect column(ann.get("/uploads/{id}/rows"), "rows", "returned_as")
      == ["superseded", "held", "held", "held"]
  })
}

test "a row whose closed hours may be taken for opening hours changes nothing" with scenarios {
  with_province((eve, ann, _) => {
    expect accept(eve, upload(ann, [("a", "hull", "Mon-Fri 9am-5pm")])).status() == 200
    id = upload(ann, [
      ("a", "hull", "Mon-Fri 9am-5pm, closed Dec 24 1pm-5pm and Dec 31 1pm-5pm"),
      ("b", "hull", "Sat 9am-1pm"),
    ])

    expect statuses(ann, id) == "held clear"
    expect ann.get("/uploads/{id}/rows").text_at("rows.0.reading.held.code") == "ambiguous"
    expect preview(eve, id).json_at("losing") == "[]"
    expect accept(eve, id).status() == 200
    expect statuses(ann, id) == "returned accepted"
    calendar = anonymous().get("/regions/west/clinics/a/calendar?from=2027-12-31&days=1")
    expect periods(calendar, "open") == ["12-31T09:00..12-31T17:00"]
  })
}

// This runs many times, with a crash, a power loss or a bad disk at each write and sync in turn.
test "whatever fails, an acceptance is saved whole or not at all, and kept once it's acknowledged"
    with scenarios {
  with_province((eve, ann, _) => {
    id = upload(ann, [("a", "hull", "24/7"), ("b", "hull", "Mon 9-5"), ("c", "hull", "ask")])
    token = preview(eve, id).text_at("preview")
    reply = simulate(() => accept_with(eve, id, token))

    listed = anonymous().get("/districts/hull/clinics").int_at("clinics.size")
    if reply.end is :status(200) or listed > 0 {
      expect listed == 2 and statuses(ann, id) == "accepted accepted returned"
    } else {
      expect statuses(ann, id) == "clear clear held"
    }
  })
}

test "when one request accepts an upload and another returns it, only one succeeds" with scenarios {
  with_province((eve, ann, _) => {
    id = upload(ann, [("a", "hull", "24/7")])
    token = preview(eve, id).text_at("preview")
    results = simulate(only: [], () => tasks.map_index(2, at => {
      reply = if at == 0 {
        accept_with(eve, id, token)
      } else {
        eve.post("/uploads/{id}/return", `{}`)
      }

      reply.status()
    }))

    listed = anonymous().get("/districts/hull/clinics").int_at("clinics.size")
    expect (results, listed) is ([200, 409], 1) | ([409, 200], 0)
  })
}
