// An upload's preview, and what its token is good for.
import tasks
import server/scenarios { anonymous, wait }
import ./steps {
  accept, accept_with, periods, preview, start_with_editor, upload, with_province,
  with_province_on_january_7,
}

test "a preview shows the districts that would lose coverage, and changes nothing" with scenarios {
  with_province((eve, ann, _) => {
    first =
      upload(ann, [("a", "hull", "daily 9-5"), ("b", "hull", "daily 9-3"), ("c", "aylmer", "24/7")])
    expect preview(eve, first).int_at("losing.size") == 0
    expect accept(eve, first).status() == 200

    id = upload(ann, [("a", "hull", "daily 8-5, closed Dec 25"), ("c", "aylmer", "24/7")])
    shown = preview(eve, id)
    expect shown.json_at("losing") == `["hull"]`
    expect shown.text_at("through") == "2028-02-29"
    expect shown.text_at("districts.1.district") == "hull"
    expect shown.int_at("districts.1.lost.minutes") == 120
    expect periods(shown, "districts.1.lost.periods") == ["12-25T15:00..12-25T17:00"]
    expect shown.int_at("districts.1.gained.count") == 365
    expect shown.int_at("districts.1.gained.periods.size") == 10
    expect preview(eve, id, exclude: [1]).int_at("losing.size") == 0

    // The gaps that it foretells are those that accepting it leaves.
    foretold = eve.get("/uploads/{id}/preview/hull").json_at("gaps.periods")
    expect foretold != eve.get("/districts/hull/gaps?days=366").json_at("gaps")
    expect accept(eve, id).status() == 200
    expect foretold == eve.get("/districts/hull/gaps?days=366").json_at("gaps")
  })
}

test "a preview reaches its last day, and only the districts that it touches" with scenarios {
  with_province_on_january_7((eve, ann, _) => {
    expect accept(eve, upload(ann, [("a", "hull", "Mon-Fri 9am-5pm")])).status() == 200
    last_day = upload(ann, [("a", "hull", "Mon-Fri 9am-5pm, closed Jan 7 2028")])
    shown = preview(eve, last_day)
    expect shown.json_at("losing") == `["hull"]` and shown.int_at("districts.0.lost.minutes") == 480
    expect eve.get("/uploads/{last_day}/preview/aylmer").status() == 404

    later = upload(ann, [("a", "hull", "Mon-Fri 9am-5pm, closed Jan 10 2028")])
    expect preview(eve, later).json_at("losing") == "[]"
    expect accept(eve, later).status() == 200
    calendar = anonymous().get("/regions/west/clinics/a/calendar?from=2028-01-10&days=1")
    expect calendar.json_at("open") == "[]"
  })
}

test "a clinic that moves is a loss to the district that it leaves" with scenarios {
  with_province((eve, ann, _) => {
    expect accept(eve, upload(ann, [("a", "hull", "24/7")])).status() == 200
    id = upload(ann, [("a", "aylmer", "24/7")])
    expect preview(eve, id).json_at("losing") == `["hull"]`
    expect accept(eve, id).status() == 200
    expect anonymous().get("/districts/hull/clinics").int_at("clinics.size") == 0
  })
}

test "a preview only counts for its own rows, and on its own day" with scenarios {
  with_province((eve, ann, bob) => {
    id = upload(ann, [("a", "hull", "24/7"), ("b", "hull", "24/7")])
    partial = preview(eve, id, exclude: [1]).text_at("preview")
    expect accept_with(eve, id, partial).text_at("error") == "stale_preview"

    yesterday = preview(eve, id).text_at("preview")
    wait(24h)
    expect accept_with(eve, id, yesterday).text_at("error") == "stale_preview"

    // A change in another district doesn't matter.
    token = preview(eve, id).text_at("preview")
    expect accept(eve, upload(bob, [("a", "gaspe", "24/7")])).status() == 200
    expect accept_with(eve, id, token).status() == 200
  })
}

test "an editor can't accept a loss that only a clerk or another editor was shown" with scenarios {
  with_province((eve, ann, _) => {
    expect accept(eve, upload(ann, [("a", "hull", "24/7")])).status() == 200
    id = upload(ann, [("a", "hull", "closed")])
    by_clerk = preview(ann, id)
    expect by_clerk.json_at("losing") == `["hull"]` and not by_clerk.body.contains(`"preview"`)

    ida = start_with_editor("ida")
    token = preview(ida, id).text_at("preview")
    expect accept_with(eve, id, token).text_at("error") == "stale_preview"
    expect eve.get("/districts/hull/gaps").int_at("minutes") == 0
    expect accept_with(ida, id, token).status() == 200
  })
}

test "two closings that are harmless apart can't both be accepted unseen" with scenarios {
  with_province((eve, ann, _) => {
    expect accept(eve, upload(ann, [("a", "hull", "24/7"), ("b", "hull", "24/7")])).status() == 200
    ids = [upload(ann, [("a", "hull", "closed")]), upload(ann, [("b", "hull", "closed")])]
    shown = ids[..].map(id => preview(eve, id))
    expect shown.all(reply => reply.int_at("losing.size") == 0)

    results = simulate(only: [], () => tasks.map_index(2, at => {
      accept_with(eve, ids[at], shown[at].text_at("preview")).status()
    }))

    expect results.sorted() == [200, 409]
    refused = ids[if results[0] == 409 { 0 } else { 1 }]
    expect preview(eve, refused).json_at("losing") == `["hull"]`
  })
}
