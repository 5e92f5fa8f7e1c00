// Sending an upload, as JSON or as a spreadsheet, and looking at it.
import random
import server/scenarios { kill, start }
import ./steps { accept, send, statuses, upload, with_province }

test "each row of an upload is clear or held by itself" with scenarios {
  with_province((eve, ann, _) => {
    id = upload(ann, [
      ("a", "hull", "weekdays 9 to 5"),
      ("b", "hull", "weekdays 9 to 5, by appointment"),
      ("c", "gaspe", "24/7"),
      ("d", "nowhere", "24/7"),
      ("e", "hull", "24/7"),
      ("e", "aylmer", "24/7"),
    ])

    expect statuses(eve, id) == "clear held held held held held"
    expect eve.get("/uploads/{id}").int_at("held") == 5
    rows = ann.get("/uploads/{id}/rows")
    expect rows.text_at("rows.1.reading.held.marked") == "weekdays 9 to 5, [[by]] [[appointment]]"
    expect rows.text_at("rows.2.fault") == "district_not_in_region"
    expect rows.text_at("rows.4.fault") == "clinic_listed_twice"
    expect send(ann, []).status() == 400
  })
}

test "an editor is told when a row's break was taken to be for several clauses" with scenarios {
  with_province((eve, ann, _) => {
    id = upload(ann, [("a", "hull", "Mon-Fri 9am-5pm; Sat 9am-3pm (closed noon-1pm)")])
    kill()
    start([])
    expect eve.get("/uploads/{id}/rows").text_at("rows.0.reading.assumptions.0.code")
      == "shared_break"
  })
}

test "an upload that's too large, or isn't UTF-8, is refused and not saved" with scenarios {
  with_province((_, ann, _) => {
    latin_1 = concat(["clinic,name,district,hours\na,Rivi", [u8(0xe8)], "re,hull,24/7\n"])
    sheet = ann.call_with_bytes("POST", "/uploads/csv", latin_1)
    expect sheet.status() == 400 and sheet.text_at("error") == "not_utf8"

    many = send(ann, List.filled(1_001, ("a", "hull", "24/7")))
    expect many.status() == 400 and many.text_at("error") == "row_count"
    expect many.contains("an upload has 1 to 1,000 rows")

    (longest, too_long) = ("24/7".pad_end(8_000), "24/7".pad_end(8_001))
    expect send(ann, [("a", "hull", "24/7"), ("b", "hull", too_long)]).status() == 400
    expect ann.get("/uploads").int_at("uploads.size") == 0

    id = upload(ann, [("a", "hull", "24/7"), ("b", "hull", longest)])
    expect statuses(ann, id) == "clear clear"
  })
}

test "a region has at most 20 uploads waiting, and returning one makes room" with scenarios {
  with_province((eve, ann, bob) => {
    ids = List.filled_by(20, _ => upload(ann, [("a", "hull", "24/7")]))
    refused = send(ann, [("a", "hull", "24/7")])
    expect refused.text_at("error") == "too_many_pending"
    expect refused.contains("20 uploads are already waiting for an editor")
    expect send(bob, [("a", "gaspe", "24/7")]).status() == 201

    expect eve.post("/uploads/{ids[0]}/return", `{"note":"Wrong file"}`).status() == 200
    expect statuses(ann, ids[0]) == "returned"
    expect ann.get("/uploads/{ids[0]}").text_at("decision.note") == "Wrong file"
    expect send(ann, [("a", "hull", "24/7")]).status() == 201
  })
}

test "a clerk sees only their region's uploads, and an editor sees all but sends none"
    with scenarios {
  with_province((eve, ann, bob) => {
    id = upload(ann, [("a", "hull", "24/7")])
    newer = upload(bob, [("a", "gaspe", "24/7")])
    expect bob.get("/uploads/{id}").status() == 404
      and bob.get("/uploads/{id}/rows").status() == 404
    expect bob.get("/uploads").int_at("uploads.size") == 1
    expect eve.get("/uploads").int_at("uploads.size") == 2
    expect eve.get("/uploads").text_at("uploads.0.id") == newer
    expect send(eve, [("a", "hull", "24/7")]).status() == 403
  })
}

test "the list of pending uploads leaves out those that are decided" with scenarios {
  with_province((eve, ann, _) => {
    waiting = upload(ann, [("a", "hull", "24/7")])
    expect accept(eve, upload(ann, [("b", "hull", "24/7")])).status() == 200
    for client in [eve, ann] {
      pending = client.get("/uploads?pending=true&limit=1")
      expect pending.int_at("uploads.size") == 1 and pending.text_at("uploads.0.id") == waiting
    }
  })
}

test "a clerk uploads a spreadsheet, with commas or semicolons" with scenarios {
  with_province((_, ann, _) => {
    sheet = each(
      "clinic,name,district,hours\na,Main,hull,\"Mon 9-5, Tue 9-1\"\nb,Park,hull,ask\n",
      "\u{feff}hours;clinic;name;district\r\nlun 9h-17h, mar 9h-13h;a;Rivière;hull\r\n?;b;Parc;hull\r\n",
    )
    expect statuses(ann, ann.post("/uploads/csv", sheet, :text).text_at("id")) == "clear held"
  })
}

test "a spreadsheet with a bad cell is refused, with its line and column" with scenarios {
  with_province((_, ann, _) => {
    reply = ann.post("/uploads/csv", "clinic,name,district,hours\nA 1,Main,hull,24/7\n", :text)
    expect reply.status() == 400
    expect reply.contains("line 2") and reply.contains("clinic")
    expect ann.post("/uploads/csv", each("", "clinic,hours\n", "a,\"b"), :text).status() == 400
  })
}

test "a spreadsheet is refused if it has words outside its four columns" with scenarios {
  with_province((_, ann, _) => {
    for extra in ["", "closures"] {
      sheet = "clinic,name,district,hours,{extra}\na,Main,hull,Mon-Fri 9-5, closed Dec 25\n"
      reply = ann.post("/uploads/csv", sheet, :text)
      expect reply.status() == 400 and reply.text_at("error") == "unknown_column"
      expect reply.contains("column 5, on line 2")
    }
  })
}

test "whatever a sheet's columns are, it's taken just when each cell with words is kept" (seed: u32)
    with scenarios {
  with_province((_, ann, _) => {
    var rng = random.new(seed)
    var columns: List<(Text, Text)> = [
      ("clinic", "a"),
      ("name", "Main"),
      ("district", "hull"),
      ("hours", "Mon 9-5"),
    ]
    for heading in ["", "notes", "Hours"] {
      if rng.below(2) == 0 {
        columns.push((heading, ["", " ", "closed Dec 25"][rng.below(3)]))
      }
    }

    rng.shuffle(edit columns)
    separator = [",", ";"][rng.below(2)]
    (header, cells) = (columns.map(it => it.0), columns.map(it => it.1))
    reply = ann.post("/uploads/csv", "{header.join(separator)}\n{cells.join(separator)}\n", :text)
    if reply.status() == 201 {
      stored = ann.get("/uploads/{reply.text_at("id")}/rows")
      expect cells.all(cell => cell.is_blank() or stored.contains(`"` + cell + `"`))
    } else {
      expect reply.status() == 400 and cells.count(cell => not cell.is_blank()) > 4
    }
  })
}
