// Listing, adding and removing editors.
import tasks
import server/scenarios { anonymous, as_user, start }
import /src/main { with_server }
import ./steps {
  accept, accept_with, add_clerk, editor_id, editor_names, log_in, preview, start_with_editor,
  statuses, try_log_in, upload, with_province,
}

test "an editor lists the editors in full pages, which have no clerks" with scenarios {
  with_server(() => {
    eve = log_in("eve")
    _ = add_clerk(eve, "ann", "west")
    _ = start_with_editor("max")
    _ = start_with_editor("ida")
    _ = add_clerk(eve, "bob", "east")
    expect editor_names(eve.get("/editors")) == ["eve", "max", "ida"]

    first = eve.get("/editors?limit=2")
    expect editor_names(first) == ["eve", "max"]
    last = eve.get("/editors?limit=1&cursor={first.text_at("next")}")
    expect editor_names(last) == ["ida"] and not last.body.contains(`"next"`)

    expect log_in("ann").get("/editors").status() == 403
    expect anonymous().get("/editors").status() == 401
  })
}

test "a removed editor can do nothing, even after a restart, and their decisions stay"
    with scenarios {
  with_province((eve, ann, _) => {
    max = start_with_editor("max")
    (first, second) = (upload(ann, [("a", "hull", "24/7")]), upload(ann, [("b", "hull", "24/7")]))
    decided = accept(eve, first).body
    token = preview(eve, second).text_at("preview")
    expect editor_names(max.get("/editors")) == ["eve", "max"]
    (eve_id, max_id) = (editor_id(max, "eve"), editor_id(max, "max"))
    expect max.delete("/editors/{eve_id}").status() == 204

    for _ in 0..2 {
      expect accept_with(eve, second, token).status() == 401
      expect eve.delete("/editors/{max_id}").status() == 401
      expect eve.get("/uploads").status() == 401
      expect try_log_in("eve").status() == 401
      expect max.get("/uploads/{first}").body == decided
      expect statuses(ann, first) == "accepted" and statuses(ann, second) == "clear"
      expect editor_names(max.get("/editors")) == ["max"]
      _ = start_with_editor("max")
    }

    expect max.delete("/editors/{eve_id}").status() == 404
  })
}

test "starting with a removed editor's name adds them afresh, without their old sessions"
    with scenarios {
  with_province((eve, ann, _) => {
    max = start_with_editor("max")
    id = upload(ann, [("a", "hull", "24/7")])
    (old_id, token) = (editor_id(max, "eve"), preview(eve, id).text_at("preview"))
    expect max.delete("/editors/{old_id}").status() == 204

    // A password that's refused adds nobody, and doesn't stop the service.
    start(["EDITOR_NAME=eve", "EDITOR_PASSWORD={each("", "short")}"])
    expect editor_names(max.get("/editors")) == ["max"]

    start(["EDITOR_NAME=eve", "EDITOR_PASSWORD=another password"])
    expect eve.get("/editors").status() == 401 and try_log_in("eve").status() == 401
    login = anonymous().post("/login", "name=eve&password=another+password", :form)
    afresh = as_user("eve").with_login(login)
    expect editor_id(afresh, "eve") != old_id
    expect accept_with(afresh, id, token).text_at("error") == "stale_preview"
    expect accept(afresh, id).status() == 200
  })
}

test "starting with a name that's in use changes neither its password nor its role" with scenarios {
  with_server(() => {
    max = start_with_editor("max")
    expect max.delete("/editors/{editor_id(max, "eve")}").status() == 204
    expect add_clerk(max, "eve", "west").status() == 201

    start(["EDITOR_NAME={each("eve", "max", "MAX")}", "EDITOR_PASSWORD=another password"])
    expect log_in("eve").get("/editors").status() == 403
    expect editor_names(log_in("max").get("/editors")) == ["max"]
  })
}

test "only an editor removes an editor, and only another one" with scenarios {
  with_province((eve, ann, _) => {
    (own, clerk) = (editor_id(eve, "eve"), eve.get("/clerks").text_at("clerks.0.id"))
    refused = eve.delete("/editors/{own}")
    expect refused.status() == 409 and refused.text_at("error") == "own_account"
    expect eve.delete("/editors/{clerk}").status() == 404
    expect eve.delete("/editors/nobody").status() == 404
    expect ann.delete("/editors/{own}").status() == 403
    expect anonymous().delete("/editors/{own}").status() == 401
    expect editor_names(eve.get("/editors")) == ["eve"] and ann.get("/uploads").status() == 200
  })
}

test "when two editors remove each other at once, one of them remains" with scenarios {
  with_server(() => {
    editors = [log_in("eve"), start_with_editor("max")]
    ids = [editor_id(editors[0], "eve"), editor_id(editors[0], "max")]
    results = simulate(only: [], () => tasks.map_index(2, at => {
      editors[at].delete("/editors/{ids[1 - at]}").status()
    }))

    expect results.sorted() == [204, 401]
    winner = if results[0] == 204 { 0 } else { 1 }
    expect editor_names(editors[winner].get("/editors")) == [["eve", "max"][winner]]
    expect editors[1 - winner].get("/editors").status() == 401
  })
}

test "whatever fails, a removal that's acknowledged is kept" with scenarios {
  with_server(() => {
    (eve, max) = (log_in("eve"), start_with_editor("max"))
    id = editor_id(max, "eve")
    reply = simulate(() => max.delete("/editors/{id}"))

    is_listed = editor_names(max.get("/editors")).has("eve")
    expect not (is_listed and reply.end is :status(204))
    expect eve.get("/editors").status() == if is_listed { 200 } else { 401 }
  })
}
