// Clerks' accounts, and logging in and out.
import server/scenarios { anonymous, kill, start }
import /src/main { with_server }
import ./steps { add_clerk, add_district, log_in, with_province }

test "an editor adds and removes clerks, who can't do so themselves" with scenarios {
  with_server(() => {
    eve = log_in("eve")
    id = add_clerk(eve, "ann", "west").text_at("id")
    ann = log_in("ann")
    expect add_clerk(ann, "bob", "west").status() == 403
    expect add_district(ann, "hull", "west").status() == 403
    expect eve.get("/clerks").text_at("clerks.0.name") == "ann"

    expect eve.delete("/clerks/{id}").status() == 204
    expect ann.post("/logout", "").status() == 401
    expect eve.get("/clerks").int_at("clerks.size") == 0
  })
}

test "a clerk replaces the password that the editor gave them" with scenarios {
  with_server(() => {
    _ = add_clerk(log_in("eve"), "ann", "west")
    change = `{"password":"ann password","new_password":"known only to ann"}`
    expect log_in("ann").post("/password", change).status() == 200
    expect anonymous().post("/login", "name=ann&password=ann+password", :form).status() == 401
    expect anonymous().post("/login", "name=ann&password=known+only+to+ann", :form).status() == 200
  })
}

test "logging out ends just that session, even after a restart" with scenarios {
  with_province((_, first, _) => {
    second = log_in("ann")
    expect first.post("/logout", "").status() == 204
    for _ in 0..2 {
      expect first.get("/uploads").status() == 401
      expect second.get("/uploads").status() == 200
      kill()
      start([])
    }
  })
}
