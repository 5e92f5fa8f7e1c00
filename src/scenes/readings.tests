// Trying a phrase, which saves nothing.
import server/scenarios { wait }
import /src/main { with_server }
import ./steps { log_in, try_phrase }

test "a clerk can try a phrase, and is told its schedule or its unknown words" with scenarios {
  with_server(() => {
    eve = log_in("eve")
    clear = try_phrase(eve, "Fri 10pm-2am, closed March 12 and the last Friday")
    expect clear.json_at("schedule.open")
      == `[{"weekdays":["friday"],"from":"22:00","to":"02:00","ends_next_day":true}]`
    expect clear.json_at("schedule.closed")
      == `[{"first_date":"2027-03-12","last_date":"2027-03-12"},{"weekdays":["friday"],"nth":"last"}]`
    expect clear.text_at("assumptions.0.code") == "next_such_date"
    again = try_phrase(eve, clear.text_at("schedule.restatement.fr"))
    expect again.json_at("schedule") == clear.json_at("schedule")

    held = try_phrase(eve, "lundi de 9 h à 17 h, fermé les jours chômés")
    expect held.json_at("held.words") == `["jours","chômés"]`
    expect held.text_at("held.marked") == "lundi de 9 h à 17 h, fermé les [[jours]] [[chômés]]"
    expect held.text_at("held.message") == "Les mots marqués ne sont pas reconnus."
  })
}

test "a clerk is told how to rewrite hours that follow a list of closed days" with scenarios {
  with_server(() => {
    eve = log_in("eve")
    english = try_phrase(eve, "daily 9-5, closed Dec 25 and Dec 31 12-5")
    expect english.text_at("held.code") == "ambiguous"
    expect english.contains("Put the hours first, or write a closure for each day.")
    french = try_phrase(eve, "7j/7 9h-17h, fermé les 25 et 31 décembre de midi à 17 h")
    expect french.text_at("held.code") == "ambiguous"
    expect french.contains("Mettez les heures en premier")

    expect try_phrase(eve, "daily 9-5, closed Dec 25; closed Dec 31 12-5")
        .json_at("schedule.closed")
      == `[{"first_date":"2027-12-25","last_date":"2027-12-25"},`
        + `{"first_date":"2027-12-31","last_date":"2027-12-31",`
        + `"from":"12:00","to":"17:00","ends_next_day":false}]`
    expect try_phrase(eve, "daily 9-5, closed Dec 24-26 12-5").json_at("schedule.closed")
      == `[{"first_date":"2027-12-24","last_date":"2027-12-26",`
        + `"from":"12:00","to":"17:00","ends_next_day":false}]`
  })
}

test "a date with no year goes by the province's clock" with scenarios {
  with_server(() => {
    wait(18h)  // It's March 2 in UTC, but still March 1 in Toronto.
    reply = try_phrase(log_in("eve"), "24/7, closed March 1")
    expect reply.text_at("schedule.closed.0.first_date") == "2027-03-01"
  })
}
