// Drives the server and the model in west.tests with the same drawn steps, and compares them.
import json
import random
import server/scenarios { Reply, TestClient }
import ./steps {
  accept_with, adding, change_dates_with, clinic_ids, Dates, preview, preview_dates, removing,
  take_off, with_province,
}
import ./west {
  Change, listed_in, Listing, lost_hours, minutes_in_a_year, once_made, open_hours, Shift, Site,
  Town, West,
}

// `shown` is the token of the editor's last preview, with the west as it was then.
data Waiting { change: Change, shown: (Text, West) }

fn dates_of(day: Int, adds: Bool) -> Dates {
  if adds { adding(["2027-07-0{day}"]) } else { removing("2027-07-0{day}") }
}

// Returns the preview's token.
fn check_preview(editor: TestClient, west: West, change: Change) -> Text {
  shown = match change {
    :rows(id, _, exclude) => preview(editor, id, exclude)
    :holiday(day, adds) => preview_dates(editor, dates_of(day, adds))
  }

  losing = Town.all.filter(town => minutes_in_a_year(lost_hours(west, change, town)) > 0)
  expect shown.json_at("losing") == json.encode(losing.map(town => "{town.name}"))
  for at in 0..shown.int_at("districts.size") {
    town = Town.from_name(shown.text_at("districts.{at}.district")) else panic("it's in the west")
    expect shown.int_at("districts.{at}.lost.minutes")
      == minutes_in_a_year(lost_hours(west, change, town))
  }

  shown.text_at("preview")
}

fn make(editor: TestClient, change: Change, token: Str) -> Reply {
  match change {
    :rows(id, _, exclude) => accept_with(editor, id, token, exclude)
    :holiday(day, adds) => change_dates_with(editor, dates_of(day, adds), token)
  }
}

fn send_drawn_rows(edit rng: random.Rng, clerk: TestClient, number: Int) -> Change {
  var rows = Map<Site, Listing>()
  for _ in 0..=rng.below(3) {
    listing = Listing {
      town: Town.all[rng.below(2)],
      shift: Shift.all[rng.below(7)],
      upload: number,
    }

    rows[Site.all[rng.below(3)]] = listing
  }

  sheet = rows.map((site, it) => "{site.name},Clinic,{it.town.name},{it.shift.phrase}\n").join("")
  id = clerk.post("/uploads/csv", "clinic,name,district,hours\n{sheet}", :text).text_at("id")
  :rows(id: id, rows: rows, exclude: if rng.below(4) == 0 { [1] } else { [] })
}

fn check_taking_off(editor: TestClient, edit west: West, site: Site) {
  reply = take_off(editor, site.name)
  if edit west.listings.get(site) is some(listing) and not listing.is_taken_off {
    listing.is_taken_off = listing.shift is :closed
    expect reply.status() == if listing.is_taken_off { 204 } else { 409 }
  } else {
    expect reply.status() == 404
  }
}

test "previews, acceptances, holidays and removals in any order agree with a plain model" (
  seed: u32,
) with scenarios {
  set_time_limit(120s)
  with_province((eve, ann, _) => {
    var rng = random.new(seed), west = West {}, queue = List<Waiting>()
    for step in 0..18 {
      if queue.is_empty() or rng.below(2) == 0 {
        day = 1 + rng.below(3)
        is_waiting = queue.any(it => it.change is :holiday(other, _) and other == day)
        drawn: Change = if rng.below(3) == 0 and not is_waiting {
          :holiday(day: day, adds: not west.holidays.has(day))
        } else {
          send_drawn_rows(edit rng, ann, step)
        }

        queue.push(Waiting { change: drawn, shown: (check_preview(eve, west, drawn), copy west) })
        continue
      }

      Waiting { change, shown: (token, seen) } = queue.remove(rng.below(queue.size))
      if change is :rows(id, _, _) and rng.below(6) == 0 {
        expect eve.post("/uploads/{id}/return", `{}`).status() == 200
      } else {
        (reply, done) = (make(eve, change, token), if change is :rows(_, _, _) { 200 } else { 204 })
        if reply.status() == done {
          expect seen.holidays == west.holidays
          expect Town.all.all(
            town => lost_hours(west, change, town) == lost_hours(seen, change, town)
          )
        } else {
          expect reply.text_at("error") == "stale_preview" and seen != west
          expect make(eve, change, check_preview(eve, west, change)).status() == done
        }

        west = once_made(west, change)
      }

      for site in Site.all {
        if rng.below(2) == 0 { check_taking_off(eve, edit west, site) }
      }

      // It's 4 am.
      for town in Town.all {
        expect clinic_ids(town.name) == listed_in(west, town)
        open = minutes_in_a_year(List.filled_by(4, day => open_hours(west, town, day)))
        expect eve.get("/districts/{town.name}/gaps?days=366").int_at("minutes")
          == (366 * 24 - 4) * 60 - open
      }
    }
  })
}
