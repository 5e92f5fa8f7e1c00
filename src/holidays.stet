// The routes for the province's list of holidays.
import json { Json }
import time { Date }
import server/http { Anyone, Request }
import server/verbs { Verbs }
import ./paging { Paging }
import ./state { database }

pub fn add_routes(edit router: http.Router<Text>) { router.read("GET /holidays", list) }

data HolidayView { date: Date, name: Text }
data HolidayPage is Json { holidays: List<HolidayView>, next: Text? }

fn list(_: Anyone, request: Request, paging: Paging) -> HolidayPage {
  database.read(request, state => {
    page = state.holidays.all().page(paging.cursor, paging.limit, (day, holiday) => {
      HolidayView { date: Date.from_day_number(day), name: holiday.name }
    })

    HolidayPage { holidays: page.items, next: page.next }
  })
}
