// The routes for the province's list of holidays.
import json { Json }
import time { Date }
import server/http { Anyone, Request, Response, Staff }
import server/verbs { Verbs }
import ./holiday_change { NamedDate, propose_holiday_change }
import ./local_time { max_days }
import ./paging { Paging }
import ./state { database }

pub fn add_routes(edit router: http.Router<Text>) {
  router.read("GET /holidays", list)
  router.write("POST /holidays", change)
}

data HolidayView { date: Date, name: Text }
data HolidayPage is Json { holidays: List<HolidayView>, next: Text? }

fn list(_: Anyone, request: Request, paging: Paging) -> HolidayPage {
  database.read(request, state => {
    page = state.holidays.all().page(paging.cursor, paging.limit, (day, holiday) => {
      HolidayView { date: Date.from_day_number(day), name: holiday.name }
    })

    HolidayPage { holidays: page.items, next: page.next }
  })
}

// `preview` is the token of this editor's own preview, which had the same dates and names.
data Change is Json { preview: Text, add: List<NamedDate> = [], remove: List<Date> = [] }

fn change(editor: Staff<Text>, request: Request, form: Change) -> Response {
  database.write(request, editor, (state, tx) => {
    today = local_time.at(tx.now).date
    proposed =
      propose_holiday_change(state, form.add, form.remove, local_time.window(today, max_days))
    state.change_holidays(tx, proposed, today, form.preview)
    http.empty(204)
  })
}
