// The routes for the directory. Anyone may read it, but finding gaps takes a login, since that's
// far more work.
import error
import json { Json }
import time { Date }
import server/http { Anyone, Created, Reply, Request, Response, SignedIn, Staff }
import server/verbs { Verbs }
import ./calendar { open_minutes }
import ./districts { gaps_in }
import ./local_time { DayCount }
import ./paging { Paging }
import ./state { Code, database, District, Name }
import ./views { DateOrNull, PeriodView, ScheduleView, view_period, view_schedule }

pub fn add_routes(edit router: http.Router<Text>) {
  router.write("POST /districts", add_district)
  router.read("GET /districts", list_districts)
  router.read("GET /districts/:id/clinics", list_clinics)
  router.read("GET /regions/:region/clinics/:id/calendar", show_calendar)
  router.write("DELETE /regions/:region/clinics/:id", remove_clinic)
  router.with(http.Options { cpu: 20s }, group => {
    group.read("GET /districts/:id/gaps", list_gaps)
  })
}

data NewDistrict is Json { id: Code, name: Name, region: Code }
data DistrictView is Json { id: Text, name: Text, region: Text }

fn add_district(editor: Staff<Text>, request: Request, new: NewDistrict) -> Response {
  database.write(request, editor, (state, _) => {
    if state.districts.has(new.id) { fail error.conflict("that id is in use", code: "taken") }
    state.districts.insert(new.id, District { name: new.name, region: new.region })
    Created(DistrictView { id: new.id, name: new.name, region: new.region }).respond()
  })
}

data DistrictPage is Json { districts: List<DistrictView>, next: Text? }

fn list_districts(_: Anyone, request: Request, paging: Paging) -> DistrictPage {
  database.read(request, state => {
    page = state.districts.all().page(paging.cursor, paging.limit, (id, district) => {
      DistrictView { id, name: district.name, region: district.region }
    })

    DistrictPage { districts: page.items, next: page.next }
  })
}

data ClinicView { region: Text, id: Text, name: Text, schedule: ScheduleView }
data ClinicPage is Json { clinics: List<ClinicView>, next: Text? }

fn list_clinics(_: Anyone, request: Request, id: Str, paging: Paging) -> ClinicPage {
  database.read(request, state => {
    if not state.districts.has(id) { fail error.not_found() }
    clinics = state.clinics.all_with_key(it => it.district, id)
    page = clinics.page(paging.cursor, paging.limit, (key, clinic) => {
      ClinicView {
        region: key.0,
        id: key.1,
        name: clinic.name,
        schedule: view_schedule(clinic.schedule),
      }
    })

    ClinicPage { clinics: page.items, next: page.next }
  })
}

fn remove_clinic(editor: Staff<Text>, request: Request, region: Str, id: Str) -> Response {
  database.write(request, editor, (state, _) => {
    state.delist((region, id))
    http.empty(204)
  })
}

const default_days = 14

data CalendarQuery is http.Query { from: Date?, days: DayCount = default_days }
data CalendarView is Json { open: List<PeriodView> }

fn show_calendar(_: Anyone, region: Str, id: Str, query: CalendarQuery) -> CalendarView {
  state = database.state()
  clinic = error.found(state.clinics.get((region, id)))
  window = local_time.window(query.from else local_time.today(), query.days)
  open = open_minutes(clinic.schedule, state.holiday_days(), window)
  CalendarView { open: open.periods.map(view_period) }
}

data GapsQuery is http.Query { days: DayCount = default_days }
data GapsView is Json { minutes: Int, gaps: List<PeriodView>, last_holiday: DateOrNull }

fn list_gaps(_: SignedIn<Text>, request: Request, id: Str, query: GapsQuery) -> GapsView {
  upcoming = local_time.upcoming(Clock.now(), query.days)
  database.read(request, state => {
    if not state.districts.has(id) { fail error.not_found() }
    found = gaps_in(state, id, upcoming)
    GapsView {
      minutes: found.count(),
      gaps: found.periods.map(view_period),
      last_holiday: some(state.last_holiday()),
    }
  })
}
