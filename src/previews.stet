// The routes that show what accepting an upload, or changing the list of holidays, would do to each
// district's coverage.
import error
import format { Flat }
import json { Json }
import time { Date }
import server/http { Request, SignedIn, Staff }
import server/verbs { Verbs }
import ./access
import ./calendar { Holidays }
import ./changes { are_all_changes, DistrictChange, no_loss_is_left_out, would_lose }
import ./coverage { Coverage, Impact, impact, Upcoming }
import ./holiday_change { DistrictHours, NamedDate, propose_holiday_change, HolidayChange }
import ./local_time { max_days }
import ./minutes { Minutes }
import ./proposal { Proposal, propose }
import ./state { database, editor_role, State }
import ./views { DateOrNull, PeriodView, view_period }

// A year has hundreds of gaps, so the whole upload's preview lists only the first of each kind.
const periods_in_summary = 10

pub fn add_routes(edit router: http.Router<Text>) {
  router.with(http.Options { cpu: 20s }, group => {
    group.read("GET /uploads/:id/preview", preview)
    group.read("GET /uploads/:id/preview/:district", preview_district)
    group.read("POST /holidays/preview", preview_holidays)
  })
}

data Choice is http.Query { exclude: List<Int> = [] }

// `minutes` and `count` cover all of the periods, even if only the first are listed.
data MinutesView { minutes: Int, count: Int, periods: List<PeriodView> }

data ImpactView is Json {
  district: Text,
  lost: MinutesView,
  gained: MinutesView,
  gaps: MinutesView,
}

// Only an editor is given the `preview` token.
data PreviewView is Json {
  preview: Text?,
  through: Date,
  last_holiday: DateOrNull,
  accepted_rows: Int,
  returned_rows: Int,
  losing: List<Text>,
  districts: List<ImpactView>,
}

fn preview(caller: SignedIn<Text>, request: Request, id: Str, choice: Choice) -> PreviewView {
  upcoming = local_time.upcoming(Clock.now(), max_days)
  database.read(request, state => {
    proposal = propose(state, id, access.upload(state, caller, id), choice.exclude)
    view_preview(state, caller, proposal, upcoming)
  })
}

fn view_preview(
  state: State,
  caller: SignedIn<Text>,
  proposal: Proposal,
  upcoming: Upcoming,
) -> PreviewView {
  proved require changes.are_all_changes(state, proposal.entries, proposal.districts)

  // No district in the province loses a minute without being named, and no other is named.
  claim every district: Text {
    result.losing.has(district) == any minute: Int {
      upcoming.has(minute)
        and changes.would_lose(state, state.holiday_days(), proposal.entries, district, minute)
    }
  }

  claim (result.preview is not none) == (caller.role >= editor_role)

  holidays = state.holiday_days()
  districts =
    proposal.districts.map(change => view_change(change, holidays, upcoming, periods_in_summary))
  today = Date.from_day_number(upcoming.window.first)
  prove every district: Text {
    (any change in proposal.districts {
      change.district == district and change.loses(holidays, upcoming)
    })
      == any minute: Int {
        upcoming.has(minute)
          and changes.would_lose(state, holidays, proposal.entries, district, minute)
      }
  } by {
    changes.no_loss_is_left_out(
      state, holidays, proposal.entries, proposal.districts, upcoming, district,
    )
  }

  PreviewView {
    preview: if caller.role >= editor_role { proposal.token(caller.id, today) } else { none },
    through: Date.from_day_number(upcoming.window.last),
    last_holiday: some(state.last_holiday()),
    accepted_rows: proposal.entries.size,
    returned_rows: proposal.verdicts.size - proposal.entries.size,
    losing: districts.filter(it => it.lost.count > 0).map(it => it.district),
    districts,
  }
}

data DistrictPreviewView is Json { impact: Flat<ImpactView>, last_holiday: DateOrNull }

fn preview_district(
  caller: SignedIn<Text>,
  request: Request,
  id: Str,
  district: Str,
  choice: Choice,
) -> DistrictPreviewView {
  upcoming = local_time.upcoming(Clock.now(), max_days)
  database.read(request, state => {
    proposal = propose(state, id, access.upload(state, caller, id), choice.exclude)
    change =
      proposal.districts.first_where(it => it.district == district) else fail error.not_found()
    DistrictPreviewView {
      impact: Flat(view_change(change, state.holiday_days(), upcoming, max_periods: none)),
      last_holiday: some(state.last_holiday()),
    }
  })
}

fn view_change(
  change: changes.DistrictChange,
  holidays: Holidays,
  upcoming: Upcoming,
  max_periods: Size?,
) -> ImpactView {
  claim result.district == change.district
    and (result.lost.count > 0) == change.loses(holidays, upcoming)

  current = Coverage { clinics: change.current, holidays }
  found = impact(current, Coverage { clinics: change.updated, holidays }, upcoming)
  view_impact(change.district, found, max_lost: max_periods, max_periods: max_periods)
}

data HolidayChoice is Json { add: List<NamedDate> = [], remove: List<Date> = [] }

data HolidayPreviewView is Json {
  preview: Text,
  through: Date,
  last_holiday: DateOrNull,
  losing: List<Text>,
  districts: List<ImpactView>,
}

fn preview_holidays(
  editor: Staff<Text>,
  request: Request,
  choice: HolidayChoice,
) -> HolidayPreviewView {
  upcoming = local_time.upcoming(Clock.now(), max_days)
  database.read(request, state => {
    proposed = propose_holiday_change(state, choice.add, choice.remove, upcoming.window)
    view_holiday_preview(state, editor.id, proposed, upcoming)
  })
}

fn view_holiday_preview(
  state: State,
  editor: Str,
  proposed: HolidayChange,
  upcoming: Upcoming,
) -> HolidayPreviewView {
  proved require proposed.is_for(state)

  // No district in the province loses a minute without being named, and no other is named.
  claim every district: Text {
    result.losing.has(district) == any minute: Int {
      upcoming.has(minute)
        and holiday_change.would_lose(
          state.clinics.contents(),
          state.holiday_days(),
          proposed.updated(),
          district,
          minute,
        )
    }
  }

  (current, updated) = (state.holiday_days(), proposed.updated())
  districts = proposed.districts.map(hours => view_hours(hours, current, updated, upcoming))
  prove every district: Text {
    (any hours in proposed.districts {
      hours.district == district and hours.loses(current, updated, upcoming)
    })
      == any minute: Int {
        upcoming.has(minute)
          and holiday_change.would_lose(
            state.clinics.contents(),
            current,
            updated,
            district,
            minute,
          )
      }
  } by {
    holiday_change.no_loss_is_left_out(
      state.clinics.contents(),
      current,
      updated,
      proposed.districts,
      upcoming,
      district,
    )
  }

  HolidayPreviewView {
    preview: proposed.token(editor, Date.from_day_number(upcoming.window.first)),
    through: Date.from_day_number(upcoming.window.last),
    last_holiday: some(state.last_holiday()),
    losing: districts.filter(it => it.lost.count > 0).map(it => it.district),
    districts,
  }
}

fn view_hours(
  hours: DistrictHours,
  current: Holidays,
  updated: Holidays,
  upcoming: Upcoming,
) -> ImpactView {
  claim result.district == hours.district
    and (result.lost.count > 0) == hours.loses(current, updated, upcoming)

  before = Coverage { clinics: hours.schedules, holidays: current }
  found = impact(before, Coverage { clinics: hours.schedules, holidays: updated }, upcoming)
  view_impact(hours.district, found, max_lost: none, max_periods: periods_in_summary)
}

fn view_impact(district: Str, found: Impact, max_lost: Size?, max_periods: Size?) -> ImpactView {
  claim result.district == district
    and (result.lost.count > 0) == any minute: Int { found.lost.has(minute) }

  ImpactView {
    district,
    lost: view_minutes(found.lost, max_lost),
    gained: view_minutes(found.gained, max_periods),
    gaps: view_minutes(found.gaps, max_periods),
  }
}

fn view_minutes(set: Minutes, max_periods: Size?) -> MinutesView {
  claim (result.count > 0) == any minute: Int { set.has(minute) }

  prove if set.periods.size > 0 { set.has(set.periods[0].start) }
  listed = set.periods.first_items(max_periods else set.periods.size)
  MinutesView { minutes: set.count(), count: set.periods.size, periods: listed.map(view_period) }
}
