// The routes that show what accepting an upload, or changing the list of holidays, would do to each
// district's coverage.
import error
import format { Flat }
import json { Json }
import time { Date }
import server/http { Request, SignedIn, Staff }
import server/verbs { Verbs }
import ./access
import ./changes { are_all_changes, with_entries }
import ./coverage { impact, Upcoming }
import ./holiday_change { HolidayChange, NamedDate, propose_holiday_change }
import ./local_time { max_days }
import ./losses { Comparison, no_loss_is_left_out, Province, province_of, show_a_loss, would_lose }
import ./minutes { Minutes }
import ./proposal { Proposal, propose }
import ./state { database, editor_role, State }
import ./views { DateOrNull, PeriodView, view_period }

// A year has hundreds of gaps, so a preview of several districts lists only the first periods.
const periods_in_summary = 10

pub fn add_routes(edit router: http.Router<Text>) {
  router.with(http.Options { cpu: 20s }, group => {
    group.read("GET /uploads/:id/preview", preview_upload)
    group.read("GET /uploads/:id/preview/:district", preview_district)
    group.read("POST /holidays/preview", preview_holidays)
  })
}

data Choice is http.Query { exclude: List<Int> = [] }

// `minutes` and `count` cover all of the periods, even if only the first are listed.
data MinutesView { minutes: Int, count: Int, periods: List<PeriodView> }

data ImpactView is Json {
  district: Text,
  lost: MinutesView,
  gained: MinutesView,
  gaps: MinutesView,
}

// Only an editor is given the `preview` token, and only an upload has rows.
data PreviewView is Json {
  preview: Text? = none,
  through: Date,
  last_holiday: DateOrNull,
  accepted_rows: Int? = none,
  returned_rows: Int? = none,
  losing: List<Text>,
  districts: List<ImpactView>,
}

fn preview_upload(
  caller: SignedIn<Text>,
  request: Request,
  id: Str,
  choice: Choice,
) -> PreviewView {
  upcoming = local_time.upcoming(Clock.now(), max_days)
  database.read(request, state => {
    proposal = propose(state, id, access.upload(state, caller, id), choice.exclude)
    view_proposal(state, caller, proposal, upcoming)
  })
}

fn view_proposal(
  state: State,
  caller: SignedIn<Text>,
  proposal: Proposal,
  upcoming: Upcoming,
) -> PreviewView {
  proved require are_all_changes(state, proposal.entries, proposal.districts)

  // No district in the province loses a minute without being named, and no other is named.
  spec updated = Province { ..province_of(state), directory: with_entries(state, proposal.entries) }
  claim every district: Text {
    result.losing.has(district) == would_lose(province_of(state), updated, district, upcoming)
  }

  claim (result.preview is not none) == (caller.role >= editor_role)

  holidays = state.holiday_days()
  comparisons = proposal.districts.map(change => change.comparison(holidays))
  proof no_loss_is_left_out(province_of(state), updated, comparisons, upcoming)
  today = Date.from_day_number(upcoming.window.first)
  PreviewView {
    ..view_preview(state, comparisons, upcoming, max_lost: periods_in_summary),
    preview: if caller.role >= editor_role { proposal.token(caller.id, today) } else { none },
    accepted_rows: proposal.entries.size,
    returned_rows: proposal.verdicts.size - proposal.entries.size,
  }
}

data DistrictPreviewView is Json { impact: Flat<ImpactView>, last_holiday: DateOrNull }

fn preview_district(
  caller: SignedIn<Text>,
  request: Request,
  id: Str,
  district: Str,
  choice: Choice,
) -> DistrictPreviewView {
  upcoming = local_time.upcoming(Clock.now(), max_days)
  database.read(request, state => {
    proposal = propose(state, id, access.upload(state, caller, id), choice.exclude)
    change =
      proposal.districts.first_where(it => it.district == district) else fail error.not_found()
    holidays = state.holiday_days()
    shown = view_impact(change.comparison(holidays), upcoming, max_lost: none, max_others: none)
    DistrictPreviewView { impact: Flat(shown), last_holiday: some(state.last_holiday()) }
  })
}

data HolidayChoice is Json { add: List<NamedDate> = [], remove: List<Date> = [] }

fn preview_holidays(editor: Staff<Text>, request: Request, choice: HolidayChoice) -> PreviewView {
  upcoming = local_time.upcoming(Clock.now(), max_days)
  database.read(request, state => {
    change = propose_holiday_change(state, choice.add, choice.remove, upcoming.window)
    view_holiday_change(state, editor.id, change, upcoming)
  })
}

fn view_holiday_change(
  state: State,
  editor: Str,
  change: HolidayChange,
  upcoming: Upcoming,
) -> PreviewView {
  proved require change.is_for(state)

  // No district in the province loses a minute without being named, and no other is named.
  spec updated = Province { ..province_of(state), holidays: change.updated() }
  claim every district: Text {
    result.losing.has(district) == would_lose(province_of(state), updated, district, upcoming)
  }

  (before, after) = (state.holiday_days(), change.updated())
  comparisons = change.districts.map(hours => hours.comparison(before, after))
  proof no_loss_is_left_out(province_of(state), updated, comparisons, upcoming)
  PreviewView {
    ..view_preview(state, comparisons, upcoming, max_lost: none),
    preview: change.token(editor, Date.from_day_number(upcoming.window.first)),
  }
}

// What every preview shows. A limit of none lists all of the periods.
fn view_preview(
  state: State,
  comparisons: [Comparison],
  upcoming: Upcoming,
  max_lost: Size?,
) -> PreviewView {
  claim every district: Text {
    result.losing.has(district) == show_a_loss(comparisons, district, upcoming)
  }

  districts = comparisons.map(it => view_impact(it, upcoming, max_lost, periods_in_summary))
  PreviewView {
    through: Date.from_day_number(upcoming.window.last),
    last_holiday: some(state.last_holiday()),
    losing: districts.filter(it => it.lost.count > 0).map(it => it.district),
    districts,
  }
}

fn view_impact(
  comparison: Comparison,
  upcoming: Upcoming,
  max_lost: Size?,
  max_others: Size?,
) -> ImpactView {
  claim result.district == comparison.district
    and (result.lost.count > 0) == comparison.loses(upcoming)

  found = impact(comparison.current, comparison.updated, upcoming)
  ImpactView {
    district: comparison.district,
    lost: view_minutes(found.lost, max_lost),
    gained: view_minutes(found.gained, max_others),
    gaps: view_minutes(found.gaps, max_others),
  }
}

fn view_minutes(set: Minutes, max_periods: Size?) -> MinutesView {
  claim (result.count > 0) == any minute: Int { set.has(minute) }

  prove if set.periods.size > 0 { set.has(set.periods[0].start) }
  listed = set.periods.first_items(max_periods else set.periods.size)
  MinutesView { minutes: set.count(), count: set.periods.size, periods: listed.map(view_period) }
}
