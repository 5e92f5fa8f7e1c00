// A plain model of the west, which uses none of the service's code.

// All of the hours are the same each day but a holiday, and start after the scene does.
pub table Shift | phrase: Str                         | usual: (Int, Int) | on_holidays: (Int, Int) {
  morning       | "daily 7am-noon"                    | (7, 12)           | (7, 12)
  daytime       | "7j/7 de 9h à 17h"                  | (9, 17)           | (9, 17)
  evening       | "daily 3pm-9pm"                     | (15, 21)          | (15, 21)
  office        | "daily 8am-4pm except holidays"     | (8, 16)           | (0, 0)
  relief        | "daily 9am-noon. Holidays 10am-8pm" | (9, 12)           | (10, 20)
  closed        | "closed"                            | (0, 0)            | (0, 0)
  unclear       | "ask"                               | (0, 0)            | (0, 0)
}

pub type Site = a | b | c
pub type Town = aylmer | hull
pub data Listing { town: Town, shift: Shift, upload: Int, is_taken_off: Bool = false }
pub type Listings = Map<Site, Listing>

// `holidays` are days of July.
pub data West { listings: Listings = Map(), holidays: Set<Int> = Set() }

pub type Change = rows(id: Text, rows: Listings, exclude: List<Int>) | holiday(day: Int, adds: Bool)

pub fn once_made(west: West, change: Change) -> West {
  var after = copy west
  match change {
    :holiday(day, adds) => if adds {
      after.holidays.add(day)
    } else {
      after.holidays.swap_remove(day)
    }
    :rows(_, rows, exclude) => for at, row in rows.entry_list() {
      is_older = west.listings.get(row.key) is some(listed) and listed.upload > row.value.upload
      if row.value.shift is not :unclear and not exclude.has(at + 1) and not is_older {
        after.listings[row.key] = row.value
      }
    }
  }

  after
}

// Day 0 stands for any day outside July 1 to 3.
pub fn open_hours(west: West, town: Town, day: Int) -> List<Int> {
  List.filled_by(24, hour => Int(hour)).filter(hour => west.listings.any((_, it) => {
    (opens, closes) = if west.holidays.has(day) { it.shift.on_holidays } else { it.shift.usual }
    it.town == town and opens <= hour < closes
  }))
}

// For each of days 0 to 3.
pub fn lost_hours(west: West, change: Change, town: Town) -> List<List<Int>> {
  after = once_made(west, change)
  List.filled_by(4, day => {
    kept = open_hours(after, town, day)
    open_hours(west, town, day).filter(hour => not kept.has(hour))
  })
}

pub fn minutes_in_a_year(hours: [List<Int>]) -> Int {
  (hours.sum(it => it.size) + 362 * hours[0].size) * 60
}

pub fn listed_in(west: West, town: Town) -> List<Text> {
  Site.all
    .filter(site => west.listings.get(site) is some(it) and it.town == town and not it.is_taken_off)
    .map(site => "{site.name}")
}
