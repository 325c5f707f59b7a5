// The train runs down the line once a day, from Monday to Friday. A leg is its run to one station,
// and ends when that station's bag is flung out.
import ./valley { Station }

// The two weeks of 1908 that can be worked, and the date of each one's Monday.
pub table Season | label: Str  | month: Str | on_postmark: Str | monday: Int {
  october        | "October"   | "October"  | "OC"             | 12
  christmas      | "Christmas" | "December" | "DE"             | 21
}

pub const days: [Str; _] = ["Monday", "Tuesday", "Wednesday", "Thursday", "Friday"]
pub const legs_a_day = 3
pub const leg_count = 15
pub const last_leg = leg_count - 1

// How many bags have been flung. The week is over when that reaches `leg_count`.
pub type Leg = Int where 0 <= it <= leg_count

// When the week is over, the train stays where its last leg ended.
fn latest_run(leg: Leg) -> Int { min(leg, last_leg) }

pub fn station_on(leg: Leg) -> Station {
  claim (result == :sallow) == (leg is 0 | 3 | 6 | 9 | 12)
  claim (result == :ambry) == (leg is 1 | 4 | 7 | 10 | 13)

  Station.all[latest_run(leg) % legs_a_day]
}

pub fn day_on(leg: Leg) -> Str { days[latest_run(leg) / legs_a_day] }

pub fn date_on(season: Season, leg: Leg) -> Int { season.monday + latest_run(leg) / legs_a_day }

pub fn full_date_on(season: Season, leg: Leg) -> Text {
  "{date_on(season, leg)} {season.month} 1908"
}

// When a station's bag will next be flung.
pub table Call | label: Str {
  next         | "goes next"
  later_today  | "goes later today"
  tomorrow     | "goes tomorrow"
  no_more      | "no more calls"
}

pub fn next_call(leg: Leg, station: Station) -> Call {
  // A station has no more calls just when no leg that's left goes there.
  claim (result == :no_more) == every later in leg..leg_count { station_on(later) != station }
  claim (result == :next) == (leg < leg_count and station_on(leg) == station)
  claim (result == :later_today) == (leg < leg_count and Int(station) > Int(station_on(leg)))

  due = next_call_leg(leg, station)
  if due >= leg_count { return :no_more }
  prove leg <= due and station_on(due) == station
  if due == leg {
    :next
  } else if due / legs_a_day == leg / legs_a_day {
    :later_today
  } else {
    :tomorrow
  }
}

// The first leg from this one on that runs to a station. That may be after the week is over.
pub fn next_call_leg(leg: Leg, station: Station) -> Int {
  today = leg - leg % legs_a_day + Int(station)
  if today < leg { today + legs_a_day } else { today }
}

expect Station.all.map(station => next_call(10, station)) == [:tomorrow, :next, :later_today]
expect Station.all.map(station => next_call(13, station)) == [:no_more, :next, :later_today]
expect (day_on(0), date_on(:october, 0), station_on(0).label) == ("Monday", 12, "Nether Sallow")
expect (day_on(4), date_on(:october, 4), station_on(4).label) == ("Tuesday", 13, "Cold Ambry")
expect (day_on(15), date_on(:october, 15), station_on(15).label) == ("Friday", 16, "Wendmouth")
expect [2, 6, 8, 9, 12].map(day_on) == ["Monday", "Wednesday", "Wednesday", "Thursday", "Friday"]
expect [0, 15].map(leg => full_date_on(:christmas, leg)) == ["21 December 1908", "25 December 1908"]
