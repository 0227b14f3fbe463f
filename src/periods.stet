// The ways in which a source says when something happened, and the days that each could mean.
import time { Date, Month, YearMonth }
import ./days { Span, all_time }

// The calendar's first and last years are left out, since their ends stand for "unknown".
type Year = Int where 1 <= it <= 9998

// A season runs from its meteorological start to its latest astronomical end, since a source may
// mean either.
table Season | first_month: Month | last_month: Month | last_day: time.Day {
  spring     | 3                  | 6                 | 22
  summer     | 6                  | 9                 | 24
  autumn     | 9                  | 12                | 23
  winter     | 12                 | 3                 | 21
}

// A season has the year in which it begins.
type Unit = year(Year) | season(Season, Year) | month(YearMonth) | day(Date)

fn Unit.days(self) -> Span {
  // A bare year is all of its days, and not January first.
  claim if self is :year(year) {
    result.first == Date { year, month: 1, day: 1 }.day_number()
      and result.last == Date { year, month: 12, day: 31 }.day_number()
      and result.last - result.first >= 364
  }

  (first, last) = match self {
    :year(year) => (Date { year, month: 1, day: 1 }, Date { year, month: 12, day: 31 })
    :season(season, year) => (
      Date { year, month: season.first_month, day: 1 },
      Date {
        year: if season is :winter { year + 1 } else { year },
        month: season.last_month,
        day: season.last_day,
      },
    )
    :month(month) => (month.first_day(), month.last_day())
    :day(date) => (date, date)
  }

  Span { first: first.day_number(), last: last.day_number() }
}

fn parse_year(text: Str) -> Year? {
  if text.size != 4 { return none }
  Year.of(try text.parse_digits(10))
}

// "winter 2019" could be either of two winters, so a winter needs both years: "winter 2018/2019".
fn parse_season(name: Str, years: Str) -> Unit? {
  season = try Season.from_name(if name == "fall" { "autumn" } else { name })
  if season is not :winter { return :season(season, try parse_year(years)) }

  (first, second) = years.cut('/')
  year = try parse_year(first)
  if (try parse_year(try second)) != year + 1 { return none }
  :season(season, year)
}

fn parse_unit(text: Str) -> Unit? {
  if text.cut(' ') is (name, some(years)) { return parse_season(name, years) }

  year = try parse_year(text.cut('-').0)
  match text.count("-") {
    0 => :year(year)
    1 => :month(try YearMonth.parse(text))
    else => :day(try Date.parse(text))
  }
}

fn parse_days(text: Str) -> Span? {
  if text == "undated" { return all_time }

  (from, to) = text.cut_text("..")
  first = (try parse_unit(from)).days().first
  last = (try parse_unit(to else from)).days().last
  if first > last { return none }
  Span { first, last }
}

// A period is saved and shown in the words that it was entered in, so "2019" never becomes a date.
pub type Period { words: Text, pub readonly days: Span }

pub Period is Shown {
  fn text(self) -> Text { @words }
}

pub Period is FromText {
  misfit = "must be like 2019, 2019-03, 2019-03-14, spring 2019, winter 2018/2019, 2018-11..2019 or undated"

  fn read(text: Str) -> Period? {
    Period { words: text, days: try parse_days(text.lower_ascii()) }
  }
}
