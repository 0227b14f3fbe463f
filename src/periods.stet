// The ways in which a source says when something happened, and the days that each could mean.
import time { Date, Month, YearMonth }
import ./days { Span, all_time }

// The calendar's first and last years are left out, since their ends stand for "unknown".
type Year = Int where 1 <= it <= 9998

// A source may mean the meteorological season, which is three whole months from `first_month`, or
// the astronomical one. The days here are the latest on which that starts and ends.
table Season | first_month: Month | first_day: time.Day | last_month: Month | last_day: time.Day {
  spring     | 3                  | 21                  | 6                 | 22
  summer     | 6                  | 22                  | 9                 | 24
  autumn     | 9                  | 24                  | 12                | 23
  winter     | 12                 | 23                  | 3                 | 21
}

// The year that four digits name, if it's one that a source may name.
spec fn bare_year(text: [u8]) -> Year? {
  if text.size != 4 or not text.all(byte => '0' <= byte <= '9') { return none }
  Year.of(1000 * (text[0] - '0') + 100 * (text[1] - '0') + 10 * (text[2] - '0') + (text[3] - '0'))
}

spec fn closing_year(range: Str) -> Year? { bare_year(try range.cut_text("..").1) }

spec fn ends_with(days: Span, year: Year) -> Bool {
  days.last == Date { year, month: 12, day: 31 }.day_number()
}

spec fn is_all_of(days: Span, year: Year) -> Bool {
  days.first == Date { year, month: 1, day: 1 }.day_number()
    and ends_with(days, year)
    and days.last - days.first >= 364
}

// A season has the year in which it begins.
type Unit = year(Year) | season(Season, Year) | month(YearMonth) | day(Date)

fn Unit.days(self) -> Span {
  // A bare year is all of its days, and not January first.
  claim if self is :year(year) { is_all_of(result, year) }

  (first, last) = match self {
    :year(year) => (Date { year, month: 1, day: 1 }, Date { year, month: 12, day: 31 })
    :season(season, year) => (
      Date { year, month: season.first_month, day: 1 },
      Date {
        year: if season is :winter { year + 1 } else { year },
        month: season.last_month,
        day: season.last_day,
      },
    )
    :month(month) => (month.first_day(), month.last_day())
    :day(date) => (date, date)
  }

  Span { first: first.day_number(), last: last.day_number() }
}

// The days that it has whichever way it's meant.
fn Unit.sure_days(self) -> Span {
  claim @days().covers(result)

  :season(season, year) = self else return @days()
  first = Date { year, month: season.first_month, day: season.first_day }
  last_whole_month = YearMonth {
    year: if season is :winter { year + 1 } else { year },
    month: season.last_month - 1,
  }

  Span { first: first.day_number(), last: last_whole_month.last_day().day_number() }
}

fn parse_year(text: Str) -> Year? {
  if text.size != 4 { return none }
  Year.of(try text.parse_digits(10))
}

// "winter 2019" could be either of two winters, so a winter needs both years: "winter 2018/2019".
fn parse_season(name: Str, years: Str) -> Unit? {
  season = try Season.from_name(if name == "fall" { "autumn" } else { name })
  if season is not :winter { return :season(season, try parse_year(years)) }

  (first, second) = years.cut('/')
  year = try parse_year(first)
  if (try parse_year(try second)) != year + 1 { return none }
  :season(season, year)
}

fn parse_unit(text: Str) -> Unit? {
  claim if bare_year(text) is some(year) { result == Unit.year(year) }

  if text.cut(' ') is (name, some(years)) { return parse_season(name, years) }

  year = try parse_year(text.cut('-').0)
  match text.count("-") {
    0 => :year(year)
    1 => :month(try YearMonth.parse(text))
    else => :day(try Date.parse(text))
  }
}

// The days that each end of a range would stand for by itself.
spec fn ends_of(range: Str) -> (Span, Span)? {
  (from, to) = range.cut_text("..")
  ((try parse_unit(from)).days(), (try parse_unit(try to)).days())
}

// A period is saved and shown in the words that it was entered in, so "2019" never becomes a date.
pub type Period {
  words: Text,
  pub readonly days: Span,               // Every day that it could have.
  pub readonly sure_days: Span? = none,  // Those that it has however it's read, if there are any.
  is_backward: Bool = false,
}

// "2011-12" is read as December, but a source may mean 2011 to 2012.
fn could_be_fiscal_year(words: Str) -> Bool {
  YearMonth.parse(words) is some(month) and month.month == (month.year + 1) % 100
}

// "2005-06..2006-07" is read as two months, but a source may mean two fiscal years. Nobody writes
// one fiscal year twice, so "2011-12..2011-12" is the month.
fn could_be_fiscal_years(words: Str) -> Bool {
  words.cut_text("..") is (from, some(to))
    and from != to
    and could_be_fiscal_year(from)
    and could_be_fiscal_year(to)
}

// "summer 2019..spring 2019" is a slip, though the two share some days. A stored record can't be
// reworded, so these rules are only for a new one.
pub type NewPeriod = Period
  where not it.is_backward, "must have its earlier end first",
    not could_be_fiscal_year(it.words),
    "could be a month or a fiscal year, so write a range, like 2011-12..2011-12 for the month or 2011-07..2012-06 for the fiscal year",
    not could_be_fiscal_years(it.words),
    "could be months or fiscal years, so write exact days for the months, like 2005-06-01..2006-07-31, or the fiscal years' own months, like 2005-07..2007-06"

fn Period.between(words: Str, opening: Unit, closing: Unit) -> Period? {
  (from, to) = (opening.days(), closing.days())
  if from.first > to.last { return none }
  if from.first > to.first and from.last > to.last {
    return Period { words, days: Span { first: to.first, last: from.last }, is_backward: true }
  }

  // One end may limit what a season at the other could mean, as in "spring 2019..2019-03-10".
  sure_days = Span {
    first: min(opening.sure_days().first, to.last),
    last: max(closing.sure_days().last, from.first),
  }

  Period { words, days: Span { first: from.first, last: to.last }, sure_days }
}

pub Period is Shown {
  fn text(self) -> Text { @words }
}

pub Period is FromText {
  misfit = "must be like 2019, 2019-03, 2019-03-14, spring 2019, winter 2018/2019, 2018-11..2019 or undated"

  fn read(text: Str) -> Period? {
    // A bare year is accepted, and is all of its days and not January first.
    claim if bare_year(text) is some(year) {
      result is some(period) and NewPeriod.of(period) is not none and is_all_of(period.days, year)
    }

    // Nor is it cut short when it ends a range, as in "2018-11..2019".
    claim if result is some(period) and closing_year(text.lower_ascii()) is some(year) {
      period.is_backward or ends_with(period.days, year)
    }

    // A range is never more exact than both of its ends, as it would be with just the days that
    // they share.
    claim if result is some(period) and ends_of(text.lower_ascii()) is some((from, to)) {
      period.days.covers(from) or period.days.covers(to)
    }

    // One whose ends are in order runs from the start of one to the end of the other. It's accepted
    // unless it could be of fiscal years.
    claim if ends_of(text.lower_ascii()) is some((from, to)) and from.first <= to.first {
      result is some(period)
        and (NewPeriod.of(period) is none) == could_be_fiscal_years(text)
        and period.days == Span { first: from.first, last: to.last }
    }

    // A bare year is sure of all its days, and "undated" of none.
    claim if bare_year(text) is some(year) {
      result is some(period) and period.sure_days is some(sure) and is_all_of(sure, year)
    }

    claim if text.lower_ascii() == "undated" {
      result is some(period) and period.days == all_time and period.sure_days is none
    }

    // No period is sure of a day that it couldn't have.
    claim if result is some(period) and period.sure_days is some(sure) { period.days.covers(sure) }

    claim if result is some(period) { period.words == text }

    lowered = text.lower_ascii()
    if lowered == "undated" { return Period { words: text, days: all_time } }

    (opening, closing) = lowered.cut_text("..")
    Period.between(text, try parse_unit(opening), try parse_unit(closing else opening))
  }
}
