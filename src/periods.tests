fn days_of(text: Str) -> Text {
  period = Period.read(text) else return "refused"
  if NewPeriod.of(period) is none { return "refused" }
  "{Date.from_day_number(period.days.first)} {Date.from_day_number(period.days.last)}"
}

test "every bare year runs from its first day to its last" {
  for number in 1..=9998 {
    year = number.zero_pad(4)
    expect days_of(year) == "{year}-01-01 {year}-12-31"
  }
}

test "a month is all of its days, and a day is itself" {
  expect days_of("2019-02") == "2019-02-01 2019-02-28"
  expect days_of("2020-02") == "2020-02-01 2020-02-29"
  expect days_of("2019-12") == "2019-12-01 2019-12-31"
  expect days_of("2019-03-14") == "2019-03-14 2019-03-14"
}

test "any month runs from its first day to its last" (year: Year, month: Month) {
  is_leap = year % 4 == 0 and (year % 100 != 0 or year % 400 == 0)
  last = [31, if is_leap { 29 } else { 28 }, 31, 30, 31, 30, 31, 31, 30, 31, 30, 31][month - 1]
  words = "{year.zero_pad(4)}-{month.zero_pad(2)}"
  expect days_of("{words}..{words}") == "{words}-01 {words}-{last}"
  expect Period.read(words)?.days == Period.read("{words}..{words}")?.days
  expect days_of("{words}-{last}") == "{words}-{last} {words}-{last}"
  expect days_of("{words}-{last + 1}") == "refused"
}

test "no way of writing a fiscal year is taken for anything shorter" {
  for year in 1..=9998 {
    (first, second) = (year.zero_pad(4), (year + 1).zero_pad(4))
    for mark in ["-", "/", "\u{2013}"] {
      for ending in [second[2..], second[..]] {
        expect days_of("{first}{mark}{ending}") == "refused"
      }
    }
  }
}

test "every month that can't be a fiscal year is accepted" {
  for year in 1..=9998 {
    for month in 1..=12 {
      if (year + 1).zero_pad(4).ends_with(month.zero_pad(2)) { continue }
      expect days_of("{year.zero_pad(4)}-{month.zero_pad(2)}") != "refused"
    }
  }
}

test "a season covers both of its usual meanings" {
  expect days_of("Spring 2019") == "2019-03-01 2019-06-22"
  expect days_of("summer 2019") == "2019-06-01 2019-09-24"
  expect days_of(each("autumn 2019", "fall 2019")) == "2019-09-01 2019-12-23"
  expect days_of("winter 2018/2019") == "2018-12-01 2019-03-21"
}

test "a range includes all of both its ends" {
  expect days_of("2018-11..2019") == "2018-11-01 2019-12-31"
  expect days_of("2006-07..2007-06") == "2006-07-01 2007-06-30"
  expect days_of("spring 2019..2019-07-04") == "2019-03-01 2019-07-04"
}

test "a range with one end inside the other stops at that end" {
  expect days_of("2019-06..2019") == "2019-06-01 2019-12-31"
  expect days_of("2019..spring 2019") == "2019-01-01 2019-06-22"
  expect days_of("2019-12..2019") == "2019-12-01 2019-12-31"
  expect days_of("2019..2019-01") == "2019-01-01 2019-01-31"
}

test "a backward range that's already stored has all of both its ends" {
  expect days_of("summer 2019..spring 2019") == "refused"
  expect Period.read("summer 2019..spring 2019")?.days == Period.read("2019-03..2019-09-24")?.days
  expect Period.read("winter 2019/2020..2019")?.days == Period.read("2019..2020-03-21")?.days
}

expect Period.read("undated")?.days == all_time

test "a period that's ambiguous or doesn't exist is refused" {
  for text in [
    "", "19", "+019", "20190", "0000", "9999", "9999-12-31", "2019-", "2019-3", "2019-13",
    "2019-02-29", "spring", "winter 2019", "winter 2018/2020", "spring 2018/2019", "2020..2019",
    "2019..", "..2019", "2018..2019..2020", "undated..2019", " 2019",
  ] {
    expect days_of(text) == "refused"
  }
}

test "no period reaches the days that stand for unknown" {
  for text in [
    "0000-01", "0000-01-01", "spring 0000", "winter 0000/0001", "0000..2019", "9999-12",
    "fall 9999", "winter 9998/9999", "2019..9999",
  ] {
    expect days_of(text) == "refused"
  }
}

test "a period keeps its words" (text: Text) {
  if Period.read(text) is some(period) { expect "{period}" == text }
}
