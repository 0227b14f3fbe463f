fn days_of(text: Str) -> Text {
  period = Period.read(text) else return "refused"
  if NewPeriod.of(period) is none { return "refused" }
  "{Date.from_day_number(period.days.first)} {Date.from_day_number(period.days.last)}"
}

test "every bare year runs from its first day to its last" {
  for number in 1..=9998 {
    year = number.zero_pad(4)
    expect days_of(year) == "{year}-01-01 {year}-12-31"
  }
}

test "a month is all of its days, and a day is itself" {
  expect days_of("2019-02") == "2019-02-01 2019-02-28"
  expect days_of("2020-02") == "2020-02-01 2020-02-29"
  expect days_of("2019-12") == "2019-12-01 2019-12-31"
  expect days_of("2019-03-14") == "2019-03-14 2019-03-14"
}

test "any month runs from its first day to its last" (year: Year, month: Month) {
  is_leap = year % 4 == 0 and (year % 100 != 0 or year % 400 == 0)
  last = [31, if is_leap { 29 } else { 28 }, 31, 30, 31, 30, 31, 31, 30, 31, 30, 31][month - 1]
  words = "{year.zero_pad(4)}-{month.zero_pad(2)}"
  expect days_of("{words}..{words}") == "{words}-01 {words}-{last}"
  expect Period.read(words)?.days == Period.read("{words}..{words}")?.days
  expect days_of("{words}-{last}") == "{words}-{last} {words}-{last}"
  expect days_of("{words}-{last + 1}") == "refused"
}

test "no way of writing a fiscal year is taken for anything shorter" {
  for year in 1..=9998 {
    (first, second) = (year.zero_pad(4), (year + 1).zero_pad(4))
    for mark in ["-", "/", "\u{2013}"] {
      for ending in [second[2..], second[..]] {
        expect days_of("{first}{mark}{ending}") == "refused"
      }
    }
  }
}

test "no range from one fiscal year to another is taken for anything else" {
  for year in 1..=9997 {
    for later in [1, 2, 5, 11, 100, 1000].map(gap => min(year + gap, 9998)) {
      (from, to) = (year.zero_pad(4), later.zero_pad(4))
      endings = ((year + 1).zero_pad(4)[2..], (later + 1).zero_pad(4)[2..])
      for mark in ["-", "/", "\u{2013}"] {
        expect days_of("{from}{mark}{endings.0}..{to}{mark}{endings.1}") == "refused"
      }
    }
  }
}

test "a range of months in order is refused just if its ends differ and each is refused alone" {
  var months = List<Text>()
  for year in 1999..=2012 {
    for month in 1..=12 { months.push("{year}-{month.zero_pad(2)}") }
  }

  for at, from in months {
    for to in months[at..] {
      expect (days_of("{from}..{to}") == "refused")
        == (from != to and days_of(from) == "refused" and days_of(to) == "refused")
    }
  }
}

test "every month that can't be a fiscal year is accepted" {
  for year in 1..=9998 {
    for month in 1..=12 {
      if (year + 1).zero_pad(4).ends_with(month.zero_pad(2)) { continue }
      expect days_of("{year.zero_pad(4)}-{month.zero_pad(2)}") != "refused"
    }
  }
}

test "a season covers both of its usual meanings" {
  expect days_of("Spring 2019") == "2019-03-01 2019-06-22"
  expect days_of("summer 2019") == "2019-06-01 2019-09-24"
  expect days_of(each("autumn 2019", "fall 2019")) == "2019-09-01 2019-12-23"
  expect days_of("winter 2018/2019") == "2018-12-01 2019-03-21"
}

test "a range includes all of both its ends" {
  expect days_of("2018-11..2019") == "2018-11-01 2019-12-31"
  expect days_of("2006-07..2007-06") == "2006-07-01 2007-06-30"
  expect days_of("spring 2019..2019-07-04") == "2019-03-01 2019-07-04"
}

test "a range with one end inside the other stops at that end" {
  expect days_of("2019-06..2019") == "2019-06-01 2019-12-31"
  expect days_of("2019..spring 2019") == "2019-01-01 2019-06-22"
  expect days_of("2019-12..2019") == "2019-12-01 2019-12-31"
  expect days_of("2019..2019-01") == "2019-01-01 2019-01-31"
}

test "a backward range that's already stored has all of both its ends" {
  expect days_of("summer 2019..spring 2019") == "refused"
  expect Period.read("summer 2019..spring 2019")?.days == Period.read("2019-03..2019-09-24")?.days
  expect Period.read("winter 2019/2020..2019")?.days == Period.read("2019..2020-03-21")?.days
}

expect Period.read("undated")?.days == all_time

test "a period that's ambiguous or doesn't exist is refused" {
  for text in [
    "", "19", "+019", "20190", "0000", "9999", "9999-12-31", "2019-", "2019-3", "2019-13",
    "2019-02-29", "spring", "winter 2019", "winter 2018/2020", "spring 2018/2019", "2020..2019",
    "2019..", "..2019", "2018..2019..2020", "undated..2019", " 2019",
  ] {
    expect days_of(text) == "refused"
  }
}

test "no period reaches the days that stand for unknown" {
  for text in [
    "0000-01", "0000-01-01", "spring 0000", "winter 0000/0001", "0000..2019", "9999-12",
    "fall 9999", "winter 9998/9999", "2019..9999",
  ] {
    expect days_of(text) == "refused"
  }
}

test "a period keeps its words" (text: Text) {
  if Period.read(text) is some(period) { expect "{period}" == text }
}

// ## The days that a period surely has

fn sure_days_of(text: Str) -> Text {
  period = Period.read(text) else return "refused"
  sure = period.sure_days else return "none"
  "{Date.from_day_number(sure.first)} {Date.from_day_number(sure.last)}"
}

test "a year, a month, a day or a range of them is sure of all its days" {
  text = each("2019", "2020-02", "2019-09-12", "2018-07..2019-06", "2019-06..2019", "0001..9998")
  expect sure_days_of(text) == days_of(text) and days_of(text) != "refused"
}

test "a season is sure of just the days in both of its usual meanings" {
  expect sure_days_of("Spring 2019") == "2019-03-21 2019-05-31"
  expect sure_days_of("summer 2019") == "2019-06-22 2019-08-31"
  expect sure_days_of(each("autumn 2019", "fall 2019")) == "2019-09-24 2019-11-30"
  expect sure_days_of("winter 2018/2019") == "2018-12-23 2019-02-28"
  expect sure_days_of("winter 2019/2020") == "2019-12-23 2020-02-29"
}

test "a range is sure of all but the outer edge of a season at either end" {
  expect sure_days_of("spring 2019..summer 2019") == "2019-03-21 2019-08-31"
  expect sure_days_of("2019..spring 2019") == "2019-01-01 2019-05-31"
  expect sure_days_of("fall 2019..2020") == "2019-09-24 2020-12-31"
}

test "a range that's all within a season's edge is sure of just its exact end" {
  expect sure_days_of("spring 2019..2019-03-10") == "2019-03-10 2019-03-10"
  expect sure_days_of("2019-06-10..spring 2019") == "2019-06-10 2019-06-10"
}

test "an undated period and a backward range are sure of no day" {
  expect sure_days_of(each("undated", "Undated", "summer 2019..spring 2019")) == "none"
}

test "every range within a year that can be entered is sure of some of its own days" {
  var ends: List<Text> = [
    "2019", "winter 2018/2019", "spring 2019", "summer 2019", "fall 2019", "winter 2019/2020",
  ]
  for month in 1..=12 {
    for day in ["", "-01", "-20", "-21", "-22", "-23", "-24", "-25"] {
      ends.push("2019-{month.zero_pad(2)}{day}")
    }
  }

  for opening in ends {
    for closing in ends {
      period = Period.read("{opening}..{closing}") else continue
      if NewPeriod.of(period) is none { continue }
      expect period.sure_days is some(sure) and sure.shared_with(period.days) == sure
    }
  }
}
