import ./samples { said, span }

// She was in office from 2015 to 2022, and joined the board during 2019 for at least two years.
fn evidence(awarded: Str) -> Evidence {
  Evidence {
    award: [said(:awarded_in, awarded, 5)],
    appointments: [
      TermEvidence {
        term_id: 10,
        statements: [said(:started_in, "2015", 1), said(:ended_in, "2022", 2)],
      },
    ],
    directorships: [
      TermEvidence {
        term_id: 20,
        statements: [said(:started_in, "2019", 3), said(:serving_in, "2021", 4)],
      },
    ],
  }
}

test "a settled overlap has nothing to confirm" {
  expect evidence("2020").verdict() == :certain
  expect evidence(each("2018", "2023")).verdict() == :ruled_out
  expect evidence(each("2018", "2020", "2023")).dates_to_confirm().is_empty()
  expect evidence("2020").used_records() == [1, 2, 3, 4, 5]
  expect evidence("2020").conflicting_records().is_empty()
}

test "each date to confirm has its term, and the days that it could be" {
  expect evidence("2019").verdict() == :possible
  expect evidence("2019").dates_to_confirm() == [
    OpenDate { event: :award, term_id: none, days: span("2019") },
    OpenDate { event: :start, term_id: 20, days: span("2019") },
  ]
  expect evidence("2022-06-01").dates_to_confirm() == [
    OpenDate { event: :end, term_id: 10, days: span("2022") },
    OpenDate { event: :end, term_id: 20, days: Span { ..span("2021"), last: days.far_future } },
  ]
}

test "a contradiction anywhere blocks any conclusion" {
  var conflicted = evidence(each("2018", "2019", "2020"))
  opposed = each(1, 3, 5)
  match opposed {
    1 => conflicted.appointments[0].statements.push(said(:started_in, "2014", 6))
    3 => conflicted.directorships[0].statements.push(said(:started_by, "2018", 6))
    else => conflicted.award.push(said(:awarded_in, "2001", 6))
  }

  expect conflicted.verdict() == :blocked and conflicted.dates_to_confirm().is_empty()
  expect conflicted.conflicting_records() == [opposed, 6]
  expect conflicted.used_records() == [1, 2, 3, 4, 5, 6]
}
