import ./samples { Remark, last_day, said, span, statements_of, tenures_allowed_by }

test "a passing mention narrows a bare year" {
  expect narrow([said(:started_in, "2019"), said(:serving_by, "spring 2019")]) == Limits {
    start: span("2019-01-01..2019-06-22"),
    end: Span { first: span("2019-03-01").first, last: far_future },
  }
}

test "a term's end limits its start, and its start limits its end" {
  expect narrow([said(:started_in, "2019"), said(:ended_in, "2018-06..2019-02")])
    == Limits { start: span("2019-01..2019-02"), end: span("2019-01..2019-02") }
}

test "an undated mention limits nothing" {
  expect narrow([said(each(Says.all), "undated")]) == Limits { start: all_time, end: all_time }
}

test "an award is narrowed to the days that all of its sources allow" {
  expect narrow_award([said(:awarded_in, "2019"), said(:awarded_by, "2019-03")])
    == span("2019-01..2019-03")
  expect narrow_award([said(:awarded_in, "2019"), said(:awarded_in, "2020")]) is none
}

test "only the statements that disagree are disputed" {
  statements = [
    said(:started_in, "2015", 1),
    said(:ended_in, "2018", 2),
    said(:serving_by, "spring 2019", 3),
  ]
  expect narrow(statements) is none
  expect disputed(statements).map(statement => statement.record_id) == [2, 3]
}

fn days_in_small_world(days: Span) -> Set<Int> {
  Set.of(List.filled_by(last_day + 1, day => day).filter(day => days.first <= day <= days.last))
}

test "narrowing agrees with trying every start and end" (remarks: List<Remark>) {
  statements = statements_of(remarks)
  for count in 0..=statements.size {
    allowed = tenures_allowed_by(statements[..count])
    expect disputed(statements[..count]).is_empty() == not allowed.is_empty()
    limits = narrow(statements[..count]) else {
      expect allowed.is_empty()
      break
    }

    expect days_in_small_world(limits.start) == Set.of(allowed.map(tenure => Int(tenure.start)))
    expect days_in_small_world(limits.end) == Set.of(allowed.map(tenure => Int(tenure.end)))
  }
}
