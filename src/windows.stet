// How a narrowed date is shown.
import json { Json }
import time { Date }
import ./days { Day, Span, far_future, long_ago }
import ./narrowing { Limits, Statement, record_ids }

// A bound is null if no source gives one. Each list has the records that set its bound.
pub data Window {
  earliest: Date?,
  earliest_set_by: List<Int>,
  latest: Date?,
  latest_set_by: List<Int>,
}

pub Window is Json { writes_null = true }

pub fn known_date(bound: Day) -> Date? {
  if bound == long_ago or bound == far_future { none } else { Date.from_day_number(bound) }
}

// `limits` is what the statements allow together, and `pick` chooses its start or its end.
pub fn Window.of(limits: Limits, statements: [Statement], pick: fn(Limits) -> Span) -> Window {
  Span { first, last } = pick(limits)
  Window {
    earliest: known_date(first),
    earliest_set_by: record_ids(
      statements.filter(one => first != long_ago and pick(one.limits()).first == first)
    ),
    latest: known_date(last),
    latest_set_by: record_ids(
      statements.filter(one => last != far_future and pick(one.limits()).last == last)
    ),
  }
}
