// How a narrowed date is shown.
import json { Json }
import time { Date }
import ./days { Day, Span }
import ./narrowing { Event, Statement, could_be_on, narrow_event, record_ids }

// A bound is null if no source gives one. Each list has the records that set its bound.
pub data Window {
  earliest: Date?,
  earliest_set_by: List<Int>,
  latest: Date?,
  latest_set_by: List<Int>,
}

pub Window is Json { writes_null = true }

// A bound that's known names at least one record, and just those that would each set it alone.
spec fn Window.credits(self, days: Span, event: Event, statements: [Statement]) -> Bool {
  @earliest_set_by.is_empty() == (@earliest is none)
    and @latest_set_by.is_empty() == (@latest is none)
    and every id: Int {
      @earliest_set_by.has(id)
        == (@earliest is not none and any one in statements {
          one.record_id == id and one.days_for(event)?.first == days.first
        })
    }
    and every id: Int {
      @latest_set_by.has(id)
        == (@latest is not none and any one in statements {
          one.record_id == id and one.days_for(event)?.last == days.last
        })
    }
}

// The window has exactly the days on which the event could have happened, and there's no window if
// there are none.
pub spec fn is_right(window: Window?, event: Event, statements: [Statement]) -> Bool {
  shown = window else return every day: Day { not could_be_on(statements, event, day) }
  any days: Span {
    days.is_shown_by(shown.earliest, shown.latest)
      and shown.credits(days, event, statements)
      and every day: Day { days.has(day) == could_be_on(statements, event, day) }
  }
}

pub fn Window.of(event: Event, statements: [Statement]) -> Window? {
  claim is_right(result, event, statements)

  days = try narrow_event(statements, event)
  (earliest, latest) = days.dates()
  window = Window {
    earliest,
    earliest_set_by: record_ids(
      statements.filter(one => earliest is not none and one.days_for(event)?.first == days.first)
    ),
    latest,
    latest_set_by: record_ids(
      statements.filter(one => latest is not none and one.days_for(event)?.last == days.last)
    ),
  }

  prove window.credits(days, event, statements)
  window
}
