// What statements about one term or one award allow, when they're taken together.
import json { Json }
import sql { Row }
import ./days { Day, Span, all_time, far_future, long_ago }
import ./periods { Period }

pub table Says            | is_about_award: Bool {
  started_in              | false
  started_by              | false
  started_no_earlier_than | false
  ended_in                | false
  ended_by                | false
  ended_no_earlier_than   | false
  serving_in              | false
  serving_by              | false
  serving_throughout      | false
  awarded_in              | true
  awarded_by              | true
  awarded_no_earlier_than | true
}

pub Says is Json
pub Says is Row

pub data Statement { record_id: Int, says: Says, days: Span }

// Serving throughout a period is only known of the days that it surely has. If there are none, as
// when it's undated, that leaves just that the term was held at some time in it.
pub fn Statement.of(record_id: Int, says: Says, period: Period) -> Statement {
  claim result.record_id == record_id
  claim if says is not :serving_throughout { result.says == says and result.days == period.days }

  // It allows just the terms that were held on every sure day.
  claim if says is :serving_throughout and period.sure_days is some(sure) {
    every tenure: Tenure {
      result.is_true_of(tenure) == every day: Day {
        if sure.has(day) { tenure.start <= day <= tenure.end }
      }
    }
  }

  // With no sure day, any one day of the period is enough.
  claim if says is :serving_throughout and period.sure_days is none {
    every day: Day {
      if period.days.has(day) { result.is_true_of(Tenure { start: day, end: day }) }
    }
  }

  // Nobody is cleared by it, since the term may have begun earlier and ended later.
  claim if says is :serving_throughout {
    result.limits().start.first == long_ago and result.limits().end.last == far_future
  }

  // Nobody is put in office on any day by a source that gives no date.
  claim if period.days == all_time and period.sure_days is none {
    every tenure: Tenure { result.is_true_of(tenure) }
  }

  match (says, period.sure_days) {
    (:serving_throughout, some(days)) => Statement { record_id, says, days }
    (:serving_throughout, none) => Statement { record_id, says: :serving_in, days: period.days }
    else => Statement { record_id, says, days: period.days }
  }
}

// The database refuses any other record about an award.
pub type AwardStatements = List<Statement> where it.all(statement => statement.says.is_about_award)

pub spec fn cites(statements: [Statement], id: Int) -> Bool {
  any statement in statements { statement.record_id == id }
}

pub fn record_ids(statements: [Statement]) -> List<Int> {
  claim every id: Int { result.has(id) == cites(statements, id) }
  claim result.size == statements.size

  statements.map(statement => statement.record_id).sorted()
}

// The first and last days on which a term may really have been held. An award is treated as a term
// that lasts for one day.
pub data Tenure { start: Day, end: Day }

pub spec fn Statement.is_true_of(self, tenure: Tenure) -> Bool {
  match @says {
    :started_in => @days.has(tenure.start)
    :started_by => tenure.start <= @days.last
    :started_no_earlier_than | :awarded_no_earlier_than => tenure.start >= @days.first
    :ended_in => @days.has(tenure.end)
    :ended_by | :awarded_by => tenure.end <= @days.last
    :ended_no_earlier_than => tenure.end >= @days.first
    :serving_in | :serving_by => tenure.start <= @days.last and tenure.end >= @days.first
    :serving_throughout => tenure.start <= @days.first and tenure.end >= @days.last
    :awarded_in => @days.has(tenure.start) and @days.has(tenure.end)
  }
}

pub spec fn all_allow(statements: [Statement], tenure: Tenure) -> Bool {
  tenure.start <= tenure.end and every statement in statements { statement.is_true_of(tenure) }
}

// The days on which a term could have started, and those on which it could have ended.
pub data Limits { start: Span, end: Span } where start.first <= end.first and start.last <= end.last

pub spec fn Limits.allows(self, tenure: Tenure) -> Bool {
  tenure.start <= tenure.end and @start.has(tenure.start) and @end.has(tenure.end)
}

pub fn Statement.limits(self) -> Limits {
  claim every tenure: Tenure {
    result.allows(tenure) == (tenure.start <= tenure.end and @is_true_of(tenure))
  }

  until = Span { first: long_ago, last: @days.last }
  onward = Span { first: @days.first, last: far_future }
  match @says {
    :started_in => Limits { start: @days, end: onward }
    :started_by => Limits { start: until, end: all_time }
    :started_no_earlier_than | :awarded_no_earlier_than => Limits { start: onward, end: onward }
    :ended_in => Limits { start: until, end: @days }
    :ended_by | :awarded_by => Limits { start: until, end: until }
    :ended_no_earlier_than => Limits { start: all_time, end: onward }
    :serving_in | :serving_by => Limits { start: until, end: onward }
    :serving_throughout => Limits {
      start: Span { first: long_ago, last: @days.first },
      end: Span { first: @days.last, last: far_future },
    }
    :awarded_in => Limits { start: @days, end: @days }
  }
}

fn Limits.shared_with(self, other: Limits) -> Limits? {
  Limits { start: try @start.shared_with(other.start), end: try @end.shared_with(other.end) }
}

// Each bound that's known is that of one of the statements.
spec fn Limits.is_set_by(self, statements: [Statement]) -> Bool {
  (@start.first == long_ago or any one in statements { one.limits().start.first == @start.first })
    and (@start.last == far_future
      or any one in statements { one.limits().start.last == @start.last })
    and (@end.first == long_ago or any one in statements { one.limits().end.first == @end.first })
    and (@end.last == far_future or any one in statements { one.limits().end.last == @end.last })
}

// Returns none if the statements contradict each other.
pub fn narrow(statements: [Statement]) -> Limits? {
  claim every tenure: Tenure {
    all_allow(statements, tenure) == (result is some(limits) and limits.allows(tenure))
  }

  claim if result is none {
    any one in statements {
      any other in statements { one.contradicts(other) }
    }
  }

  claim if result is some(limits) { limits.is_set_by(statements) }

  var limits = Limits { start: all_time, end: all_time }
  for at, statement in statements {
    // The limits allow exactly what the statements so far do.
    invariant every tenure: Tenure { all_allow(statements[..at], tenure) == limits.allows(tenure) }

    // Each bound comes from one statement, so a statement that crosses it contradicts that one.
    invariant limits.is_set_by(statements)

    limits = try limits.shared_with(statement.limits())
  }

  limits
}

// The days on which an award could have been made, or none if its statements contradict each other.
pub fn narrow_award(statements: [Statement]) -> Span? {
  claim every day: Day {
    all_allow(statements, Tenure { start: day, end: day })
      == (result is some(span) and span.has(day))
  }

  claim if statements.all(statement => statement.says.is_about_award) {
    (result is none) == (narrow(statements) is none)
  }

  limits = try narrow(statements)
  limits.start.shared_with(limits.end)
}

pub type Event = award | start | end
pub Event is Json

pub spec fn could_be_on(statements: [Statement], event: Event, day: Day) -> Bool {
  match event {
    :award => all_allow(statements, Tenure { start: day, end: day })
    :start => any end: Day { all_allow(statements, Tenure { start: day, end }) }
    :end => any start: Day { all_allow(statements, Tenure { start, end: day }) }
  }
}

// Any one day of the start, or of the end, is part of some tenure that the statements allow.
pub proof fn each_day_is_possible(statements: [Statement], limits: Limits) {
  require every tenure: Tenure { all_allow(statements, tenure) == limits.allows(tenure) }
  claim every day: Day {
    limits.start.has(day) == could_be_on(statements, :start, day)
  }

  claim every day: Day { limits.end.has(day) == could_be_on(statements, :end, day) }

  Limits { start, end } = limits
  prove every day: Day {
    start.has(day) == all_allow(statements, Tenure { start: day, end: end.last })
      and end.has(day) == all_allow(statements, Tenure { start: start.first, end: day })
  }
}

// The days on which the event could have happened, going by this statement alone. There are none
// for an award if the statement takes more than one day to be true.
pub fn Statement.days_for(self, event: Event) -> Span? {
  claim every day: Day {
    could_be_on([self], event, day) == (result is some(span) and span.has(day))
  }

  claim never panics

  Limits { start, end } = @limits()
  match event {
    :award => start.shared_with(end)
    :start => start
    :end => end
  }
}

// The days on which the event could have happened, or none if the statements contradict each other.
pub fn narrow_event(statements: [Statement], event: Event) -> Span? {
  claim every day: Day {
    could_be_on(statements, event, day) == (result is some(span) and span.has(day))
  }

  // Each bound that's known comes from one statement.
  claim if result is some(span) and span.first != long_ago {
    any one in statements { one.days_for(event)?.first == span.first }
  }

  claim if result is some(span) and span.last != far_future {
    any one in statements { one.days_for(event)?.last == span.last }
  }

  if event is :award { return narrow_award(statements) }

  limits = try narrow(statements)
  proof each_day_is_possible(statements, limits)
  if event is :start { limits.start } else { limits.end }
}

fn Statement.contradicts(self, other: Statement) -> Bool {
  claim result == not any tenure: Tenure {
    tenure.start <= tenure.end and @is_true_of(tenure) and other.is_true_of(tenure)
  }

  both = @limits().shared_with(other.limits()) else return true
  spec longest = Tenure { start: both.start.first, end: both.end.last }
  prove @is_true_of(longest) and other.is_true_of(longest)
  false
}

// The record says something that can't be true together with another of the statements.
pub spec fn is_disputed(statements: [Statement], id: Int) -> Bool {
  any one in statements {
    one.record_id == id and any other in statements { one.contradicts(other) }
  }
}

// The statements that contradict another.
pub fn disputed(statements: [Statement]) -> List<Statement> {
  claim every one in result { statements.has(one) }
  claim every one in statements {
    result.has(one) == any other in statements { one.contradicts(other) }
  }

  claim every id: Int { cites(result, id) == is_disputed(statements, id) }
  claim result.is_empty() == (narrow(statements) is not none)

  prove if narrow(statements) is some(limits) {
    all_allow(statements, Tenure { start: limits.start.first, end: limits.end.last })
  }

  statements.filter(statement => statements.any(other => statement.contradicts(other)))
}
