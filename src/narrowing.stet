// What statements about one term or one award allow, when they're taken together.
import json { Json }
import sql { Row }
import ./days { Day, Span, all_time, far_future, long_ago }

pub table Says            | is_about_award: Bool {
  started_in              | false
  started_by              | false
  started_no_earlier_than | false
  ended_in                | false
  ended_by                | false
  ended_no_earlier_than   | false
  serving_in              | false
  serving_by              | false
  awarded_in              | true
  awarded_by              | true
  awarded_no_earlier_than | true
}

pub Says is Json
pub Says is Row

pub data Statement { record_id: Int, says: Says, days: Span }

pub fn record_ids(statements: [Statement]) -> List<Int> {
  statements.map(statement => statement.record_id).sorted()
}

// The first and last days on which a term may really have been held. An award is treated as a term
// that lasts for one day.
pub data Tenure { start: Day, end: Day }

pub spec fn Statement.is_true_of(self, tenure: Tenure) -> Bool {
  match @says {
    :started_in => @days.has(tenure.start)
    :started_by => tenure.start <= @days.last
    :started_no_earlier_than | :awarded_no_earlier_than => tenure.start >= @days.first
    :ended_in => @days.has(tenure.end)
    :ended_by | :awarded_by => tenure.end <= @days.last
    :ended_no_earlier_than => tenure.end >= @days.first
    :serving_in | :serving_by => tenure.start <= @days.last and tenure.end >= @days.first
    :awarded_in => @days.has(tenure.start) and @days.has(tenure.end)
  }
}

pub spec fn all_allow(statements: [Statement], tenure: Tenure) -> Bool {
  tenure.start <= tenure.end and every statement in statements { statement.is_true_of(tenure) }
}

// The days on which a term could have started, and those on which it could have ended.
pub data Limits { start: Span, end: Span } where start.first <= end.first and start.last <= end.last

pub spec fn Limits.allows(self, tenure: Tenure) -> Bool {
  tenure.start <= tenure.end and @start.has(tenure.start) and @end.has(tenure.end)
}

pub fn Statement.limits(self) -> Limits {
  claim every tenure: Tenure {
    result.allows(tenure) == (tenure.start <= tenure.end and @is_true_of(tenure))
  }

  until = Span { first: long_ago, last: @days.last }
  onward = Span { first: @days.first, last: far_future }
  match @says {
    :started_in => Limits { start: @days, end: onward }
    :started_by => Limits { start: until, end: all_time }
    :started_no_earlier_than | :awarded_no_earlier_than => Limits { start: onward, end: onward }
    :ended_in => Limits { start: until, end: @days }
    :ended_by | :awarded_by => Limits { start: until, end: until }
    :ended_no_earlier_than => Limits { start: all_time, end: onward }
    :serving_in | :serving_by => Limits { start: until, end: onward }
    :awarded_in => Limits { start: @days, end: @days }
  }
}

fn Limits.shared_with(self, other: Limits) -> Limits? {
  Limits { start: try @start.shared_with(other.start), end: try @end.shared_with(other.end) }
}

// Returns none if the statements contradict each other.
pub fn narrow(statements: [Statement]) -> Limits? {
  claim every tenure: Tenure {
    all_allow(statements, tenure) == (result is some(limits) and limits.allows(tenure))
  }

  claim if result is none {
    any one in statements {
      any other in statements { one.contradicts(other) }
    }
  }

  var limits = Limits { start: all_time, end: all_time }
  for at, statement in statements {
    // The limits allow exactly what the statements so far do.
    invariant every tenure: Tenure { all_allow(statements[..at], tenure) == limits.allows(tenure) }

    // Each bound comes from one statement, so a statement that crosses it contradicts that one.
    invariant limits.start.first == long_ago
      or any earlier in statements { earlier.limits().start.first == limits.start.first }
    invariant limits.start.last == far_future
      or any earlier in statements { earlier.limits().start.last == limits.start.last }
    invariant limits.end.first == long_ago
      or any earlier in statements { earlier.limits().end.first == limits.end.first }
    invariant limits.end.last == far_future
      or any earlier in statements { earlier.limits().end.last == limits.end.last }

    limits = try limits.shared_with(statement.limits())
  }

  limits
}

// The days on which an award could have been made, or none if its statements contradict each other.
pub fn narrow_award(statements: [Statement]) -> Span? {
  claim every day: Day {
    all_allow(statements, Tenure { start: day, end: day })
      == (result is some(span) and span.has(day))
  }

  limits = try narrow(statements)
  limits.start.shared_with(limits.end)
}

fn Statement.contradicts(self, other: Statement) -> Bool {
  claim result == not any tenure: Tenure {
    tenure.start <= tenure.end and @is_true_of(tenure) and other.is_true_of(tenure)
  }

  both = @limits().shared_with(other.limits()) else return true
  spec longest = Tenure { start: both.start.first, end: both.end.last }
  prove @is_true_of(longest) and other.is_true_of(longest)
  false
}

// The statements that contradict another.
pub fn disputed(statements: [Statement]) -> List<Statement> {
  claim every one in result { statements.has(one) }
  claim every one in statements {
    result.has(one) == any other in statements { one.contradicts(other) }
  }

  claim if narrow(statements) is none { not result.is_empty() }

  statements.filter(statement => statements.any(other => statement.contradicts(other)))
}
