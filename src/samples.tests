// Statements and text for the other tests.
import ./days { Span }
import ./narrowing { Says, Statement, Tenure }
import ./periods { Period }

fn period_of(words: Str) -> Period { Period.read(words) else panic("not a period") }

pub fn span(period: Str) -> Span { period_of(period).days }

pub fn said(says: Says, period: Str, record_id: Int = 0) -> Statement {
  Statement.of(record_id, says, period_of(period))
}

// The apostrophes, the quotation marks, and the hyphens and dashes.
pub const mark_groups: List<Text> = [
  "\u{27}\u{2018}\u{2019}\u{2bc}",
  "\u{22}\u{201c}\u{201d}",
  "\u{2d}\u{2010}\u{2011}\u{2012}\u{2013}\u{2014}\u{2015}\u{2212}",
]

// ## A small world
// Sources only name days 2 to 6, so trying days 0 to 8 tries everything that could have happened.

pub const last_day = 8

type NamedDay = Int where 2 <= it <= 6
pub data Remark { says: Says, one_end: NamedDay, other_end: NamedDay }

pub fn statements_of(remarks: [Remark]) -> List<Statement> {
  List.filled_by(remarks.size, at => {
    Remark { says, one_end, other_end } = remarks[at]
    days = Span { first: min(one_end, other_end), last: max(one_end, other_end) }
    Statement { record_id: at, says, days }
  })
}

// A statement holds if it's true of at least one day of its period, or of every day if it says
// "throughout".
fn holds(statement: Statement, start: Int, end: Int) -> Bool {
  needs_every_day = statement.says is :serving_throughout
  for day in statement.days.first..=statement.days.last {
    is_true = match statement.says {
      :started_in => start == day
      :started_by => start <= day
      :started_no_earlier_than | :awarded_no_earlier_than => start >= day
      :ended_in => end == day
      :ended_by | :awarded_by => end <= day
      :ended_no_earlier_than => end >= day
      :serving_in | :serving_by | :serving_throughout => start <= day <= end
      :awarded_in => start == day and end <= statement.days.last
    }

    if is_true and not needs_every_day { return true }
    if needs_every_day and not is_true { return false }
  }

  needs_every_day
}

// A slow model of narrowing, which tries every start and end.
pub fn tenures_allowed_by(statements: [Statement]) -> List<Tenure> {
  var tenures = List<Tenure>()
  for start in 0..=last_day {
    for end in start..=last_day {
      if statements.all(each => holds(each, start, end)) { tenures.push(Tenure { start, end }) }
    }
  }

  tenures
}

// Leaves out each remark that contradicts the ones before it.
pub fn consistent_statements(remarks: [Remark]) -> List<Statement> {
  var kept = List<Statement>()
  for statement in statements_of(remarks) {
    if not tenures_allowed_by(kept + [statement]).is_empty() { kept.push(statement) }
  }

  kept
}
