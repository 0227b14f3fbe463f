// What follows from the accepted statements about one award and one person's terms.
import json { Json }
import ./days { Span }
import ./narrowing {
  AwardStatements, Event, is_disputed, Limits, Statement, Tenure, all_allow, cites, disputed,
  narrow, narrow_award, record_ids,
}
import ./overlap { History, OpenEnds, Question }

pub data TermEvidence { term_id: Int, statements: List<Statement> }

pub data Evidence {
  award: AwardStatements,
  appointments: List<TermEvidence>,
  directorships: List<TermEvidence>,
}

spec fn sources_allow(terms: [TermEvidence], tenures: [Tenure]) -> Bool {
  terms.size == tenures.size and every at, term in terms { all_allow(term.statements, tenures[at]) }
}

// Every source would be right if this is what happened.
spec fn Evidence.allows(self, history: History) -> Bool {
  all_allow(@award, Tenure { start: history.awarded, end: history.awarded })
    and sources_allow(@appointments, history.appointments)
    and sources_allow(@directorships, history.directorships)
}

fn narrow_each(terms: [TermEvidence]) -> List<Limits>? {
  claim if result is some(all) { all.size == terms.size }
  claim (result is none) == any term in terms { narrow(term.statements) is none }
  claim every tenures: List<Tenure> {
    sources_allow(terms, tenures) == (result is some(all) and overlap.each_allows(all, tenures))
  }

  var narrowed = List<Limits>()
  for term in terms {
    invariant every done, limits in narrowed { narrow(terms[done].statements) == limits }

    narrowed.push(try narrow(term.statements))
  }

  narrowed
}

// Returns none if any of the sources contradict each other.
fn Evidence.question(self) -> Question? {
  claim every history: History {
    @allows(history) == (result is some(question) and question.allows(history))
  }

  claim (result is none)
    == (narrow(@award) is none
      or any term in @appointments { narrow(term.statements) is none }
      or any term in @directorships { narrow(term.statements) is none })

  Question {
    award: try narrow_award(@award),
    appointments: try narrow_each(@appointments),
    directorships: try narrow_each(@directorships),
  }
}

pub type Verdict = certain | possible | ruled_out | blocked
pub Verdict is Json

pub fn Evidence.verdict(self) -> Verdict {
  spec may_overlap = any history: History { @allows(history) and history.overlaps() }
  spec may_miss = any history: History { @allows(history) and not history.overlaps() }
  claim match result {
    :certain => may_overlap and not may_miss
    :possible => may_overlap and may_miss
    :ruled_out => may_miss and not may_overlap
    :blocked => not may_overlap and not may_miss
  }

  claim (result is :blocked) == (@question() is none)

  question = @question() else return :blocked
  match question.answer() {
    :certain => :certain
    :possible => :possible
    :ruled_out => :ruled_out
  }
}

pub fn Evidence.used_records(self) -> List<Int> {
  claim every id: Int {
    result.has(id)
      == (cites(@award, id)
        or any term in @appointments { cites(term.statements, id) }
        or any term in @directorships { cites(term.statements, id) })
  }

  record_ids(@award + (@appointments + @directorships).flat_map(term => term.statements))
}

pub fn Evidence.conflicting_records(self) -> List<Int> {
  claim every id: Int {
    result.has(id)
      == (is_disputed(@award, id)
        or any term in @appointments { is_disputed(term.statements, id) }
        or any term in @directorships { is_disputed(term.statements, id) })
  }

  claim result.is_empty() == (@verdict() is not :blocked)

  terms = @appointments + @directorships
  record_ids(disputed(@award) + terms.flat_map(term => disputed(term.statements)))
}

// A start or an end has the id of its term.
pub data OpenDate { event: Event, term_id: Int?, days: Span }

fn open_term_dates(terms: [TermEvidence], limits: [Limits], open: [OpenEnds]) -> List<OpenDate> {
  var dates = List<OpenDate>()
  for at, term in terms {
    term_id = term.term_id
    if open[at].start {
      dates.push(OpenDate { event: :start, term_id, days: limits[at].start })
    }

    if open[at].end {
      dates.push(OpenDate { event: :end, term_id, days: limits[at].end })
    }
  }

  dates
}

pub fn Evidence.dates_to_confirm(self) -> List<OpenDate> {
  question = @question() else return []
  open = question.to_confirm()
  var dates = List<OpenDate>()
  if open.award {
    dates.push(OpenDate { event: :award, term_id: none, days: question.award })
  }

  dates += open_term_dates(@appointments, question.appointments, open.appointments)
  dates += open_term_dates(@directorships, question.directorships, open.directorships)
  dates
}
