// What follows from the accepted statements about one award and one person's terms.
part proofs/evidence

import json { Json }
import ./days { Day, Span }
import ./narrowing {
  AwardStatements, Event, is_disputed, Limits, Statement, Tenure, all_allow, cites, disputed,
  narrow, narrow_award, could_be_on, record_ids,
}
import ./overlap { History, OpenEnds, Place, Question, ToConfirm, Unknown }

pub data TermEvidence { term_id: Int, statements: List<Statement> }

pub data Evidence {
  award: AwardStatements,
  appointments: List<TermEvidence>,
  directorships: List<TermEvidence>,
}

spec fn sources_allow(terms: [TermEvidence], tenures: [Tenure]) -> Bool {
  terms.size == tenures.size and every at, term in terms { all_allow(term.statements, tenures[at]) }
}

// Every source would be right if this is what happened.
spec fn Evidence.allows(self, history: History) -> Bool {
  all_allow(@award, Tenure { start: history.awarded, end: history.awarded })
    and sources_allow(@appointments, history.appointments)
    and sources_allow(@directorships, history.directorships)
}

fn narrow_each(terms: [TermEvidence]) -> List<Limits>? {
  claim if result is some(all) { are_narrowed(terms, all) }
  claim (result is none) == any term in terms { narrow(term.statements) is none }
  claim every tenures: List<Tenure> {
    sources_allow(terms, tenures) == (result is some(all) and overlap.each_allows(all, tenures))
  }

  var narrowed = List<Limits>()
  for term in terms { narrowed.push(try narrow(term.statements)) }

  narrowed
}

// Returns none if any of the sources contradict each other.
fn Evidence.question(self) -> Question? {
  claim every history: History {
    @allows(history) == (result is some(question) and question.allows(history))
  }

  claim (result is none)
    == (narrow(@award) is none
      or any term in @appointments { narrow(term.statements) is none }
      or any term in @directorships { narrow(term.statements) is none })

  claim if result is some(question) {
    narrow_award(@award) == question.award
      and are_narrowed(@appointments, question.appointments)
      and are_narrowed(@directorships, question.directorships)
  }

  Question {
    award: try narrow_award(@award),
    appointments: try narrow_each(@appointments),
    directorships: try narrow_each(@directorships),
  }
}

pub type Verdict = certain | possible | ruled_out | blocked
pub Verdict is Json

pub fn Evidence.verdict(self) -> Verdict {
  spec may_overlap = any history: History { @allows(history) and history.overlaps() }
  spec may_miss = any history: History { @allows(history) and not history.overlaps() }
  claim match result {
    :certain => may_overlap and not may_miss
    :possible => may_overlap and may_miss
    :ruled_out => may_miss and not may_overlap
    :blocked => not may_overlap and not may_miss
  }

  claim (result is :blocked) == (@question() is none)

  question = @question() else return :blocked
  match question.answer() {
    :certain => :certain
    :possible => :possible
    :ruled_out => :ruled_out
  }
}

pub fn Evidence.used_records(self) -> List<Int> {
  claim every id: Int {
    result.has(id)
      == (cites(@award, id)
        or any term in @appointments { cites(term.statements, id) }
        or any term in @directorships { cites(term.statements, id) })
  }

  record_ids(@award + (@appointments + @directorships).flat_map(term => term.statements))
}

pub fn Evidence.conflicting_records(self) -> List<Int> {
  claim every id: Int {
    result.has(id)
      == (is_disputed(@award, id)
        or any term in @appointments { is_disputed(term.statements, id) }
        or any term in @directorships { is_disputed(term.statements, id) })
  }

  claim result.is_empty() == (@verdict() is not :blocked)

  terms = @appointments + @directorships
  record_ids(disputed(@award) + terms.flat_map(term => disputed(term.statements)))
}

// ## The dates to confirm

// A start or an end has the id of its term.
pub data OpenDate { event: Event, term_id: Int?, days: Span }

spec fn terms_differ_on(
  event: Event,
  term_id: Int?,
  terms: [TermEvidence],
  one: [Tenure],
  other: [Tenure],
) -> Bool {
  one.size == terms.size and other.size == terms.size and any at, term in terms {
    term_id == term.term_id
      and ((event is :start and one[at].start != other[at].start)
        or (event is :end and one[at].end != other[at].end))
  }
}

spec fn Evidence.differ_on(
  self,
  event: Event,
  term_id: Int?,
  one: History,
  other: History,
) -> Bool {
  (event is :award and term_id is none and one.awarded != other.awarded)
    or terms_differ_on(event, term_id, @appointments, one.appointments, other.appointments)
    or terms_differ_on(event, term_id, @directorships, one.directorships, other.directorships)
}

// The sources allow both histories, and just one of them overlaps.
spec fn Evidence.leaves_open(self, one: History, other: History) -> Bool {
  @allows(one) and @allows(other) and one.overlaps() != other.overlaps()
}

// Confirming these dates settles the question, whatever the others turn out to be.
spec fn Evidence.is_settled_by(self, dates: [OpenDate]) -> Bool {
  every one: History {
    every other: History {
      if @leaves_open(one, other) {
        any date in dates { @differ_on(date.event, date.term_id, one, other) }
      }
    }
  }
}

spec fn Evidence.differ_only_on(self, date: OpenDate, one: History, other: History) -> Bool {
  every event: Event {
    every term_id: Int? {
      if @differ_on(event, term_id, one, other) { event == date.event and term_id == date.term_id }
    }
  }
}

// Changing this date alone can change the answer.
spec fn Evidence.turns_on(self, date: OpenDate) -> Bool {
  any one: History {
    any other: History {
      @leaves_open(one, other) and @differ_only_on(date, one, other)
    }
  }
}

// The date has exactly the days that the records about its own award or term allow.
spec fn Evidence.has_right_days(self, date: OpenDate) -> Bool {
  if date.event is :award { return date.term_id is none and date.spans(@award) }
  (any term in @appointments { date.term_id == term.term_id and date.spans(term.statements) })
    or any term in @directorships { date.term_id == term.term_id and date.spans(term.statements) }
}

spec fn OpenDate.spans(self, statements: [Statement]) -> Bool {
  every day: Day { @days.has(day) == could_be_on(statements, @event, day) }
}

fn open_term_dates(terms: [TermEvidence], limits: [Limits], open: [OpenEnds]) -> List<OpenDate> {
  require limits.size == terms.size, open.size == terms.size
  claim every date in result {
    any at, term in terms { is_open_end(date, term, limits[at], open[at]) }
  }

  claim names_each(result, terms, open)

  var dates = List<OpenDate>()
  for at, term in terms {
    term_id = term.term_id
    if open[at].start {
      dates.push(OpenDate { event: :start, term_id, days: limits[at].start })
    }

    if open[at].end {
      dates.push(OpenDate { event: :end, term_id, days: limits[at].end })
    }
  }

  dates
}

pub fn Evidence.dates_to_confirm(self) -> List<OpenDate> {
  claim @is_settled_by(result)
  claim every date in result { @turns_on(date) }
  claim every date in result { @has_right_days(date) }
  claim result.is_empty() == (@verdict() is not :possible)

  question = @question() else return []
  open = question.to_confirm()
  var dates = List<OpenDate>()
  if open.award {
    dates.push(OpenDate { event: :award, term_id: none, days: question.award })
    proof is_needed(self, question, :award, dates[0])
  }

  in_office = open_term_dates(@appointments, question.appointments, open.appointments)
  on_board = open_term_dates(@directorships, question.directorships, open.directorships)
  proof every_end_is_needed(self, question, :agency, open.appointments, in_office)
  proof every_end_is_needed(self, question, :company, open.directorships, on_board)
  dates += in_office + on_board
  proof are_enough(self, question, open, dates)
  proof only_possible_is_open(self, dates)
  dates
}
