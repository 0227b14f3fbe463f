// Whether one person held office at an agency and sat on a company's board on the day of an award.
// All of their terms are weighed together, since two terms may cover a year that neither does
// alone.
part proofs/overlap

import ./days { Day, DaySet, Span }
import ./narrowing { Limits, Tenure }

pub data Question { award: Span, appointments: List<Limits>, directorships: List<Limits> }

// One way that things may really have happened.
pub data History { awarded: Day, appointments: List<Tenure>, directorships: List<Tenure> }

pub spec fn is_serving(tenures: [Tenure], day: Day) -> Bool {
  any tenure in tenures { tenure.start <= day <= tenure.end }
}

pub spec fn History.overlaps(self) -> Bool {
  is_serving(@appointments, @awarded) and is_serving(@directorships, @awarded)
}

pub spec fn each_allows(terms: [Limits], tenures: [Tenure]) -> Bool {
  terms.size == tenures.size and every at, term in terms { term.allows(tenures[at]) }
}

pub spec fn Question.allows(self, history: History) -> Bool {
  @award.has(history.awarded)
    and each_allows(@appointments, history.appointments)
    and each_allows(@directorships, history.directorships)
}

fn surely_serving(terms: [Limits]) -> DaySet {
  claim every day: Day { result.has(day) == is_sure(terms, day) }

  var sure = DaySet { spans: [] }
  for at, term in terms {
    invariant every day: Day { sure.has(day) == is_sure(terms[..at], day) }

    (first, last) = (term.start.last, term.end.first)
    if first <= last { sure.spans.push(Span { first, last }) }
  }

  sure
}

fn possibly_serving(terms: [Limits]) -> DaySet {
  claim every day: Day { result.has(day) == is_possible(terms, day) }

  DaySet { spans: terms.map(term => Span { first: term.start.first, last: term.end.last }) }
}

// The days on which the award could have been made while the person held both seats.
fn Question.possible_days(self) -> DaySet {
  claim every day: Day { result.has(day) == @may_overlap_on(day) }

  DaySet { spans: [@award] }
    .shared_with(possibly_serving(@appointments))
    .shared_with(possibly_serving(@directorships))
}

// The days on which it could have been made while they didn't.
fn Question.doubtful_days(self) -> DaySet {
  claim every day: Day { result.has(day) == @may_miss_on(day) }

  award = DaySet { spans: [@award] }
  award.without(
    award.shared_with(surely_serving(@appointments)).shared_with(surely_serving(@directorships))
  )
}

pub type Overlap = certain | possible | ruled_out

pub fn Question.answer(self) -> Overlap {
  claim (result is :certain) == every history: History {
    if @allows(history) { history.overlaps() }
  }

  claim (result is :ruled_out) == every history: History {
    if @allows(history) { not history.overlaps() }
  }

  (hit, miss) = (@possible_days().any_day(), @doubtful_days().any_day())
  proof days_decide(self, hit, miss)
  if hit is none { :ruled_out } else if miss is none { :certain } else { :possible }
}
