// Whether one person held office at an agency and sat on a company's board on the day of an award.
// All of their terms are weighed together, since two terms may cover a year that neither does
// alone.
part proofs/overlap

import ./days { Day, DaySet, Span }
import ./narrowing { Limits, Tenure }

pub data Question { award: Span, appointments: List<Limits>, directorships: List<Limits> }

// One way that things may really have happened.
pub data History { awarded: Day, appointments: List<Tenure>, directorships: List<Tenure> }

pub spec fn is_serving(tenures: [Tenure], day: Day) -> Bool {
  any tenure in tenures { tenure.start <= day <= tenure.end }
}

pub spec fn History.overlaps(self) -> Bool {
  is_serving(@appointments, @awarded) and is_serving(@directorships, @awarded)
}

pub spec fn each_allows(terms: [Limits], tenures: [Tenure]) -> Bool {
  terms.size == tenures.size and every at, term in terms { term.allows(tenures[at]) }
}

pub spec fn Question.allows(self, history: History) -> Bool {
  @award.has(history.awarded)
    and each_allows(@appointments, history.appointments)
    and each_allows(@directorships, history.directorships)
}

fn surely_serving(terms: [Limits]) -> DaySet {
  claim every day: Day { result.has(day) == is_sure(terms, day) }

  var sure = DaySet { spans: [] }
  for term in terms {
    (first, last) = (term.start.last, term.end.first)
    if first <= last { sure.spans.push(Span { first, last }) }
  }

  sure
}

fn possibly_serving(terms: [Limits]) -> DaySet {
  claim every day: Day { result.has(day) == is_possible(terms, day) }

  DaySet { spans: terms.map(term => Span { first: term.start.first, last: term.end.last }) }
}

// The days on which the award could have been made while the person held both seats.
fn Question.possible_days(self) -> DaySet {
  claim every day: Day { result.has(day) == @may_overlap_on(day) }

  DaySet { spans: [@award] }
    .shared_with(possibly_serving(@appointments))
    .shared_with(possibly_serving(@directorships))
}

// The days on which it could have been made while they didn't.
fn Question.doubtful_days(self) -> DaySet {
  claim every day: Day { result.has(day) == @may_miss_on(day) }

  award = DaySet { spans: [@award] }
  award.without(
    award.shared_with(surely_serving(@appointments)).shared_with(surely_serving(@directorships))
  )
}

pub type Overlap = certain | possible | ruled_out

pub fn Question.answer(self) -> Overlap {
  claim (result is :certain) == every history: History {
    if @allows(history) { history.overlaps() }
  }

  claim (result is :ruled_out) == every history: History {
    if @allows(history) { not history.overlaps() }
  }

  (hit, miss) = (@possible_days().any_day(), @doubtful_days().any_day())
  proof days_decide(self, hit, miss)
  if hit is none { :ruled_out } else if miss is none { :certain } else { :possible }
}

// ## The dates to confirm
// A date needs confirming if two allowed histories differ only in it, and just one of them
// overlaps.

pub data OpenEnds { start: Bool, end: Bool }

// The lists are in the same order as the question's.
pub data ToConfirm { award: Bool, appointments: List<OpenEnds>, directorships: List<OpenEnds> }

pub spec fn ends_agree(open: [OpenEnds], one: [Tenure], other: [Tenure]) -> Bool {
  open.size == one.size and open.size == other.size and every at, ends in open {
    (not ends.start or one[at].start == other[at].start)
      and (not ends.end or one[at].end == other[at].end)
  }
}

pub spec fn ToConfirm.agree(self, one: History, other: History) -> Bool {
  (not @award or one.awarded == other.awarded)
    and ends_agree(@appointments, one.appointments, other.appointments)
    and ends_agree(@directorships, one.directorships, other.directorships)
}

pub type Place = agency | company

// One of a history's dates. A term is known by where it was held, and its position there.
pub type Unknown = award | start(Place, Int) | end(Place, Int)

pub spec fn same_except(date: Unknown, place: Place, one: [Tenure], other: [Tenure]) -> Bool {
  one.size == other.size and every at, tenure in one {
    (tenure.start == other[at].start or (date is :start(p, i) and p == place and i == at))
      and (tenure.end == other[at].end or (date is :end(p, i) and p == place and i == at))
  }
}

pub spec fn Question.shows_need_of(self, date: Unknown, one: History, other: History) -> Bool {
  @allows(one)
    and @allows(other)
    and one.overlaps() != other.overlaps()
    and (date is :award or one.awarded == other.awarded)
    and same_except(date, :agency, one.appointments, other.appointments)
    and same_except(date, :company, one.directorships, other.directorships)
}

pub spec fn Question.turns_on(self, date: Unknown) -> Bool {
  any one: History {
    any other: History { @shows_need_of(date, one, other) }
  }
}

pub spec fn Question.turns_on_each(self, place: Place, open: [OpenEnds]) -> Bool {
  every at, ends in open {
    (not ends.start or @turns_on(:start(place, at)))
      and (not ends.end or @turns_on(:end(place, at)))
  }
}

// A start or an end matters if it could fall on either side of a day that may be an overlap, unless
// another term in the same seat surely covers that day.
fn open_ends(terms: [Limits], possible_days: DaySet) -> List<OpenEnds> {
  claim result.size == terms.size
  claim every day: Day {
    if possible_days.has(day) and not is_sure(terms, day) { names_all_around(result, terms, day) }
  }

  claim names_only_around(result, terms, possible_days)

  undecided = possible_days.without(surely_serving(terms))
  terms.map(term => OpenEnds {
    start: undecided.has_any(term.start.first, term.start.last - 1),
    end: undecided.has_any(term.end.first + 1, term.end.last),
  })
}

pub fn Question.to_confirm(self) -> ToConfirm {
  claim result.appointments.size == @appointments.size
    and result.directorships.size == @directorships.size

  // Confirming these dates settles the question, whatever the others turn out to be.
  claim every one: History {
    every other: History {
      if @allows(one) and @allows(other) and result.agree(one, other) {
        one.overlaps() == other.overlaps()
      }
    }
  }

  // None of them is needless.
  claim if result.award { @turns_on(:award) }
  claim @turns_on_each(:agency, result.appointments)
  claim @turns_on_each(:company, result.directorships)

  possible_days = @possible_days()
  open = ToConfirm {
    award: @award.first < @award.last and @answer() is :possible,
    appointments: open_ends(@appointments, possible_days),
    directorships: open_ends(@directorships, possible_days),
  }

  proof if open.award { award_matters(self) }
  proof ends_matter(self, :agency, open.appointments, possible_days)
  proof ends_matter(self, :company, open.directorships, possible_days)
  open
}
