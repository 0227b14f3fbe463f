// Why a few sets of days are enough to answer for every history.
part of overlap

spec fn is_sure(terms: [Limits], day: Day) -> Bool {
  any term in terms { term.start.last <= day <= term.end.first }
}

spec fn is_possible(terms: [Limits], day: Day) -> Bool {
  any term in terms { term.start.first <= day <= term.end.last }
}

spec fn Question.may_overlap_on(self, day: Day) -> Bool {
  @award.has(day) and is_possible(@appointments, day) and is_possible(@directorships, day)
}

spec fn Question.may_miss_on(self, day: Day) -> Bool {
  @award.has(day) and not (is_sure(@appointments, day) and is_sure(@directorships, day))
}

spec fn longest(terms: [Limits]) -> [Tenure] {
  claim each_allows(terms, result)
  claim every day: Day { is_serving(result, day) == is_possible(terms, day) }

  terms.map(term => Tenure { start: term.start.first, end: term.end.last })
}

// Each term starts after the day if it can, and otherwise ends as early as it can.
spec fn avoiding(terms: [Limits], day: Day) -> [Tenure] {
  claim each_allows(terms, result)
  claim is_serving(result, day) == is_sure(terms, day)

  terms.map(term => if day < term.start.last {
    Tenure { start: term.start.last, end: term.end.last }
  } else {
    Tenure { start: term.start.first, end: term.end.first }
  })
}

proof fn overlap_exists(question: Question, day: Day) {
  require question.may_overlap_on(day)
  claim any history: History { question.allows(history) and history.overlaps() }

  witness = History {
    awarded: day,
    appointments: longest(question.appointments),
    directorships: longest(question.directorships),
  }

  prove question.allows(witness) and witness.overlaps()
}

proof fn miss_exists(question: Question, day: Day) {
  require question.may_miss_on(day)
  claim any history: History { question.allows(history) and not history.overlaps() }

  witness = History {
    awarded: day,
    appointments: avoiding(question.appointments, day),
    directorships: avoiding(question.directorships, day),
  }

  prove question.allows(witness) and not witness.overlaps()
}

proof fn days_decide(question: Question, hit: Day?, miss: Day?) {
  require if hit is some(day) {
    question.may_overlap_on(day)
  } else {
    every day: Day { not question.may_overlap_on(day) }
  }

  require if miss is some(day) {
    question.may_miss_on(day)
  } else {
    every day: Day { not question.may_miss_on(day) }
  }

  claim (hit is not none)
    == any history: History { question.allows(history) and history.overlaps() }
  claim (miss is not none)
    == any history: History { question.allows(history) and not history.overlaps() }
  claim hit is not none or miss is not none

  if hit is some(day) { overlap_exists(question, day) }
  if miss is some(day) { miss_exists(question, day) }
}

spec fn names_all_around(open: [OpenEnds], terms: [Limits], day: Day) -> Bool {
  open.size == terms.size and every at, term in terms {
    (open[at].start or not (term.start.first <= day < term.start.last))
      and (open[at].end or not (term.end.first < day <= term.end.last))
  }
}

// ## Why no date is needless
// Each lemma builds two histories that differ in one date, of which just one overlaps.

spec fn names_only_around(open: [OpenEnds], terms: [Limits], days: DaySet) -> Bool {
  open.size == terms.size and every at, term in terms {
    (not open[at].start or any day: Day {
      days.has(day) and not is_sure(terms, day) and term.start.first <= day < term.start.last
    })
      and (not open[at].end or any day: Day {
        days.has(day) and not is_sure(terms, day) and term.end.first < day <= term.end.last
      })
  }
}

spec fn Question.terms_at(self, place: Place) -> [Limits] {
  if place is :agency { @appointments } else { @directorships }
}

// The terms at the other place are as long as they can be.
spec fn Question.history(self, day: Day, place: Place, tenures: [Tenure]) -> History {
  require tenures.size == @terms_at(place).size

  History {
    awarded: day,
    appointments: if place is :agency { tenures } else { longest(@appointments) },
    directorships: if place is :company { tenures } else { longest(@directorships) },
  }
}

// If no other term has to cover the day, then whether this one does decides the overlap.
proof fn term_matters(
  question: Question,
  date: Unknown,
  place: Place,
  at: Int,
  day: Day,
  missing: Tenure,
  covering: Tenure,
) {
  terms = question.terms_at(place)

  require 0 <= at < terms.size, question.may_overlap_on(day), not is_sure(terms, day)
  require terms[at].allows(missing), not missing.start <= day <= missing.end
  require terms[at].allows(covering), covering.start <= day <= covering.end
  require (date == :start(place, at) and missing.end == covering.end)
    or (date == :end(place, at) and missing.start == covering.start)

  claim question.turns_on(date)

  without = avoiding(terms, day).with_item_at(at, missing)
  within = avoiding(terms, day).with_item_at(at, covering)
  prove question.shows_need_of(
    date,
    question.history(day, place, without),
    question.history(day, place, within),
  )
}

proof fn ends_matter(question: Question, place: Place, open: [OpenEnds], days: DaySet) {
  terms = question.terms_at(place)

  require every day: Day { days.has(day) == question.may_overlap_on(day) }
  require names_only_around(open, terms, days)

  claim question.turns_on_each(place, open)

  prove every at, term in terms {
    every day: Day {
      if days.has(day) and not is_sure(terms, day) and term.start.first <= day < term.start.last {
        question.turns_on(:start(place, at))
      }
    }
  } by {
    term_matters(
      question,
      :start(place, at),
      place,
      at,
      day,
      Tenure { start: term.start.last, end: term.end.last },
      Tenure { start: term.start.first, end: term.end.last },
    )
  }

  prove every at, term in terms {
    every day: Day {
      if days.has(day) and not is_sure(terms, day) and term.end.first < day <= term.end.last {
        question.turns_on(:end(place, at))
      }
    }
  } by {
    term_matters(
      question,
      :end(place, at),
      place,
      at,
      day,
      Tenure { start: term.start.first, end: term.end.first },
      Tenure { start: term.start.first, end: term.end.last },
    )
  }
}

// Tenures that hold the seat on just one of two days in a row.
spec fn splitting(terms: [Limits], day: Day, next: Day) -> [Tenure] {
  require next == day + 1,
    is_possible(terms, next),
    not (is_sure(terms, day) and is_sure(terms, next))
  claim each_allows(terms, result)
  claim is_serving(result, day) != is_serving(result, next)

  if is_sure(terms, day) { return avoiding(terms, next) }

  if any term in terms { term.start.first <= next <= term.start.last } {
    // Some term starts on the next day, and none covers this one.
    return terms.map(term => if day < term.start.last {
      Tenure { start: max(term.start.first, next), end: term.end.last }
    } else {
      Tenure { start: term.start.first, end: term.end.first }
    })
  }

  // Some term ends on this day, and none covers the next.
  terms.map(term => if day < term.start.last {
    Tenure { start: term.start.last, end: term.end.last }
  } else {
    Tenure { start: term.start.first, end: min(term.end.last, day) }
  })
}

proof fn award_matters_across(question: Question, day: Day, next: Day) {
  require next == day + 1, question.may_overlap_on(day), question.may_overlap_on(next)
  require question.may_miss_on(day) or question.may_miss_on(next)
  claim question.turns_on(:award)

  place: Place = if is_sure(question.appointments, day) and is_sure(question.appointments, next) {
    :company
  } else {
    :agency
  }

  tenures = splitting(question.terms_at(place), day, next)
  prove question.shows_need_of(
    :award,
    question.history(day, place, tenures),
    question.history(next, place, tenures),
  )
}

proof fn award_matters(question: Question) {
  require question.award.first < question.award.last
  require any day: Day { question.may_overlap_on(day) }
  require any day: Day { question.may_miss_on(day) }
  claim question.turns_on(:award)

  // Either some day of the award can't be an overlap, even with the longest terms,
  tenures = longest(question.appointments)
  prove every hit: Day {
    every day: Day {
      if question.may_overlap_on(hit)
          and question.award.has(day)
          and not question.may_overlap_on(day) {
        question.turns_on(:award)
      }
    }
  } by {
    prove question.shows_need_of(
      :award,
      question.history(hit, :agency, tenures),
      question.history(day, :agency, tenures),
    )
  }

  // or a seat can change hands between a doubtful day and its neighbor.
  prove every day: Day {
    if question.may_miss_on(day)
        and every other: Day { question.award.has(other) == question.may_overlap_on(other) } {
      question.turns_on(:award)
    }
  } by {
    if day < question.award.last {
      award_matters_across(question, day, day + 1)
    } else {
      award_matters_across(question, day - 1, day)
    }
  }
}
