// Why a few sets of days are enough to answer for every history.
part of overlap

spec fn is_sure(terms: [Limits], day: Day) -> Bool {
  any term in terms { term.start.last <= day <= term.end.first }
}

spec fn is_possible(terms: [Limits], day: Day) -> Bool {
  any term in terms { term.start.first <= day <= term.end.last }
}

spec fn Question.may_overlap_on(self, day: Day) -> Bool {
  @award.has(day) and is_possible(@appointments, day) and is_possible(@directorships, day)
}

spec fn Question.may_miss_on(self, day: Day) -> Bool {
  @award.has(day) and not (is_sure(@appointments, day) and is_sure(@directorships, day))
}

spec fn longest(terms: [Limits]) -> [Tenure] {
  claim each_allows(terms, result)
  claim every day: Day { is_serving(result, day) == is_possible(terms, day) }

  terms.map(term => Tenure { start: term.start.first, end: term.end.last })
}

// Each term starts after the day if it can, and otherwise ends as early as it can.
spec fn avoiding(terms: [Limits], day: Day) -> [Tenure] {
  claim each_allows(terms, result)
  claim is_serving(result, day) == is_sure(terms, day)

  terms.map(term => if day < term.start.last {
    Tenure { start: term.start.last, end: term.end.last }
  } else {
    Tenure { start: term.start.first, end: term.end.first }
  })
}

proof fn overlap_exists(question: Question, day: Day) {
  require question.may_overlap_on(day)
  claim any history: History { question.allows(history) and history.overlaps() }

  witness = History {
    awarded: day,
    appointments: longest(question.appointments),
    directorships: longest(question.directorships),
  }

  prove question.allows(witness) and witness.overlaps()
}

proof fn miss_exists(question: Question, day: Day) {
  require question.may_miss_on(day)
  claim any history: History { question.allows(history) and not history.overlaps() }

  witness = History {
    awarded: day,
    appointments: avoiding(question.appointments, day),
    directorships: avoiding(question.directorships, day),
  }

  prove question.allows(witness) and not witness.overlaps()
}

proof fn days_decide(question: Question, hit: Day?, miss: Day?) {
  require if hit is some(day) {
    question.may_overlap_on(day)
  } else {
    every day: Day { not question.may_overlap_on(day) }
  }

  require if miss is some(day) {
    question.may_miss_on(day)
  } else {
    every day: Day { not question.may_miss_on(day) }
  }

  claim (hit is not none)
    == any history: History { question.allows(history) and history.overlaps() }
  claim (miss is not none)
    == any history: History { question.allows(history) and not history.overlaps() }
  claim hit is not none or miss is not none

  if hit is some(day) { overlap_exists(question, day) }
  if miss is some(day) { miss_exists(question, day) }
}

spec fn names_all_around(open: [OpenEnds], terms: [Limits], day: Day) -> Bool {
  open.size == terms.size and every at, term in terms {
    (open[at].start or not (term.start.first <= day < term.start.last))
      and (open[at].end or not (term.end.first < day <= term.end.last))
  }
}
