// Carries what's proved of a question's terms, by position, over to the evidence's, by id.
part of evidence

spec fn are_narrowed(terms: [TermEvidence], all: [Limits]) -> Bool {
  all.size == terms.size and every at, limits in all { narrow(terms[at].statements) == limits }
}

spec fn is_open_end(date: OpenDate, term: TermEvidence, limits: Limits, ends: OpenEnds) -> Bool {
  date.term_id == term.term_id
    and ((date.event is :start and ends.start and date.days == limits.start)
      or (date.event is :end and ends.end and date.days == limits.end))
}

spec fn names(dates: [OpenDate], event: Event, term_id: Int?) -> Bool {
  any date in dates { date.event == event and date.term_id == term_id }
}

spec fn names_each(dates: [OpenDate], terms: [TermEvidence], open: [OpenEnds]) -> Bool {
  open.size == terms.size and every at, term in terms {
    (not open[at].start or names(dates, :start, term.term_id))
      and (not open[at].end or names(dates, :end, term.term_id))
  }
}

spec fn Evidence.terms_at(self, place: Place) -> [TermEvidence] {
  if place is :agency { @appointments } else { @directorships }
}

spec fn Evidence.is_named(self, unknown: Unknown, date: OpenDate) -> Bool {
  match unknown {
    :award => date.event is :award and date.term_id is none
    :start(place, at) => date.event is :start
      and @terms_at(place).get(at) is some(term)
      and date.term_id == term.term_id
    :end(place, at) =>
      date.event is :end and @terms_at(place).get(at) is some(term) and date.term_id == term.term_id
  }
}

proof fn is_needed(known: Evidence, question: Question, unknown: Unknown, date: OpenDate) {
  require every history: History { known.allows(history) == question.allows(history) }
  require question.turns_on(unknown), known.is_named(unknown, date)
  claim known.turns_on(date)
}

proof fn every_end_is_needed(
  known: Evidence,
  question: Question,
  place: Place,
  open: [OpenEnds],
  dates: [OpenDate],
) {
  terms = known.terms_at(place)
  limits = if place is :agency { question.appointments } else { question.directorships }

  require every history: History { known.allows(history) == question.allows(history) }
  require are_narrowed(terms, limits), open.size == terms.size, question.turns_on_each(place, open)
  require every date in dates {
    any at, term in terms { is_open_end(date, term, limits[at], open[at]) }
  }

  claim every date in dates { known.turns_on(date) and known.has_right_days(date) }

  prove every date in dates {
    every at, term in terms {
      if is_open_end(date, term, limits[at], open[at]) {
        known.turns_on(date) and known.has_right_days(date)
      }
    }
  } by {
    is_needed(
      known,
      question,
      if date.event is :start { :start(place, at) } else { :end(place, at) },
      date,
    )
    narrowing.each_day_is_possible(term.statements, limits[at])
  }
}

proof fn are_enough(known: Evidence, question: Question, open: ToConfirm, dates: [OpenDate]) {
  require every history: History { known.allows(history) == question.allows(history) }
  require every one: History {
    every other: History {
      if question.allows(one) and question.allows(other) and open.agree(one, other) {
        one.overlaps() == other.overlaps()
      }
    }
  }

  require not open.award or names(dates, :award, none)
  require names_each(dates, known.appointments, open.appointments)
  require names_each(dates, known.directorships, open.directorships)
  claim known.is_settled_by(dates)
}

proof fn only_possible_is_open(known: Evidence, dates: [OpenDate]) {
  require known.is_settled_by(dates), every date in dates { known.turns_on(date) }
  claim dates.is_empty()
    == not ((any history: History { known.allows(history) and history.overlaps() })
      and any history: History { known.allows(history) and not history.overlaps() })
}
