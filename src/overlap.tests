import ./narrowing { Statement, narrow }
import ./samples { Remark, consistent_statements, said, span, statements_of, tenures_allowed_by }

fn limits_of(statements: [Statement]) -> Limits { narrow(statements) else panic("contradictory") }

fn term(started: Str, ended: Str) -> Limits {
  limits_of([said(:started_in, started), said(:ended_in, ended)])
}

// The person was surely an official, so only the board is in question.
fn on_board(awarded: Str, take directorships: List<Limits>) -> Question {
  Question { award: span(awarded), appointments: [term("2000", "9998-12-31")], directorships }
}

test "joining in the year of the award is only certain on its last day" {
  joined = term("2019", "2022")
  expect on_board("2018-12-31", [joined]).answer() == :ruled_out
  expect on_board(each("2019-01-01", "2019-12-30", "2019"), [joined]).answer() == :possible
  expect on_board("2019-12-31", [joined]).answer() == :certain
}

test "a term includes its first and last days" {
  seat = term("2019-03-14", "2019-03-15")
  expect on_board(each("2019-03-14", "2019-03-15"), [seat]).answer() == :certain
  expect on_board(each("2019-03-13", "2019-03-16"), [seat]).answer() == :ruled_out
}

test "a term with no known end isn't assumed to go on" {
  expect on_board(each("2019", "9998"), [term("2015", "undated")]).answer() == :possible
}

test "two terms make an overlap certain, unless there's a day between them" {
  first = term("2015", "2019-06-30")
  expect on_board("2019", [term("2019-07-01", "2022"), first]).answer() == :certain
  expect on_board("2019", [term("2019-07-02", "2022"), first]).answer() == :possible
}

test "both seats have to be held on the same day" {
  question = Question {
    award: span("2019"),
    appointments: [term("2015", "2019-03")],
    directorships: [term("2019-04", "2022")],
  }

  expect question.answer() == :ruled_out
}

const settled = OpenEnds { start: false, end: false }

test "only the vague dates that matter need confirming" {
  expect on_board("2019-05-02", [term("2019", "2022")]).to_confirm() == ToConfirm {
    award: false,
    appointments: [settled],
    directorships: [OpenEnds { start: true, end: false }],
  }

  expect on_board("2019", [term("2019-05-02", "2022")]).to_confirm()
    == ToConfirm { award: true, appointments: [settled], directorships: [settled] }
}

test "a vague date doesn't matter if another term covers it" {
  question = on_board("2019", [term("2015", "2019-02"), term("2018", "2019-09")])
  expect question.to_confirm().directorships == [settled, OpenEnds { start: false, end: true }]
}

// ## A slow model
// It tries every history of a small world, with two terms in one seat and one in the other.

data World { award: Remark, terms: [List<Remark>; 3], is_reappointed: Bool }

fn World.award_days(self) -> Span { statements_of([@award])[0].days }

fn World.question(self) -> Question {
  terms = @terms.map(remarks => limits_of(consistent_statements(remarks)))
  split = if @is_reappointed { 2 } else { 1 }
  Question { award: @award_days(), appointments: terms[..split], directorships: terms[split..] }
}

// Whether each history overlaps. A history is the award's day, and then each term's start and end.
fn World.histories(self) -> Map<[Int; 7], Bool> {
  allowed = @terms.map(remarks => tenures_allowed_by(consistent_statements(remarks)))
  var histories = Map<[Int; 7], Bool>()
  for day in @award_days().first..=@award_days().last {
    for a in allowed[0] {
      for b in allowed[1] {
        for c in allowed[2] {
          (in_a, in_b, in_c) =
            (a.start <= day <= a.end, b.start <= day <= b.end, c.start <= day <= c.end)
          overlaps = if @is_reappointed { (in_a or in_b) and in_c } else { in_a and (in_b or in_c) }
          histories[[day, a.start, a.end, b.start, b.end, c.start, c.end]] = overlaps
        }
      }
    }
  }

  histories
}

test "the answer agrees with trying every history" (world: World) {
  outcomes = world.histories().values()
  expect (world.question().answer() is :certain) == not outcomes.has(false)
  expect (world.question().answer() is :ruled_out) == not outcomes.has(true)
}

fn can_change_the_outcome(histories: Map<[Int; 7], Bool>, date: Int) -> Bool {
  var outcomes = Map<[Int; 7], Bool>()
  for history, overlaps in histories {
    var other_dates = history
    other_dates[date] = 0
    if outcomes.get_or_insert(other_dates, overlaps) != overlaps { return true }
  }

  false
}

test "a date needs confirming exactly if changing it alone can change the outcome" (world: World) {
  to_confirm = world.question().to_confirm()
  var named: List<Bool> = [to_confirm.award]
  for ends in to_confirm.appointments + to_confirm.directorships {
    named.extend([ends.start, ends.end])
  }

  histories = world.histories()
  expect named == List.filled_by(7, date => can_change_the_outcome(histories, date))
}
