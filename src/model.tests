// A slow model of the whole desk, for scenes/trials.tests to compare the server with. It's written
// from NOTES.md and README.md, and calls none of the server's reasoning. Its days are those of the
// small world in samples.tests, where day 2 is 2 March 2019.
import json { Json }
import ./narrowing { Statement, Tenure }
import ./samples { last_day, tenures_allowed_by }

pub data Entity is Json { id: Int, kind: Text, name: Text, also_known_as: List<Text> = [] }
pub data Term is Json { id: Int, person_id: Int, organization_id: Int }
pub data Award is Json { id: Int, agency_id: Int, company_id: Int }

// `merge_ids` has the merges that stood when it was entered.
pub data Record { subject_id: Int, statement: Statement, status: Text, merge_ids: List<Int> }

// A standing merge has one of these, and another for each pair of its `same_terms`.
pub data Link { merge_id: Int, kind: Text, duplicate_id: Int, into_id: Int }

// Everything has the ids that it was entered with.
pub data Model {
  entities: List<Entity> = [],
  terms: List<Term> = [],
  awards: List<Award> = [],
  records: List<Record> = [],
  links: List<Link> = [],
}

// ## Replies, as a client reads them

pub data Named is Json { id: Int }

pub data Window is Json {
  earliest: Text?,
  earliest_set_by: List<Int>,
  latest: Text?,
  latest_set_by: List<Int>,
}

// A term has a start and an end, and an award has a date.
pub data Dated is Json {
  id: Int,
  start: Window? = none,
  end: Window? = none,
  date: Window? = none,
  record_ids: List<Int>,
  conflicting_record_ids: List<Int>,
}

pub data OpenDate is Json { event: Text, term_id: Int?, earliest: Text?, latest: Text? }

pub data Finding is Json {
  verdict: Text,
  to_confirm: List<OpenDate>,
  record_ids: List<Int>,
  conflicting_record_ids: List<Int>,
  person: Named,
  agency: Named,
  company: Named,
  award: Dated,
  appointments: List<Dated>,
  directorships: List<Dated>,
  merge_ids: List<Int> = [],
}

// No source names the small world's first or last day, so a bound that reaches one is unknown.
fn date_of(day: Int) -> Text? {
  if 0 < day < last_day { "2019-03-0{day}" } else { none }
}

// ## Merges

pub fn Model.kept(self, kind: Str, id: Int) -> Int {
  link = @links.first_where(each => each.kind == kind and each.duplicate_id == id) else return id
  @kept(kind, link.into_id)
}

// The desk as it would be had everything been entered under the kept ids. The sections below this
// one are about such a desk.
pub fn Model.as_kept(self) -> Model {
  Model {
    entities: @entities.filter(one => @kept("entity", one.id) == one.id).map(one => Entity {
      ..one,
      also_known_as: @entities
        .filter(other => other.id != one.id and @kept("entity", other.id) == one.id)
        .map(other => other.name),
    }),
    terms: @terms.filter(term => @kept("term", term.id) == term.id).map(term => Term {
      id: term.id,
      person_id: @kept("entity", term.person_id),
      organization_id: @kept("entity", term.organization_id),
    }),
    awards: @awards.filter(award => @kept("award", award.id) == award.id).map(award => Award {
      id: award.id,
      agency_id: @kept("entity", award.agency_id),
      company_id: @kept("entity", award.company_id),
    }),
    records: @records.map(record => {
      kind = if record.statement.says.is_about_award { "award" } else { "term" }
      Record { ..record, subject_id: @kept(kind, record.subject_id) }
    }),
    links: @links,
  }
}

// The two kept entities that a term or an award is between.
fn Model.parties(self, kind: Str, id: Int) -> (Int, Int)? {
  (one, other) = if kind == "term" {
    try @terms
      .first_where(term => term.id == id)
      .map(term => (term.person_id, term.organization_id))
  } else {
    try @awards
      .first_where(award => award.id == id)
      .map(award => (award.agency_id, award.company_id))
  }

  (@kept("entity", one), @kept("entity", other))
}

pub fn Model.are_alike(self, kind: Str, one: Int, other: Int) -> Bool {
  if kind != "entity" { return @parties(kind, one) == @parties(kind, other) }
  @entities.first_where(entity => entity.id == one)?.kind
    == @entities.first_where(entity => entity.id == other)?.kind
}

// The terms that merging two entities would bring together with one from the other side.
pub fn Model.terms_that_meet(self, duplicate_id: Int, into_id: Int) -> List<Int> {
  if @refusal("entity", duplicate_id, into_id) is not none { return [] }
  after = Model {
    ..self,
    links: @links + [Link { merge_id: 0, kind: "entity", duplicate_id, into_id }],
  }

  ids = @terms.map(term => term.id)
  ids.filter(
    id => ids.any(other => after.are_alike("term", id, other) and not @are_alike("term", id, other))
  )
}

// No trial has enough records to reach the limit.
pub type Refusal = bad_request | already_merged | term_exists(List<Int>)

fn Model.refusal(self, kind: Str, duplicate_id: Int, into_id: Int) -> Refusal? {
  if duplicate_id == into_id or not @are_alike(kind, duplicate_id, into_id) { return :bad_request }
  if [duplicate_id, into_id].any(id => @kept(kind, id) != id) { return :already_merged }
  none
}

// The first link is the merge's own, and the rest are its `same_terms`.
pub fn Model.merge(edit self, links: [Link], separate: Bool) -> Refusal? {
  own = links[0]
  met = if own.kind == "entity" { @terms_that_meet(own.duplicate_id, own.into_id) } else { [] }
  var after = copy self
  for at, link in links {
    if at > 0 and not (met.has(link.duplicate_id) and met.has(link.into_id)) { return :bad_request }
    if after.refusal(link.kind, link.duplicate_id, link.into_id) is some(refusal) { return refusal }
    after.links.push(link)
  }

  left = met.filter(id => after.kept("term", id) == id)
  together = left.filter(id => left.count(other => after.are_alike("term", id, other)) > 1)
  if not separate and not together.is_empty() { return :term_exists(copy together.first_items(10)) }
  @links = after.links
  none
}

// What undoing a standing merge would have an editor recheck.
pub fn Model.records_to_recheck(self, merge_id: Int) -> List<Int> {
  own = @links.first_where(link => link.merge_id == merge_id) else panic("it stands")
  joined = @kept(own.kind, own.duplicate_id)
  @records
    .filter(record => record.merge_ids.has(merge_id) and ["pending", "accepted"].has(record.status))
    .filter(record => {
      kind = if record.statement.says.is_about_award { "award" } else { "term" }
      if own.kind != "entity" {
        return kind == own.kind and @kept(kind, record.subject_id) == joined
      }

      @parties(kind, record.subject_id) is some((one, other)) and [one, other].has(joined)
    })
    .map(record => record.statement.record_id)
}

// Returns the merges that are in the way. There are none if it's undone.
pub fn Model.undo(edit self, merge_id: Int) -> List<Int> {
  after = Model { ..self, links: @links.filter(link => link.merge_id != merge_id) }
  broken =
    after.links.filter(link => not after.are_alike(link.kind, link.duplicate_id, link.into_id))
  if broken.is_empty() { @links = after.links }
  broken.map(link => link.merge_id)
}

fn Model.merges_into(self, kind: Str, ids: [Int]) -> List<Int> {
  @links
    .filter(link => link.kind == kind and ids.has(@kept(kind, link.into_id)))
    .map(link => link.merge_id)
}

// ## Entering a term

// The ids in the reply that refuses a term. There are none if it's added.
pub fn Model.terms_in_the_way(
  self,
  person_id: Int,
  organization_id: Int,
  separate: Bool?,
) -> List<Int> {
  if separate == true { return [] }
  held =
    @terms.filter(term => term.person_id == person_id and term.organization_id == organization_id)
  held.first_items(10).map(term => term.id)
}

// ## One term or award

// `tenures` has every start and end that the accepted records allow.
data Subject { id: Int, is_award: Bool, statements: List<Statement>, tenures: List<Tenure> }

fn Subject.new(id: Int, is_award: Bool, statements: [Statement]) -> Subject {
  tenures = tenures_allowed_by(statements).filter(one => not is_award or one.start == one.end)
  Subject { id, is_award, statements: copy statements, tenures }
}

fn Model.subject(self, id: Int, is_award: Bool) -> Subject {
  accepted = @records.filter(
    record => record.status == "accepted"
      and record.subject_id == id
      and record.statement.says.is_about_award == is_award
  )
  Subject(id, is_award, accepted.map(record => record.statement))
}

fn Subject.ids_where(self, test: fn(Statement) -> Bool) -> List<Int> {
  @statements.filter(test).map(statement => statement.record_id)
}

fn Subject.window(self, pick: fn(Tenure) -> Int) -> Window? {
  (first, last) = (try @tenures.map(pick).min(), try @tenures.map(pick).max())
  Window {
    earliest: date_of(first),
    earliest_set_by: @ids_where(
      one => first > 0 and Subject(@id, @is_award, [one]).tenures.map(pick).min() == first
    ),
    latest: date_of(last),
    latest_set_by: @ids_where(
      one => last < last_day and Subject(@id, @is_award, [one]).tenures.map(pick).max() == last
    ),
  }
}

fn Subject.dated(self) -> Dated {
  (start, end) = (@window(tenure => tenure.start), @window(tenure => tenure.end))
  dated = Dated {
    id: @id,
    record_ids: @ids_where(_ => true),
    conflicting_record_ids: @ids_where(
      one => @statements.any(other => Subject(@id, @is_award, [one, other]).tenures.is_empty())
    ),
  }

  if @is_award { Dated { ..dated, date: start } } else { Dated { ..dated, start, end } }
}

pub fn Model.dated_term(self, id: Int) -> Dated { @subject(id, false).dated() }
pub fn Model.dated_award(self, id: Int) -> Dated { @subject(id, true).dated() }

// ## One finding
// Records about one term say nothing of another, so each term's tenure can be chosen by itself.

fn covers(tenure: Tenure, day: Int) -> Bool { tenure.start <= day <= tenure.end }

fn may_hold(seat: [Subject], day: Int) -> Bool {
  seat.any(term => term.tenures.any(tenure => covers(tenure, day)))
}

fn may_lack(seat: [Subject], day: Int) -> Bool {
  seat.all(term => term.tenures.any(tenure => not covers(tenure, day)))
}

// The seat may have been held on one day and not on the other.
fn may_hold_only(seat: [Subject], day: Int, other: Int) -> Bool {
  may_lack(seat, other)
    and seat.any(term => term.tenures.any(one => covers(one, day) and not covers(one, other)))
}

fn open_date(event: Str, term_id: Int?, window: Window?) -> OpenDate {
  OpenDate {
    event,
    term_id,
    earliest: window?.earliest else none,
    latest: window?.latest else none,
  }
}

// The starts and ends that, moved alone, can turn an overlap on one of the days into a miss.
fn open_ends(seat: [Subject], other_seat: [Subject], days: [Int]) -> List<OpenDate> {
  var open = List<OpenDate>()
  for term in seat {
    others = seat.filter(other => other.id != term.id)
    var start_matters = false, end_matters = false
    for day in days.filter(each => may_hold(other_seat, each) and may_lack(others, each)) {
      for held in term.tenures.filter(tenure => covers(tenure, day)) {
        for missed in term.tenures.filter(tenure => not covers(tenure, day)) {
          if held.end == missed.end { start_matters = true }
          if held.start == missed.start { end_matters = true }
        }
      }
    }

    if start_matters { open.push(open_date("start", term.id, term.dated().start)) }
    if end_matters { open.push(open_date("end", term.id, term.dated().end)) }
  }

  open
}

// Returns the verdict, and the dates to confirm.
fn weigh(award: Subject, office: [Subject], board: [Subject]) -> (Text, List<OpenDate>) {
  if ([award] + office + board).any(subject => subject.tenures.is_empty()) {
    return ("blocked", [])
  }

  days = award.tenures.map(tenure => Int(tenure.start))
  may_overlap = days.any(day => may_hold(office, day) and may_hold(board, day))
  may_miss = days.any(day => may_lack(office, day) or may_lack(board, day))
  award_matters = days.any(
    day => days.any(
      other => (may_hold_only(office, day, other) and may_hold(board, day))
        or (may_hold_only(board, day, other) and may_hold(office, day))
    )
  )

  var open = List<OpenDate>()
  if award_matters { open.push(open_date("award", none, award.dated().date)) }
  (
    if not may_overlap { "ruled_out" } else if may_miss { "possible" } else { "certain" },
    open + open_ends(office, board, days) + open_ends(board, office, days),
  )
}

fn Model.seat(self, person_id: Int, organization_id: Int) -> List<Subject> {
  @terms
    .filter(term => term.person_id == person_id and term.organization_id == organization_id)
    .map(term => @subject(term.id, false))
    .filter(term => not term.statements.is_empty())
}

fn Model.finding(self, award: Award, person_id: Int) -> Finding? {
  contract = @subject(award.id, true)
  (office, board) = (@seat(person_id, award.agency_id), @seat(person_id, award.company_id))
  if contract.statements.is_empty() or office.is_empty() or board.is_empty() { return none }

  (verdict, to_confirm) = weigh(contract, office, board)
  dated = ([contract] + office + board).map(subject => subject.dated())
  merge_ids = @merges_into("entity", [person_id, award.agency_id, award.company_id])
    + @merges_into("award", [award.id])
    + @merges_into("term", (office + board).map(term => term.id))
  Finding {
    verdict,
    to_confirm,
    record_ids: dated.flat_map(each => each.record_ids).sorted(),
    conflicting_record_ids: dated.flat_map(each => each.conflicting_record_ids).sorted(),
    person: Named { id: person_id },
    agency: Named { id: award.agency_id },
    company: Named { id: award.company_id },
    award: dated[0],
    appointments: dated[1..][..office.size],
    directorships: dated[1..][office.size..],
    merge_ids: Set.of(merge_ids).keys().sorted(),
  }
}

pub fn Model.findings(self) -> List<Finding> {
  people = Set.of(@terms.map(term => term.person_id)).keys().sorted()
  @awards.flat_map(award => people.filter_map(person => @finding(award, person)))
}
