// Editors merge what was entered twice. A merge changes no record, and is itself kept for good.
import error
import json { Json }
import sql { Row }
import server/db { Page, Tx }
import server/http { Created }
import server/row
import server/row_ids { Id }
import server/verbs { Verbs }
import ./access { Editor, Member, Merges }
import ./duplicates { Kind, Pair }
import ./fields { Paging, Passage, Why }
import ./meetings { Refusal }
import ./plans
import ./record_limit
import ./terms
import ./undo_lock

pub fn add_routes(edit router: access.Router) {
  router.change("POST /merges", add_merge)
  router.read("GET /merges", list_merges)
  router.change("POST /merges/:id/undo", undo)
}

type Status = standing | undone
Status is Json
Status is Row

data Merge is Json, Row {
  id: Id<Merges>,
  kind: Kind,
  duplicate_id: Int,
  into_id: Int,
  reason: Text,
  same_terms: json.AsText<List<Pair>>?,
  status: Status,
  merged_by: Int,
  merged_at: Moment,
  undone_by: Int?,
  undone_at: Moment?,
  undo_reason: Text?,
  records_to_recheck: List<Int>?,  // As of its undo. One from an earlier release has none.
}

fn list_merges(member: Member, paging: Paging) -> Page<Merge> {
  db.page<Merge>(access.merges(member), "id", paging.page())
}

// Two things of one kind are alike if they have the same `likeness`.
data Likeness is Row { id: Int, likeness: Text }

fn likenesses(member: Member, kind: Kind) -> sql.Rows<Likeness> {
  match kind {
    :entity => "select id, kind as likeness from {access.entities(member)}"
    :term =>
      "select id, concat(person_id, ' ', organization_id) as likeness from {access.terms(member)}"
    :award =>
      "select id, concat(agency_id, ' ', company_id) as likeness from {access.awards(member)}"
  }
}

// ## Merging

type SameTerms = List<Pair> where it.size <= 100, "must have at most 100 pairs"

data NewMerge is Json {
  kind: Kind,
  duplicate_id: Int,
  into_id: Int,
  reason: Passage,
  same_terms: SameTerms?,
  separate: Bool = false,
}

fn find_likeness(member: Member, edit tx: Tx, kind: Kind, field: Str, id: Int) -> Text {
  tx.one<Text>("select likeness from {likenesses(member, kind)} found where id = {id}")
    else fail error.with_field(error.bad_request("No {kind} has that id."), field)
}

fn check_pair(member: Member, edit tx: Tx, kind: Kind, pair: Pair) {
  duplicate = find_likeness(member, edit tx, kind, "duplicate_id", pair.duplicate_id)
  into = find_likeness(member, edit tx, kind, "into_id", pair.into_id)
  error.check(pair.duplicate_id != pair.into_id, "Nothing can be merged into itself.")
  error.check(duplicate == into, match kind {
    :entity => "Those entities aren't of one kind."
    :term => "Those terms don't share a person and an organization."
    :award => "Those awards don't share an agency and a company."
  })

  for id in [pair.duplicate_id, pair.into_id] {
    if duplicates.kept_id(member, edit tx, kind, id) != id { fail already_merged(kind, id) }
  }
}

fn already_merged(kind: Kind, id: Int) -> error.Error {
  error.conflict("The {kind} {id} is already merged into another.", code: "already_merged")
}

fn explain(refusal: Refusal) -> error.Error {
  match refusal {
    :other_terms => error.with_field(
      error.bad_request("Each pair must be two terms that this merge brings together."),
      "same_terms",
    )
    :already_merged(id) => already_merged(:term, id)
    :several_remain(ids) => error.conflict(
      "That would bring together terms that include {terms.listed(ids)}. Put any copies in same_terms. If the rest are different terms, send \"separate\": true.",
      code: "term_exists",
    )
    :too_many_records => record_limit.refusal_of_merge()
  }
}

fn add_merge(editor: Editor, edit tx: Tx, new: NewMerge) -> Created<Merge> {
  if new.same_terms is not none and new.kind is not :entity {
    fail error.with_field(error.bad_request("Only a merge of entities takes that."), "same_terms")
  }

  same_terms = new.same_terms else []
  pair = Pair { duplicate_id: new.duplicate_id, into_id: new.into_id }
  check_pair(editor.member, edit tx, new.kind, pair)
  match new.kind {
    :entity => {
      met = meetings.find(editor.member, edit tx, pair)
      if meetings.refusal(met, same_terms, new.separate) is some(refusal) { fail explain(refusal) }
    }
    :award => record_limit.check_merge_of_awards(editor.member, edit tx, pair)
    :term => {}  // Their records already count toward one limit.
  }

  merge = row.required(tx.execute_one<Merge>("""
    insert into {access.edited_merges(editor)} (
      kind, duplicate_id, into_id, reason, same_terms, merged_by)
    values (
      {new.kind}, {new.duplicate_id}, {new.into_id}, {new.reason}, {json.as_text(new.same_terms)},
      {editor.member.account_id})
    returning *
    """))
  duplicates.join(editor, edit tx, merge.id.value, new.kind, pair)
  for term_pair in same_terms {
    duplicates.join(editor, edit tx, merge.id.value, :term, term_pair)
  }

  Created(merge)
}

// ## Undoing

// Fails with 409 if a standing merge joins two of this kind that aren't alike.
fn check_still_alike(member: Member, edit tx: Tx, kind: Kind) {
  rows = likenesses(member, kind)
  merge_id = tx.one<Int>("""
    select merge_id from {duplicates.of_kind(member, kind)}
    join {rows} one on one.id = duplicate.id
    join {rows} other on other.id = duplicate.into_id
    where one.likeness <> other.likeness order by merge_id desc limit 1
    """)
    else return
  fail error.conflict("Merge {merge_id} depends on that one. Undo it first.", code: "merge_in_use")
}

data Joined { term_ids: List<Int> = [], award_ids: List<Int> = [] }

// The terms or awards that a standing merge has made one, or else all those of its kept entity.
fn joined_by(member: Member, edit tx: Tx, merge: Merge) -> Joined {
  match merge.kind {
    :term => Joined { term_ids: duplicates.same_ids(member, edit tx, :term, merge.into_id) }
    :award => Joined { award_ids: duplicates.same_ids(member, edit tx, :award, merge.into_id) }
    :entity => {
      id = duplicates.kept_id(member, edit tx, :entity, merge.into_id)
      (held, given) = (access.terms(member), access.awards(member))
      Joined {
        term_ids: tx.all<Int>("select id from {held} where {id} in (person_id, organization_id)"),
        award_ids: tx.all<Int>("select id from {given} where {id} in (agency_id, company_id)"),
      }
    }
  }
}

// While a merge stands, a reporter may enter one side's evidence under the other's id. Only an
// editor can tell whose it is.
fn records_to_recheck(member: Member, edit tx: Tx, merge: Merge) -> List<Int> {
  Joined { term_ids, award_ids } = joined_by(member, edit tx, merge)

  // A plan that's kept from when the table was tiny would try each record against each id.
  plans.afresh(edit tx, same => same.all<Int>("""
    select id from {access.records(member)}
    where (term_id = any({term_ids}) or award_id = any({award_ids}))
      and entered_at >= {merge.merged_at} and status not in ('rejected', 'retracted')
    order by id
    """))
}

fn undo(editor: Editor, edit tx: Tx, id: Int, why: Why) -> Merge {
  rows = access.edited_merges(editor)
  merge = error.found(tx.find<Merge>(rows, id))
  if merge.status is :undone {
    fail error.conflict("That merge is already undone.", code: "wrong_status")
  }

  undo_lock.hold(editor, edit tx)
  to_recheck = records_to_recheck(editor.member, edit tx, merge)
  duplicates.split(editor, edit tx, id)
  if merge.kind is :entity {
    for kind in [Kind.term, Kind.award] { check_still_alike(editor.member, edit tx, kind) }
  }

  row.required(tx.execute_one<Merge>("""
    update {rows}
    set status = 'undone', undone_by = {editor.member.account_id}, undone_at = now(),
      undo_reason = {why.reason}, records_to_recheck = {to_recheck}::int8[]
    where id = {id} returning *
    """))
}
