// Editors decide which records count. A record that's wrong is retracted and entered again, so an
// id that a story has cited always means the same thing.
import error
import sql
import server/db { Tx }
import server/row
import server/verbs { Verbs }
import ./access { Editor, Member, Records }
import ./duplicates
import ./fields { Why }
import ./records { Record, Status }
import ./undo_lock

pub fn add_routes(edit router: access.Router) {
  router.change("POST /records/:id/accept", accept)
  router.change("POST /records/:id/reject", reject)
  router.change("POST /records/:id/retract", retract)
}

fn review(
  editor: Editor,
  edit tx: Tx,
  id: Int,
  from: Status,
  changes: sql.Assign<Records, sql.Everyone>,
) -> Record {
  rows = access.records(editor.member)
  record = error.found(tx.find<Record>(rows, id))
  if record.status != from {
    fail error.conflict("That record is {record.status}, and not {from}.", code: "wrong_status")
  }

  undo_lock.share(editor.member, edit tx)
  row.required(tx.execute_one<Record>("update {rows} set {changes} where id = {id} returning *"))
}

// This bounds the work and the size of a finding.
pub const max_accepted = 200

pub fn count_about_award(member: Member, edit tx: Tx, id: Int) -> Int {
  same = duplicates.same_ids(member, edit tx, :award, id)
  row.required(tx.one<Int>("""
    select count(*) from {access.accepted_records(member)} where award_id = any({same})
    """))
}

// Counts those about the record's award, or else about its person's terms at that organization.
fn count_accepted_beside(member: Member, edit tx: Tx, record: Record) -> Int {
  if record.award_id is some(id) { return count_about_award(member, edit tx, id) }

  accepted = access.accepted_records(member)
  terms = access.terms(member)
  row.required(tx.one<Int>("""
    select count(*) from {terms} own
    join {terms} other using (organization_id, person_id)
    join {accepted} on record.term_id = other.id
    where own.id = {record.term_id}
    """))
}

fn accept(editor: Editor, edit tx: Tx, id: Int) -> Record {
  by = editor.member.account_id
  record = review(
    editor,
    edit tx,
    id,
    :pending,
    "status = 'accepted', reviewed_by = {by}, reviewed_at = now()",
  )
  if count_accepted_beside(editor.member, edit tx, record) > max_accepted {
    fail error.conflict(
      "{max_accepted} records are already accepted about that. Retract one first.",
      code: "too_many_records",
    )
  }

  record
}

fn reject(editor: Editor, edit tx: Tx, id: Int, why: Why) -> Record {
  by = editor.member.account_id
  review(
    editor,
    edit tx,
    id,
    :pending,
    "status = 'rejected', reviewed_by = {by}, reviewed_at = now(), reason = {why.reason}",
  )
}

fn retract(editor: Editor, edit tx: Tx, id: Int, why: Why) -> Record {
  by = editor.member.account_id
  review(
    editor,
    edit tx,
    id,
    :accepted,
    "status = 'retracted', retracted_by = {by}, retracted_at = now(), reason = {why.reason}",
  )
}
