// Editors decide which records count. A record that's wrong is retracted and entered again, so an
// id that a story has cited always means the same thing.
import error
import sql
import server/db { Tx }
import server/row
import server/verbs { Verbs }
import ./access { Editor, Records }
import ./fields { Why }
import ./record_limit
import ./records { Record, Status }
import ./undo_lock

pub fn add_routes(edit router: access.Router) {
  router.change("POST /records/:id/accept", accept)
  router.change("POST /records/:id/reject", reject)
  router.change("POST /records/:id/retract", retract)
}

fn review(
  editor: Editor,
  edit tx: Tx,
  id: Int,
  from: Status,
  changes: sql.Assign<Records, sql.Everyone>,
) -> Record {
  rows = access.records(editor.member)
  record = error.found(tx.find<Record>(rows, id))
  if record.status != from {
    fail error.conflict("That record is {record.status}, and not {from}.", code: "wrong_status")
  }

  undo_lock.share(editor.member, edit tx)
  row.required(tx.execute_one<Record>("update {rows} set {changes} where id = {id} returning *"))
}

fn accept(editor: Editor, edit tx: Tx, id: Int) -> Record {
  by = editor.member.account_id
  record = review(
    editor,
    edit tx,
    id,
    :pending,
    "status = 'accepted', reviewed_by = {by}, reviewed_at = now()",
  )
  record_limit.check_accepted(editor.member, edit tx, record)
  record
}

fn reject(editor: Editor, edit tx: Tx, id: Int, why: Why) -> Record {
  by = editor.member.account_id
  review(
    editor,
    edit tx,
    id,
    :pending,
    "status = 'rejected', reviewed_by = {by}, reviewed_at = now(), reason = {why.reason}",
  )
}

fn retract(editor: Editor, edit tx: Tx, id: Int, why: Why) -> Record {
  by = editor.member.account_id
  review(
    editor,
    edit tx,
    id,
    :accepted,
    "status = 'retracted', retracted_by = {by}, retracted_at = now(), reason = {why.reason}",
  )
}
