// An undo lists records, and a large one takes seconds. So records are neither entered nor reviewed
// while it runs. Otherwise it could miss one, or keep being started again because of them.
//
// The lock isn't enough, since a transaction that waits for it still sees the rows as they were.
// So each side also touches the lock's row, which has Postgres run the stale one again.
import server/db { Tx }
import ./access { Editor, Member }

// Call this before writing a record.
pub fn share(member: Member, edit tx: Tx) {
  tx.execute("select pg_advisory_xact_lock_shared(key) from {access.undo_lock(member)}")
}

pub fn hold(editor: Editor, edit tx: Tx) {
  tx.execute("select pg_advisory_xact_lock(key) from {access.undo_lock(editor.member)}")
  tx.execute("update {access.edited_undo_lock(editor)} set undos = undos + 1")
}
