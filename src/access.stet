// Who is calling, and which rows they may reach. The whole desk shares its research, so everyone
// who is signed in reads all of it, and roles only differ in what they may write.

import error
import json { Json }
import keys
import sql { Row }
import server/auth
import server/db { Tx }
import server/http { SignedIn, Staff }
import server/row_ids { Id }
import server/tables
import server/verbs

// ## Callers

// In order of rank, since the library knows a role by its number.
pub type Role = reporter | editor | admin
pub Role is Json
pub Role is Row

// The first migration adds this account.
pub const first_admin_id = 1

// Who sent a request. The hash is none for the first admin, whose token isn't stored.
pub type Bearer { account_id: Int, token_hash: [u8; 32]? }

fn Bearer.account(self) -> Text { "{@account_id}" }

pub type Router = http.Router<Bearer>

data TokenOwner is Row { id: Int, role: Role }

fn find_bearer(take hash: [u8; 32]) -> auth.LookupResult<Bearer> {
  owner = Accounts.whole().find_by_token<TokenOwner>("token_hash", hash) else return :unknown
  :found(Bearer { account_id: owner.id, token_hash: hash }, Int(owner.role))
}

// The admin's token is a setting. Every other is stored, as its hash.
pub fn sign_in(request: http.SignInRequest, admin_token: keys.Key) -> auth.SignIn<Bearer> {
  proof = auth.verify_key("ADMIN_TOKEN", request.bearer(), admin_token) catch e {
    return auth.key_unavailable(e)
  }

  if proof is not none {
    return auth.by_proof_lookup_with_id(
      proof,
      _ => :found(Bearer { account_id: first_admin_id, token_hash: none }, Int(Role.admin)),
      Bearer.account,
    )
  }

  auth.by_hash_with_id(request.bearer(), find_bearer, Bearer.account)
}

// Anyone on the desk, whatever their role.
pub check Member { pub account_id: Int }

// A token can be replaced while its request's body is arriving, so each kind of caller checks it
// again in the request's transaction.
fn admit_member(bearer: Bearer, edit tx: Tx) -> Member {
  Bearer { account_id, token_hash } = bearer
  if token_hash is some(hash) {
    _ = tx.one<Int>("select id from {Accounts.rows()} where token_hash = {hash}")
      else fail error.new(401, "That token has been replaced.", code: "token_replaced")
  }

  Member { account_id }
}

pub Member is verbs.Caller<Bearer> {
  checks = ["token"]
  fn admit(take by: SignedIn<Bearer>, _: (), edit tx: Tx) -> Member { admit_member(by.id, edit tx) }
}

pub check Editor { pub member: Member }

pub Editor is verbs.Caller<Bearer> {
  checks = ["token"]
  role = Int(Role.editor)
  fn admit(take by: SignedIn<Bearer>, _: (), edit tx: Tx) -> Editor {
    Editor { member: admit_member(by.id, edit tx) }
  }
}

pub check Admin { member: Member }

pub Admin is verbs.Caller<Bearer> {
  checks = ["token"]
  fn admit(take by: Staff<Bearer>, _: (), edit tx: Tx) -> Admin {
    Admin { member: admit_member(by.id, edit tx) }
  }
}

// ## Tables

pub type Accounts {}
Accounts is tables.Shared { name = "account" }

pub fn accounts(_: Admin) -> sql.Writable<Accounts, sql.Everyone> { Accounts.rows() }

// All that anyone but an admin can read of an account.
pub data Colleague is Json, Row { id: Int, name: Text, role: Role }

pub fn colleagues(_: Member) -> sql.Rows<Colleague> {
  "select id, name, role from {Accounts.rows()}"
}

pub type Entities {}

Entities is tables.Shared {
  name = "entity"
  fixed = ["kind"]
}

pub Entities is row_ids.Table {
  Key = Int
  fn column() -> row_ids.Column { Entities.whole().ids_in("id") }
}

pub fn entities(_: Member) -> sql.Writable<Entities, sql.Everyone> { Entities.rows() }

pub type Terms {}
Terms is tables.Shared { name = "term" }

pub Terms is row_ids.Table {
  Key = Int
  fn column() -> row_ids.Column { Terms.whole().ids_in("id") }
}

pub fn terms(_: Member) -> sql.Writable<Terms, sql.Everyone> { Terms.rows() }

pub type Awards {}
Awards is tables.Shared { name = "award" }

pub Awards is row_ids.Table {
  Key = Int
  fn column() -> row_ids.Column { Awards.whole().ids_in("id") }
}

pub fn awards(_: Member) -> sql.Writable<Awards, sql.Everyone> { Awards.rows() }

pub type Records {}
Records is tables.Shared { name = "record" }

pub Records is row_ids.Table {
  Key = Int
  fn column() -> row_ids.Column { Records.whole().ids_in("id") }
}

pub fn records(_: Member) -> sql.Writable<Records, sql.Everyone> { Records.rows() }

// The only records that count as evidence. They're looked up by what they're about, and `is true`
// keeps Postgres from going by the index of statuses when it thinks that few are accepted.
pub fn accepted_records(_: Member) -> sql.Rows<Records> {
  Records.rows().where("(status = 'accepted') is true").read_only()
}

pub type Merges {}
Merges is tables.Shared { name = "merger" }

pub Merges is row_ids.Table {
  Key = Int
  fn column() -> row_ids.Column { Merges.whole().ids_in("id") }
}

pub fn merges(_: Member) -> sql.Rows<Merges> { Merges.rows().read_only() }
pub fn edited_merges(_: Editor) -> sql.Writable<Merges, sql.Everyone> { Merges.rows() }

pub type Duplicates {}
Duplicates is tables.Shared { name = "duplicate" }

pub fn duplicates(_: Member) -> sql.Rows<Duplicates> { Duplicates.rows().read_only() }
pub fn edited_duplicates(_: Editor) -> sql.Writable<Duplicates, sql.Everyone> { Duplicates.rows() }

pub type UndoLock {}
UndoLock is tables.Shared { name = "undo_lock" }

pub fn undo_lock(_: Member) -> sql.Rows<UndoLock> { UndoLock.rows().read_only() }
pub fn edited_undo_lock(_: Editor) -> sql.Writable<UndoLock, sql.Everyone> { UndoLock.rows() }
