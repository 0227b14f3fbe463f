// Who is calling, and which rows they may reach. The whole desk shares its research, so everyone
// who is signed in reads all of it, and roles only differ in what they may write.

import json { Json }
import keys
import sql { Row }
import server/auth
import server/http { SignedIn, Staff }
import server/row_ids { Id }
import server/tables
import server/verbs

// ## Callers

// In order of rank, since the library knows a role by its number.
pub type Role = reporter | editor | admin
pub Role is Json
pub Role is Row

// Anyone on the desk, whatever their role.
pub type Member = SignedIn<Text>

const editor_rank = 1
claim editor_rank == Int(Role.editor)

pub type Editor = verbs.HasRole<Text, editor_rank>
pub type Admin = Staff<Text>

// The first migration adds this account.
pub const first_admin_id = 1

data TokenOwner is Row { id: Int, role: Role }

// The admin's token is a setting. Every other is stored, as its hash.
pub fn sign_in(request: http.SignInRequest, admin_token: keys.Key) -> auth.SignIn<Text> {
  proof = auth.verify_key("ADMIN_TOKEN", request.bearer(), admin_token) catch e {
    return auth.key_unavailable(e)
  }

  if proof is not none {
    return auth.by_proof_lookup(proof, _ => :found("{first_admin_id}", Int(Role.admin)))
  }

  auth.by_hash(request.bearer(), hash => {
    owner = Accounts.whole().find_by_token<TokenOwner>("token_hash", hash) else return :unknown
    :found("{owner.id}", Int(owner.role))
  })
}

pub fn account_id(member: Member) -> Int {
  member.id.to_int() else panic("sign_in only returns the ids of accounts")
}

// ## Tables

pub type Accounts {}

Accounts is tables.OfMember {
  name = "account"
  member_column = "id"
}

pub fn accounts(admin: Admin) -> sql.Writable<Accounts, sql.Everyone> {
  Accounts.whole().for_staff(admin)
}

pub type Entities {}

Entities is tables.Shared {
  name = "entity"
  fixed = ["kind"]
}

pub Entities is row_ids.Table {
  Key = Int
  fn column() -> row_ids.Column { Entities.whole().ids_in("id") }
}

pub fn entities(_: Member) -> sql.Writable<Entities, sql.Everyone> { Entities.rows() }

pub type Terms {}
Terms is tables.Shared { name = "term" }

pub Terms is row_ids.Table {
  Key = Int
  fn column() -> row_ids.Column { Terms.whole().ids_in("id") }
}

pub fn terms(_: Member) -> sql.Writable<Terms, sql.Everyone> { Terms.rows() }

pub type Awards {}
Awards is tables.Shared { name = "award" }

pub Awards is row_ids.Table {
  Key = Int
  fn column() -> row_ids.Column { Awards.whole().ids_in("id") }
}

pub fn awards(_: Member) -> sql.Writable<Awards, sql.Everyone> { Awards.rows() }

pub type Records {}
Records is tables.Shared { name = "record" }

pub Records is row_ids.Table {
  Key = Int
  fn column() -> row_ids.Column { Records.whole().ids_in("id") }
}

pub fn records(_: Member) -> sql.Writable<Records, sql.Everyone> { Records.rows() }

// The only records that count as evidence.
pub fn accepted_records(_: Member) -> sql.Rows<Records> {
  Records.rows().where("status = 'accepted'").read_only()
}
