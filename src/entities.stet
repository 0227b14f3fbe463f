// The people, agencies and companies that the desk is researching.
import error
import json { Json }
import sql { Row }
import unicode
import server/db { Page, Tx }
import server/http { Created }
import server/row_ids { Id }
import server/verbs { Verbs }
import ./access { Entities, Member }
import ./duplicates
import ./fields { Label, Paging }

pub fn add_routes(edit router: access.Router) {
  router.change("POST /entities", add_entity)
  router.read("GET /entities", list_entities)
}

pub type Kind = person | agency | company
pub Kind is Json
pub Kind is Row

pub data Entity is Json, Row { id: Id<Entities>, kind: Kind, name: Text }

// The kept id for one that came from a request's `field`. Fails with 400 unless it's that of an
// entity of this kind.
pub fn kept_id(member: Member, edit tx: Tx, field: Str, id: Int, kind: Kind) -> Int {
  if tx.find<Entity>(access.entities(member), id)?.kind != kind {
    fail error.with_field(error.bad_request("No {kind} has that id."), field)
  }

  duplicates.kept_id(member, edit tx, :entity, id)
}

// The apostrophe, quotation mark or hyphen that a keyboard has for a typeset one.
fn as_typed(char: Char) -> Char {
  match char {
    '\u{2018}' | '\u{2019}' | '\u{2bc}' => '\''
    '\u{201c}' | '\u{201d}' => '"'
    '\u{2010}'..='\u{2015}' | '\u{2212}' => '-'
    else => char
  }
}

// Keys are stored, so a change to this needs a migration.
fn name_key(name: Str) -> Text {
  var key = ""
  for char in unicode.name_key(fields.as_seen(name)).chars { key.push_char(as_typed(char)) }
  key
}

data NewEntity is Json { kind: Kind, name: Label }

// Someone who was entered twice would have their terms split, which would hide their overlaps.
fn add_entity(member: Member, edit tx: Tx, new: NewEntity) -> Created<Entity> {
  added = tx.execute_one<Entity>("""
    insert into {access.entities(member)} (kind, name, name_key)
    values ({new.kind}, {new.name}, {name_key(new.name)})
    on conflict (kind, name_key) do nothing returning *
    """)
  Created(added else fail error.conflict("That name is already entered.", code: "name_taken"))
}

data Filter is http.Query { kind: Kind? = none, name: Label? = none }

fn list_entities(member: Member, filter: Filter, paging: Paging) -> Page<Entity> {
  merged = duplicates.of_kind(member, :entity)
  var rows = access.entities(member)
    .where("not exists (select 1 from {merged} where duplicate.id = entity.id)")
  if filter.kind is some(kind) { rows = rows.where("kind = {kind}") }
  if filter.name is some(part) { rows = rows.where("strpos(name_key, {name_key(part)}) > 0") }
  db.page<Entity>(rows, "id", paging.page())
}
