// The people, agencies and companies that the desk is researching.
import error
import json { Json }
import sql { Row }
import unicode
import server/db { Page, Tx }
import server/http { Created }
import server/row_ids { Id }
import server/verbs { Verbs }
import ./access { Entities, Member }
import ./duplicates
import ./fields { Label, Paging }

pub fn add_routes(edit router: access.Router) {
  router.change("POST /entities", add_entity)
  router.read("GET /entities", list_entities)
}

pub type Kind = person | agency | company
pub Kind is Json
pub Kind is Row

pub data Entity is Json, Row {
  id: Id<Entities>,
  kind: Kind,
  name: Text,
  also_known_as: List<Text>?,  // Its duplicates' names, if it has any.
}

pub fn with_other_names(member: Member, rows: sql.Rows<Entities>) -> sql.Rows<Entity> {
  """
    select id, kind, name, (
      select array_agg(other.name order by other.id) from {duplicates.of_kind(member, :entity)}
      join {access.entities(member)} other on other.id = duplicate.id
      where duplicate.kept_id = entity.id) as also_known_as
    from {rows}
    """
}

// The kept id for one that came from a request's `field`. Fails with 400 unless it's that of an
// entity of this kind.
pub fn resolve_or_refuse(member: Member, edit tx: Tx, field: Str, id: Int, kind: Kind) -> Int {
  if tx.one<Kind>("select kind from {access.entities(member)} where id = {id}") != kind {
    fail error.with_field(error.bad_request("No {kind} has that id."), field)
  }

  duplicates.kept_id(member, edit tx, :entity, id)
}

// The apostrophe, quotation mark or hyphen that a keyboard has for a typeset one.
fn as_typed(char: Char) -> Char {
  match char {
    '\u{2018}' | '\u{2019}' | '\u{2bc}' => '\''
    '\u{201c}' | '\u{201d}' => '"'
    '\u{2010}'..='\u{2015}' | '\u{2212}' => '-'
    else => char
  }
}

// Turkish pairs i with İ and ı with I, so all four are one letter. This takes text in lower case,
// where İ is an i and a dot, perhaps with an accent between them.
fn with_plain_i(text: Str) -> Text {
  var plain = "", is_on_i = false
  for char in unicode.nfd(text).replace("ı", "i").chars {
    if char is not '\u{300}'..='\u{36f}' { is_on_i = char == 'i' }
    if not (is_on_i and char == '\u{307}') { plain.push_char(char) }
  }

  unicode.nfc(plain)
}

// Keys are stored, so a change to this needs a migration.
pub fn name_key(name: Str) -> Text {
  var key = ""
  for char in with_plain_i(unicode.name_key(fields.as_seen(name))).chars {
    key.push_char(as_typed(char))
  }

  key
}

data NewEntity is Json { kind: Kind, name: Label }

// Someone who was entered twice would have their terms split, which would hide their overlaps.
fn add_entity(member: Member, edit tx: Tx, new: NewEntity) -> Created<Entity> {
  added = tx.execute_one<Entity>("""
    insert into {access.entities(member)} (kind, name, name_key)
    values ({new.kind}, {new.name}, {name_key(new.name)})
    on conflict (kind, name_key) do nothing
    returning id, kind, name, null::text[] as also_known_as
    """)
  Created(added else fail error.conflict("That name is already entered.", code: "name_taken"))
}

data Filter is http.Query { kind: Kind? = none, name: Label? = none }

fn list_entities(member: Member, filter: Filter, paging: Paging) -> Page<Entity> {
  var rows = duplicates.kept_entities(member)
  if filter.kind is some(kind) { rows = rows.where("kind = {kind}") }
  if filter.name is some(part) {
    key = name_key(part)
    (all, merged) = (access.entities(member).read_only(), duplicates.of_kind(member, :entity))
    rows = rows.where("""
      (strpos(name_key, {key}) > 0 or id in (
        select duplicate.kept_id from {merged} join {all} other on other.id = duplicate.id
        where strpos(other.name_key, {key}) > 0))
      """)
  }

  db.page<Entity>(with_other_names(member, rows), "id", paging.page())
}
