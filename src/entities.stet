// The people, agencies and companies that the desk is researching.
import error
import json { Json }
import sql { Row }
import server/db { Page, Tx }
import server/http { Created }
import server/row_ids { Id }
import server/verbs { Verbs }
import ./access { Entities, Member }
import ./duplicates
import ./fields { Label, Paging }
import ./names { name_key }

pub fn add_routes(edit router: access.Router) {
  router.change("POST /entities", add_entity)
  router.read("GET /entities", list_entities)
}

pub type Kind = person | agency | company
pub Kind is Json
pub Kind is Row

pub data Entity is Json, Row {
  id: Id<Entities>,
  kind: Kind,
  name: Text,
  also_known_as: List<Text>?,  // Its duplicates' names, if it has any.
}

pub fn with_other_names(member: Member, rows: sql.Rows<Entities>) -> sql.Rows<Entity> {
  """
    select id, kind, name, (
      select array_agg(other.name order by other.id) from {duplicates.of_kind(member, :entity)}
      join {access.entities(member)} other on other.id = duplicate.id
      where duplicate.kept_id = entity.id) as also_known_as
    from {rows}
    """
}

// The kept id for one that came from a request's `field`. Fails with 400 unless it's that of an
// entity of this kind.
pub fn resolve_or_refuse(member: Member, edit tx: Tx, field: Str, id: Int, kind: Kind) -> Int {
  if tx.one<Kind>("select kind from {access.entities(member)} where id = {id}") != kind {
    fail error.with_field(error.bad_request("No {kind} has that id."), field)
  }

  duplicates.kept_id(member, edit tx, :entity, id)
}

data NewEntity is Json { kind: Kind, name: Label }

// Someone who was entered twice would have their terms split, which would hide their overlaps.
fn add_entity(member: Member, edit tx: Tx, new: NewEntity) -> Created<Entity> {
  added = tx.execute_one<Entity>("""
    insert into {access.entities(member)} (kind, name, name_key)
    values ({new.kind}, {new.name}, {name_key(new.name)})
    on conflict (kind, name_key) do nothing
    returning id, kind, name, null::text[] as also_known_as
    """)
  Created(added else fail error.conflict("That name is already entered.", code: "name_taken"))
}

data Filter is http.Query { kind: Kind? = none, name: Label? = none }

fn list_entities(member: Member, filter: Filter, paging: Paging) -> Page<Entity> {
  var rows = duplicates.kept_entities(member)
  if filter.kind is some(kind) { rows = rows.where("kind = {kind}") }
  if filter.name is some(part) {
    key = name_key(part)
    (all, merged) = (access.entities(member).read_only(), duplicates.of_kind(member, :entity))
    rows = rows.where("""
      (strpos(name_key, {key}) > 0 or id in (
        select duplicate.kept_id from {merged} join {all} other on other.id = duplicate.id
        where strpos(other.name_key, {key}) > 0))
      """)
  }

  db.page<Entity>(with_other_names(member, rows), "id", paging.page())
}
