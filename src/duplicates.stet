// Which ids mean which, by the merges that stand. A duplicate has a row with the id that it was
// merged into, and with the kept id at the end of that chain. Terms and awards are stored with the
// kept ids of their entities, so only this module changes those.
import json { Json }
import sql { Row }
import server/db { Tx }
import ./access { Awards, Duplicates, Editor, Entities, Member, Terms }

pub type Kind = entity | term | award
pub Kind is Json
pub Kind is Row

pub data Pair is Json { duplicate_id: Int, into_id: Int }

pub fn of_kind(member: Member, kind: Kind) -> sql.Rows<Duplicates> {
  access.duplicates(member).where("kind = {kind}")
}

// Any id but a duplicate's means itself, even one that doesn't exist.
pub fn kept_id(member: Member, edit tx: Tx, kind: Kind, id: Int) -> Int {
  tx.one<Int>("select kept_id from {of_kind(member, kind)} where id = {id}") else id
}

pub data Named is Row { id: Int }

// The kept ids, and those of their duplicates. Test for one with `= any(array(select …))`, which
// uses an index where a join might scan.
pub fn ids_meaning(member: Member, kind: Kind, kept_ids: [Int]) -> sql.Rows<Named> {
  """
    select unnest({kept_ids}::int8[]) as id
    union all select id from {of_kind(member, kind)} where kept_id = any({kept_ids})
    """
}

// Every id that means the same as this one, which may be a duplicate's.
pub fn same_ids(member: Member, edit tx: Tx, kind: Kind, id: Int) -> List<Int> {
  kept = kept_id(member, edit tx, kind, id)
  tx.all<Int>("select id from {ids_meaning(member, kind, [kept])} same")
}

// The standing merges that make up these kept ones, in order.
pub fn merge_ids(
  member: Member,
  edit tx: Tx,
  entity_ids: [Int],
  award_id: Int,
  term_ids: [Int],
) -> List<Int> {
  tx.all<Int>("""
    select distinct merge_id from {access.duplicates(member)}
    where ((kind = 'entity' and kept_id = any({entity_ids}))
      or (kind = 'award' and kept_id = {award_id})
      or (kind = 'term' and kept_id = any({term_ids})))
    order by merge_id
    """)
}

// ## The rows that aren't duplicates

type IdColumn<T> {}

fn only_kept<T: sql.Named>(
  member: Member,
  kind: Kind,
  rows: sql.Rows<T>,
  id: sql.Fragment<IdColumn<T>>,
) -> sql.Rows<T> {
  rows.where("not exists (select 1 from {of_kind(member, kind)} where duplicate.id = {id})")
}

pub fn kept_entities(member: Member) -> sql.Rows<Entities> {
  only_kept(member, :entity, access.entities(member).read_only(), "entity.id")
}

pub fn kept_terms(member: Member) -> sql.Rows<Terms> {
  only_kept(member, :term, access.terms(member).read_only(), "term.id")
}

pub fn kept_awards(member: Member) -> sql.Rows<Awards> {
  only_kept(member, :award, access.awards(member).read_only(), "award.id")
}

// ## Joining and splitting

// `to` takes those terms and awards of `from` that were entered with one of `entered_ids`.
data Handover { from: Int, to: Int, entered_ids: List<Int> }

type KeptColumn<T> {}
type EnteredColumn<T> {}

// A row names each of its entities in two columns. `kept` has the kept id. `entered` has the id
// that its request named, but is null while that's the kept id too. So `coalesce` reads the id that
// was entered, and `nullif` stores it again, as null if it's the new kept id.
fn Handover.update<T: sql.Named>(
  self,
  edit tx: Tx,
  rows: sql.Writable<T, sql.Everyone>,
  kept: sql.Fragment<KeptColumn<T>>,
  entered: sql.Fragment<EnteredColumn<T>>,
) {
  tx.execute("""
    update {rows} set {kept} = {@to}, {entered} = nullif(coalesce({entered}, {@from}), {@to})
    where {kept} = {@from} and coalesce({entered}, {@from}) = any({@entered_ids})
    """)
}

// Gives the kept entity `to` those terms and awards of `from` whose entered ids now mean it.
fn hand_over(editor: Editor, edit tx: Tx, from: Int, to: Int) {
  (terms, awards) = (access.terms(editor.member), access.awards(editor.member))
  handover = Handover { from, to, entered_ids: same_ids(editor.member, edit tx, :entity, to) }
  handover.update(edit tx, terms, "person_id", "entered_person_id")
  handover.update(edit tx, terms, "organization_id", "entered_organization_id")
  handover.update(edit tx, awards, "agency_id", "entered_agency_id")
  handover.update(edit tx, awards, "company_id", "entered_company_id")
}

// Neither of the pair may be a duplicate already.
pub fn join(editor: Editor, edit tx: Tx, merge_id: Int, kind: Kind, pair: Pair) {
  rows = access.edited_duplicates(editor)
  Pair { duplicate_id, into_id } = pair
  tx.execute(
    "update {rows} set kept_id = {into_id} where kind = {kind} and kept_id = {duplicate_id}"
  )
  tx.execute("""
    insert into {rows} (kind, id, into_id, kept_id, merge_id)
    values ({kind}, {duplicate_id}, {into_id}, {into_id}, {merge_id})
    """)
  if kind is :entity { hand_over(editor, edit tx, from: duplicate_id, to: into_id) }
}

data Freed is Row { kind: Kind, id: Int, kept_id: Int }

// Each of the merge's duplicates is kept again, along with whatever had been merged into it.
pub fn split(editor: Editor, edit tx: Tx, merge_id: Int) {
  rows = access.edited_duplicates(editor)
  for freed in tx.execute_all<Freed>("delete from {rows} where merge_id = {merge_id} returning *") {
    tx.execute("""
      update {rows} set kept_id = {freed.id}
      where kind = {freed.kind} and id = any(array(
        with recursive follower as (
          select {freed.id} as id
          union all
          select link.id from {of_kind(editor.member, freed.kind)} link
          join follower on link.into_id = follower.id)
        select id from follower))
      """)
    if freed.kind is :entity {
      hand_over(editor, edit tx, from: freed.kept_id, to: freed.id)
    }
  }
}
