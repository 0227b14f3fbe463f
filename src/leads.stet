// Whom there are findings about. A candidate is an award, with a person who has terms at both its
// agency and its company. It's a lead once editors have accepted records about all three.
//
// After a merge or an import, Postgres may take an agency for empty, and pair all of its awards
// with all of its terms. So these statements leave it no choice of joins, by two things that look
// as if they did nothing. test/large_desk.py times them.
// - `offset 0` keeps a subquery from being folded into a join, so each step stays a lookup.
// - `+ 0` matches the index `award_by_parties`, which is on those same expressions. Without it,
//   Postgres can't use that index, and may read all of an agency's awards for each of its people.
import sql { Row }
import server/db { Page, Tx }
import ./access { Awards, Member, Terms }
import ./duplicates
import ./plans

pub data Lead is Row { award_id: Int, person_id: Int, agency_id: Int, company_id: Int }

// A lead has to have each id that's given. Any of them may be a duplicate's.
pub data Wanted {
  award_id: Int? = none,
  person_id: Int? = none,
  agency_id: Int? = none,
  company_id: Int? = none,
}

// Call `plans.use_indexes` before this or `find`.
pub fn page(member: Member, edit tx: Tx, wanted: Wanted, request: db.PageRequest) -> Page<Lead> {
  rows = only_sourced(member, candidates_matching(member, edit tx, wanted))
  plans.afresh(edit tx, same => same.page<Lead>(rows, "award_id, person_id", request))
}

pub fn find(member: Member, edit tx: Tx, award_id: Int, person_id: Int) -> Lead? {
  rows = only_sourced(member, candidates_matching(member, edit tx, Wanted { award_id, person_id }))
  plans.afresh(edit tx, same => same.one<Lead>("select * from {rows} lead"))
}

// ## Finding candidates, without looking at any records

data Candidate is Row { award_id: Int, person_id: Int, agency_id: Int, company_id: Int }

// Goes from each of these terms to its person's terms of the other kind, and on to the awards
// between the two organizations.
fn candidates_from_terms(
  member: Member,
  terms: sql.Rows<Terms>,
  awards: sql.Rows<Awards>,
) -> sql.Rows<Candidate> {
  """
    select given.id as award_id, career.*
    from (
      select distinct one.person_id,
        case one.kind when 'appointment' then one.organization_id else other.organization_id end
          as agency_id,
        case one.kind when 'appointment' then other.organization_id else one.organization_id end
          as company_id
      from (select * from {terms} offset 0) one, lateral (
        select organization_id from {access.terms(member)}
        where person_id = one.person_id and kind <> one.kind offset 0) other
    ) career, lateral (
      select id from {awards}
      where agency_id + 0 = career.agency_id and company_id + 0 = career.company_id offset 0) given
    """
}

// Chooses the terms to start from, and keeps the candidates that have the wanted ids.
fn candidates_matching(member: Member, edit tx: Tx, wanted: Wanted) -> sql.Rows<Candidate> {
  award_id = wanted.award_id.map(id => duplicates.kept_id(member, edit tx, :award, id))
  person_id = wanted.person_id.map(id => duplicates.kept_id(member, edit tx, :entity, id))
  agency_id = wanted.agency_id.map(id => duplicates.kept_id(member, edit tx, :entity, id))
  company_id = wanted.company_id.map(id => duplicates.kept_id(member, edit tx, :entity, id))

  var awards = access.awards(member).read_only()
  if award_id is some(id) { awards = awards.where("id = {id}") }

  // The first of these that applies is likely to have the fewest terms.
  terms = access.terms(member)
    .read_only()
    .where(
      if person_id is some(id) {
        "person_id = {id} and kind = 'appointment'"
      } else if award_id is not none {
        "organization_id = (select award.company_id from {awards})"
      } else if (company_id else agency_id) is some(id) {
        "organization_id = {id}"
      } else {
        "kind = 'appointment'"
      }
    )

  var rows = candidates_from_terms(member, terms, awards)
  if agency_id is some(id) { rows = rows.where("agency_id = {id}") }
  if company_id is some(id) { rows = rows.where("company_id = {id}") }
  rows
}

// ## Keeping those that have accepted records

// A term or an award is only a reporter's word until an editor accepts a record about it.
pub fn sourced_terms(member: Member) -> sql.Rows<Terms> {
  accepted = access.accepted_records(member)
  access.terms(member)
    .read_only()
    .where("exists (select 1 from {accepted} where record.term_id = term.id offset 0)")
}

// The candidates are sorted first, so that a page only looks up records until it's full. Merged
// awards name the same entities, so a record about any of them gives a lead for the kept one. This
// leaves out the others itself, since `duplicates.kept_awards` would let Postgres choose a join.
fn only_sourced(member: Member, rows: sql.Rows<Candidate>) -> sql.Rows<Lead> {
  terms = sourced_terms(member)
  merged = duplicates.of_kind(member, :award)
  """
    select * from (select * from {rows} candidate order by award_id, person_id offset 0) lead
    where not exists (select 1 from {merged} where id = lead.award_id offset 0)
      and exists (
        select 1 from {access.accepted_records(member)}
        where award_id = any(
          lead.award_id || array(select id from {merged} where kept_id = lead.award_id))
        offset 0)
      and exists (
        select 1 from {terms}
        where organization_id = lead.agency_id and person_id = lead.person_id offset 0)
      and exists (
        select 1 from {terms}
        where organization_id = lead.company_id and person_id = lead.person_id offset 0)
    """
}
