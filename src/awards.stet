// An award is a contract that an agency gave a company on one day. Which day comes from records.
import json { Json }
import sql { Row }
import server/db { Page, Tx }
import server/http { Created }
import server/row
import server/row_ids { Id }
import server/verbs { Verbs }
import ./access { Awards, Member }
import ./entities
import ./fields { Label, Paging }

pub fn add_routes(edit router: http.Router<Text>) {
  router.change("POST /awards", add_award)
  router.read("GET /awards", list_awards)
}

pub data Award is Json, Row { id: Id<Awards>, agency_id: Int, company_id: Int, title: Text }

data NewAward is Json { agency_id: Int, company_id: Int, title: Label }

fn add_award(member: Member, edit tx: Tx, new: NewAward) -> Created<Award> {
  entities.check_kind(member, edit tx, "agency_id", new.agency_id, :agency)
  entities.check_kind(member, edit tx, "company_id", new.company_id, :company)
  Created(row.required(tx.execute_one<Award>("""
    insert into {access.awards(member)} (agency_id, company_id, title)
    values ({new.agency_id}, {new.company_id}, {new.title})
    returning *
    """)))
}

data Filter is http.Query { agency_id: Int? = none, company_id: Int? = none }

fn list_awards(member: Member, filter: Filter, paging: Paging) -> Page<Award> {
  var rows = access.awards(member)
  if filter.agency_id is some(id) { rows = rows.where("agency_id = {id}") }
  if filter.company_id is some(id) { rows = rows.where("company_id = {id}") }
  db.page<Award>(rows, "id", paging.page())
}
