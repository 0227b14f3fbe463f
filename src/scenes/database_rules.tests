// What the database refuses. These statements go around the routes, as a mistaken new route or a
// script might. The admin's account is 1, the reporter's is 2 and the editor's is 3.
import sql
import server/scenarios
import ../narrowing { Says }
import ./helpers {
  a_vale, accepted_by_editor, ada, add_entity, appointment, contract, directorship,
  dredging_company, harbor_authority, open_desk, open_split_career, run_sql, vales_directorship,
  with_server,
}

with scenarios

// Naming the rule keeps a test from passing because something else refused the statement.
fn breaks(rule: Str, statement: sql.Statement) -> Bool {
  _ = run_sql(statement) catch e { return "{e.detail()}".contains(rule) }
  false
}

type Tampering {}

// ## Accounts

test "the database stores no token for the first admin" {
  with_server(() => {
    expect breaks("first_admin_has_no_stored_token", "update account set token_hash = sha256('x')")
  })
}

// ## Entities, terms and awards

test "the database keeps entities, terms and awards as they were entered" {
  with_server(() => {
    desk = open_desk()
    other = add_entity(desk.reporter, "person", "Bo Lund").int_at("id")
    expect breaks("entity_is_still_fixed", "update entity set name = 'Cy Moss' where id = {ada}")
    expect breaks("entity_is_kept", "delete from entity where id = {other}")
    expect breaks("term_is_kept", "delete from term")
    expect breaks("award_is_kept", "delete from award")

    of_terms: List<(Text, sql.Fragment<Tampering>)> = [
      ("term_stays_as_entered", "id = id + 9"),
      ("term_stays_as_entered", "kind = 'appointment'"),
      ("term_stays_as_entered", "title = 'Chair'"),
      ("term_stays_as_entered", "is_separate = true"),
      ("term_stays_as_entered", "person_id = {other}"),
      ("term_stays_as_entered", "organization_id = {other}"),
      ("term_names_kept_entities", "entered_person_id = person_id, person_id = {other}"),
      (
        "term_names_kept_entities",
        "entered_organization_id = organization_id, organization_id = {other}",
      ),
    ]
    for (rule, change) in of_terms { expect breaks(rule, "update term set {change}") }

    of_awards: List<(Text, sql.Fragment<Tampering>)> = [
      ("award_stays_as_entered", "id = id + 9"),
      ("award_stays_as_entered", "title = 'Gravel'"),
      ("award_stays_as_entered", "agency_id = {other}"),
      ("award_stays_as_entered", "company_id = {other}"),
      ("award_names_kept_entities", "entered_agency_id = agency_id, agency_id = {other}"),
      ("award_names_kept_entities", "entered_company_id = company_id, company_id = {other}"),
    ]
    for (rule, change) in of_awards { expect breaks(rule, "update award set {change}") }
  })
}

test "the database refuses a term, an award or a record that names the wrong kind of thing" {
  with_server(() => {
    _ = open_desk()
    terms: List<(Text, Int, Int)> = [
      ("appointment", ada, dredging_company),
      ("directorship", ada, harbor_authority),
      ("directorship", harbor_authority, dredging_company),
    ]
    for (kind, person, organization) in terms {
      expect breaks(
        "term_fits_entities",
        """
          insert into term (kind, person_id, organization_id, title)
          values ({kind}, {person}, {organization}, 'x')
          """,
      )
    }

    for (agency, company) in [(ada, dredging_company), (harbor_authority, ada)] {
      expect breaks(
        "award_fits_entities",
        "insert into award (agency_id, company_id, title) values ({agency}, {company}, 'x')",
      )
    }

    for says in Says.all {
      (term, award): (Int?, Int?) = if says.is_about_award {
        (appointment, none)
      } else {
        (none, contract)
      }

      expect breaks(
        "fits_subject",
        """
          insert into record (term_id, award_id, says, period, source, entered_by)
          values ({term}, {award}, {says}, '2019', 'x', 2)
          """,
      )
    }
  })
}

test "the database refuses a second term at an organization unless it's marked as separate" {
  with_server(() => {
    _ = open_desk()
    expect breaks(
      "second_term_is_separate",
      """
        insert into term (kind, person_id, organization_id, title)
        select kind, person_id, organization_id, 'Chair' from term where id = {directorship}
        """,
    )
    expect run_sql("""
      insert into term (kind, person_id, organization_id, title, is_separate)
      select kind, person_id, organization_id, 'Chair', true from term where id = {directorship}
      """)
      == 1
  })
}

test "the database refuses a term or an award that's left with a duplicate entity" {
  with_server(() => {
    desk = open_desk()
    kept: List<(Text, Int)> = [
      ("person", ada),
      ("agency", harbor_authority),
      ("company", dredging_company),
    ]
    for (kind, id) in kept {
      expect add_entity(desk.reporter, kind, "Twin").int_at("id") == id + 3
      expect desk.merge("entity", id + 3, id).status() == 201
    }

    for (person, agency) in [(ada + 3, harbor_authority), (ada, harbor_authority + 3)] {
      expect breaks(
        "term_names_kept_entities",
        """
          insert into term (kind, person_id, organization_id, title, is_separate)
          values ('appointment', {person}, {agency}, 'x', true)
          """,
      )
    }

    for (agency, company) in [
      (harbor_authority + 3, dredging_company),
      (harbor_authority, dredging_company + 3),
    ] {
      expect breaks(
        "award_names_kept_entities",
        "insert into award (agency_id, company_id, title) values ({agency}, {company}, 'x')",
      )
    }
  })
}

// ## Records

const retracted_by_admin: Sql =
  "status = 'retracted', retracted_by = 1, retracted_at = now(), reason = 'Misread'"

test "the database refuses to reword or delete a record" {
  with_server(() => {
    desk = open_desk()
    id = desk.enter(appointment, "started_in", "2019")
    changes: List<sql.Fragment<Tampering>> = [
      "id = 9",
      "term_id = 2",
      "says = 'ended_in'",
      "period = '2019-01-01'",
      "source = 'x'",
      "quote = 'x'",
      "entered_by = 1",
      "entered_at = '2001-01-01'",
    ]
    for change in changes {
      expect breaks("record_is_only_reviewed", "update record set {accepted_by_editor}, {change}")
    }

    expect breaks("record_is_kept", "delete from record")
    expect run_sql("truncate record") fails
    expect run_sql("update record set {accepted_by_editor}") == 1
    expect desk.editor.get("/records/{id}").text_at("period") == "2019"
  })
}

test "the database lets a record count only once an editor has reviewed it" {
  with_server(() => {
    _ = open_desk().enter(appointment, "started_in", "2019")
    expect breaks(
      "record_starts_pending",
      """
        insert into record (term_id, says, period, source, entered_by, status, reviewed_by, reviewed_at)
        values (1, 'ended_in', '2020', 'x', 2, 'accepted', 3, now())
        """,
    )
    expect breaks("review_fits_status", "update record set status = 'accepted'")
    expect breaks("review_fits_status", "update record set status = 'accepted', reviewed_by = 3")
    expect breaks("review_fits_status", "update record set {accepted_by_editor}, retracted_by = 3")
    expect breaks(
      "review_fits_status",
      "update record set status = 'rejected', reviewed_by = 3, reviewed_at = now()",
    )
    expect breaks(
      "record_is_reviewed_by_editor",
      "update record set status = 'accepted', reviewed_by = 2, reviewed_at = now()",
    )
    expect breaks(
      "record_is_only_reviewed",
      "update record set {retracted_by_admin}, reviewed_by = 3, reviewed_at = now()",
    )
  })
}

test "the database keeps who accepted a record and when, and makes a retraction final" {
  with_server(() => {
    _ = open_desk().establish(appointment, "started_in", "2019")
    changes: List<sql.Fragment<Tampering>> = ["reviewed_by = 1", "reviewed_at = '2001-01-01'"]
    for change in changes {
      expect breaks(
        "retraction_keeps_acceptance",
        "update record set {retracted_by_admin}, {change}",
      )
    }

    expect breaks(
      "record_is_reviewed_by_editor",
      """
        update record set status = 'retracted', retracted_by = 2, retracted_at = now(), reason = 'x'
        """,
    )
    expect run_sql("update record set {retracted_by_admin}") == 1
    expect breaks(
      "record_is_only_reviewed",
      """
        update record set status = 'accepted', retracted_by = null, retracted_at = null, reason = null
        """,
    )
  })
}

// ## Merges

const undone_by_editor: Sql =
  "status = 'undone', undone_by = 3, undone_at = now(), undo_reason = 'Not the same'"

test "the database refuses to reword or delete a merge, or to credit a reporter with one" {
  with_server(() => {
    desk = open_desk()
    id = desk.merge("term", desk.add_directorship(ada), directorship).int_at("id")
    changes: List<sql.Fragment<Tampering>> = [
      "kind = 'award'",
      "duplicate_id = 1",
      "into_id = 1",
      "reason = 'x'",
      "merged_by = 1",
      "merged_at = '2001-01-01'",
    ]
    for change in changes {
      expect breaks("merge_is_only_undone", "update merger set {undone_by_editor}, {change}")
    }

    expect breaks("undo_fits_status", "update merger set status = 'undone', undone_by = 3")
    expect breaks("recheck_follows_undo", "update merger set records_to_recheck = array[1]")
    expect breaks(
      "merge_is_undone_by_editor",
      "update merger set status = 'undone', undone_by = 2, undone_at = now(), undo_reason = 'x'",
    )
    expect breaks(
      "merge_is_made_by_editor",
      "insert into merger (kind, duplicate_id, into_id, reason, merged_by) values ('term', 3, 2, 'x', 2)",
    )

    expect desk.undo(id).status() == 200
    expect breaks("merge_is_only_undone", "update merger set undo_reason = 'x'")
    expect breaks("merge_is_only_undone", "update merger set records_to_recheck = array[1]")
    expect breaks("merge_is_kept", "delete from merger")
  })
}

test "the database keeps a merge's same_terms when it's undone" {
  with_server(() => {
    desk = open_split_career()
    expect desk.merge("entity", a_vale, ada, [(vales_directorship, directorship)]).status() == 201
    expect breaks(
      "merge_keeps_same_terms",
      "update merger set {undone_by_editor}, same_terms = null",
    )
  })
}

test "the database keeps a duplicate's kept id at the end of its chain" {
  with_server(() => {
    desk = open_desk()
    (second, third) = (desk.add_directorship(ada), desk.add_directorship(ada))
    expect desk.merge("term", third, second).status() == 201
    expect desk.merge("term", second, directorship).status() == 201
    expect breaks("duplicate_leads_to_kept", "update duplicate set kept_id = into_id")
  })
}

test "the database has no duplicate that a standing merge doesn't name" {
  with_server(() => {
    desk = open_split_career()
    expect desk.merge("entity", a_vale, ada, [(vales_directorship, directorship)]).status() == 201
    rule = "duplicate_has_standing_merge"
    expect breaks(rule, "update merger set {undone_by_editor}")

    // This one has no terms, whose own rule would refuse a change first.
    twin = add_entity(desk.reporter, "person", "Ms Vale").int_at("id")
    expect desk.merge("entity", twin, ada).status() == 201
    for id in [twin, vales_directorship] {
      expect breaks(rule, "update duplicate set id = 9 where id = {id}")
      expect breaks(rule, "update duplicate set into_id = 9, kept_id = 9 where id = {id}")
      expect breaks(rule, "update duplicate set kind = 'award' where id = {id}")
    }
  })
}
