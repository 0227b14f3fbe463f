// The limit of 200 accepted records. test/largest.py also tries it on the built server.
import tasks
import server/scenarios
import ../narrowing { Says }
import ./helpers {
  a_vale, accepted_by_editor, ada, conflict, contract, directorship, open_desk, open_split_career,
  review, run_sql, vales_directorship, with_server,
}

with scenarios

// This goes around the routes, since hundreds of requests would be slow.
fn accept_mentions(count: Int, term_id: Int? = none, award_id: Int? = none) {
  says = if term_id is none { Says.awarded_in } else { Says.serving_in }
  _ = run_sql("""
    insert into record (term_id, award_id, says, period, source, entered_by)
    select {term_id}, {award_id}, {says}, '2019', 'x', 2 from generate_series(1, {count})
    """)
  expect run_sql("update record set {accepted_by_editor} where status = 'pending'") == count
}

test "serving throughout a period counts as one toward the limit on accepted records" {
  with_server(() => {
    desk = open_desk()
    accept_mentions(199, term_id: directorship)
    _ = desk.establish(directorship, "serving_throughout", "2019")
    extra = desk.enter(directorship, "serving_throughout", "2020")
    expect conflict(review(desk.editor, extra, "accept")) == "too_many_records"
  })
}

test "the limit on accepted records counts across merged people" {
  with_server(() => {
    desk = open_split_career()
    spare = desk.establish(directorship, "serving_in", "2019")
    accept_mentions(119, term_id: directorship)
    accept_mentions(81, term_id: vales_directorship)
    expect conflict(desk.merge("entity", a_vale, ada)) == "term_exists"
    expect conflict(desk.merge("entity", a_vale, ada, separate: true)) == "too_many_records"
    expect desk.ids_listed("/merges?").is_empty()

    expect review(desk.editor, spare, "retract").status() == 200
    merge = desk.merge("entity", a_vale, ada, separate: true).int_at("id")
    more = [directorship, vales_directorship].map(id => desk.enter(id, "serving_in", "2019"))
    for id in more {
      expect conflict(review(desk.editor, id, "accept")) == "too_many_records"
    }

    expect desk.undo(merge).status() == 200
    for id in more { expect review(desk.editor, id, "accept").status() == 200 }
  })
}

test "the limit on accepted records counts across merged awards" {
  with_server(() => {
    desk = open_desk()
    second = desk.add_contract()
    third = desk.add_contract()
    spare = desk.establish(contract, "awarded_in", "2019")
    for id in [second, third] { accept_mentions(100, award_id: id) }
    expect desk.merge("award", second, contract).status() == 201
    expect conflict(desk.merge("award", third, contract)) == "too_many_records"
    expect conflict(desk.merge("award", contract, third)) == "too_many_records"

    expect review(desk.editor, spare, "retract").status() == 200
    expect desk.merge("award", contract, third).status() == 201
    for id in [contract, second, third] {
      more = desk.enter(id, "awarded_in", "2019")
      expect conflict(review(desk.editor, more, "accept")) == "too_many_records"
    }
  })
}

test "a merge and an acceptance that come at once can't pass the limit" {
  first = each(0, 1)
  with_server(() => {
    desk = open_split_career()
    for id in [directorship, vales_directorship] { accept_mentions(100, term_id: id) }
    last = desk.enter(vales_directorship, "serving_in", "2019")
    replies = tasks.map_index(2, at => if at == first {
      desk.merge("entity", a_vale, ada, separate: true)
    } else {
      review(desk.editor, last, "accept")
    })

    expect replies.filter(reply => reply.status() > 201).map(conflict) == ["too_many_records"]
  })
}
