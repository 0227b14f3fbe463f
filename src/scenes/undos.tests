// Undoing a merge.
import json { Json }
import tasks
import server/scenarios { Reply, anonymous, wait }
import ../model
import ./helpers {
  Desk, Undone, a_vale, ada, add_entity, admin, admins_account, appointment, conflict, contract,
  directorship, dredging_company, editors_account, harbor_authority, open_desk, open_long_career,
  open_possible_overlap, open_split_career, record_body, review, terms_in_the_way, with_server,
}

with scenarios

test "only an editor merges or undoes, and an undone merge is still listed" {
  with_server(() => {
    desk = open_desk()
    second = desk.add_directorship(ada)
    unqualified = Desk { ..desk, editor: desk.reporter }
    expect unqualified.merge("term", second, directorship).status() == 403
    id = desk.merge("term", second, directorship).int_at("id")
    expect unqualified.undo(id).status() == 403 and desk.undo(99).status() == 404
    expect desk.editor.post("/merges/{id}/undo", `{"reason":" "}`).status() == 400

    undone = Desk { ..desk, editor: admin() }.undo(id)
    expect undone.status() == 200 and undone.text_at("status") == "undone"
    expect undone.int_at("merged_by") == editors_account
      and undone.text_at("reason") == "Entered twice"
    expect undone.int_at("undone_by") == admins_account
      and undone.text_at("undo_reason") == "Not the same"
    expect undone.contains("undone_at") and conflict(desk.undo(id)) == "wrong_status"

    anew = desk.merge("term", second, directorship)
    expect conflict(desk.undo(id)) == "wrong_status"
    expect desk.reporter.get("/merges").json_at("items") == "[{undone.body},{anew.body}]"
    expect anonymous().get("/merges").status() == 401
  })
}

test "after an undo, a record belongs to the term that its request named" {
  names_duplicate = each(true, false)
  with_server(() => {
    desk = open_long_career(awarded_in: "2019-09-12")
    second = desk.add_directorship(ada)
    _ = desk.date_term(second, "2019", "2022")
    merge = desk.merge("term", second, directorship).int_at("id")
    _ = desk.establish(
      if names_duplicate { second } else { directorship },
      "serving_by",
      "spring 2019",
    )
    expect desk.finding().text_at("verdict") == "certain"

    expect desk.undo(merge).status() == 200
    finding = json.decode<model.Finding>(desk.finding().body)
    listed = finding.directorships.map(term => term.id)
    if names_duplicate {
      expect finding.verdict == "certain" and listed == [second]
    } else {
      expect finding.verdict == "possible" and listed == [directorship, second]
    }
  })
}

test "undoing the middle of a chain leaves both of its ends merged" {
  with_server(() => {
    desk = open_desk()
    for id in 1..6 {
      next = desk.add_contract()
      expect desk.merge("award", id, next).int_at("id") == id
    }

    expect desk.undo(4).status() == 200
    expect List.filled_by(6, at => desk.reporter.get("/awards/{at + 1}").int_at("id"))
      == [4, 4, 4, 4, 6, 6]
  })
}

// ## A merge that another needs

test "a merge can't be undone while another needs it" {
  with_server(() => {
    desk = open_long_career(awarded_in: "2019-09-12")
    _ = desk.date_term(directorship, "2015", "2022")
    harbour = add_entity(desk.reporter, "agency", "Harbour Authority").int_at("id")
    second = desk.add_award(harbour, dredging_company).int_at("id")
    _ = desk.establish(second, "awarded_in", "2018")
    expect desk.merge("award", second, contract).status() == 400

    of_agencies = desk.merge("entity", harbour, harbor_authority).int_at("id")
    expect desk.verdicts() == ["certain", "certain"]
    of_awards = desk.merge("award", second, contract).int_at("id")
    expect desk.verdicts() == ["blocked"]
    expect desk.finding().json_at("conflicting_record_ids") == "[3,6]"

    before = desk.research()
    refusal = desk.undo(of_agencies)
    expect conflict(refusal) == "merge_in_use" and refusal.contains("Merge {of_awards} ")
    expect desk.research() == before
    expect desk.undo(of_awards).status() == 200 and desk.undo(of_agencies).status() == 200
    expect desk.verdicts() == ["certain"]
  })
}

test "a merge can't be undone while another's same_terms need it" {
  with_server(() => {
    desk = open_desk()
    person = add_entity(desk.reporter, "person", "A. Vale").int_at("id")
    company = add_entity(desk.reporter, "company", "BW Dredging").int_at("id")
    term = desk.add_directorship(person, company)
    expect desk.merge("entity", person, ada, []).json_at("same_terms") == "[]"
    expect desk.merge("entity", company, dredging_company, [(term, directorship)]).int_at("id") == 2

    refusal = desk.undo(1)
    expect conflict(refusal) == "merge_in_use" and refusal.contains("Merge 2 ")
  })
}

test "an undo can't race with a merge that needs it, or leave behind what's being entered" {
  (first, undo_delay, others_delay) = (each(0..3), each(0ms, 100ms), each(0ms, 30ms))
  with_server(() => {
    desk = open_desk()
    harbour = add_entity(desk.reporter, "agency", "Harbour Authority").int_at("id")
    second = desk.add_award(harbour, dredging_company).int_at("id")
    merge = desk.merge("entity", harbour, harbor_authority).int_at("id")
    replies = tasks.map_index(3, at => {
      request = (at + first) % 3
      delay = if request == 0 { undo_delay } else { others_delay }
      if delay > 0ms { wait(delay) }
      match request {
        0 => desk.undo(merge)
        1 => desk.merge("award", second, contract)
        else => desk.add_award(harbour, dredging_company)
      }
    })

    statuses = replies.map(reply => reply.status()).sorted()
    listed = desk.ids_listed("/awards?agency_id={harbour}")
    if statuses.has(200) {
      expect statuses == [200, 201, 400] and listed.size == 2 and listed[0] == second
    } else {
      expect statuses == [201, 201, 409] and listed.size == 2 and listed[0] == contract
    }
  })
}

// ## What an undo leaves to recheck

test "an undo names the evidence that went to the wrong person, and changes none of it" {
  with_server(() => {
    desk = open_long_career(awarded_in: "2019-09-12")
    _ = desk.establish(directorship, "serving_in", "2019")
    _ = desk.enter(directorship, "started_by", "2020")
    expect add_entity(desk.reporter, "person", "A. Vale").int_at("id") == a_vale
    bos_seat = desk.add_directorship(add_entity(desk.reporter, "person", "Bo Lund").int_at("id"))
    expect desk.verdicts() == ["possible"]

    merge = desk.merge("entity", a_vale, ada)
    expect terms_in_the_way(desk.add_term("directorship", a_vale, dredging_company))
      == [directorship]
    his = desk.establish(directorship, "serving_throughout", "2019")
    pending = desk.enter(appointment, "serving_in", "2010")
    _ = review(desk.editor, desk.enter(directorship, "ended_in", "2017"), "reject")
    _ = desk.enter(contract, "awarded_by", "2020")
    _ = desk.establish(bos_seat, "serving_in", "2019")
    expect not merge.contains("records_to_recheck")
    expect not desk.reporter.get("/merges").contains("records_to_recheck")

    before = desk.reporter.get("/records").body
    undone = desk.undo(merge.int_at("id"))
    expect undone.json_at("records_to_recheck") == "[{his},{pending}]"
    expect desk.reporter.get("/records").body == before and desk.verdicts() == ["certain"]

    expect review(desk.editor, his, "retract").status() == 200 and desk.verdicts() == ["possible"]
    expect desk.reporter.get("/merges").json_at("items") == "[{undone.body}]"
  })
}

test "an undo names what was entered about merged awards, or about a company's terms and awards" {
  with_server(() => {
    desk = open_desk()
    second = desk.add_contract()
    expect desk.merge("award", second, contract).int_at("id") == 1
    for id in [second, contract] { _ = desk.establish(id, "awarded_in", "2019") }
    expect desk.undo(1).json_at("records_to_recheck") == "[1,2]"

    expect desk.merge("award", second, contract).int_at("id") == 2
    expect desk.undo(2).json_at("records_to_recheck") == "[]"

    limited = add_entity(desk.reporter, "company", "Brightwater Ltd").int_at("id")
    expect desk.merge("entity", limited, dredging_company).int_at("id") == 3
    _ = desk.establish(directorship, "serving_in", "2019")
    _ = desk.establish(contract, "awarded_in", "2019")
    _ = desk.establish(appointment, "serving_in", "2019")
    expect desk.undo(3).json_at("records_to_recheck") == "[3,4]"
  })
}

test "a retried undo names the same records, even if they've since been retracted" {
  with_server(() => {
    desk = open_possible_overlap()
    twin = add_entity(desk.reporter, "person", "A. Vale").int_at("id")
    merge = desk.merge("entity", twin, ada).int_at("id")
    record = desk.establish(directorship, "serving_throughout", "2019")

    retrying = Desk { ..desk, editor: desk.editor.with_header("idempotency-key", "k") }
    undone = retrying.undo(merge)
    expect undone.json_at("records_to_recheck") == "[{record}]"
    expect review(desk.editor, record, "retract").status() == 200

    repeat = retrying.undo(merge)
    expect repeat.status() == 200 and repeat.body == undone.body
    expect conflict(desk.undo(merge)) == "wrong_status"
  })
}

test "a refused undo names nothing, and each later one names what was entered during its merge" {
  with_server(() => {
    desk = open_possible_overlap()
    harbour = add_entity(desk.reporter, "agency", "Harbour Authority").int_at("id")
    second = desk.add_award(harbour, dredging_company).int_at("id")
    of_agencies = desk.merge("entity", harbour, harbor_authority).int_at("id")
    earlier = desk.establish(second, "awarded_in", "2019")
    of_awards = desk.merge("award", second, contract).int_at("id")

    expect conflict(desk.undo(of_agencies)) == "merge_in_use"
    listed = desk.reporter.get("/merges")
    expect listed.int_at("items.0.id") == of_agencies
    expect listed.text_at("items.0.status") == "standing"
      and not listed.contains("records_to_recheck")

    later = desk.establish(contract, "awarded_by", "2020")
    expect desk.undo(of_awards).json_at("records_to_recheck") == "[{later}]"
    expect desk.undo(of_agencies).json_at("records_to_recheck") == "[{earlier},{later}]"
  })
}

data Entered is Json { id: Int, entered_at: Moment }

test "a record that races with an undo is named if anything shows that it came first" {
  set_time_limit(120s)
  kind = each("term", "entity")
  with_server(() => {
    desk = open_split_career()
    (duplicate, kept) = if kind == "term" {
      (desk.add_directorship(ada), directorship)
    } else {
      (a_vale, ada)
    }

    body = record_body("term_id", directorship, "serving_in", "2019")
    for head_start in -10..10 {
      merge = desk.merge(kind, duplicate, kept, separate: true).int_at("id")
      replies: List<List<Reply>> = tasks.map_index(2, at => if at == 0 {
        wait(5ms * max(head_start, 0))
        [desk.undo(merge)]
      } else {
        wait(5ms * max(-head_start, 0))
        [desk.reporter.post("/records", body), desk.reporter.get("/merges")]
      })

      undone = json.decode<Undone>(replies[0][0].body)
      record = json.decode<Entered>(replies[1][0].body)
      if record.entered_at < undone.undone_at or replies[1][1].contains("standing") {
        expect undone.records_to_recheck == [record.id]
      }
    }
  })
}
