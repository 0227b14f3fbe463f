// Merging what was entered twice.
import json
import tasks
import server/scenarios
import ../model { Named }
import ./helpers {
  Desk, a_vale, ada, add_entity, all_pages, appointment, conflict, contract, directorship,
  dredging_company, harbor_authority, open_desk, open_long_career, open_possible_overlap,
  open_split_career, review, terms_in_the_way, vales_directorship, with_server,
}

with scenarios

// ## Terms and awards

test "merged terms are one spell, which either id names" {
  with_server(() => {
    desk = open_long_career(awarded_in: "2019-09-12")
    second = desk.add_directorship(ada)
    _ = desk.date_term(second, "2019", "2022")
    expect not desk.finding().contains("merge_ids")

    merge = desk.merge("term", second, directorship)
    expect merge.status() == 201
    expect merge.body.replace(merge.text_at("merged_at"), "")
      == `{"id":1,"kind":"term","duplicate_id":3,"into_id":2,"reason":"Entered twice","status":"standing","merged_by":3,"merged_at":""}`
    expect desk.reporter.get("/merges").json_at("items") == "[{merge.body}]"

    finding = desk.finding()
    expect finding.text_at("verdict") == "possible" and finding.json_at("merge_ids") == "[1]"
    expect finding.json_at("to_confirm")
      == `[{"event":"start","term_id":2,"earliest":"2019-01-01","latest":"2019-12-31"}]`

    mention = desk.establish(second, "serving_by", "spring 2019")
    expect desk.reporter.get("/records/{mention}").int_at("term_id") == second
    expect desk.finding().text_at("verdict") == "certain"
    for id in [directorship, second] {
      term = desk.reporter.get("/terms/{id}")
      expect term.int_at("id") == directorship and term.text_at("title") == "Member"
      expect term.json_at("record_ids") == "[4,5,6]"
      expect desk.ids_listed("/records?term_id={id}") == [4, 5, 6]
    }

    expect desk.ids_listed("/terms?") == [appointment, directorship]
    expect terms_in_the_way(desk.add_term("directorship", ada, dredging_company)) == [directorship]
  })
}

test "merged awards are one award, whose records may contradict each other" {
  with_server(() => {
    desk = open_long_career(awarded_in: "2019-09-12")
    _ = desk.date_term(directorship, "2015", "2022")
    second = desk.add_contract()
    third = desk.add_contract()
    _ = desk.establish(second, "awarded_in", "2018")
    expect desk.merge("award", second, contract).status() == 201
    expect desk.merge("award", contract, third).status() == 201

    expect desk.ids_listed("/awards?") == [third]
    page = desk.reporter.get("/findings")
    expect page.int_at("items.size") == 1 and page.int_at("items.0.award.id") == third
    expect page.json_at("items.0.conflicting_record_ids") == "[3,6]"
    expect page.json_at("items.0.merge_ids") == "[1,2]"
    for id in [contract, second, third] {
      expect desk.reporter.get("/findings?award_id={id}").body == page.body
      expect desk.reporter.get("/awards/{id}/findings/{ada}").text_at("verdict") == "blocked"
      expect desk.reporter.get("/awards/{id}").body == page.json_at("items.0.award")
      expect desk.ids_listed("/records?award_id={id}") == [3, 6]
    }
  })
}

test "a merge of terms or awards needs two that are alike, and aren't duplicates" {
  with_server(() => {
    desk = open_desk()
    company = add_entity(desk.reporter, "company", "Lund Gravel").int_at("id")
    agency = add_entity(desk.reporter, "agency", "Roads Office").int_at("id")
    bo = add_entity(desk.reporter, "person", "Bo Lund").int_at("id")

    // Each has a kind, two ids that are alike, and some that aren't like those.
    cases: List<(Text, Int, Int, List<Int>)> = [
      (
        "term",
        directorship,
        desk.add_directorship(ada),
        [desk.add_directorship(bo), desk.add_directorship(ada, company)],
      ),
      (
        "award",
        contract,
        desk.add_contract(),
        [
          desk.add_award(agency, dredging_company).int_at("id"),
          desk.add_award(harbor_authority, company).int_at("id"),
        ],
      ),
    ]
    for (kind, kept, twin, unlike) in cases {
      expect desk.merge(kind, twin, kept).status() == 201
      expect conflict(desk.merge(kind, twin, kept)) == "already_merged"
      expect conflict(desk.merge(kind, kept, twin)) == "already_merged"
      for id in [kept, twin] {
        for other in unlike + [id, 99] {
          expect desk.merge(kind, id, other).status() == 400
          expect desk.merge(kind, other, id).status() == 400
        }
      }
    }

    expect all_pages<Named>(desk.reporter, "/merges?", 1).map(merge => merge.id) == [1, 2]
  })
}

test "a merge of terms or awards may say that they're separate, which changes nothing" {
  with_server(() => {
    desk = open_possible_overlap()
    twins = [
      ("term", desk.add_directorship(ada), directorship),
      ("award", desk.add_contract(), contract),
    ]
    for (kind, second, kept) in twins {
      merge = desk.merge(kind, second, kept, separate: true)
      expect merge.status() == 201 and not merge.contains("separate")
      expect desk.reporter.get("/{kind}s/{second}").int_at("id") == kept
    }
  })
}

// ## Entities

test "merging a person who was entered twice finds her overlap, and an undo leaves no trace" {
  with_server(() => {
    desk = open_split_career()
    _ = desk.date_term(directorship, "2010", "2012")
    _ = desk.date_term(vales_directorship, "2018", "2022")
    expect desk.finding().text_at("verdict") == "ruled_out"
    before = desk.research()

    expect Desk { ..desk, editor: desk.reporter }.merge("entity", a_vale, ada).status() == 403
    for separate in [none, some(false)] {
      expect terms_in_the_way(desk.merge("entity", a_vale, ada, separate: separate))
        == [directorship, vales_directorship]
    }

    expect desk.research() == before
    expect desk.merge("entity", a_vale, ada, separate: true).int_at("id") == 1
    finding = desk.finding()
    expect finding.text_at("verdict") == "certain" and finding.json_at("merge_ids") == "[1]"
    expect finding.json_at("record_ids") == "[1,2,3,4,5,6,7]"
    expect finding.int_at("directorships.1.person_id") == ada
    expect desk.reporter.get("/awards/{contract}/findings/{a_vale}").body == finding.body
    both = `{"id":1,"kind":"person","name":"Ada Vale","also_known_as":["A. Vale"]}`
    expect finding.json_at("person") == both
    for filter in ["kind=person", "name=a.%20vale", "name=ada", "name=vale"] {
      expect desk.reporter.get("/entities?{filter}").json_at("items") == "[{both}]"
    }

    expect desk.ids_listed("/entities?kind=agency&name=a.%20vale").is_empty()
    expect conflict(add_entity(desk.reporter, "person", "A. Vale")) == "name_taken"

    expect desk.undo(1).status() == 200 and desk.research() == before
    expect not before.any(body => body.contains("also_known_as"))
  })
}

test "a kept company takes its duplicates along into a third, and back out" {
  with_server(() => {
    desk = open_long_career(awarded_in: "2019-09-12")
    limited = add_entity(desk.reporter, "company", "Brightwater Ltd").int_at("id")
    renamed = add_entity(desk.reporter, "company", "BW Dredging").int_at("id")
    brightwater = add_entity(desk.reporter, "company", "Brightwater").int_at("id")
    term = desk.add_directorship(ada, limited)
    _ = desk.date_term(term, "2015", "2022")
    award = desk.add_award(harbor_authority, brightwater).int_at("id")
    _ = desk.establish(award, "awarded_in", "2019-09-12")
    path = "/awards/{award}/findings/{ada}"
    expect desk.reporter.get(path).status() == 404

    expect desk.merge("entity", limited, renamed).status() == 201
    expect desk.merge("entity", renamed, brightwater).status() == 201
    finding = desk.reporter.get(path)
    expect finding.text_at("verdict") == "certain" and finding.json_at("merge_ids") == "[1,2]"
    expect finding.json_at("company.also_known_as") == `["Brightwater Ltd","BW Dredging"]`
    for company in [limited, renamed, brightwater] {
      expect terms_in_the_way(desk.add_term("directorship", ada, company)) == [term]
    }

    expect conflict(desk.merge("entity", brightwater, limited)) == "already_merged"
    expect desk.undo(2).status() == 200 and desk.reporter.get(path).status() == 404
    expect desk.reporter.get("/terms/{term}").int_at("organization_id") == renamed
  })
}

test "a merge of entities needs two of one kind, and a reason" {
  with_server(() => {
    desk = open_split_career()
    for id in [ada, dredging_company, 99] { expect desk.merge("entity", ada, id).status() == 400 }
    expect desk.merge("entity", a_vale, ada, reason: " \u{ad}").status() == 400
    expect desk.merge("person", a_vale, ada).status() == 400
    expect desk.ids_listed("/merges?").is_empty()
  })
}

// ## Terms that meet

test "terms that are merged along with their people are undone with them" {
  with_server(() => {
    desk = open_split_career()
    late_end = desk.date_term(directorship, "2015", "2022")
    early_end = desk.date_term(vales_directorship, "2015", "2017")
    expect desk.verdicts() == ["certain"]

    merge = desk.merge("entity", a_vale, ada, [(vales_directorship, directorship)])
    expect merge.status() == 201
    expect merge.json_at("same_terms") == `[{"duplicate_id":3,"into_id":2}]`
    finding = desk.finding()
    expect finding.text_at("verdict") == "blocked"
    expect finding.json_at("conflicting_record_ids") == "[{late_end},{early_end}]"
    expect finding.int_at("directorships.size") == 1 and finding.json_at("merge_ids") == "[1]"
    expect desk.reporter.get("/terms/{vales_directorship}").int_at("id") == directorship
    for id in [directorship, vales_directorship] {
      page = json.parse(desk.reporter.get("/records?term_id={id}").body)
      expect page.at("items").items().map(item => item.at("term_id").int()) == [2, 2, 3, 3]
    }

    expect review(desk.editor, early_end, "retract").status() == 200
    expect desk.verdicts() == ["certain"]
    expect desk.undo(1).json_at("same_terms") == merge.json_at("same_terms")
    expect desk.ids_listed("/terms?person_id={a_vale}") == [vales_directorship]
    expect desk.ids_listed("/records?status=retracted") == [early_end]
  })
}

test "same_terms are merged in order, and may only name terms that meet" {
  with_server(() => {
    desk = open_split_career()
    (first, second, third) = (directorship, vales_directorship, desk.add_directorship(a_vale))
    office = desk.add_term("appointment", a_vale, harbor_authority).int_at("id")
    company = add_entity(desk.reporter, "company", "Lund Gravel").int_at("id")
    elsewhere = (desk.add_directorship(ada, company), desk.add_directorship(ada, company))
    before = desk.research()

    for pair in [elsewhere, (office, first), (first, first), (99, first), (first, 99)] {
      refusal = desk.merge("entity", a_vale, ada, [(second, first), pair], separate: true)
      expect refusal.status() == 400 and refusal.text_at("field") == "same_terms"
    }

    expect desk.merge("term", third, second, same_terms: []).status() == 400
    expect desk.merge("entity", a_vale, ada, List.filled(101, (second, first))).status() == 400
    for pair in [(second, first), (first, second), (third, second)] {
      expect conflict(desk.merge("entity", a_vale, ada, [(second, first), pair]))
        == "already_merged"
    }

    expect terms_in_the_way(desk.merge("entity", a_vale, ada, [(third, second)]))
      == [appointment, first, second, office]
    expect terms_in_the_way(desk.merge("entity", a_vale, ada, [(third, second), (second, first)]))
      == [appointment, office]
    expect desk.research() == before and desk.ids_listed("/merges?").is_empty()

    all = [(third, second), (second, first), (appointment, office)]
    expect desk.merge("entity", a_vale, ada, all).status() == 201
    expect desk.ids_listed("/terms?") == [first, office, elsewhere.0, elsewhere.1]
    expect desk.undo(1).status() == 200 and desk.research() == before
  })
}

test "a pair of same_terms may be from one side, if the other side has a term there too" {
  with_server(() => {
    desk = open_split_career()
    company = add_entity(desk.reporter, "company", "Lund Gravel").int_at("id")
    elsewhere = (desk.add_directorship(a_vale, company), desk.add_directorship(a_vale, company))
    refusal = desk.merge("entity", a_vale, ada, [elsewhere], separate: true)
    expect refusal.status() == 400 and refusal.text_at("field") == "same_terms"

    beside_adas = (desk.add_directorship(a_vale), vales_directorship)
    expect desk.merge("entity", a_vale, ada, [beside_adas], separate: true).status() == 201
    expect desk.ids_listed("/terms?organization_id={dredging_company}")
      == [directorship, vales_directorship]
  })
}

test "a refused merge names the first ten terms, even if they have no records" {
  with_server(() => {
    desk = open_split_career()
    for _ in 0..9 { _ = desk.add_directorship(a_vale) }
    expect terms_in_the_way(desk.merge("entity", ada, a_vale)) == List.filled_by(10, at => at + 2)
  })
}

// ## Merges that race

test "when sixteen requests merge two people at once, half each way, one merge stands" {
  with_server(() => {
    desk = open_desk()
    ids = [ada, add_entity(desk.reporter, "person", "A. Vale").int_at("id")]
    desks = List.filled_by(16, at => Desk {
      ..desk,
      editor: desk.editor.with_header("idempotency-key", "key {at}"),
    })

    replies = tasks.map_index(16, at => desks[at].merge("entity", ids[at % 2], ids[1 - at % 2]))
    winner = replies.find_where(reply => reply.status() == 201) else panic("none was made")
    for at, reply in replies {
      if at != winner { expect conflict(reply) == "already_merged" }
    }

    repeat = desks[winner].merge("entity", ids[winner % 2], ids[1 - winner % 2])
    expect repeat.status() == 201 and repeat.body == replies[winner].body
    expect desk.ids_listed("/merges?") == [repeat.int_at("id")]

    statuses = tasks.map_index(4, _ => desk.undo(repeat.int_at("id")).status())
    expect statuses.sorted() == [200, 409, 409, 409]
  })
}

test "a merge and a new term that come at once can't give a person a second term" {
  first = each(0, 1)
  with_server(() => {
    desk = open_desk()
    twin = add_entity(desk.reporter, "person", "A. Vale").int_at("id")
    statuses = tasks.map_index(2, at => if at == first {
      desk.merge("entity", twin, ada).status()
    } else {
      desk.add_term("directorship", twin, dredging_company).status()
    })

    expect statuses.sorted() == [201, 409]
  })
}
