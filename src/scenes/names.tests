// Which names count as the same, and which text is refused.
import json
import server/scenarios { Reply }
import ./helpers {
  ada, add_account, add_entity, admin, appointment, conflict, directorship, open_possible_overlap,
  search, with_server,
}

with scenarios

test "a name is entered once for each kind, however it's capitalized or spaced" {
  with_server(() => {
    rae = add_account("rae", "reporter")
    expect add_entity(rae, "person", "Ada Vale").status() == 201
    expect add_entity(rae, "person", " ada  VALE").text_at("code") == "name_taken"
    expect add_entity(rae, "company", "Ada Vale").status() == 201
    expect add_entity(rae, "agency", " ").status() == 400
    expect rae.get("/entities").int_at("items.size") == 2
    expect rae.get("/entities?kind=person&name=vale").int_at("items.size") == 1
    expect rae.get("/entities?name=%25").int_at("items.size") == 0
  })
}

test "a name that's pasted with a no-break space or a soft hyphen is the same name" {
  with_server(() => {
    rae = add_account("rae", "reporter")
    expect add_entity(rae, "person", "Ada\u{a0}Vale").text_at("name") == "Ada\u{a0}Vale"
    expect add_entity(rae, "person", "Ada Vale").status() == 409
    expect add_entity(rae, "person", "Ada Va\u{ad}le").status() == 409
    expect rae.get("/entities?name=ada%20vale").int_at("items.size") == 1
  })
}

test "a name that's pasted with curly quotes or dashes is the same name" {
  with_server(() => {
    rae = add_account("rae", "reporter")
    expect add_entity(rae, "person", "Sam O'Neil").status() == 201
    for name in ["Sam O’Neil", "sam oʼneil"] {
      refusal = add_entity(rae, "person", name)
      expect refusal.status() == 409 and refusal.text_at("code") == "name_taken"
    }

    expect search("o’neil") == ["Sam O'Neil"]
    expect add_entity(rae, "person", "Sam ONeil").status() == 201

    expect add_entity(rae, "company", "Lloyd–Hart “North”").text_at("name") == "Lloyd–Hart “North”"
    expect add_entity(rae, "company", `Lloyd-Hart "North"`).status() == 409
    expect add_entity(rae, "company", `Lloyd Hart "North"`).status() == 201
  })
}

test "a Turkish name in capitals is the same name, but other accents still count" {
  with_server(() => {
    rae = add_account("rae", "reporter")
    for name in ["Ayşe Yılmaz", "Ayse Yilmaz", "Ali Demir", "Νίκος Παπάς", "ΝΙΚΟΣ ΠΑΠΑΣ"] {
      expect add_entity(rae, "person", name).text_at("name") == name
    }

    for name in ["AYŞE YILMAZ", "Ayşe Yilmaz", "ALİ DEMİR", "ALI\u{307} DEMI\u{307}R"] {
      expect conflict(add_entity(rae, "person", name)) == "name_taken"
    }

    for part in ["YILMAZ", "Yılmaz"] { expect search(part) == ["Ayşe Yılmaz", "Ayse Yilmaz"] }
  })
}

test "a name that's pasted with a control character or a Braille blank is the same name" {
  with_server(() => {
    rae = add_account("rae", "reporter")
    for name in ["Cy Moreland", "Bo Lu\u{2}nd"] {
      expect add_entity(rae, "person", name).text_at("name") == name
    }

    for name in ["Cy More\u{2}land", "Cy Moreland\u{7f}", "Cy\u{2800}Moreland", "Cy\tMoreland"] {
      expect conflict(add_entity(rae, "person", name)) == "name_taken"
    }

    expect search("Lund") == ["Bo Lu\u{2}nd"]
    expect add_entity(rae, "person", "Cy More\u{0}land").status() == 400
  })
}

// ## Every field that takes text

// `others` has the rest of a request's body.
data TextField { path: Text, name: Text, max_length: Size, others: Text = "" }

fn TextField.send(self, text: Str) -> Reply {
  admin().post(@path, "\{{@others}\"{@name}\":{json.quote(text)}}")
}

fn TextField.refuses(self, text: Str) -> Bool {
  reply = @send(text)
  reply.status() == 400 and reply.text_at("field") == @name
}

// Opens a desk on which each field's request can succeed once.
fn open_text_fields() -> List<TextField> {
  desk = open_possible_overlap()
  pending = desk.enter(appointment, "serving_in", "2019")
  accepted = desk.establish(appointment, "serving_in", "2019")
  expect desk.merge("term", desk.add_directorship(ada), directorship).int_at("id") == 1
  expect desk.add_directorship(ada) == 4

  term = `"kind":"appointment","person_id":1,"organization_id":2,"separate":true,`
  award = `"agency_id":2,"company_id":3,`
  record = `"term_id":1,"says":"serving_in","period":"2019",`
  merge = `"kind":"term","duplicate_id":4,"into_id":2,`
  [
    TextField { path: "/accounts", name: "name", max_length: 100, others: `"role":"editor",` },
    TextField { path: "/entities", name: "name", max_length: 200, others: `"kind":"person",` },
    TextField { path: "/terms", name: "title", max_length: 200, others: term },
    TextField { path: "/awards", name: "title", max_length: 200, others: award },
    TextField { path: "/records", name: "source", max_length: 2000, others: record },
    TextField {
      path: "/records",
      name: "quote",
      max_length: 2000,
      others: record + `"source":"x",`,
    },
    TextField { path: "/records/{pending}/reject", name: "reason", max_length: 2000 },
    TextField { path: "/records/{accepted}/retract", name: "reason", max_length: 2000 },
    TextField { path: "/merges", name: "reason", max_length: 2000, others: merge },
    TextField { path: "/merges/1/undo", name: "reason", max_length: 2000 },
  ]
}

test "no name, title, source, quote or reason can be only control characters and blanks" {
  with_server(() => {
    for field in open_text_fields() {
      for text in ["\u{1}", "\u{2800}", " \u{9d}"] { expect field.refuses(text) }
      expect field.send("x\u{1}").status() <= 201
    }
  })
}

test "the length of a name, title, source, quote or reason is counted in characters" {
  with_server(() => {
    for field in open_text_fields() {
      expect field.refuses("\u{e9}".repeat(field.max_length + 1))
      expect field.send("\u{e9}".repeat(field.max_length)).status() <= 201
    }
  })
}
