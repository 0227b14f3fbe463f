// The server starts on rows that an earlier release stored.
import sql
import unicode
import server/db { Schema }
import server/scenarios { anonymous, becomes_true, start }
import server/test_db
import ../database
import ../main
import ../model
import ../names { name_key }
import ../samples { mark_groups }
import ./helpers {
  Desk, ada, add_entity, admin, admin_setting, all_pages, conflict, dredging_company, review,
  run_sql, search, terms_in_the_way, with_token,
}

with scenarios

// The earlier releases, and how many of the migrations each had. One that's higher in the list also
// lacked all that those below it did.
table Release           | migration_count: Size {
  // A no-break space or a soft hyphen made a name another name. It accepted a backward range, and
  // could store a token for the first admin.
  before_pasted_names   | 21

  // It added a second term without being told that it's separate. It accepted "2011-12", and a
  // curly quote or a dash made a name another name.
  before_separate_terms | 25

  // Nothing could be merged.
  before_merges         | 30

  // An undo named no records to recheck. It accepted "2010-11..2011-12", and a control character or
  // a Turkish i made a name another name.
  before_rechecks       | 48
}

// Starts on a database in which that release left these rows.
fn with_upgraded_server(from: Release, rows: Sql, scene: fn()) {
  migrations = database.Migrations.steps[..from.migration_count]
  test_db.run(main.main, migrations, settings: [admin_setting], inserts: [rows], scene)
}

fn admins_desk() -> Desk { Desk { reporter: admin(), editor: admin() } }

// An official, an agency, a company, an appointment and an award, with the ids that `open_desk`
// gives those. Records 1 and 2 are pending, and have the official in office from 2005 to 2024.
const one_official: Sql = """
  insert into entity (kind, name, name_key)
    values ('person', 'Sam O''Neil', 'sam o''neil'), ('agency', 'x', 'x'), ('company', 'x', 'x');
  insert into term (kind, person_id, organization_id, title) values ('appointment', 1, 2, 'x');
  insert into award (agency_id, company_id, title) values (2, 3, 'x');
  insert into record (term_id, says, period, source, entered_by)
    values (1, 'started_in', '2005', 'x', 1), (1, 'ended_in', '2024', 'x', 1)
  """

const accepted_by_admin: Sql = "status = 'accepted', reviewed_by = 1, reviewed_at = now()"

// ## Tokens

test "a second token that an earlier release gave the first admin stops working" {
  rows: Sql = """
    update account set token_hash = sha256('a second token for the admin');
    insert into account (name, role, token_hash) values ('al', 'admin', sha256('the token of another'))
    """
  with_upgraded_server(:before_pasted_names, rows, () => {
    expect with_token("admin", "a second token for the admin").get("/entities").status() == 401
    expect with_token("al", "the token of another").get("/entities").status() == 200
  })
}

// ## Names

test "pasted names that an earlier release stored are found, and can't be entered again" {
  rows: Sql = """
    insert into entity (kind, name, name_key)
    select 'person', name, lower(name) from unnest(array[
      'Ada\u{a0}Vale', 'Ada Vale', '\u{200e} Ada Va\u{ad}le',
      'Bo\u{202f}Lund', 'Bo \u{3000}Lund\u{e0001}', 'Zoe\u{200b}\u{308} Moss']) name
    """
  with_upgraded_server(:before_pasted_names, rows, () => {
    for (part, count) in [("ada%20vale", 3), ("bo%C2%A0lund", 2), ("zo%C3%AB", 1)] {
      expect admin().get("/entities?name={part}").int_at("items.size") == count
    }

    for name in ["Ada\u{a0}Vale", "Bo Lund", "Bo\u{202f}Lund", "Zoë Moss"] {
      expect add_entity(admin(), "person", name).status() == 409
    }

    expect admin().get("/entities").text_at("items.0.name") == "Ada\u{a0}Vale"
  })
}

test "curly names that an earlier release stored are found, and can't be entered again" {
  rows: Sql = """
    insert into entity (kind, name, name_key)
    select 'person', name, lower(name)
    from unnest(array['Sam O''Neil', 'Sam O’Neil', 'Jo D’Arcy']) name
    """
  with_upgraded_server(:before_separate_terms, rows, () => {
    for part in ["O'Neil", "O’Neil"] { expect search(part) == ["Sam O'Neil", "Sam O’Neil"] }
    for name in ["Sam O'Neil", "Sam O’Neil", "Jo D'Arcy"] {
      expect add_entity(admin(), "person", name).status() == 409
    }
  })
}

test "a stored name is found by each mark of its group, in every kind, and can't be entered again" {
  // For each mark, these are three twins of each kind. Its place in the list keeps its name apart.
  rows: Sql = """
    insert into entity (kind, name, name_key)
    select kind, name, name from
      unnest(array['person', 'agency', 'company']) kind,
      unnest(array[39, 8216, 8217, 700, 34, 8220, 8221, 45, 8208, 8209, 8210, 8211, 8212, 8213, 8722])
        with ordinality marks (code, place),
      unnest(array[' ', '\u{a0}', '\u{202f}']) space,
      concat('no.', space, place, chr(code), 'x', chr(code)) name
    """
  with_upgraded_server(:before_pasted_names, rows, () => {
    var place = 0
    for group in mark_groups {
      for stored in group.chars {
        place += 1
        for mark in group.chars { expect search("no. {place}{mark}x{stored}").size == 9 }
        for kind in ["person", "agency", "company"] {
          expect add_entity(admin(), kind, "No. {place}{stored}X{stored}").status() == 409
        }
      }
    }
  })
}

// The first Bo Lund is a person and the second a company, so they were never twins.
test "an upgrade tells twins apart within each kind, and a search sees only their names" {
  rows: Sql = """
    insert into entity (kind, name, name_key)
    select kind, name, lower(name) from (values
      ('person', 'Bo Lund'), ('company', 'Bo\u{a0}Lund'), ('person', 'Bo\u{202f}Lund')) old (kind, name)
    """
  with_upgraded_server(:before_pasted_names, rows, () => {
    expect add_entity(admin(), "company", "Bo Lund").status() == 409
    expect search("bo lund").size == 3 and search("2").is_empty() and search("3").is_empty()
  })
}

test "Turkish names that an earlier release stored are found, and can't be entered again" {
  rows: Sql = """
    insert into entity (kind, name, name_key) values
      ('person', 'Ayşe Yılmaz', 'ayşe yılmaz'), ('person', 'AYŞE YILMAZ', 'ayşe yilmaz'),
      ('person', 'ALİ DEMİR', 'ali\u{307} demi\u{307}r')
    """
  with_upgraded_server(:before_rechecks, rows, () => {
    expect search("yilmaz") == ["Ayşe Yılmaz", "AYŞE YILMAZ"] and search("demir") == ["ALİ DEMİR"]
    for name in ["Ayşe Yilmaz", "Ali Demir"] {
      expect conflict(add_entity(admin(), "person", name)) == "name_taken"
    }

    expect admins_desk().merge("entity", 2, 1).status() == 201
  })
}

test "names with control characters that an earlier release stored are listed, found and taken" {
  rows: Sql = """
    insert into entity (kind, name, name_key)
    select 'person', name, lower(name) from unnest(array['Cy More' || chr(2) || 'land', chr(1)]) name
    """
  with_upgraded_server(:before_rechecks, rows, () => {
    expect all_pages<model.Entity>(admin(), "/entities?", 10).map(entity => entity.name)
      == ["Cy More\u{2}land", "\u{1}"]
    expect search("moreland") == ["Cy More\u{2}land"]
    expect conflict(add_entity(admin(), "person", "Cy Moreland")) == "name_taken"
  })
}

// The key that the release `before_rechecks` gave a name that has no typeset marks.
fn earlier_key(name: Str) -> Text {
  visible = name.char_list().filter(char => not unicode.is_default_ignorable(char))
  unicode.name_key(unicode.words(visible.map(char => "{char}").join("")).join(" "))
}

data StoredName is sql.Row { name: Text, name_key: Text }

fn triples_of(pieces: [Text]) -> List<Text> {
  pieces.flat_map(one => pieces.flat_map(two => pieces.map(three => "{one}{two}{three}")))
}

test "an upgrade gives every stored name the key that a new one would get" {
  set_time_limit(120s)
  letters =
    triples_of(["", " ", "i", "I", "ı", "İ", "į", "z", "\u{307}", "\u{301}", "\u{323}", "\u{345}"])
  blanks = triples_of(["", " ", "\u{2800}", "\u{2}", "\u{9d}", "I", "z", "\u{307}", "\u{301}"])
  latin = List.filled_by(0xff, at => Char(u8(at + 1))).map(char => "{char}a{char}b {char} c{char}")
  names = (letters + blanks + latin).filter(name => not earlier_key(name).is_empty())

  // Twins that were already stored differ by tabs.
  var twins = Map<Text, Int>(), earlier_keys = List<Text>()
  for name in names {
    edit count = twins.get_or_insert(earlier_key(name), 0)
    earlier_keys.push(earlier_key(name) + "\t".repeat(count))
    count += 1
  }

  migrations = database.Migrations.steps[..Release.before_rechecks.migration_count]
  test_db.run(main.main, migrations, autostart: false, settings: [admin_setting], () => {
    _ = run_sql("""
      insert into entity (kind, name, name_key)
      select 'person', * from unnest({names}::text[], {earlier_keys}::text[])
      """)
    start([])
    expect becomes_true(1m, () => anonymous().get("/healthz").end is :status(200))
    with db.Pool = db.new_pool(), db.Db = test_db.of_scene() {
      stored = db.all<StoredName>("select name, name_key from entity order by id")
      expect stored.map(one => one.name) == names
      taken = Set.of(stored.map(one => one.name_key))
      for one in stored {
        key = name_key(one.name)
        expect one.name_key.cut('\t').0 == key and taken.has(key)
      }
    }
  })
}

// ## Terms and periods

test "a backward range that an earlier release stored doesn't make an overlap certain" {
  rows: Sql = """
    {one_official};
    insert into term (kind, person_id, organization_id, title) values ('directorship', 1, 3, 'x');
    insert into record (term_id, award_id, says, period, source, entered_by) values
      (2, null, 'serving_in', '2015', 'x', 1),
      (2, null, 'ended_in', '2019-06-30', 'x', 1),
      (null, 1, 'awarded_in', 'summer 2019..spring 2019', 'x', 1);
    update record set {accepted_by_admin}
    """
  with_upgraded_server(:before_pasted_names, rows, () => {
    expect admin().get("/awards/1/findings/1").text_at("verdict") == "possible"
    expect review(admin(), 5, "retract").text_at("period") == "summer 2019..spring 2019"
  })
}

test "a range of fiscal years that an earlier release stored means its months, and can be reviewed" {
  rows: Sql = """
    insert into entity (kind, name, name_key) values ('person', 'x', 'x'), ('company', 'x', 'x');
    insert into term (kind, person_id, organization_id, title) values ('directorship', 1, 2, 'x');
    insert into record (term_id, says, period, source, entered_by)
      values (1, 'ended_in', '2010-11..2011-12', chr(2), 1)
    """
  with_upgraded_server(:before_merges, rows, () => {
    listed = admin().get("/records?status=pending")
    expect listed.text_at("items.0.period") == "2010-11..2011-12"
    expect listed.text_at("items.0.source") == "\u{2}"
    expect review(admin(), 1, "accept").status() == 200
    expect admin().get("/terms/1").json_at("end")
      == `{"earliest":"2010-11-01","earliest_set_by":[1],"latest":"2011-12-31","latest_set_by":[1]}`
    expect review(admin(), 1, "retract").status() == 200
  })
}

test "a doubled term and a fiscal year that an earlier release stored mean what they did" {
  rows: Sql = """
    {one_official};
    insert into term (kind, person_id, organization_id, title)
      values ('directorship', 1, 3, 'x'), ('directorship', 1, 3, 'x');
    insert into record (term_id, award_id, says, period, source, entered_by) values
      (2, null, 'started_in', '2011-12', 'x', 1),
      (2, null, 'ended_in', '2020', 'x', 1),
      (3, null, 'ended_in', '2011', 'x', 1),
      (null, 1, 'awarded_in', '2012-03-15', 'x', 1),
      (2, null, 'started_in', '2011-12', 'x', 1);
    update record set {accepted_by_admin} where id < 7
    """
  with_upgraded_server(:before_separate_terms, rows, () => {
    desk = admins_desk()
    finding = desk.finding()
    expect finding.text_at("verdict") == "certain" and finding.int_at("directorships.size") == 2
    expect finding.json_at("record_ids") == "[1,2,3,4,5,6]"
    expect finding.json_at("directorships.0.start")
      == `{"earliest":"2011-12-01","earliest_set_by":[3],"latest":"2011-12-31","latest_set_by":[3]}`

    expect review(admin(), 7, "accept").text_at("period") == "2011-12"
    expect review(admin(), 3, "retract").status() == 200
    expect desk.finding().text_at("verdict") == "certain"
    expect terms_in_the_way(desk.add_term("directorship", ada, dredging_company)) == [2, 3]
  })
}

// ## Merges

test "twins that an earlier release stored can be merged, either way round" {
  (duplicate, kept) = each((1, 4), (4, 1))
  rows: Sql = """
    {one_official};
    insert into entity (kind, name, name_key) values ('person', 'Sam O’Neil', 'sam o''neil' || chr(9));
    insert into term (kind, person_id, organization_id, title) values ('directorship', 4, 3, 'x');
    insert into record (term_id, award_id, says, period, source, entered_by) values
      (2, null, 'started_in', '2015', 'x', 1),
      (2, null, 'ended_in', '2022', 'x', 1),
      (null, 1, 'awarded_in', '2019-09-12', 'x', 1);
    update record set {accepted_by_admin}
    """
  with_upgraded_server(:before_merges, rows, () => {
    desk = admins_desk()
    expect search("o'neil").size == 2 and desk.verdicts().is_empty()
    expect desk.merge("entity", duplicate, kept).status() == 201
    expect desk.ids_listed("/entities?name=o'neil") == [kept] and desk.verdicts() == ["certain"]
  })
}

test "an earlier release's merge names records to recheck only if it's undone after the upgrade" {
  rows: Sql = """
    insert into entity (kind, name, name_key) values ('agency', 'x', 'x'), ('company', 'x', 'x');
    insert into award (agency_id, company_id, title) values (1, 2, 'x'), (1, 2, 'x');
    insert into merger (kind, duplicate_id, into_id, reason, merged_by, merged_at) values
      ('award', 2, 1, 'x', 1, '2020-01-01'), ('award', 2, 1, 'x', 1, '2022-01-01');
    update merger set status = 'undone', undone_by = 1, undone_at = '2021-01-01', undo_reason = 'x'
      where id = 1;
    insert into duplicate (kind, id, into_id, kept_id, merge_id) values ('award', 2, 1, 1, 2);
    insert into record (award_id, says, period, source, entered_by, entered_at) values
      (1, 'awarded_in', '2019', 'x', 1, '2020-06-01'), (1, 'awarded_in', '2019', 'x', 1, '2022-06-01')
    """
  with_upgraded_server(:before_rechecks, rows, () => {
    desk = admins_desk()
    listed = admin().get("/merges")
    expect listed.int_at("items.size") == 2 and not listed.contains("records_to_recheck")
    expect desk.undo(2).json_at("records_to_recheck") == "[2]"
    expect admin().get("/merges").json_at("items.0") == listed.json_at("items.0")
  })
}
