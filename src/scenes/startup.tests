// Starting the server on an empty database.
import server/scenarios { run_command }
import server/test_db
import ../main
import ./helpers { with_token }

with scenarios

fn has_tables() -> Bool {
  not test_db.rows("select tablename from pg_tables where schemaname = current_schema()").is_empty()
}

test "without an admin's token of 16 bytes, the server stops before it creates any table" {
  settings = each<List<Str>>([], ["ADMIN_TOKEN=123456789012345"])
  test_db.run(main.main, [], autostart: false, settings: settings, () => {
    outcome = run_command("")
    expect outcome.exit_code == 2 and outcome.stderr.contains("ADMIN_TOKEN")
    expect not has_tables()
  })
}

test "with an admin's token of 16 bytes, the server creates its tables and starts" {
  token = "1234567890123456"
  test_db.run(main.main, [], settings: ["ADMIN_TOKEN={token}"], () => {
    expect has_tables() and with_token("admin", token).get("/accounts").status() == 200
  })
}
