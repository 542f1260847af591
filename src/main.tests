// Starts the real server beside a database, on a simulated network and clock. The scenes that use
// it are in scenes/.

import sql
import server/db { Schema }
import server/test_db

pub fn with_server(scene: fn()) { test_db.run(main, database.Migrations.steps, scene) }

// The server starts on an older database, which has these rows. Its last migration is the one whose
// statement has the words `up_to`.
pub fn with_older_database(up_to: Str, rows: Sql, scene: fn()) {
  steps = database.Migrations.steps
  last = steps.find_where(step => step.statement().with_placeholders().contains(up_to))
    else panic("no migration has those words")
  test_db.run(main, steps[..last + 1], inserts: [rows], scene)
}
