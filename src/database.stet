// The tables.
import server/db
import server/idempotency_sql

pub type Migrations {}

// At startup the server runs any of these that it hasn't run before. To change a table, add a step
// at the end, and never edit one that has run.
pub Migrations is db.Schema {
  steps = [
    db.app_id("bb88cce0cae5c111"),
    idempotency_sql.create_table,
    db.step(
      "create_plant",
      "create table plant (id text primary key, name text not null, time_zone text not null)",
    ),
  ]
}
