// The tables.
import server/db
import server/idempotency_sql

pub type Migrations {}

// At startup the server runs any of these that it hasn't run before. To change a table, add a step
// at the end, and never edit one that has run.
pub Migrations is db.Schema {
  steps = [
    db.app_id("bb88cce0cae5c111"),
    idempotency_sql.create_table,
    db.step(
      "create_plant",
      "create table plant (id text primary key, name text not null, time_zone text not null)",
    ),
    db.step(
      "create_account",
      """
        create table account (
          id bigserial primary key,
          name text not null,
          role text not null check (role in ('chemist', 'corporate', 'admin')),
          plant text references plant,
          email text,
          token_hash bytea unique,
          removed_at timestamptz,
          constraint only_a_chemist_has_a_plant check ((role = 'chemist') = (plant is not null)),
          constraint only_a_chemist_has_an_email check ((role = 'chemist') = (email is not null)),
          constraint removed_has_no_token check (removed_at is null or token_hash is null));
        create index account_by_plant on account (plant);
        insert into account (name, role) values ('admin', 'admin')
        """,
    ),
  ]
}
