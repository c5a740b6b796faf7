// The tables. The tests check every statement in the program against them.
import server/db
import server/idempotency_sql

pub type Migrations {}

// At startup the server runs any of these that it hasn't run before. To change a table, add a step
// at the end, and never edit one that has run.
pub Migrations is db.Schema {
  steps = [
    db.app_id("08dd5b0ab2b7750c"),
    idempotency_sql.create_table,
    db.step(
      "create_cousin",
      """
        create table cousin (
          id bigserial primary key,
          name text not null,
          name_key text not null unique,
          token_hash bytea unique);
        insert into cousin (name, name_key) values ('Organizer', 'organizer')
        """,
    ),
  ]
}
