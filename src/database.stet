// The tables. The tests check every statement in the program against them.
import server/db
import server/idempotency_sql

pub type Migrations {}

// At startup the server runs any of these that it hasn't run before. To change a table, add a step
// at the end, and never edit one that has run.
pub Migrations is db.Schema {
  steps = [
    db.app_id("08dd5b0ab2b7750c"),
    idempotency_sql.create_table,
    db.step(
      "create_cousin",
      """
        create table cousin (
          id bigserial primary key,
          name text not null,
          name_key text not null unique,
          token_hash bytea unique);
        insert into cousin (name, name_key) values ('Organizer', 'organizer')
        """,
    ),
    // A photo is the scans that share a photo_id, so a new scan is a photo of its own. The last
    // three columns say how the scan lies in that photo's frame.
    db.step(
      "create_scan",
      """
        create table scan (
          id bigserial primary key,
          cousin_id bigint not null references cousin,
          title text not null,
          width bigint not null check (width between 1 and 1000000),
          height bigint not null check (height between 1 and 1000000),
          photo_id bigserial,
          quarter_turns bigint not null default 0 check (quarter_turns between 0 and 3),
          x bigint not null default 0 check (x between -1000000 and 1000000),
          y bigint not null default 0 check (y between -1000000 and 1000000));
        create index scan_by_photo on scan (photo_id, id);
        create index scan_by_cousin on scan (cousin_id)
        """,
    ),
    // A box stays in its own scan's pixels, however that's merged.
    db.step(
      "create_box",
      """
        create table box (
          id bigserial primary key,
          scan_id bigint not null references scan,
          cousin_id bigint not null references cousin,
          x bigint not null check (x >= 0),
          y bigint not null check (y >= 0),
          width bigint not null check (width > 0),
          height bigint not null check (height > 0));
        create index box_by_scan on box (scan_id)
        """,
    ),
    // A tag is never updated. A new vote is a new row, so ids tell which is a cousin's latest.
    db.step(
      "create_tag",
      """
        create table tag (
          id bigserial primary key,
          box_id bigint not null references box,
          cousin_id bigint not null references cousin,
          name text not null,
          name_key text not null,
          constraint one_tag_each unique (box_id, cousin_id));
        create index tag_by_name on tag (name_key)
        """,
    ),
  ]
}
