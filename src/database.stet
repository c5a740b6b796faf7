// The tables. The tests check every statement in the program against them.
import server/db
import server/db_rules
import server/idempotency_sql

pub type Migrations {}

// At startup the server runs any of these that it hasn't run before. To change a table, add a step
// at the end, and never edit one that has run.
pub Migrations is db.Schema {
  steps = [
    db.app_id("08dd5b0ab2b7750c"),
    idempotency_sql.create_table,
    db.step(
      "create_cousin",
      """
        create table cousin (
          id bigserial primary key,
          name text not null,
          name_key text not null unique,
          token_hash bytea unique);
        insert into cousin (name, name_key) values ('Organizer', 'organizer')
        """,
    ),
    // A photo is the scans that share a photo_id, so a new scan is a photo of its own. The last
    // three columns say how the scan lies in that photo's frame.
    db.step(
      "create_scan",
      """
        create table scan (
          id bigserial primary key,
          cousin_id bigint not null references cousin,
          title text not null,
          width bigint not null check (width between 1 and 1000000),
          height bigint not null check (height between 1 and 1000000),
          photo_id bigserial,
          quarter_turns bigint not null default 0 check (quarter_turns between 0 and 3),
          x bigint not null default 0 check (x between -1000000 and 1000000),
          y bigint not null default 0 check (y between -1000000 and 1000000));
        create index scan_by_photo on scan (photo_id, id);
        create index scan_by_cousin on scan (cousin_id)
        """,
    ),
    // A box stays in its own scan's pixels, however that's merged.
    db.step(
      "create_box",
      """
        create table box (
          id bigserial primary key,
          scan_id bigint not null references scan,
          cousin_id bigint not null references cousin,
          x bigint not null check (x >= 0),
          y bigint not null check (y >= 0),
          width bigint not null check (width > 0),
          height bigint not null check (height > 0));
        create index box_by_scan on box (scan_id)
        """,
    ),
    // A tag is never updated. A new vote is a new row, so ids tell which is a cousin's latest.
    db.step(
      "create_tag",
      """
        create table tag (
          id bigserial primary key,
          box_id bigint not null references box,
          cousin_id bigint not null references cousin,
          name text not null,
          name_key text not null,
          constraint one_tag_each unique (box_id, cousin_id));
        create index tag_by_name on tag (name_key)
        """,
    ),
    // A merge never discards a name: no transaction may both place a scan and delete a tag. A
    // db_rules rule can only read rows, so this is two triggers. One leaves a setting that lasts
    // until the transaction ends, and the other looks for it at the commit.
    db.step(
      "merge_keeps_names",
      """
        create function note_placing() returns trigger language plpgsql as $$ begin
          perform set_config('catalog.is_placing', 'yes', true);
          return null;
        end $$;
        create trigger note_placing after update on scan execute function note_placing();

        create function merge_keeps_names() returns trigger language plpgsql as $$ begin
          if current_setting('catalog.is_placing', true) = 'yes' then
            raise 'a transaction that places a scan may not delete a tag';
          end if;
          return null;
        end $$;
        create constraint trigger merge_keeps_names after delete on tag initially deferred
          for each row execute function merge_keeps_names()
        """,
    ).ignorable(),
    // Nor can a name be lost by being overwritten, or a box stray from where it was drawn.
    db_rules.on_update("tag_is_final", "tag", "false").ignorable(),
    db_rules.on_update("box_is_final", "box", "false").ignorable(),
    // Takes invisible characters out of the saved keys, as `names.key` does. A tag can't be
    // updated, so it's put back under its id. Of cousins who'd then share a key, only one gets it,
    // and they stay separate voters.
    db.step(
      "keys_without_invisibles",
      """
        create function new_key(key text) returns text language sql as $$
          select case when shown = key then key
            else normalize(btrim(regexp_replace(shown, ' +', ' ', 'g'))) end
          from regexp_replace(key,
            '[\\u0080-\\u009f\\u00ad\\u034f\\u061c\\u115f\\u1160\\u17b4\\u17b5\\u180b-\\u180f\\u200b-\\u200f'
            || '\\u202a-\\u202e\\u2060-\\u206f\\u3164\\ufe00-\\ufe0f\\ufeff\\uffa0\\ufff0-\\ufff8'
            || '\\U0001bca0-\\U0001bca3\\U0001d173-\\U0001d17a\\U000e0000-\\U000e0fff]', '', 'g') shown
        $$;

        with stale as (delete from tag where name_key <> new_key(name_key) returning *)
        insert into tag (id, box_id, cousin_id, name, name_key)
        select id, box_id, cousin_id, name, new_key(name_key) from stale;

        update cousin set name_key = new_key(name_key)
        where id in (select min(id) from cousin group by new_key(name_key))
          and new_key(name_key) not in (select name_key from cousin);

        drop function new_key
        """,
    ),
    // Straightens the saved keys' apostrophes, as `names.key` does, and in the same way as above.
    db.step(
      "keys_with_one_apostrophe",
      """
        create function new_key(key text) returns text language sql as $$
          select regexp_replace(key, '[\\u2018\\u2019\\u02bc]', '''', 'g')
        $$;

        with stale as (delete from tag where name_key <> new_key(name_key) returning *)
        insert into tag (id, box_id, cousin_id, name, name_key)
        select id, box_id, cousin_id, name, new_key(name_key) from stale;

        update cousin set name_key = new_key(name_key)
        where id in (select min(id) from cousin group by new_key(name_key))
          and new_key(name_key) not in (select name_key from cousin);

        drop function new_key
        """,
    ),
    // An older build would ignore the scales, so a vote there could replace another face's names.
    db.step(
      "add_scan_scale",
      """
        alter table scan
          add column scale bigint not null default 1 check (scale between 1 and 1000),
          add constraint scaled_sides check (greatest(width, height) * scale <= 1000000)
        """,
    ).block_rollback(),
    // Gives the saved keys plain double quotes and hyphens, and no space after a full stop, as
    // `names.key` does. It goes about that as "keys_without_invisibles" does.
    db.step(
      "keys_with_plain_punctuation",
      """
        create function new_key(key text) returns text language sql as $$
          select replace(hyphened, '. ', '.')
          from regexp_replace(key, '[\\u201c-\\u201e]', '"', 'g') quoted,
            regexp_replace(quoted, '[\\u2010-\\u2014]', '-', 'g') hyphened
        $$;

        with stale as (delete from tag where name_key <> new_key(name_key) returning *)
        insert into tag (id, box_id, cousin_id, name, name_key)
        select id, box_id, cousin_id, name, new_key(name_key) from stale;

        update cousin set name_key = new_key(name_key)
        where id in (select min(id) from cousin group by new_key(name_key))
          and new_key(name_key) not in (select name_key from cousin);

        drop function new_key
        """,
    ),
  ]
}
