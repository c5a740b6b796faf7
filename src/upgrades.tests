// The server starts on rows that an earlier build saved, and runs the migrations that it lacked.
import keys
import sql
import server/db { Schema }
import server/scenarios { TestClient }
import server/test_db
import ./database { Migrations }
import ./family {
  detached, faces_in, faces_on, name_body, organizer, photos_of, run_sql, server_keys, vote_for,
  with_token,
}
import ./lookalikes { apostrophes, expect_one_person, punctuation }
import ./main
import ./names

with scenarios
with keys.Keys, keys.KeyChecks = server_keys()

// Earlier builds, and how many migrations each had. The comments name the next one.
table Build          | migrations: Size {
  before_invisibles  | 9   // keys_without_invisibles
  before_apostrophes | 10  // keys_with_one_apostrophe
  before_scales      | 11  // add_scan_scale
  before_punctuation | 12  // keys_with_plain_punctuation
}

// Runs the scene on today's server, once it has upgraded a database where `build` saved `rows`.
fn upgrade_from(build: Build, rows: Sql, scene: fn()) {
  test_db.run(main.main, Migrations.steps[..build.migrations], inserts: [rows], scene)
}

// Ann's two scans are merged. Boxes 1 and 3 are one face, and box 2 is Walter. Each cousin's token
// is their name.
const saved_duplicates: Sql = """
  insert into cousin (name, name_key, token_hash)
  select name, lower(name), sha256(name::bytea) from unnest(array['Ann', 'Bo', 'A. J. Lee', 'A.J. Lee']) name;
  insert into scan (cousin_id, title, width, height) select 2, '', 1000, 800 from generate_series(1, 2);
  update scan set photo_id = 1;
  insert into box (scan_id, cousin_id, x, y, width, height)
  values (1, 2, 300, 200, 100, 120), (1, 2, 600, 220, 90, 110), (2, 2, 300, 200, 100, 120);
  insert into tag (box_id, cousin_id, name, name_key) values (2, 2, 'Walter', 'walter')
  """

fn signed_in(name: Str) -> TestClient { with_token(name, name) }

// Upgrades `saved_duplicates`, with these tags too. Each is a box, a cousin and a name, and its key
// has its marks as they were typed.
fn upgrade_duplicates_from(build: Build, tags: [(Int, Int, Text)], scene: fn()) {
  steps = Migrations.steps[..build.migrations]
  test_db.run(main.main, steps, autostart: false, inserts: [saved_duplicates], () => {
    for (box, cousin, name) in tags {
      run_sql("""
        insert into tag (box_id, cousin_id, name, name_key)
        values ({box}, {cousin}, {name}, {name.lower_ascii()})
        """)
    }

    scenarios.start([])
    scenarios.wait_for(1m, () => scenarios.anonymous().get("/healthz").end is :status(200))
    scene()
  })
}

// ## Invisible characters

// Rows whose keys were saved with their invisible characters.
const invisible_keys: Sql = """
  insert into cousin (name, name_key)
  select name, name from unnest(array[E'ann\\u200b', 'ann', E'bo\\u200b', E'bo\\u200e']) name;
  insert into scan (cousin_id, title, width, height) values (1, '', 9, 9);
  insert into box (scan_id, cousin_id, x, y, width, height) values (1, 1, 0, 0, 1, 1), (1, 1, 5, 5, 1, 1);
  insert into tag (box_id, cousin_id, name, name_key) values
    (1, 2, E'Zoe\\u00ad\\u0308', E'zoe\\u00ad\\u0308'), (1, 3, 'ZOË', 'zoë'),
    (2, 3, E'\\u200e Uncle \\u200b Walter', E'\\u200e uncle \\u200b walter')
  """

test "names that were saved with invisible characters are found after the upgrade" {
  upgrade_from(:before_invisibles, invisible_keys, () => {
    expect photos_of("Zoë", "Uncle Walter") == [(1, false)]
    expect faces_in(1)[0] == "1: Zoe\u{ad}\u{308}(ann ann\u{200b})"
    for name in ["ann", "ann\u{200b}", "bo", "bo\u{200e}"] {
      expect organizer().post("/cousins", name_body(name)).status() == 409
    }
  })
}

// A cousin for each character in and around the blocks that have invisible ones.
const odd_cousins: Sql = """
  insert into cousin (name, name_key)
  select name, name from generate_series(128, x'e1010'::int) code, concat(code, chr(code), '.') name
  where code <> x'85'::int
    and (code >> 8 in (0, 3, 6, 17, 23, 24, 32, 49, 254, 255, 444, 465) or code >= x'dfff0'::int)
  """

test "the upgrade takes the same characters out of a key as the server does" {
  upgrade_from(:before_invisibles, odd_cousins, () => {
    rows =
      test_db.rows("select name, name_key, substring(name from '^[0-9]+') from cousin where id > 1")
    expect rows.size > 7000
    for row in rows {
      [name, key, code] = row.map(value => value else "null") else panic("it has three columns")
      is_rewritten = ["", "'", `"`, "-"].any(mark => names.key(name) == "{code}{mark}.")
      expect key == if is_rewritten { names.key(name) } else { name }
    }
  })
}

// ## Apostrophes

test "names that were saved with different apostrophes are one name after the upgrade" {
  tags = [(1, 2, apostrophes.anns), (1, 3, apostrophes.bos)]
  upgrade_duplicates_from(:before_apostrophes, tags, () => expect_one_person(apostrophes))
}

// Two pairs of cousins whose names differ only in an apostrophe. Neither O'Neil has the straight
// one.
const lookalike_cousins: Sql = """
  insert into cousin (name, name_key)
  select name, lower(name) from unnest(array['D’Arcy', 'D''Arcy', 'O‘Neil', 'O’Neil']) name;
  insert into scan (cousin_id, title, width, height) values (1, '', 9, 9);
  insert into box (scan_id, cousin_id, x, y, width, height) values (1, 1, 0, 0, 1, 1)
  """

test "cousins whose names differ in an apostrophe stay separate voters, and get no third" {
  upgrade_from(:before_apostrophes, lookalike_cousins, () => {
    for id in 2..=5 {
      token = organizer().post("/cousins/{id}/token", "").text_at("token")
      vote_for(with_token("cousin {id}", token), 1, "Rose")
    }

    expect faces_in(1) == ["1: Rose(D'Arcy D’Arcy O‘Neil O’Neil)"]
    for name in ["D'Arcy", "D\u{2bc}Arcy", "O'Neil", "O\u{2018}Neil", "O\u{2019}Neil"] {
      expect organizer().post("/cousins", name_body(name)).status() == 409
    }
  })
}

// ## Scales

// A photo whose two scans were merged before there were scales.
const unscaled_scans: Sql = """
  insert into scan (cousin_id, title, width, height, photo_id, quarter_turns, x, y)
  values (1, '', 1000000, 800, 1, 0, 0, 0), (1, '', 400, 600, 1, 1, 200, 100);
  insert into box (scan_id, cousin_id, x, y, width, height)
  values (1, 1, 300, 200, 100, 120), (2, 1, 102, 395, 120, 100)
  """

test "scans that were saved before there were scales have scale 1" {
  upgrade_from(:before_scales, unscaled_scans, () => {
    reply = organizer().get("/photos/1")
    expect reply.int_at("scans.0.scale") == 1 and reply.int_at("scans.1.scale") == 1
    expect faces_in(1) == ["1+2:"]
  })
}

// ## Double quotes, hyphens and spaces after a full stop

test "names that were saved with different stops, quotes or hyphens are one name after the upgrade" {
  spellings = each(punctuation)
  tags = [(1, 2, spellings.anns), (1, 3, spellings.bos)]
  upgrade_duplicates_from(:before_punctuation, tags, () => expect_one_person(spellings))
}

test "two spellings that a cousin had saved are one name, which a vote corrects on both boxes" {
  tags: List<(Int, Int, Text)> = [(1, 2, "J. R. Smith"), (3, 2, "J.R. Smith")]
  upgrade_duplicates_from(:before_punctuation, tags, () => {
    expect faces_in(1)[0] == "1+3: J. R. Smith(Ann)"

    vote_for(signed_in("Ann"), 1, "John Smith")
    _ = detached(2)
    expect faces_on(1) == ["1: John Smith(Ann)", "2: Walter(Ann)"]
    expect faces_on(2) == ["3: John Smith(Ann)"]
  })
}

test "cousins whose names differ in a space after a stop keep their tokens and their own votes" {
  upgrade_duplicates_from(:before_punctuation, [], () => {
    for name in ["A. J. Lee", "A.J. Lee"] { vote_for(signed_in(name), 1, "Iris") }
    expect faces_in(1)[0] == "1+3: Iris(A. J. Lee A.J. Lee)"
    for name in ["A. J. Lee", "A.J. Lee", "A. J.Lee", "A.J.Lee"] {
      expect organizer().post("/cousins", name_body(name)).status() == 409
    }
  })
}

// ## Saved keys, from more than one build

// A box for each name, with the key that it had when apostrophes were kept as typed. The key of
// U+0149 has an apostrophe that its name hasn't.
const odd_apostrophes: Sql = """
  insert into scan (cousin_id, title, width, height) values (1, '', 9, 9);
  insert into box (scan_id, cousin_id, x, y, width, height) select 1, 1, 0, 0, 1, 1 from generate_series(0, 49);
  insert into tag (id, box_id, cousin_id, name, name_key) values (50, 50, 1, E'\\u0149', E'\\u02bcn');
  insert into tag (id, box_id, cousin_id, name, name_key)
  select row_number() over (), row_number() over (), 1, upper(key), key
  from string_to_table(E''' \\u2018 \\u2019 \\u02bc \\u02bb \\u201b `', ' ') one,
    string_to_table(E''' \\u2018 \\u2019 \\u02bc \\u02bb \\u201b `', ' ') other, concat('a', one, 'b', other) key
  """

// A box for each name of three of these characters between two letters, with the key that it had
// when stops, double quotes and hyphens were kept as typed.
const odd_marks: Sql = """
  insert into scan (cousin_id, title, width, height) values (1, '', 9, 9);
  insert into box (scan_id, cousin_id, x, y, width, height) select 1, 1, 0, 0, 1, 1 from generate_series(1, 5832);
  with chars as (
    select string_to_table(E'x. ,-\\u2010\\u2011\\u2012\\u2013\\u2014\\u2015\\u2212\\u0022\\u201c\\u201d\\u201e\\u201f\\u0301', null) c
  )
  insert into tag (id, box_id, cousin_id, name, name_key)
  select row_number() over (), row_number() over (), 1, upper(key), regexp_replace(key, ' +', ' ')
  from chars one, chars two, chars three, concat('x', one.c, two.c, three.c, 'x') key
  """

test "an upgrade gives each saved name the server's key, and keeps its id and its marks" {
  (build, saved, count) = each(
    (Build.before_apostrophes, odd_apostrophes, 50),
    (Build.before_punctuation, odd_marks, 5832),
  )
  upgrade_from(build, saved, () => {
    // Ids say which of a cousin's names is the latest, and which spelling is shown.
    rows = test_db.rows("select name, name_key from tag where id = box_id")
    expect Set.of(rows.map(row => row[0] else "null")).size == count
    for row in rows {
      [name, key] = row.map(value => value else "null") else panic("it has two columns")
      expect key == names.key(name)
    }
  })
}

// The newer Mary-Ann has her new key already. The D'Arcys' keys clash in two upgrades running.
const clashing_cousins: Sql = """
  insert into cousin (name, name_key)
  select name, lower(name)
  from unnest(array[E'Mary\\u2011Ann', 'Mary-Ann', 'A. D’Arcy', 'A. D''Arcy', 'A.D’Arcy', 'Bob “Red”']) name
  """

test "however saved cousins' keys clash, all of them stay, and nobody new can take their names" {
  upgrade_from(:before_apostrophes, clashing_cousins, () => {
    listed = organizer().get("/cousins")
    expect listed.int_at("items.size") == 7
    saved = List.filled_by(7, at => listed.text_at("items.{at}.name"))
    for name in saved + ["Mary\u{2014}Ann", "A.D'Arcy", `Bob "Red"`] {
      expect organizer().post("/cousins", name_body(name)).status() == 409
    }
  })
}
