// The rules that the database keeps. No route can break them, so these go behind the server's back.
import keys
import sql
import server/db
import server/scenarios
import server/test_db
import ./family { draw, enrolled, enter_scan, faces_in, server_keys, with_server }

with scenarios
with keys.Keys, keys.KeyChecks = server_keys()

// Runs the statements as one transaction, and returns whether that was saved.
fn commits(statements: [sql.Statement]) -> Bool {
  with db.Pool = db.new_pool(), db.Db = test_db.of_scene() {
    db.transaction(tx => {
      for statement in statements { tx.execute(statement) }
    }) catch _ {
      return false
    }
  }

  true
}

fn set_up_dispute() {
  (ann, bo) = (enrolled("Ann"), enrolled("Bo"))
  _ = draw(ann, enter_scan(ann), (0, 0, 50, 50), "Rose")
  _ = draw(bo, enter_scan(bo), (0, 0, 50, 50), "Lily")
}

fn place() -> sql.Statement { "update scan set photo_id = 1 where id = 2" }
fn discard() -> sql.Statement { "delete from tag where name = 'Lily'" }

test "a transaction that places a scan can't delete a name" {
  with_server(() => {
    set_up_dispute()
    expect not commits([place(), discard()]) and not commits([discard(), place()])
    expect faces_in(1) == ["1: Rose(Ann)"] and faces_in(2) == ["2: Lily(Bo)"]

    expect commits([place()])
    expect faces_in(1) == ["1+2: Lily(Bo) Rose(Ann) disputed"]
    expect commits([discard()])
    expect faces_in(1) == ["1+2: Rose(Ann)"]
  })
}

test "a saved name or box is never rewritten" {
  with_server(() => {
    set_up_dispute()
    expect not commits(["update tag set name = 'Rose', name_key = 'rose'"])
    expect not commits(["update tag set box_id = 1"])
    expect not commits(["update box set x = x + 1"])
    expect faces_in(1) == ["1: Rose(Ann)"] and faces_in(2) == ["2: Lily(Bo)"]
  })
}

test "a saved scan is never scaled past the limit" {
  with_server(() => {
    _ = enter_scan(enrolled("Ann"), 5, 2000)
    expect not commits(["update scan set scale = 501"])
      and not commits(["update scan set scale = 0"])
    expect commits(["update scan set scale = 500"])
  })
}
