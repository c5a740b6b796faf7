// Cousins enter their scans. Only a scan's dimensions are kept, and never its picture.
import error
import json { Json }
import sql { Row }
import server/db { Page, Tx }
import server/http { Created }
import server/owned
import server/row
import server/row_ids { Id }
import server/verbs { Verbs }
import ./access { Cousin, Scans }
import ./boxes
import ./catalog
import ./geometry { Length }
import ./quotas
import ./views { ScanView }

pub fn add_routes(edit router: http.Router<Text>) {
  router.change("POST /scans", add_scan)
  router.read("GET /scans", list_scans)
  router.query("GET /scans/:id", show_scan)
  router.change("DELETE /scans/:id", delete_scan)
}

// Postgres can't store a NUL.
type Title = Text where it.char_count() <= 200, not it.has(0), "can't have a NUL character"

data NewScan is Json { title: Title = "", width: Length, height: Length }

data ScanEntry is Json, Row {
  id: Id<Scans>,
  photo_id: Int,
  cousin_id: Int,
  title: Text,
  width: Int,
  height: Int,
}

fn add_scan(cousin: Cousin, edit tx: Tx, new: NewScan) -> Created<ScanEntry> {
  scan = row.required(tx.execute_one<ScanEntry>("""
    insert into {access.own_scans(cousin)} (cousin_id, title, width, height)
    values ({access.id_of(cousin)}, {new.title}, {new.width}, {new.height}) returning *
    """))

  quotas.check_cousin(edit tx, cousin)
  Created(scan)
}

fn list_scans(_: Cousin, paging: owned.Wanted<100>) -> Page<ScanEntry> {
  db.page<ScanEntry>(access.scans(), "id", paging.page())
}

fn show_scan(_: Cousin, edit tx: Tx, id: Int) -> ScanView {
  claim if succeeds {
    any catalog.scan(_, scan_id) returned found {
      any catalog.photo(_, photo_id) returned photo {
        scan_id == id and photo_id == found.photo_id and result.shows(photo, found)
      }
    }
  }

  scan = catalog.scan(edit tx, id)
  views.of_scan(catalog.photo(edit tx, scan.photo_id), scan)
}

// A Bool would take other spellings too, such as 1.
type TrueOrFalse = Text where it == "true" or it == "false", "has to be true or false"

data Deletion is http.Query { with_boxes: TrueOrFalse = "false" }

// For a scan that was entered by mistake. Others' boxes may go with it, but never their names.
fn delete_scan(cousin: Cousin, edit tx: Tx, id: Int, deletion: Deletion) {
  // Boxes only go if that was asked for, from the caller's own scan, and never from a merged photo.
  claim before boxes.clear_scan(_, _, cleared) {
    cleared == id and deletion.with_boxes == "true" and any catalog.scan(_, asked) returned found {
      asked == id
        and found.cousin_id == access.id_of(cousin)
        and any catalog.is_merged(_, checked) returned merged { checked == found and not merged }
    }
  }

  scan = catalog.scan(edit tx, id)
  if scan.cousin_id != access.id_of(cousin) {
    fail error.forbidden("only the cousin who entered a scan can delete it")
  }

  if catalog.is_merged(edit tx, scan) {
    fail error.conflict("the organizer has to detach that scan first", code: "merged")
  }

  if deletion.with_boxes == "true" { boxes.clear_scan(edit tx, cousin, id) }

  if tx.one<Int>("select id from {access.boxes()} where scan_id = {id} limit 1") is not none {
    fail error.conflict("that scan still has boxes", code: "has_boxes")
  }

  tx.must_change("delete from {access.own_scans(cousin)} where id = {id}")
}
