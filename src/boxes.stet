// Cousins draw boxes around faces, on anyone's scans.
import error
import json { Json }
import server/db { Tx }
import server/http { Created }
import server/row
import server/verbs { Verbs }
import ./access { Cousin }
import ./catalog
import ./geometry { Length, Rect }
import ./quotas

pub fn add_routes(edit router: http.Router<Text>) {
  router.change("POST /scans/:scan_id/boxes", draw_box)
}

data NewBox is Json { x: Int, y: Int, width: Length, height: Length }
data Drawn is Json { id: Int }

fn draw_box(cousin: Cousin, edit tx: Tx, scan_id: Int, new: NewBox) -> Created<Drawn> {
  scan = catalog.scan(edit tx, scan_id)
  rect = Rect { x: new.x, y: new.y, width: new.width, height: new.height }
  if not scan.placement.scan.holds(rect) {
    fail error.bad_request("the box has to be inside its scan", code: "outside_scan")
  }

  id = row.required(tx.execute_one<Int>("""
    insert into {access.own_boxes(cousin)} (scan_id, cousin_id, x, y, width, height)
    values ({scan_id}, {access.id_of(cousin)}, {rect.x}, {rect.y}, {rect.width}, {rect.height})
    returning id
    """))

  quotas.check_photo(edit tx, scan.photo_id)
  Created(Drawn { id })
}
