// Reads a photo's rows, and works out its faces.
import error
import sql { Row }
import server/db { Tx }
import ./access { Boxes }
import ./faces { Face, FaceBox }
import ./geometry { Placement, Rect }
import ./matching { Mark }

pub data Scan { id: Int, photo_id: Int, cousin_id: Int, title: Text, placement: Placement }
pub Scan is Row

// `scans` are by their ids.
pub data Photo { id: Int, scans: Map<Int, Scan>, faces: List<Face> }

pub fn scan(edit tx: Tx, id: Int) -> Scan { error.found(tx.find<Scan>(access.scans(), id)) }

pub fn boxes_of(photo_id: Int) -> sql.Rows<Boxes> {
  access.boxes()
    .where("scan_id in (select scan.id from {access.scans()} where scan.photo_id = {photo_id})")
}

data BoxRow is Row { id: Int, scan_id: Int, rect: Rect }

pub fn photo(edit tx: Tx, id: Int) -> Photo {
  rows = tx.all<Scan>("select * from {access.scans()} where photo_id = {id} order by id")
  if rows.is_empty() { fail error.not_found() }
  scans = Map.of(rows, each => (each.id, copy each))

  boxes = tx.all<BoxRow>("select * from {boxes_of(id)} order by id").map(box => {
    mark = Mark { scan_id: box.scan_id, rect: scans[box.scan_id].placement.to_frame(box.rect) }
    FaceBox { id: box.id, mark, tags: [] }
  })

  Photo { id, scans, faces: faces.find(boxes) }
}
