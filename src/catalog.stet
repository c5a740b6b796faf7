// Reads a photo's rows, and works out its faces.
import error
import sql { Row }
import server/db { Tx }
import ./access { Boxes, Tags }
import ./faces { Face, FaceBox }
import ./geometry { Placement, Rect }
import ./matching { Mark }
import ./votes { Tag }

pub data Scan { id: Int, photo_id: Int, cousin_id: Int, title: Text, placement: Placement }
pub Scan is Row

// `scans` are by their ids.
pub data Photo { id: Int, scans: Map<Int, Scan>, faces: List<Face> }

pub fn scan(edit tx: Tx, id: Int) -> Scan { error.found(tx.find<Scan>(access.scans(), id)) }

pub fn is_merged(edit tx: Tx, one: Scan) -> Bool {
  tx.one<Int>("""
    select id from {access.scans()} where photo_id = {one.photo_id} and id <> {one.id} limit 1
    """)
    is not none
}

pub fn boxes_of(photo_id: Int) -> sql.Rows<Boxes> {
  access.boxes()
    .where("scan_id in (select scan.id from {access.scans()} where scan.photo_id = {photo_id})")
}

pub fn tags_of(photo_id: Int) -> sql.Rows<Tags> {
  access.tags().where("box_id in (select box.id from {boxes_of(photo_id)})")
}

data BoxRow is Row { id: Int, scan_id: Int, rect: Rect }
data TagRow is Row { box_id: Int, tag: Tag }

pub fn photo(edit tx: Tx, id: Int) -> Photo {
  rows = tx.all<Scan>("select * from {access.scans()} where photo_id = {id} order by id")
  if rows.is_empty() { fail error.not_found() }
  scans = Map.of(rows, each => (each.id, copy each))

  var tags = Map<Int, List<Tag>>()
  tag_rows = tx.all<TagRow>("""
    select tag.box_id, tag.id, cousin.name as cousin, tag.name, tag.name_key as key
    from {tags_of(id)} join {access.cousins()} on cousin.id = tag.cousin_id order by tag.id
    """)
  for each in take tag_rows { tags.get_or_insert(each.box_id, []).push(each.tag) }

  boxes = tx.all<BoxRow>("select * from {boxes_of(id)} order by id").map(box => {
    mark = Mark { scan_id: box.scan_id, rect: scans[box.scan_id].placement.to_frame(box.rect) }
    FaceBox { id: box.id, mark, tags: tags.swap_remove(box.id) else [] }
  })

  Photo { id, scans, faces: faces.find(boxes) }
}

// Returns the id of the box's photo, and the ids of all the boxes of its face.
pub fn face_with_box(edit tx: Tx, box_id: Int) -> (Int, List<Int>) {
  box = error.found(tx.find<BoxRow>(access.boxes(), box_id))
  whole = photo(edit tx, scan(edit tx, box.scan_id).photo_id)
  face = whole.faces.first_where(each => each.boxes.any(member => member.id == box_id))
    else panic("every box is in a face")
  (whole.id, face.boxes.map(member => member.id))
}
