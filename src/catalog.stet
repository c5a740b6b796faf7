// Reads a photo's rows, and works out its faces.
import error
import sql { Row }
import server/db { Tx }
import ./access { Boxes, Tags }
import ./faces { Face, FaceBox }
import ./geometry { Placement, Rect }
import ./matching { Mark }
import ./votes { Tag }

pub data Scan { id: Int, photo_id: Int, cousin_id: Int, title: Text, placement: Placement }
pub Scan is Row

// `scans` are by their ids.
pub data Photo { id: Int, scans: Map<Int, Scan>, faces: List<Face> }

pub fn scan(edit tx: Tx, id: Int) -> Scan { error.found(tx.find<Scan>(access.scans(), id)) }

pub fn is_merged(edit tx: Tx, one: Scan) -> Bool {
  tx.one<Int>("""
    select id from {access.scans()} where photo_id = {one.photo_id} and id <> {one.id} limit 1
    """)
    is not none
}

pub fn boxes_of(photo_id: Int) -> sql.Rows<Boxes> {
  access.boxes()
    .where("scan_id in (select scan.id from {access.scans()} where scan.photo_id = {photo_id})")
}

pub fn tags_of(photo_id: Int) -> sql.Rows<Tags> {
  access.tags().where("box_id in (select box.id from {boxes_of(photo_id)})")
}

pub data BoxRow { id: Int, scan_id: Int, rect: Rect }
BoxRow is Row

pub fn box_row(edit tx: Tx, id: Int) -> BoxRow { error.found(tx.find<BoxRow>(access.boxes(), id)) }

pub data TagRow { box_id: Int, tag: Tag }
TagRow is Row

// All that's saved of one photo, oldest first.
pub data Saved { id: Int, scans: List<Scan>, boxes: List<BoxRow>, tags: List<TagRow> }

fn load(edit tx: Tx, id: Int) -> Saved {
  scans = tx.all<Scan>("select * from {access.scans()} where photo_id = {id} order by id")
  if scans.is_empty() { fail error.not_found() }

  tags = tx.all<TagRow>("""
    select tag.box_id, tag.id, cousin.name as cousin, tag.name, tag.name_key as key
    from {tags_of(id)} join {access.cousins()} on cousin.id = tag.cousin_id order by tag.id
    """)

  Saved { id, scans, boxes: tx.all<BoxRow>("select * from {boxes_of(id)} order by id"), tags }
}

pub fn photo(edit tx: Tx, id: Int) -> Photo {
  claim if succeeds {
    any load(_, asked) returned saved { asked == id and result.is_made_of(saved) }
  }

  assemble(load(edit tx, id))
}

// Whether `box` is this row, moved to the shared frame, with all of the row's tags and no others.
pub spec fn is_box_of(box: FaceBox, row: BoxRow, scans: Map<Int, Scan>, tags: [TagRow]) -> Bool {
  box.id == row.id
    and box.mark.scan_id == row.scan_id
    and scans.get(row.scan_id) is some(scan)
    and scan.placement.puts_at(row.rect, box.mark.rect)
    and (every each in tags { each.box_id != row.id or box.tags.has(each.tag) })
    and every tag in box.tags {
      any each in tags { each.box_id == row.id and each.tag == tag }
    }
}

// Whether the photo has just the scans, boxes and tags that were saved, with the boxes combined as
// far as the rule allows, and with rival faces marked.
pub spec fn Photo.is_made_of(self, saved: Saved) -> Bool {
  @id == saved.id
    and (every scan in saved.scans { @scans.has(scan.id) })
    and (every id, scan in @scans { scan.id == id and saved.scans.has(scan) })
    and @faces.sum(face => face.boxes.size) == saved.boxes.size
    and faces.none_could_join(@faces)
    and faces.rivals_are_marked(@faces)
    and (every row in saved.boxes {
      any face in @faces {
        any box in face.boxes { is_box_of(box, row, @scans, saved.tags) }
      }
    })
    and every face in @faces {
      every box in face.boxes {
        any row in saved.boxes { is_box_of(box, row, @scans, saved.tags) }
      }
    }
}

pub fn assemble(saved: Saved) -> Photo {
  claim result.is_made_of(saved)

  scans = Map.of(saved.scans, each => (each.id, copy each))
  tags = tags_by_box(saved.tags)
  boxes = saved.boxes.map(box => {
    mark = Mark { scan_id: box.scan_id, rect: scans[box.scan_id].placement.to_frame(box.rect) }
    FaceBox { id: box.id, mark, tags: tags.get(box.id) else [] }
  })

  prove every i in 0..boxes.size { is_box_of(boxes[i], saved.boxes[i], scans, saved.tags) }

  Photo { id: saved.id, scans, faces: faces.find(boxes) }
}

fn tags_by_box(rows: [TagRow]) -> Map<Int, List<Tag>> {
  claim every row in rows { result.get(row.box_id) is some(tags) and tags.has(row.tag) }
  claim every box_id, tags in result {
    every tag in tags {
      any row in rows { row.box_id == box_id and row.tag == tag }
    }
  }

  var tags = Map<Int, List<Tag>>()
  for row in rows { tags.get_or_insert(row.box_id, []).push(row.tag) }
  tags
}

// A face has no row of its own, so it's known by its photo and all of its boxes.
pub data FaceIds { photo_id: Int, box_ids: List<Int> }

pub fn face_with_box(edit tx: Tx, box_id: Int) -> FaceIds {
  box = box_row(edit tx, box_id)
  whole = photo(edit tx, scan(edit tx, box.scan_id).photo_id)
  face = whole.faces.first_where(each => each.boxes.any(member => member.id == box_id))
    else panic("every box is in a face")
  FaceIds { photo_id: whole.id, box_ids: face.boxes.map(member => member.id) }
}
