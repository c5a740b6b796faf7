// The organizer says which scans are of one print, and how they lie on each other. That only
// changes the scans' own rows, and no box or tag.
import error
import json { Json }
import server/db { Db, Tx }
import server/http
import server/verbs { Verbs }
import ./access { Organizer }
import ./catalog
import ./geometry { Dimensions, Offset, Placement, QuarterTurns, Scale }
import ./quotas
import ./views { Fit }

pub fn add_routes(edit router: http.Router<Text>) {
  claim before http.Router.adds(_, route, _) { route.entry is :staff }

  router.change("POST /merges", merge)
  router.change("POST /scans/:id/detach", detach)
}

// The first box is on the scan to be placed. The second is around the same face, on an earlier one.
data LineUp { box_id: Int, with_box_id: Int }

data Placed {
  id: Int,
  quarter_turns: QuarterTurns,
  scale: Scale = 1,
  x: Offset?,
  y: Offset?,
  line_up: LineUp?,
}

Placed is Json { null_is_none = false }

type Layout = List<Placed> where 1 <= it.size <= 50, "must list 1 to 50 scans"

data NewMerge is Json { scans: Layout }
data Merged is Json { photo_id: Int, scans: List<Fit> }
data InPhoto is Json { photo_id: Int }

// The request lays out the whole photo, so the same route corrects an earlier merge, and stands a
// lone sideways scan upright. The photo keeps the lowest of its parts' ids.
fn merge(organizer: Organizer, edit tx: Tx, new: NewMerge) -> Merged {
  claim never uses Db.write except [place]

  positions = List.filled_by(new.scans.size, at => position_of(new.scans[at], "scans[{at}]"))
  ids = new.scans.map(scan => scan.id)
  if Set.of(ids).size < ids.size {
    fail error.bad_request("a scan is listed twice", code: "scan_repeated")
  }

  saved = ids.map(id => catalog.scan(edit tx, id))
  photo_ids = saved.map(scan => scan.photo_id)

  // A scan that was left out would stay where it was in a frame that no longer exists.
  left_out = tx.one<Int>("""
    select id from {access.scans()} where photo_id = any({photo_ids}) and id <> all({ids}) limit 1
    """)
  if left_out is not none {
    fail error.conflict("list every scan that these are merged with already", code: "scan_left_out")
  }

  photo_id = photo_ids.min() else panic("a layout has a scan")
  var placements = Map<Int, Placement>()
  for at, scan in new.scans {
    at_origin = turned_and_scaled(scan, saved[at].placement.scan)
    placements[scan.id] = match positions[at] {
      :typed(x, y) => Placement { ..at_origin, x, y }
      :lined_up(boxes) => line_up(edit tx, scan.id, at_origin, boxes, placements)
    }
  }

  for id, placement in placements { place(organizer, edit tx, id, placement, photo_id) }
  quotas.check_photo(edit tx, photo_id)
  photo = catalog.photo(edit tx, photo_id)
  Merged { photo_id, scans: ids.map(id => views.fit_of(photo, photo.scans[id])) }
}

type Position = typed(Offset, Offset) | lined_up(LineUp)

// `path` is where the scan is in the request.
fn position_of(scan: Placed, path: Str) -> Position {
  if scan.line_up is some(boxes) {
    if scan.x is none and scan.y is none { return :lined_up(boxes) }
    fail error.with_field(error.bad_request("can't go with x or y"), "{path}.line_up")
  }

  x = error.check_field("{path}.x", scan.x, "is needed")
  :typed(x, error.check_field("{path}.y", scan.y, "is needed"))
}

fn turned_and_scaled(scan: Placed, size: Dimensions) -> Placement {
  Placed { quarter_turns, scale, .. } = scan
  if not size.fits_at(scale) {
    fail error.bad_request("a side may be at most 1,000,000 once it's scaled", code: "too_large")
  }

  Placement { scan: size, quarter_turns, scale, x: 0, y: 0 }
}

// `earlier` says where this merge puts each scan that's listed before this one, by its id.
fn line_up(
  edit tx: Tx,
  id: Int,
  placement: Placement,
  boxes: LineUp,
  earlier: Map<Int, Placement>,
) -> Placement {
  own = catalog.box_row(edit tx, boxes.box_id)
  other = catalog.box_row(edit tx, boxes.with_box_id)
  if own.scan_id != id or not earlier.has(other.scan_id) {
    fail error.bad_request(
      "line up a box of the scan with a box of a scan that's listed earlier",
      code: "bad_line_up",
    )
  }

  placement.lined_up(own.rect, earlier[other.scan_id].to_frame(other.rect))
    else fail error.bad_request("an offset may be at most 1,000,000 either way", code: "too_large")
}

fn place(organizer: Organizer, edit tx: Tx, id: Int, placement: Placement, photo_id: Int) {
  Placement { quarter_turns, scale, x, y, .. } = placement
  tx.must_change("""
    update {access.scans_to_place(organizer)}
    set photo_id = {photo_id}, quarter_turns = {quarter_turns}, scale = {scale}, x = {x}, y = {y}
    where id = {id}
    """)
}

// Undoes a merge for one scan, which becomes a new photo with its own boxes and their names.
fn detach(organizer: Organizer, edit tx: Tx, id: Int) -> InPhoto {
  claim never uses Db.write except [place_alone]

  if not catalog.is_merged(edit tx, catalog.scan(edit tx, id)) {
    fail error.conflict("that scan isn't merged", code: "not_merged")
  }

  InPhoto { photo_id: place_alone(organizer, edit tx, id) }
}

// Returns the scan's new photo's id.
fn place_alone(organizer: Organizer, edit tx: Tx, id: Int) -> Int {
  error.found(tx.execute_one<Int>("""
    update {access.scans_to_place(organizer)}
    set photo_id = default, quarter_turns = 0, scale = 1, x = 0, y = 0
    where id = {id} returning photo_id
    """))
}
