// The organizer says which scans are of one print, and how they lie on each other. That only
// changes the scans' own rows, and no box or tag.
import error
import json { Json }
import server/db { Db, Tx }
import server/http
import server/verbs { Verbs }
import ./access { Organizer }
import ./catalog
import ./geometry { Dimensions, Offset, Placement, QuarterTurns, Scale }
import ./quotas
import ./views { Fit }

pub fn add_routes(edit router: http.Router<Text>) {
  claim before http.Router.adds(_, route, _) { route.entry is :staff }

  router.change("POST /merges", merge)
  router.change("POST /scans/:id/detach", detach)
}

data Placed { id: Int, quarter_turns: QuarterTurns, scale: Scale = 1, x: Offset, y: Offset }
type Layout = List<Placed> where 1 <= it.size <= 50, "must list 1 to 50 scans"

data NewMerge is Json { scans: Layout }
data Merged is Json { photo_id: Int, scans: List<Fit> }
data InPhoto is Json { photo_id: Int }

// The request lays out the whole photo, so the same route corrects an earlier merge, and stands a
// lone sideways scan upright. The photo keeps the lowest of its parts' ids.
fn merge(organizer: Organizer, edit tx: Tx, new: NewMerge) -> Merged {
  claim never uses Db.write except [place]

  ids = new.scans.map(scan => scan.id)
  if Set.of(ids).size < ids.size {
    fail error.bad_request("a scan is listed twice", code: "scan_repeated")
  }

  saved = ids.map(id => catalog.scan(edit tx, id))
  photo_ids = saved.map(scan => scan.photo_id)

  // A scan that was left out would stay where it was in a frame that no longer exists.
  left_out = tx.one<Int>("""
    select id from {access.scans()} where photo_id = any({photo_ids}) and id <> all({ids}) limit 1
    """)
  if left_out is not none {
    fail error.conflict("list every scan that these are merged with already", code: "scan_left_out")
  }

  photo_id = photo_ids.min() else panic("a layout has a scan")
  for at, scan in new.scans {
    place(organizer, edit tx, scan.id, placement_of(scan, saved[at].placement.scan), photo_id)
  }

  quotas.check_photo(edit tx, photo_id)
  photo = catalog.photo(edit tx, photo_id)
  Merged { photo_id, scans: ids.map(id => views.fit_of(photo, photo.scans[id])) }
}

fn placement_of(scan: Placed, size: Dimensions) -> Placement {
  Placed { quarter_turns, scale, x, y, .. } = scan
  if not size.fits_at(scale) {
    fail error.bad_request("a side may be at most 1,000,000 once it's scaled", code: "too_large")
  }

  Placement { scan: size, quarter_turns, scale, x, y }
}

fn place(organizer: Organizer, edit tx: Tx, id: Int, placement: Placement, photo_id: Int) {
  Placement { quarter_turns, scale, x, y, .. } = placement
  tx.must_change("""
    update {access.scans_to_place(organizer)}
    set photo_id = {photo_id}, quarter_turns = {quarter_turns}, scale = {scale}, x = {x}, y = {y}
    where id = {id}
    """)
}

// Undoes a merge for one scan, which becomes a new photo with its own boxes and their names.
fn detach(organizer: Organizer, edit tx: Tx, id: Int) -> InPhoto {
  claim never uses Db.write except [place_alone]

  if not catalog.is_merged(edit tx, catalog.scan(edit tx, id)) {
    fail error.conflict("that scan isn't merged", code: "not_merged")
  }

  InPhoto { photo_id: place_alone(organizer, edit tx, id) }
}

// Returns the scan's new photo's id.
fn place_alone(organizer: Organizer, edit tx: Tx, id: Int) -> Int {
  error.found(tx.execute_one<Int>("""
    update {access.scans_to_place(organizer)}
    set photo_id = default, quarter_turns = 0, scale = 1, x = 0, y = 0
    where id = {id} returning photo_id
    """))
}
