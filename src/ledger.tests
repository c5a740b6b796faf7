// Runs the server beside a ledger of who said what about which face. One print has two faces, far
// apart, and four cropped and turned scans that each have a box around both.
//
// The ledger is told which face each box is around, and never works that out. So it would notice if
// the server and model.tests shared a mistake in how they turn or combine boxes. It can't follow a
// box from one face to another, which is what that model is for.
import keys
import server/scenarios { kill, start }
import ./family {
  Person, Relative, area_json, at, draw, enrolled, enter_scan, faces_in, merged, organizer,
  photos_of, post_detach, server_keys, vote_for, with_server,
}
import ./plain { Area }

with scenarios
with Keys, keys.KeyChecks = server_keys()

type ScanNumber = Int where 0 <= it <= 3
type Spot = Int where 0 <= it <= 1

type Action =
  | name(Relative, ScanNumber, Spot, Person)
  | withdraw(Relative, ScanNumber, Spot)
  | merge(ScanNumber, ScanNumber)
  | detach(ScanNumber)
  | crash

type Actions = List<Action> where it.size <= 12

const spots: List<Area> = [(100, 60, 40, 50), (300, 150, 60, 30)]

// The part of the print that each scan has. Scan n was then turned n times to the left.
const crops: List<Area> = [
  (0, 0, 500, 300),
  (20, 10, 400, 250),
  (90, 50, 280, 140),
  (55, 0, 333, 181),
]

// Returns the scan's width and height, and where a face is on it.
fn as_scanned(scan: ScanNumber, spot: Spot) -> (Int, Int, Area) {
  (left, top, crop_width, crop_height) = crops[scan]
  var width = crop_width, height = crop_height
  var box = (spots[spot].0 - left, spots[spot].1 - top, spots[spot].2, spots[spot].3)
  for _ in 0..scan {
    box = (box.1, width - box.0 - box.2, box.3, box.2)
    swap(edit width, edit height)
  }

  (width, height, box)
}

fn box_id(scan: Int, spot: Int) -> Int { scan * 2 + spot + 1 }

data Entry { by: Relative, scan: Int, spot: Int, person: Person }

// `said` is oldest first.
data Ledger { photo_of: List<Int> = [1, 2, 3, 4], said: List<Entry> = [] }

fn Ledger.scans_in(self, photo: Int) -> List<Int> {
  [0, 1, 2, 3].filter(scan => @photo_of[scan] == photo)
}

fn Ledger.about(self, photo: Int, spot: Int) -> List<Entry> {
  @said.filter(each => @photo_of[each.scan] == photo and each.spot == spot)
}

// What `faces_in` should say of one face.
fn Ledger.line(self, photo: Int, spot: Int) -> Text {
  said = @about(photo, spot)
  var entries = List<(Int, Text)>()
  for person in Person.all {
    givers = Relative.all.filter(by => said.any(each => each.by == by and each.person == person))
    voters = givers.filter(by => said.last_where(each => each.by == by)?.person == person)
    shown = voters.map(by => "{by.name}")
      + givers.filter(by => not voters.has(by)).map(by => "~{by.name}")
    if not givers.is_empty() {
      entries.push((-voters.size, " {person.name}({shown.join(" ")})"))
    }
  }

  boxes = @scans_in(photo).map(scan => "{box_id(scan, spot)}").join("+")
  "{boxes}:{entries.sorted().map(entry => copy entry.1).join("")}{if entries.size > 1 { " disputed" } else { "" }}"
}

// What `photos_of` should say of Rose and Walter.
fn Ledger.sightings(self) -> List<(Int, Bool)> {
  Set.of(@photo_of).keys().sorted().filter_map(photo => {
    (left, right) = (
      Set.of(@about(photo, 0).map(each => each.person)),
      Set.of(@about(photo, 1).map(each => each.person)),
    )
    are_together =
      (left.has(:rose) and right.has(:walter)) or (left.has(:walter) and right.has(:rose))
    if are_together { (photo, left.size > 1 or right.size > 1) } else { none }
  })
}

// Takes the action in both the ledger and the server.
fn Ledger.apply(edit self, action: Action, clients: [scenarios.TestClient]) {
  photo_of = copy @photo_of
  match action {
    :name(by, scan, spot, person) => {
      vote_for(clients[Int(by)], box_id(scan, spot), person.name)
      had = @about(photo_of[scan], spot).filter(each => each.by == by)
      is_correction = Set.of(had.map(each => each.person)).size == 1
      @said.retain(each => not had.has(each))
      for each in had {
        if each.scan != scan and (is_correction or each.person == person) {
          @said.push(Entry { ..each, person })
        }
      }

      @said.push(Entry { by, scan, spot, person })
    }
    :withdraw(by, scan, spot) => {
      expect clients[Int(by)].delete("/boxes/{box_id(scan, spot)}/vote").status() == 204
      @said.retain(
        each => each.by != by or each.spot != spot or photo_of[each.scan] != photo_of[scan]
      )
    }
    :merge(a, b) => {
      scans = Set.of(@scans_in(photo_of[a]) + @scans_in(photo_of[b])).keys()
      photo = merged(scans.map(scan => at(scan + 1, crops[scan].0, crops[scan].1, turns: scan)))
      expect photo == min(photo_of[a], photo_of[b])
      for scan in scans { @photo_of[scan] = photo }
    }
    :detach(scan) => {
      reply = post_detach(organizer(), scan + 1)
      if @scans_in(photo_of[scan]).size == 1 {
        expect reply.status() == 409
      } else {
        expect not photo_of.has(reply.int_at("photo_id"))
        @photo_of[scan] = reply.int_at("photo_id")
      }
    }
    :crash => {
      kill()
      start([])
    }
  }
}

test "the server agrees with a ledger of what was said" (actions: Actions) {
  set_time_limit(5m)
  with_server(() => {
    clients = Relative.all.map(each => enrolled(each.name))
    var ledger = Ledger {}
    for scan in 0..4 {
      (width, height, _) = as_scanned(scan, 0)
      id = enter_scan(clients[0], width, height)

      // Ann starts with a name on every box, so that any merge has names to gather.
      for spot in 0..2 {
        person = [Person.rose, :lily, :walter][(scan + 2 * spot) % 3]
        _ = draw(clients[0], id, as_scanned(scan, spot).2, person.name)
        ledger.said.push(Entry { by: :ann, scan, spot, person })
      }
    }

    for action in actions {
      ledger.apply(action, clients)
      for photo in Set.of(ledger.photo_of) {
        expect faces_in(photo) == [ledger.line(photo, 0), ledger.line(photo, 1)]
      }

      expect photos_of("rose", "walter") == ledger.sightings()
    }

    for scan in 0..4 {
      shown = clients[1].get("/scans/{scan + 1}")
      for spot in 0..2 {
        expect shown.json_at("faces.{spot}.rect") == area_json(as_scanned(scan, spot).2)
      }
    }
  })
}
