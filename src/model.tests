// A slow model of the whole catalog, which works out the faces a pixel at a time, and says what
// each reply and each saved name should be. regrouping.tests runs it beside the server on a tiny,
// crowded print, where boxes move between faces.
//
// It follows the same rules for boxes as the server does, so ledger.tests has a simpler check that
// doesn't depend on them.
import ./family { Person, Relative }
import ./plain { Area, Layout, Patch, Pixels }
import ./rects { rect_of }
import ./views { BoxView, FaceOnScan, FaceView, Fit, NameView, PhotoView, PlacedScan, ScanView }

pub data Scan { id: Int, by: Relative, photo: Int, layout: Layout }

// `area` is in the scan's own pixels.
pub data Drawn { id: Int, scan: Int, by: Relative, area: Area }
pub data Said { box: Int, by: Relative, person: Person, in_capitals: Bool = false }

pub fn Said.spelling(self) -> Text {
  if @in_capitals { @person.name.upper_ascii() } else { "{@person.name}" }
}

// How the oldest of these that names the person spells them.
fn spelling_of(person: Person, said: [Said]) -> Text? {
  said.first_where(each => each.person == person).map(each => each.spelling())
}

// Each list is oldest first.
pub data Model { scans: List<Scan> = [], boxes: List<Drawn> = [], said: List<Said> = [] }

pub fn Model.scan(self, id: Int) -> Scan {
  @scans.first_where(scan => scan.id == id) else panic("that scan hasn't been deleted")
}

// Replaces the scan that has this one's id.
pub fn Model.update(edit self, scan: Scan) {
  @scans = @scans.map(each => if each.id == scan.id { scan } else { each })
}

pub fn Model.photos(self) -> List<Int> { Set.of(@scans.map(scan => scan.photo)).keys().sorted() }

pub fn Model.scans_in(self, photo: Int) -> List<Scan> { @scans.filter(scan => scan.photo == photo) }

pub fn Model.pixels(self, box: Drawn) -> Pixels { @scan(box.scan).layout.in_frame(box.area) }

// The boxes of each face.
fn Model.faces(self, photo: Int) -> List<List<Drawn>> {
  boxes = @boxes.filter(box => @scan(box.scan).photo == photo)
  plain.faces_of(boxes.map(box => Patch { scan: box.scan, pixels: @pixels(box) }))
    .map(face => face.map(at => boxes[at]))
}

// The ids of all the boxes of this box's face.
pub fn Model.face_with(self, box: Drawn) -> List<Int> {
  face =
    @faces(@scan(box.scan).photo).first_where(each => each.has(box)) else panic("it has a face")
  face.map(each => each.id)
}

fn Model.about(self, face: [Drawn]) -> List<Said> {
  @said.filter(each => face.any(box => box.id == each.box))
}

fn Model.is_called(self, face: [Drawn], person: Person) -> Bool {
  @about(face).any(each => each.person == person)
}

fn Model.names(self, face: [Drawn]) -> List<NameView> {
  said = @about(face)
  names = Person.all.filter_map(person => {
    name = try spelling_of(person, said)
    givers = Relative.all.filter(by => said.any(each => each.by == by and each.person == person))
    voters = givers.filter(by => said.last_where(each => each.by == by)?.person == person)
    NameView {
      name,
      votes: voters.size,
      voters: voters.map(by => "{by.name}"),
      earlier: givers.filter(by => not voters.has(by)).map(by => "{by.name}"),
    }
  })

  names.sorted_by(each => (-each.votes, each.name[..]))
}

pub fn Model.people(self) -> List<Text> {
  Person.all.filter_map(person => spelling_of(person, @said))
}

// The boxes of all of this face's rivals.
fn Model.rival_boxes(self, face: [Drawn]) -> List<Drawn> {
  rivals = @faces(@scan(face[0].scan).photo).filter(other => {
    other != face
      and face.any(a => other.any(b => plain.on_same_spot(@pixels(a), @pixels(b))))
      and @names(face).size > 0
      and @names(other).size > 0
      and @names(face + other).size >= 2
  })

  rivals.flat_map(other => copy other)
}

fn Model.is_disputed(self, face: [Drawn]) -> Bool {
  @names(face).size > 1 or not @rival_boxes(face).is_empty()
}

fn Model.face_view(self, face: [Drawn]) -> FaceView {
  FaceView {
    rect: rect_of(plain.area_around(@pixels(face[0]))),
    boxes: face.map(box => BoxView { id: box.id, scan_id: box.scan, rect: rect_of(box.area) }),
    names: @names(face),
    disputed: @is_disputed(face),
    rival_box_id: @rival_boxes(face).map(box => box.id).min(),
  }
}

pub fn Model.photo_view(self, photo: Int) -> PhotoView {
  scans = @scans_in(photo).map(scan => {
    Layout { width, height, turns, scale, x, y } = scan.layout
    PlacedScan { id: scan.id, title: "", width, height, quarter_turns: turns, scale, x, y }
  })

  PhotoView { id: photo, scans, faces: @faces(photo).map(face => @face_view(face)) }
}

pub fn Model.scan_view(self, scan: Scan) -> ScanView {
  Scan { id, photo, layout, .. } = scan
  covered = layout.covered()
  faces = @faces(photo).filter_map(face => {
    own = face.first_where(box => box.scan == id)
    box = try (own else face.first_where(each => covered.has_any(@pixels(each))))
    FaceOnScan {
      rect: rect_of(layout.on_scan(@pixels(box))),
      box_id: box.id,
      carried: own is none,
      cut_off: not covered.has_all(@pixels(box)),
      names: @names(face),
      disputed: @is_disputed(face),
      rival_box_id: @rival_boxes(face).map(each => each.id).min(),
    }
  })

  ScanView { id, photo_id: photo, title: "", width: layout.width, height: layout.height, faces }
}

pub fn Model.fit(self, scan: Scan) -> Fit {
  drawn = @boxes.filter(box => box.scan == scan.id)
  combined = drawn.count(box => @face_with(box) != [box.id])
  Fit { id: scan.id, x: scan.layout.x, y: scan.layout.y, boxes: drawn.size, combined }
}

pub data Sighting { photo_id: Int, disputed: Bool, faces: List<FaceView> }

pub fn Model.sightings(self, first: Person, second: Person) -> List<Sighting> {
  @photos().filter_map(photo_id => {
    named = @faces(photo_id).filter(face => @is_called(face, first) or @is_called(face, second))
    if not named.any(
      a => named.any(b => a != b and @is_called(a, first) and @is_called(b, second))
    ) {
      return none
    }

    faces = named.map(face => @face_view(face))
    Sighting { photo_id, disputed: faces.any(face => face.disputed), faces }
  })
}
