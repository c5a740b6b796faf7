// Runs the server beside the model on a crowded print, where drawing or deleting a box, or moving a
// scan by a pixel, takes boxes and their names from one face to another.
import json { Json }
import keys
import server/scenarios { TestClient, kill, start }
import server/test_db
import ./family {
  Person, Relative, area_json, at, draw, enrolled, faces_in, lined_up, organizer, people,
  post_detach, post_merge, scaled, scan_body, server_keys, vote_for, with_server,
}
import ./model { Drawn, Model, Said, Scan, Sighting }
import ./plain { Layout }
import ./views { Fit, PhotoView, ScanView }

with scenarios
with keys.Keys, keys.KeyChecks = server_keys()

// How each scan really lies on the print, which is 16 by 8. They have its columns 0 to 15, 1 to 15,
// 0 to 8 and 3 to 15.
const true_layouts: List<Layout> = [
  Layout { width: 16, height: 8 },
  Layout { width: 6, height: 15, turns: 1, x: 1, y: 1 },
  Layout { width: 9, height: 5, turns: 2, x: 0, y: 2 },
  Layout { width: 7, height: 13, turns: 3, x: 3, y: 0 },
]

// Which of those it is. That's also its id, until it's deleted and entered again.
type ScanNumber = Int where 1 <= it <= 4

// Where a box starts on the print. Each is 6 wide, so two overlap enough, and are on the same spot,
// if they're within 2.
type Column = Int where 0 <= it <= 9

// Counts round the boxes that there are, from the oldest.
type Nth = Int where 0 <= it <= 11

// How many columns the organizer is out by.
type Slip = Int where -3 <= it <= 3

type Factor = Int where 1 <= it <= 3

type Action =
  | draw(Relative, ScanNumber, Column, Person?)
  | delete(Relative, Nth)
  | vote(Relative, Nth, Person)
  | vote_in_capitals(Relative, Nth, Person)
  | withdraw(Relative, Nth)
  | merge(ScanNumber, ScanNumber)
  | shift(ScanNumber, Slip)
  | turn(ScanNumber)
  | magnify(ScanNumber, Factor)
  | scale(ScanNumber, Factor)
  | line_up(Nth, Nth)
  | detach(ScanNumber)
  | delete_scan(Relative, ScanNumber, Bool)
  | crash

// Each of these methods takes its step in both the model and the server. `ids` has each scan's id.
type Both { model: Model, clients: List<TestClient>, ids: List<Int> = [0, 0, 0, 0] }

fn Both.new() -> Both {
  var both = Both { model: Model {}, clients: Relative.all.map(each => enrolled(each.name)) }
  for number in 1..=4 { both.enter(:ann, number) }
  expect both.model.photos() == [1, 2, 3, 4]
  both
}

fn Both.scan(self, number: ScanNumber) -> Scan { @model.scan(@ids[number - 1]) }

fn Both.enter(edit self, by: Relative, number: ScanNumber) {
  Layout { width, height, .. } = true_layouts[number - 1]
  reply = @clients[Int(by)].post("/scans", scan_body(width, height))
  (id, photo) = (reply.int_at("id"), reply.int_at("photo_id"))
  expect not @model.photos().has(photo)
  @model.scans.push(Scan { id, by, photo, layout: Layout { width, height } })
  @ids[number - 1] = id
}

// If the scan goes, the other cousin enters it again, so there are always four.
fn Both.delete_scan(edit self, by: Relative, number: ScanNumber, with_boxes: Bool) {
  scan = @scan(number)
  boxes = @model.boxes.filter(box => box.scan == scan.id).map(box => box.id)
  reply = @clients[Int(by)].delete("/scans/{scan.id}?with_boxes={with_boxes}")
  if scan.by != by {
    expect reply.status() == 403
  } else if @model.scans_in(scan.photo).size > 1 {
    expect reply.text_at("code") == "merged"
  } else if not with_boxes and not boxes.is_empty() {
    expect reply.text_at("code") == "has_boxes"
  } else if @model.said.any(each => boxes.has(each.box) and each.by != by) {
    expect reply.text_at("code") == "named_by_others"
  } else {
    expect reply.status() == 204
    for path in ["/scans/{scan.id}", "/photos/{scan.photo}"] {
      expect organizer().get(path).status() == 404
    }

    @model.scans.retain(each => each != scan)
    @model.boxes.retain(box => not boxes.has(box.id))
    @model.said.retain(each => not boxes.has(each.box))
    @enter(if by == :ann { :bo } else { :ann }, number)
  }
}

fn Both.draw_box(edit self, by: Relative, number: ScanNumber, column: Column, name: Person?) {
  scan = @scan(number).id
  pixels = plain.pixels_in((column, 2, 6, 4))
  area = true_layouts[number - 1].on_scan(pixels)
  if not true_layouts[number - 1].covered().has_all(pixels) {
    expect @clients[Int(by)].post("/scans/{scan}/boxes", area_json(area)).status() == 400
    return
  }

  id = draw(@clients[Int(by)], scan, area, name.map(person => person.name))
  @model.boxes.push(Drawn { id, scan, by, area })
  if name is some(person) { @model.said.push(Said { box: id, by, person }) }
}

fn Both.delete_box(edit self, by: Relative, box: Drawn) {
  status = @clients[Int(by)].delete("/boxes/{box.id}").status()
  if box.by != by {
    expect status == 403
  } else if @model.said.any(each => each.box == box.id and each.by != by) {
    expect status == 409
  } else {
    expect status == 204
    @model.boxes.retain(each => each != box)
    @model.said.retain(each => each.box != box.id)
  }
}

fn Both.vote(edit self, by: Relative, box: Drawn, person: Person, in_capitals: Bool = false) {
  vote = Said { box: box.id, by, person, in_capitals }
  vote_for(@clients[Int(by)], box.id, vote.spelling())
  face = @model.face_with(box)
  had = @model.said.filter(each => each.by == by and face.has(each.box))
  is_correction = Set.of(had.map(each => each.person)).size == 1
  @model.said.retain(each => not had.has(each))
  for id in face {
    if id == box.id
        or had.any(each => each.box == id and (is_correction or each.person == person)) {
      @model.said.push(Said { ..vote, box: id })
    }
  }
}

fn Both.withdraw(edit self, by: Relative, box: Drawn) {
  expect @clients[Int(by)].delete("/boxes/{box.id}/vote").status() == 204
  face = @model.face_with(box)
  @model.said.retain(each => each.by != by or not face.has(each.box))
}

// The scans of these two scans' photos.
fn Both.scans_with(self, a: Int, b: Int) -> List<Scan> {
  @model.scans.filter(scan => [@model.scan(a).photo, @model.scan(b).photo].has(scan.photo))
}

fn typed(scan: Scan) -> json.Writer {
  Layout { x, y, turns, scale, .. } = scan.layout
  scaled(at(scan.id, x, y, turns), scale)
}

// Makes the scans one photo in the model, as the server should just have done.
fn Both.expect_merged(edit self, scans: [Scan], reply: scenarios.Reply) {
  photo = reply.int_at("photo_id")
  expect photo == scans.map(scan => scan.photo).min()
  for scan in scans { @model.update(Scan { ..scan, photo }) }
  expect json.decode<List<Fit>>(reply.json_at("scans")) == scans.map(scan => @model.fit(scan))
}

// Moves a scan in the model alone, ready for a merge.
fn Both.lay(edit self, number: ScanNumber, layout: Layout) {
  @model.update(Scan { ..@scan(number), layout })
}

// Merges the two scans' photos, with each scan where the model has it.
fn Both.send_merge(edit self, a: ScanNumber, b: ScanNumber) {
  scans = @scans_with(@scan(a).id, @scan(b).id)
  @expect_merged(scans, post_merge(scans.map(scan => typed(scan))))
}

// Merges the two boxes' photos, and moves only the first box's scan, which is listed last.
fn Both.line_up(edit self, box: Drawn, with_box: Drawn) {
  Scan { id, by, photo, layout } = @model.scan(box.scan)
  earlier = @scans_with(id, with_box.scan).filter(scan => scan.id != id)
  last = scaled(lined_up(id, box.id, with_box.id, layout.turns), layout.scale)
  reply = post_merge(earlier.map(scan => typed(scan)) + [last])
  if with_box.scan == id {
    expect reply.text_at("code") == "bad_line_up"
    return
  }

  moved = Scan { id, by, photo, layout: layout.lined_up(box.area, @model.pixels(with_box)) }
  @expect_merged(earlier + [moved], reply)
}

fn Both.detach(edit self, number: ScanNumber) {
  Scan { id, by, photo, layout } = @scan(number)
  reply = post_detach(organizer(), id)
  if @model.scans_in(photo).size == 1 {
    expect reply.status() == 409
    return
  }

  expect not @model.photos().has(reply.int_at("photo_id"))
  @model.update(Scan {
    id,
    by,
    photo: reply.int_at("photo_id"),
    layout: Layout { width: layout.width, height: layout.height },
  })
}

fn Both.nth_box(self, nth: Nth) -> Drawn? {
  if @model.boxes.is_empty() { none } else { @model.boxes[nth % @model.boxes.size] }
}

fn Both.apply(edit self, action: Action) {
  match action {
    :draw(by, scan, column, name) => @draw_box(by, scan, column, name)
    :delete(by, nth) => @delete_box(by, @nth_box(nth) else return)
    :vote(by, nth, person) => @vote(by, @nth_box(nth) else return, person)
    :vote_in_capitals(by, nth, person) =>
      @vote(by, @nth_box(nth) else return, person, in_capitals: true)
    :withdraw(by, nth) => @withdraw(by, @nth_box(nth) else return)
    :merge(a, b) => {
      for number in [a, b] { @lay(number, true_layouts[number - 1]) }
      @send_merge(a, b)
    }
    :shift(number, slip) => {
      right = true_layouts[number - 1]
      @lay(number, Layout { ..right, x: right.x + slip })
      @send_merge(number, number)
    }
    :turn(number) => {
      layout = @scan(number).layout
      @lay(number, Layout { ..layout, turns: (layout.turns + 1) % 4 })
      @send_merge(number, number)
    }
    :magnify(number, scale) => {
      for other in 1..=4 {
        if @scan(other).photo != @scan(number).photo { continue }
        right = true_layouts[other - 1]
        @lay(other, Layout { ..right, scale, x: right.x * scale, y: right.y * scale })
      }

      @send_merge(number, number)
    }
    :scale(number, scale) => {
      @lay(number, Layout { ..@scan(number).layout, scale })
      @send_merge(number, number)
    }
    :line_up(nth, other) => @line_up(@nth_box(nth) else return, @nth_box(other) else return)
    :detach(number) => @detach(number)
    :delete_scan(by, number, with_boxes) => @delete_scan(by, number, with_boxes)
    :crash => {
      kill()
      start([])
    }
  }
}

data Found is Json { items: List<Sighting> }

// Compares the saved names, the list of people, and every photo, scan and search.
fn Both.compare(self) {
  saved = test_db.rows("""
    select box_id, cousin.name, tag.name from tag join cousin on cousin.id = cousin_id order by tag.id
    """)
  expect saved.map(row => row.map(value => value else "null").join(" "))
    == @model.said.map(each => "{each.box} {each.by.name} {each.spelling()}")
  expect people() == @model.people()

  reader = @clients[1]
  for photo in @model.photos() {
    expect json.decode<PhotoView>(reader.get("/photos/{photo}").body) == @model.photo_view(photo)
  }

  for scan in @model.scans {
    expect json.decode<ScanView>(reader.get("/scans/{scan.id}").body) == @model.scan_view(scan)
  }

  for (first, second) in [(Person.lily, Person.rose), (:rose, :walter), (:walter, :lily)] {
    reply = reader.get("/together?first={first.name}&second={second.name}")
    expect json.decode<Found>(reply.body).items == @model.sightings(first, second)
  }
}

fn Both.play(edit self, actions: [Action]) {
  for action in actions {
    @apply(action)
    @compare()
  }
}

// Three scans are merged. Box 3 is as close to box 1 as it is to box 2, and box 4 is in the same
// place as 3 on the scan that isn't merged yet. The narrow scan has none of box 5.
fn crowded_print() -> Both {
  var both = Both.new()
  opening: List<Action> = [
    :draw(:ann, 1, 1, :rose),
    :draw(:bo, 1, 5, :walter),
    :draw(:bo, 2, 3, :lily),
    :draw(:ann, 4, 3, :walter),
    :draw(:ann, 2, 9, none),
    :merge(1, 2),
    :merge(1, 3),
  ]

  for action in opening { both.apply(action) }
  both.compare()
  expect faces_in(1) == ["1+3: lily(bo) rose(ann) disputed", "2: walter(bo) disputed", "5:"]
  both
}

type Actions = List<Action> where it.size <= 12

test "the server agrees with the model as boxes move between faces" (actions: Actions) {
  set_time_limit(5m)
  with_server(() => {
    var both = crowded_print()
    both.play(actions)
  })
}

test "a closer box takes another's place in a face, until it's deleted" {
  with_server(() => {
    var both = crowded_print()
    both.play([:draw(:bo, 2, 1, :rose)])
    expect faces_in(1) == ["1+6: rose(ann bo) disputed", "2+3: lily(bo) walter(~bo) disputed", "5:"]

    both.play([:delete(:bo, 5)])
    expect faces_in(1) == ["1+3: lily(bo) rose(ann) disputed", "2: walter(bo) disputed", "5:"]
  })
}

test "deleting a box frees the one that it was combined with, which keeps its name" {
  with_server(() => {
    var both = crowded_print()
    both.play([:delete(:bo, 0), :vote(:bo, 0, :lily), :delete(:ann, 0), :withdraw(:bo, 0)])
    expect faces_in(1) == ["1+3: rose(ann) disputed", "2: walter(bo) disputed", "5:"]

    both.play([:vote(:ann, 2, :lily), :delete(:ann, 0)])
    expect faces_in(1) == ["2+3: lily(ann) walter(bo) disputed", "5:"]
  })
}

test "correcting a placement moves a name to the next face, and a vote there leaves the first alone" {
  with_server(() => {
    var both = crowded_print()
    both.play([:shift(2, 1)])
    expect faces_in(1) == ["1: rose(ann)", "2+3: lily(bo) walter(~bo) disputed", "5:"]

    both.play([:vote(:ann, 2, :walter), :turn(2), :crash, :shift(2, 0)])
    expect faces_in(1)
      == ["1+3: lily(bo) walter(ann) rose(~ann) disputed", "2: walter(bo) disputed", "5:"]
  })
}

test "a vote on one box of a face counts for them all, and stays with that box when they part" {
  with_server(() => {
    var both = crowded_print()
    both.play([:merge(1, 4)])
    expect faces_in(1)
      == ["1+3+4: lily(bo) walter(ann) rose(~ann) disputed", "2: walter(bo) disputed", "5:"]

    both.play([:vote(:ann, 0, :walter), :detach(1), :draw(:ann, 3, 4, :rose), :detach(1)])
    expect faces_in(1) == ["3+4: lily(bo) walter(ann) disputed", "5:"]
    expect faces_in(both.model.scan(1).photo) == ["1: walter(ann)", "2: walter(bo)"]
  })
}

test "a wrong scale parts a face, and the right one joins it again once it's lined up" {
  with_server(() => {
    var both = crowded_print()
    both.play([:magnify(1, 3), :scale(2, 1), :line_up(2, 0)])
    expect faces_in(1) == ["1: rose(ann) disputed", "2: walter(bo)", "3: lily(bo) disputed", "5:"]

    both.play([:scale(2, 3), :line_up(2, 1), :line_up(0, 1)])
    expect faces_in(1) == ["1: rose(ann)", "2+3: lily(bo) walter(~bo) disputed", "5:"]
  })
}

test "a scan goes once it's detached and the other cousin's name is withdrawn, and can be replaced" {
  with_server(() => {
    var both = crowded_print()
    both.play([:delete_scan(:ann, 2, true), :detach(2), :delete_scan(:ann, 2, true)])
    expect both.ids == [1, 2, 3, 4]

    both.play([:withdraw(:bo, 2), :delete_scan(:ann, 2, false), :delete_scan(:ann, 2, true)])
    expect both.ids == [1, 5, 3, 4] and faces_in(1) == ["1: rose(ann)", "2: walter(bo)"]

    both.play([:delete_scan(:ann, 2, true), :draw(:bo, 2, 1, :lily), :merge(2, 3)])
    expect faces_in(1) == ["1+6: lily(bo) rose(ann) disputed", "2: walter(bo)"]
  })
}

test "a name that's respelled on one box of a face keeps that spelling when its boxes part" {
  with_server(() => {
    var both = crowded_print()
    both.play([:vote_in_capitals(:ann, 2, :rose), :shift(2, 1)])
    expect faces_in(1) == ["1: ROSE(ann)", "2+3: ROSE(ann) lily(bo) walter(~bo) disputed", "5:"]
  })
}
