// Helpers for the scenes, which run the real server beside an empty database.
import json
import keys { FakeKeys }
import sql
import server/db { Schema }
import server/scenarios { Reply, TestClient, as_user }
import server/test_db
import ./database
import ./main
import ./plain { Area }
import ./rects { area_of }
import ./views { Fit, NameView, PhotoView, ScanView }

// The cousins who act in a generated scene, and the people whom they name. Both are in alphabetical
// order, as the server lists them.
pub type Relative = ann | bo
pub type Person = lily | rose | walter

const organizer_token: Str = "the organizer's token for tests"

// The test database accepts any client, so its password is empty.
pub fn server_keys() -> FakeKeys {
  FakeKeys.with_keys([("DATABASE_URL", "".bytes), ("ORGANIZER_TOKEN", organizer_token.bytes)])
}

pub fn with_server(scene: fn()) { test_db.run(main.main, database.Migrations.steps, scene) }

pub fn with_token(name: Str, token: Str) -> TestClient {
  as_user(name).with_header("authorization", "Bearer {token}")
}

pub fn organizer() -> TestClient { with_token("organizer", organizer_token) }

pub fn name_body(name: Str) -> Text { json.object().put("name", name).finish() }

pub fn enrolled(name: Str) -> TestClient {
  with_token(name, organizer().post("/cousins", name_body(name)).text_at("token"))
}

pub fn scan_body(width: Int, height: Int) -> Text {
  json.object().put("width", width).put("height", height).finish()
}

// Returns the new scan's id.
pub fn enter_scan(cousin: TestClient, width: Int = 1000, height: Int = 800) -> Int {
  cousin.post("/scans", scan_body(width, height)).int_at("id")
}

// Runs a statement on the scene's database, behind the server's back.
pub fn run_sql(statement: sql.Statement) {
  with db.Pool = db.new_pool(), db.Db = test_db.of_scene() { _ = db.execute(statement) }
}

fn area_object(area: Area) -> json.Writer {
  json.object().put("x", area.0).put("y", area.1).put("width", area.2).put("height", area.3)
}

pub fn area_json(area: Area) -> Text { area_object(area).finish() }

// Returns the new box's id.
pub fn draw(cousin: TestClient, scan: Int, area: Area, name: Str? = none) -> Int {
  body = if name is some(text) {
    area_object(area).put("name", text).finish()
  } else {
    area_json(area)
  }

  cousin.post("/scans/{scan}/boxes", body).int_at("id")
}

pub fn vote_for(cousin: TestClient, box: Int, name: Str) {
  expect cousin.put("/boxes/{box}/vote", name_body(name)).status() == 204
}

pub fn photo_view(id: Int) -> PhotoView {
  json.decode<PhotoView>(organizer().get("/photos/{id}").body)
}

fn scan_view(id: Int) -> ScanView { json.decode<ScanView>(organizer().get("/scans/{id}").body) }

// Where a scan shows a box, whether it's carried, and whether it's cut off.
pub fn shown_on(scan: Int, box: Int) -> (Area, Bool, Bool)? {
  faces = scan_view(scan).faces
  face = try faces.first_where(each => each.box_id == box)
  (area_of(face.rect), face.carried, face.cut_off)
}

// A line for each face: its boxes, and then each name with its voters, as in
// "1+3: Rose(Ann Bo) Lily(Cy) disputed". A cousin who only gave a name earlier has a ~.
pub fn faces_in(photo: Int) -> List<Text> {
  photo_view(photo).faces.map(face => {
    face_line(face.boxes.map(box => box.id), face.names, face.disputed)
  })
}

// The same for the faces that a scan shows, each with just the box that it's shown by.
pub fn faces_on(scan: Int) -> List<Text> {
  scan_view(scan).faces.map(face => face_line([face.box_id], face.names, face.disputed))
}

fn face_line(boxes: [Int], names: [NameView], is_disputed: Bool) -> Text {
  var line = "{boxes.map(id => "{id}").join("+")}:"
  for each in names {
    expect each.votes == each.voters.size
    line.add(" {each.name}({(each.voters + each.earlier.map(cousin => "~{cousin}")).join(" ")})")
  }

  if is_disputed { line.add(" disputed") }
  line
}

// The first page of the list of people.
pub fn people() -> List<Text> {
  reply = organizer().get("/people")
  List.filled_by(reply.int_at("items.size"), at => reply.text_at("items.{at}.name"))
}

// One scan of a merge, whose scale is left out.
pub fn at(id: Int, x: Int, y: Int, turns: Int = 0) -> json.Writer {
  json.object().put("id", id).put("quarter_turns", turns).put("x", x).put("y", y)
}

// One scan of a merge, which has `line_up` in place of an offset.
pub fn lined_up(id: Int, box: Int, with_box: Int, turns: Int = 0) -> json.Writer {
  boxes = json.object().put("box_id", box).put("with_box_id", with_box)
  json.object().put("id", id).put("quarter_turns", turns).object("line_up", boxes)
}

pub fn scaled(take scan: json.Writer, scale: Int) -> json.Writer { scan.put("scale", scale) }

pub fn merge_body(scans: [json.Writer]) -> Text {
  "\{\"scans\":[{scans.map(scan => (copy scan).finish()).join(",")}]}"
}

pub fn post_merge(scans: [json.Writer]) -> Reply { organizer().post("/merges", merge_body(scans)) }

// Each scan's id, x, y, boxes and combined, from the reply to a merge.
pub fn fits(reply: Reply) -> List<(Int, Int, Int, Int, Int)> {
  json.decode<List<Fit>>(reply.json_at("scans"))
    .map(fit => (fit.id, fit.x, fit.y, fit.boxes, fit.combined))
}

// Returns the photo's id.
pub fn merged(scans: [json.Writer]) -> Int { post_merge(scans).int_at("photo_id") }

// Merges scans that lie exactly on each other.
pub fn stacked(ids: [Int]) -> Int { merged(ids.map(id => at(id, 0, 0))) }

pub fn post_detach(caller: TestClient, scan: Int) -> Reply {
  caller.post("/scans/{scan}/detach", "")
}

// Returns the id of the scan's new photo.
pub fn detached(scan: Int) -> Int {
  reply = post_detach(organizer(), scan)
  expect reply.status() == 200
  reply.int_at("photo_id")
}

// Each photo that's listed for two people, and whether it's disputed. It reads every page.
pub fn photos_of(first: Str, second: Str, limit: Int = 25) -> List<(Int, Bool)> {
  query = "first={first.percent_encode()}&second={second.percent_encode()}&limit={limit}"
  var photos = List<(Int, Bool)>(), after = ""
  loop {
    page = json.parse(organizer().get("/together?{query}&after={after}").body)
    items = page.at("items").items()
    for item in items {
      photos.push((item.at("photo_id").int(), item.at("disputed").bool()))
    }

    after = page.at("next").opt_text() else return photos
    expect page.at("items").items().count() == limit
  }
}
