// Who is calling, and which rows they may reach. The whole family reads everything, so the rules
// here are about writes. A statement can only take a table from one of these functions.

import keys
import sql { Row }
import server/auth
import server/http { SignedIn, Staff }
import server/row_ids
import server/tables

// ## Callers

// In order of rank, since the library knows a role by its number.
pub type Role = cousin | organizer

// Anyone in the family, including the organizer.
pub type Cousin = SignedIn<Text>
pub type Organizer = Staff<Text>

// The first migration adds the organizer as this cousin.
const organizer_id = 1

pub fn id_of(cousin: Cousin) -> Int { cousin.id.to_int() else panic("sign_in gives a row's id") }

data TokenOwner is Row { id: Int }

// The organizer's token is a setting. Every other is stored, as its hash.
pub fn sign_in(request: http.SignInRequest, organizer_token: keys.Key) -> auth.SignIn<Text> {
  proof = auth.verify_key("ORGANIZER_TOKEN", request.bearer(), organizer_token) catch e {
    return auth.key_unavailable(e)
  }

  if proof is not none {
    return auth.by_proof_lookup(proof, _ => :found("{organizer_id}", Int(Role.organizer)))
  }

  auth.by_hash(request.bearer(), hash => {
    owner = Cousins.whole().find_by_token<TokenOwner>("token_hash", hash) else return :unknown
    :found("{owner.id}", Int(Role.cousin))
  })
}

// ## Tables

pub type Cousins {}
Cousins is tables.Shared { name = "cousin" }

pub fn cousins() -> sql.Rows<Cousins> { Cousins.rows().read_only() }

// Leaves out the organizer, so that no stored token can act in their name.
pub fn managed_cousins(_: Organizer) -> sql.Writable<Cousins, sql.Everyone> {
  Cousins.rows().where("id <> {organizer_id}")
}

pub type Scans {}

Scans is tables.Shared {
  name = "scan"
  fixed = ["cousin_id", "width", "height"]
}

pub Scans is row_ids.Table {
  Key = Int
  fn column() -> row_ids.Column { Scans.whole().ids_in("id") }
}

pub fn scans() -> sql.Rows<Scans> { Scans.rows().read_only() }

pub fn own_scans(cousin: Cousin) -> sql.Writable<Scans, sql.Everyone> {
  Scans.rows().restrict_to("cousin_id = {id_of(cousin)}")
}

pub fn scans_to_place(_: Organizer) -> sql.Writable<Scans, sql.Everyone> { Scans.rows() }

pub type Boxes {}

Boxes is tables.Shared {
  name = "box"
  fixed = ["scan_id", "cousin_id", "x", "y", "width", "height"]
}

pub fn boxes() -> sql.Rows<Boxes> { Boxes.rows().read_only() }

pub fn own_boxes(cousin: Cousin) -> sql.Writable<Boxes, sql.Everyone> {
  Boxes.rows().restrict_to("cousin_id = {id_of(cousin)}")
}

// Whoever drew them, so that they can be deleted with their scan.
pub fn boxes_on_own_scans(cousin: Cousin) -> sql.Writable<Boxes, sql.Everyone> {
  Boxes.rows().restrict_to("scan_id in (select scan.id from {own_scans(cousin)})")
}

pub type Tags {}

Tags is tables.Shared {
  name = "tag"
  fixed = ["box_id", "cousin_id", "name", "name_key"]
}

pub fn tags() -> sql.Rows<Tags> { Tags.rows().read_only() }

// The only way to write tags. Not even the organizer can change another cousin's.
pub fn own_tags(cousin: Cousin) -> sql.Writable<Tags, sql.Everyone> {
  Tags.rows().restrict_to("cousin_id = {id_of(cousin)}")
}
