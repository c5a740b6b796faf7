// Cousins draw boxes around faces, on anyone's scans, and say who each one is.
import error
import json { Json }
import sql
import server/db { Tx }
import server/http { Created }
import server/row
import server/verbs { Verbs }
import ./access { Cousin, Tags }
import ./catalog { FaceIds }
import ./geometry { Length, Rect }
import ./names { Name }
import ./quotas
import ./votes { OwnTag }

pub fn add_routes(edit router: http.Router<Text>) {
  router.change("POST /scans/:scan_id/boxes", draw_box)
  router.change("DELETE /boxes/:id", delete_box)
  router.change("PUT /boxes/:id/vote", vote)
  router.change("DELETE /boxes/:id/vote", withdraw_vote)
}

data NewBox is Json { x: Int, y: Int, width: Length, height: Length, name: Name? = none }
data Drawn is Json { id: Int }

fn draw_box(cousin: Cousin, edit tx: Tx, scan_id: Int, new: NewBox) -> Created<Drawn> {
  scan = catalog.scan(edit tx, scan_id)
  rect = Rect { x: new.x, y: new.y, width: new.width, height: new.height }
  if not scan.placement.scan.holds(rect) {
    fail error.bad_request("the box has to be inside its scan", code: "outside_scan")
  }

  id = row.required(tx.execute_one<Int>("""
    insert into {access.own_boxes(cousin)} (scan_id, cousin_id, x, y, width, height)
    values ({scan_id}, {access.id_of(cousin)}, {rect.x}, {rect.y}, {rect.width}, {rect.height})
    returning id
    """))

  if new.name is some(name) { add_tag(edit tx, cousin, id, name) }
  quotas.check_photo(edit tx, scan.photo_id)
  Created(Drawn { id })
}

// A cousin can delete a box that they drew, unless another's name would go with it.
fn delete_box(cousin: Cousin, edit tx: Tx, id: Int) {
  drawn_by = error.found(tx.one<Int>("select cousin_id from {access.boxes()} where id = {id}"))
  if drawn_by != access.id_of(cousin) {
    fail error.forbidden("only the cousin who drew a box can delete it")
  }

  tags = access.tags().where("box_id = {id}")
  check_all_own(edit tx, cousin, tags, "another cousin has named that box")

  tx.execute("delete from {access.own_tags(cousin)} where box_id = {id}")
  tx.must_change("delete from {access.own_boxes(cousin)} where id = {id}")
}

// Deletes every box on one of the cousin's scans, unless another's name would go with them.
pub fn clear_scan(edit tx: Tx, cousin: Cousin, scan_id: Int) {
  tags = access.tags()
    .where("box_id in (select box.id from {access.boxes()} where box.scan_id = {scan_id})")
  check_all_own(edit tx, cousin, tags, "another cousin has named a box on that scan")

  tx.execute("""
    delete from {access.own_tags(cousin)}
    where box_id in (select box.id from {access.boxes()} where box.scan_id = {scan_id})
    """)

  tx.execute("delete from {access.boxes_on_own_scans(cousin)} where scan_id = {scan_id}")
}

// Only the cousin who gave a name can take it back. So a deletion is refused, for this reason, if
// any of the tags that would go with it is another's.
fn check_all_own(edit tx: Tx, cousin: Cousin, tags: sql.Rows<Tags>, take reason: error.Sentence) {
  other = tx.one<Int>("select id from {tags} where cousin_id <> {access.id_of(cousin)} limit 1")
  if other is not none { fail error.conflict(reason, code: "named_by_others") }
}

fn add_tag(edit tx: Tx, cousin: Cousin, box_id: Int, name: Name) {
  tx.execute("""
    insert into {access.own_tags(cousin)} (box_id, cousin_id, name, name_key)
    values ({box_id}, {access.id_of(cousin)}, {names.tidy(name)}, {names.key(name)})
    """)
}

data Vote is Json { name: Name }

// Replaces all of the cousin's tags on the box's face with new ones, which are spelled as the vote
// is.
fn vote(cousin: Cousin, edit tx: Tx, id: Int, new: Vote) {
  // Correcting my only name for a face never leaves a box that I had named without my name.
  claim if succeeds {
    after take_back(_, _, _) returned taken {
      if votes.are_one_name(taken) {
        every tag in taken {
          any add_tag(_, _, named, _) returned _ { named == tag.box_id }
        }
      }
    }
  }

  // It only takes the caller's names, and only from this face.
  claim before take_back(_, whose, cleared) {
    whose.id == cousin.id and any catalog.face_with_box(_, asked) returned face {
      asked == id and cleared == face.box_ids
    }
  }

  // It only gives the vote's name, and only to its box or one that the caller had named.
  claim before add_tag(_, whose, named, name) {
    whose.id == cousin.id
      and name == new.name
      and (named == id or any take_back(_, _, _) returned taken {
        any tag in taken { tag.box_id == named }
      })
  }

  FaceIds { photo_id, box_ids } = catalog.face_with_box(edit tx, id)
  had = take_back(edit tx, cousin, box_ids)
  to_name = votes.boxes_to_name(had, id, names.key(new.name))
  for done, box_id in to_name {
    invariant every earlier in to_name[..done] {
      any add_tag(_, _, named, _) returned _ { named == earlier }
    }

    add_tag(edit tx, cousin, box_id, new.name)
  }

  quotas.check_photo(edit tx, photo_id)
}

// Takes back every name that the cousin gave the box's face.
fn withdraw_vote(cousin: Cousin, edit tx: Tx, id: Int) {
  face = catalog.face_with_box(edit tx, id)
  _ = take_back(edit tx, cousin, face.box_ids)
}

// Deletes the cousin's tags on these boxes, and returns what they were.
fn take_back(edit tx: Tx, cousin: Cousin, box_ids: [Int]) -> List<OwnTag> {
  tx.execute_all<OwnTag>("""
    delete from {access.own_tags(cousin)} where box_id = any({box_ids})
    returning box_id, name_key as key
    """)
}
