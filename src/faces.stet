// Turns a photo's boxes into its faces. Faces are never stored. They're worked out from the boxes
// and tags each time, so a merge has nothing to lose and can always be undone.
part rivals

import ./geometry { Rect }
import ./matching { Mark }
import ./spots
import ./votes { Candidate, Tag }

pub data FaceBox { id: Int, mark: Mark, tags: List<Tag> }

// One person in a photo: a box from each of some scans, and all of those boxes' names. If it has
// rivals, `rival_box_id` is the lowest id of their boxes.
pub type Face {
  pub readonly boxes: List<FaceBox>,
  pub readonly names: Map<Text, Candidate>,
  pub readonly rival_box_id: Int? = none,
}
  claim @boxes.size > 0 and all_fit(@boxes)
  claim every box in @boxes {
    every tag in box.tags { votes.shows(@names, tag) }
  }
  claim every key, candidate in @names { is_oldest_spelling(@boxes, key, candidate.name) }
  claim votes.nobody_votes_twice(@names)
  claim every box in @boxes {
    every tag in box.tags {
      any _, candidate in @names { candidate.voters.has(tag.cousin) }
    }
  }
  claim every key, candidate in @names {
    every cousin in candidate.voters { is_latest_name(@boxes, cousin, key) }
  }
  claim every key, candidate in @names {
    every cousin in candidate.earlier {
      not candidate.voters.has(cousin) and any box in @boxes { votes.gave(box.tags, cousin, key) }
    }
  }

spec fn is_oldest_spelling(boxes: [FaceBox], key: Text, name: Text) -> Bool {
  any box in boxes {
    any tag in box.tags {
      tag.key == key
        and tag.name == name
        and every other in boxes { votes.is_oldest(tag, other.tags) }
    }
  }
}

spec fn is_latest_name(boxes: [FaceBox], cousin: Text, key: Text) -> Bool {
  any box in boxes {
    any tag in box.tags {
      tag.cousin == cousin
        and tag.key == key
        and every other in boxes { votes.is_latest(tag, other.tags) }
    }
  }
}

spec fn clash(a: [FaceBox], b: [FaceBox]) -> Bool {
  any one in a {
    any other in b { not matching.may_combine(one.mark, other.mark) }
  }
}

// Whether no two of these faces could have been one.
pub spec fn none_could_join(faces: [Face]) -> Bool {
  every j in 0..faces.size {
    every i in 0..j { clash(faces[i].boxes, faces[j].boxes) }
  }
}

spec fn all_fit(boxes: [FaceBox]) -> Bool {
  every j in 0..boxes.size {
    every i in 0..j { matching.may_combine(boxes[i].mark, boxes[j].mark) }
  }
}

fn Face.of(take boxes: List<FaceBox>) -> Face {
  proved require boxes.size > 0 and all_fit(boxes)
  claim result.boxes == boxes

  tags = boxes.flat_map(box => copy box.tags)

  prove every tag in tags {
    if votes.is_latest(tag, tags) { is_latest_name(boxes, tag.cousin, tag.key) }
  }

  names = votes.tally(tags)
  Face { boxes, names }
}

// Whether some name that was given to `a` differs from some name that was given to `b`.
spec fn names_differ(a: [FaceBox], b: [FaceBox]) -> Bool {
  any one in a {
    any other in b {
      any first in one.tags {
        any second in other.tags { first.key != second.key }
      }
    }
  }
}

// Faces are in the order of their first boxes, and each keeps its boxes in order.
pub fn find(boxes: [FaceBox]) -> List<Face> {
  // Each box is in just one face.
  claim every box in boxes {
    any face in result { face.boxes.has(box) }
  }

  claim result.sum(face => face.boxes.size) == boxes.size
  claim every face in result {
    every box in face.boxes { boxes.has(box) }
  }

  claim none_could_join(result) and rivals_are_marked(result)

  marks = boxes.map(box => box.mark)
  face_of = matching.match_faces(marks)
  var groups = Map<Size, List<FaceBox>>()
  for at, box in boxes {
    invariant every face, group in groups {
      group.size > 0 and all_fit(group) and every member in group {
        any i in 0..at { face_of[i] == face and boxes[i] == member }
      }
    }

    invariant every i in 0..at {
      groups.get(face_of[i]) is some(group) and group.has(boxes[i])
    }

    invariant groups.values().sum(group => group.size) == at

    groups.get_or_insert(face_of[at], []).push(box)
  }

  prove every a, _ in groups {
    every b, _ in groups {
      a == b
        or matching.are_kept_apart(marks, face_of, a, b)
        or matching.are_kept_apart(marks, face_of, b, a)
    }
  }

  prove every a, first in groups {
    every b, second in groups { a == b or clash(first, second) }
  }

  mark_rivals(groups.values().map(group => Face.of(group)))
}

// A majority doesn't settle a dispute, and nor does a name's having no vote.
pub fn Face.is_disputed(self) -> Bool {
  claim result == (names_differ(@boxes, @boxes) or @rival_box_id is not none)

  spec keys = @names.keys()
  prove if keys.size > 1 {
    keys[0] != keys[1] and @is_called(keys[0]) and @is_called(keys[1])
  }

  @names.size > 1 or @rival_box_id is not none
}

pub spec fn Face.is_called(self, key: Text) -> Bool {
  any box in @boxes {
    any tag in box.tags { tag.key == key }
  }
}

// Whether any cousin gave the face the name that has this key.
pub fn Face.has_name(self, key: Text) -> Bool {
  claim result == @is_called(key)

  @names.has(key)
}

pub type Together = no | agreed | disputed

// Whether a photo with these faces shows two people, given the keys of their names. Two names for
// one face are a disagreement, and not two people.
pub fn together(faces: [Face], first: Text, second: Text) -> Together {
  claim (result != :no) == any i in 0..faces.size {
    any j in 0..faces.size {
      i != j and faces[i].is_called(first) and faces[j].is_called(second)
    }
  }

  // It's agreed exactly if no face that has either of these names has a rival, or another name.
  claim if result != :no {
    (result == :agreed) == every face in faces {
      (face.rival_box_id is none or not (face.is_called(first) or face.is_called(second)))
        and every box in face.boxes {
          every tag in box.tags {
            (tag.key == first or not face.is_called(first))
              and (tag.key == second or not face.is_called(second))
          }
        }
    }
  }

  firsts = positions_of(faces, first)
  seconds = positions_of(faces, second)
  if not firsts.any(i => seconds.any(j => i != j)) { return :no }
  if faces.any(face => (face.has_name(first) or face.has_name(second)) and face.is_disputed()) {
    return :disputed
  }

  :agreed
}

fn positions_of(faces: [Face], key: Text) -> List<Size> {
  claim every at in result { at < faces.size and faces[at].is_called(key) }
  claim every at, face in faces { result.has(at) or not face.is_called(key) }

  var positions = List<Size>()
  for at, face in faces {
    if face.has_name(key) { positions.push(at) }
  }

  positions
}
