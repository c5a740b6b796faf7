// Turns a photo's boxes into its faces. Faces are never stored. They're worked out from the boxes
// and tags each time, so a merge has nothing to lose and can always be undone.
import ./matching { Mark }
import ./votes { Candidate, Tag }

pub data FaceBox { id: Int, mark: Mark, tags: List<Tag> }

// One person in a photo: a box from each of some scans, and all of those boxes' names.
pub type Face { pub readonly boxes: List<FaceBox>, pub readonly names: Map<Text, Candidate> }
  claim @boxes.size > 0 and all_fit(@boxes)
  claim every box in @boxes {
    every tag in box.tags { votes.shows(@names, tag) }
  }
  claim votes.nobody_votes_twice(@names)
  claim every box in @boxes {
    every tag in box.tags {
      any _, candidate in @names { candidate.voters.has(tag.cousin) }
    }
  }

spec fn all_fit(boxes: [FaceBox]) -> Bool {
  every j in 0..boxes.size {
    every i in 0..j { matching.may_combine(boxes[i].mark, boxes[j].mark) }
  }
}

fn Face.of(take boxes: List<FaceBox>) -> Face {
  proved require boxes.size > 0 and all_fit(boxes)
  claim result.boxes == boxes

  names = votes.tally(boxes.flat_map(box => copy box.tags))
  Face { boxes, names }
}

// Faces are in the order of their first boxes, and each keeps its boxes in order.
pub fn find(boxes: [FaceBox]) -> List<Face> {
  // Each box is in just one face.
  claim every box in boxes {
    any face in result { face.boxes.has(box) }
  }

  claim result.sum(face => face.boxes.size) == boxes.size

  face_of = matching.match_faces(boxes.map(box => box.mark))
  var groups = Map<Size, List<FaceBox>>()
  for at, box in boxes {
    invariant every face, group in groups {
      group.size > 0 and all_fit(group) and every member in group {
        any i in 0..at { face_of[i] == face and boxes[i].mark == member.mark }
      }
    }

    invariant every i in 0..at {
      groups.get(face_of[i]) is some(group) and group.has(boxes[i])
    }

    invariant groups.values().sum(group => group.size) == at

    groups.get_or_insert(face_of[at], []).push(box)
  }

  groups.values().map(group => Face.of(group))
}

// A majority doesn't settle a dispute, and nor does a name's having no vote.
pub fn Face.is_disputed(self) -> Bool {
  // No two names for the face go unmarked.
  claim every a in @boxes {
    every b in @boxes {
      every one in a.tags {
        every other in b.tags { one.key == other.key or result }
      }
    }
  }

  @names.size > 1
}
