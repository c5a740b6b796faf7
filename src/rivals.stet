// Marks faces that are on the same spot but have different names. Their boxes couldn't be combined,
// yet they may well be around one person, whom the cousins don't agree about.
part of faces

// The rule: two faces have boxes on the same spot, and each has a name, with two or more between
// them.
spec fn are_rivals(a: [FaceBox], b: [FaceBox]) -> Bool {
  names_differ(a, b) and any one in a {
    any other in b { spots.are_on_same_spot(one.mark.rect, other.mark.rect) }
  }
}

// Whether `lowest` is the lowest id of the boxes of that face's rivals, or none if it has no rival.
spec fn is_lowest_rival_box(lowest: Int?, faces: [Face], at: Int) -> Bool {
  require 0 <= at < faces.size

  (every i, other in faces {
    if i != at and are_rivals(faces[at].boxes, other.boxes) {
      lowest is some(id) and every box in other.boxes { id <= box.id }
    }
  })
    and if lowest is some(id) {
      any i, other in faces {
        i != at
          and are_rivals(faces[at].boxes, other.boxes)
          and any box in other.boxes { box.id == id }
      }
    }
}

pub spec fn rivals_are_marked(faces: [Face]) -> Bool {
  every at, face in faces { is_lowest_rival_box(face.rival_box_id, faces, at) }
}

fn mark_rivals(take faces: List<Face>) -> List<Face> {
  claim rivals_are_marked(result)

  // It moves, adds and removes no box, name or vote.
  claim result.size == (old faces).size
  claim every at, face in old faces {
    result[at].boxes == face.boxes and identical(result[at].names, face.names)
  }

  camps = camps_of(faces)
  ids = List.filled_by(faces.size, at => lowest_rival_box(faces, camps, at))
  for at, id in ids { faces[at].rival_box_id = id }
  faces
}

// Whether two faces are in different camps exactly when their names could make them rivals. A face
// that has no name is in no camp.
spec fn are_camps_of(camps: [Size?], faces: [Face]) -> Bool {
  camps.size == faces.size and every i in 0..faces.size {
    every j in 0..faces.size {
      (camps[i] is some(one) and camps[j] is some(other) and one != other)
        == (i != j and names_differ(faces[i].boxes, faces[j].boxes))
    }
  }
}

// Numbers the faces by their names, so that long names aren't compared for every two faces. Those
// that have just one name share a camp, and one that has several is in a camp of its own.
fn camps_of(faces: [Face]) -> List<Size?> {
  claim are_camps_of(result, faces)

  var camps = List<Size?>(), first_called = Map<Text, Size>()
  for at, face in faces {
    invariant camps.size == at
    invariant every key, first in first_called { first < at and faces[first].is_only_called(key) }
    invariant every i in 0..at {
      match faces[i].names.size {
        0 => camps[i] is none
        1 => first_called.get(faces[i].names.keys()[0]) is some(first) and camps[i] == first
        else => camps[i] == i
      }
    }

    camps.push(match face.names.size {
      0 => none
      1 => first_called.get_or_insert(face.names.keys()[0], at)
      else => at
    })
  }

  prove every i in 0..faces.size {
    every j in 0..faces.size {
      (camps[i] is some(one) and camps[j] is some(other) and one != other)
        == (i != j and names_differ(faces[i].boxes, faces[j].boxes))
    }
  } by {
    when_names_differ(faces[i], faces[j])
  }

  camps
}

spec fn Face.is_only_called(self, key: Text) -> Bool {
  @names.size == 1 and @names.keys()[0] == key
}

proof fn when_names_differ(a: Face, b: Face) {
  claim names_differ(a.boxes, b.boxes)
    == (a.names.size > 0
      and b.names.size > 0
      and (a.names.size > 1 or not b.is_only_called(a.names.keys()[0])))

  prove every key in a.names.keys() { a.is_called(key) }

  prove if b.names.size > 1 {
    b.names.keys()[0] != b.names.keys()[1]
      and b.is_called(b.names.keys()[0])
      and b.is_called(b.names.keys()[1])
  }
}

fn lowest_rival_box(faces: [Face], camps: [Size?], at: Size) -> Int? {
  proved require at < faces.size and are_camps_of(camps, faces)
  claim is_lowest_rival_box(result, faces, at)

  own = try camps[at]
  var rivals = List<Size>()
  for i, other in faces {
    invariant every rival in rivals {
      rival < i and rival != at and are_rivals(faces[at].boxes, faces[rival].boxes)
    }

    invariant every j in 0..i {
      if j != at and are_rivals(faces[at].boxes, faces[j].boxes) { rivals.has(j) }
    }

    if camps[i] is some(camp) and camp != own and faces[at].shares_a_spot_with(other) {
      rivals.push(i)
    }
  }

  rivals.map(rival => faces[rival].lowest_box_id()).min()
}

fn Face.lowest_box_id(self) -> Int {
  claim any box in @boxes { box.id == result }
  claim every box in @boxes { result <= box.id }

  @boxes.min_by(box => box.id)?.id else panic("a face has a box")
}

fn Face.shares_a_spot_with(self, other: Face) -> Bool {
  @boxes.any(a => other.boxes.any(b => spots.share_a_spot(a.mark.rect, b.mark.rect)))
}

// Whether one of the face's boxes is at `rect`, and was given the name that has this key.
pub spec fn Face.is_called_at(self, key: Text, rect: Rect) -> Bool {
  any box in @boxes {
    box.mark.rect == rect and any tag in box.tags { tag.key == key }
  }
}

// The harm that the rule has to prevent: a disagreement passes for two people together.
pub proof fn one_spot_is_never_agreed(faces: [Face], first: Text, second: Text, a: Rect, b: Rect) {
  require rivals_are_marked(faces) and first != second and spots.are_on_same_spot(a, b)
  require any face in faces { face.is_called_at(first, a) }
  require any face in faces { face.is_called_at(second, b) }
  claim together(faces, first, second) != :agreed
}
