// Decides which boxes of a photo are around the same face.
import ./geometry { Rect }

// A box, in the photo's shared frame.
pub data Mark { scan_id: Int, rect: Rect }

// The rule: the boxes are on different scans, and share at least half of the pixels that they cover
// together.
pub spec fn may_combine(a: Mark, b: Mark) -> Bool {
  shared = geometry.exact_shared_area(a.rect, b.rect)
  covered = a.rect.width * a.rect.height + b.rect.width * b.rect.height - shared
  a.scan_id != b.scan_id and 2 * shared >= covered
}

fn can_combine(a: Mark, b: Mark) -> Bool {
  claim result == may_combine(a, b)

  a.scan_id != b.scan_id and 3 * a.rect.shared_area(b.rect) >= a.rect.area() + b.rect.area()
}

// The part of two boxes that they share, in millionths.
pub fn closeness(a: Rect, b: Rect) -> Int {
  shared = a.shared_area(b)
  shared * 1_000_000 / (a.area() + b.area() - shared)
}

// Two positions in a list of marks.
data Pair { first: Size, second: Size, closeness: Int }

spec fn has_pair(pairs: [Pair], a: Int, b: Int) -> Bool {
  any pair in pairs { pair.first == a and pair.second == b }
}

// Whether mark `second`'s pair with each mark before `end` is listed, if it may be combined.
spec fn lists_pairs(pairs: [Pair], marks: [Mark], second: Int, end: Int) -> Bool {
  require 0 <= end <= second < marks.size

  every first in 0..end {
    if may_combine(marks[first], marks[second]) { has_pair(pairs, first, second) }
  }
}

// Every pair that may be combined, closest first. Ties keep the order of the marks.
fn ranked_pairs(marks: [Mark]) -> List<Pair> {
  claim every pair in result { pair.first < marks.size and pair.second < marks.size }
  claim every pair in result { may_combine(marks[pair.first], marks[pair.second]) }
  claim every j in 0..marks.size { lists_pairs(result, marks, j, j) }

  var pairs = List<Pair>()
  for second, b in marks {
    for first, a in marks[..second] {
      invariant every j in 0..second { lists_pairs(pairs, marks, j, j) }
      invariant lists_pairs(pairs, marks, second, first)

      if can_combine(a, b) {
        pairs.push(Pair { first, second, closeness: closeness(a.rect, b.rect) })
      }
    }
  }

  pairs.sort_by_int(pair => -pair.closeness)
  pairs
}

// Which face each mark is in, and for every two faces, whether they can be joined. A face is
// numbered by one of its marks.
type Grouping { face_of: List<Size>, can_join: List<List<Bool>> }
  claim @can_join.size == @face_of.size
  claim every row in @can_join { row.size == @face_of.size }
  claim every face in @face_of { face < @face_of.size }

// Each mark starts as a face of its own, which can join those that it's paired with.
fn Grouping.all_apart(count: Size, pairs: [Pair]) -> Grouping {
  proved require every pair in pairs { pair.first < count and pair.second < count }
  claim result.face_of.size == count and every mark, face in result.face_of { face == mark }
  claim every a in 0..count {
    every b in 0..count {
      result.can_join[a][b] == (has_pair(pairs, a, b) or has_pair(pairs, b, a))
    }
  }

  var can_join = List.filled(count, List.filled(count, false))
  for done, pair in pairs {
    invariant every a in 0..count {
      every b in 0..count {
        can_join[a][b] == (has_pair(pairs[..done], a, b) or has_pair(pairs[..done], b, a))
      }
    }

    can_join[pair.first][pair.second] = true
    can_join[pair.second][pair.first] = true
  }

  Grouping { face_of: List.filled_by(count, mark => mark), can_join }
}

// The joined face can only join those that both of its parts could.
fn Grouping.join(edit self, kept: Size, absorbed: Size) {
  require kept != absorbed and kept < @face_of.size and absorbed < @face_of.size
  claim @face_of.size == old @face_of.size
  claim every mark, face in old @face_of {
    @face_of[mark] == if face == absorbed { kept } else { face }
  }

  claim every a in 0..@face_of.size {
    every b in 0..@face_of.size {
      could = old @can_join
      @can_join[a][b]
        == if a == kept {
          could[kept][b] and could[absorbed][b]
        } else if b == kept {
          could[kept][a] and could[absorbed][a]
        } else {
          could[a][b]
        }
    }
  }

  @face_of = @face_of.map(face => if face == absorbed { kept } else { face })
  both =
    List.filled_by(@face_of.size, other => @can_join[kept][other] and @can_join[absorbed][other])
  for other, can in both { @can_join[other][kept] = can }
  @can_join[kept] = both
}

// Whether face `a` has a box that may not be combined with one of face `b`'s.
pub spec fn are_kept_apart(marks: [Mark], face_of: [Size], a: Int, b: Int) -> Bool {
  require face_of.size == marks.size

  any i in 0..marks.size {
    any j in 0..marks.size {
      face_of[i] == a and face_of[j] == b and not may_combine(marks[i], marks[j])
    }
  }
}

// Returns a number for each mark, which is the same for those of one face. The closest boxes are
// combined first. Every two boxes of a face have to fit, so that a chain of overlaps can't join
// two people who stand side by side.
pub fn match_faces(marks: [Mark]) -> List<Size> {
  claim result.size == marks.size

  // Boxes are only compared as their pairs are listed, so no layout has them compared over and
  // over.
  claim never uses Rect.shared_area except [ranked_pairs]

  // Boxes are combined only if the rule allows it.
  claim every i in 0..marks.size {
    every j in 0..marks.size {
      if i != j and result[i] == result[j] { may_combine(marks[i], marks[j]) }
    }
  }

  // And they're left apart only if joining their faces would break it.
  claim every j in 0..marks.size {
    every i in 0..j {
      result[i] == result[j] or are_kept_apart(marks, result, result[i], result[j])
    }
  }

  pairs = ranked_pairs(marks)
  var grouping = Grouping.all_apart(marks.size, pairs)
  for done, pair in pairs {
    invariant grouping.face_of.size == marks.size
    invariant every i in 0..marks.size {
      every j in 0..marks.size {
        if i != j and grouping.face_of[i] == grouping.face_of[j] { may_combine(marks[i], marks[j]) }
      }
    }

    invariant every i, a in grouping.face_of {
      every j, b in grouping.face_of {
        if a != b and grouping.can_join[a][b] { may_combine(marks[i], marks[j]) }
      }
    }

    invariant every a in grouping.face_of {
      every b in grouping.face_of {
        a == b or grouping.can_join[a][b] or are_kept_apart(marks, grouping.face_of, a, b)
      }
    }

    invariant every earlier in pairs[..done] {
      (a, b) = (grouping.face_of[earlier.first], grouping.face_of[earlier.second])
      a == b or are_kept_apart(marks, grouping.face_of, a, b)
    }

    (a, b) = (grouping.face_of[pair.first], grouping.face_of[pair.second])
    if a != b and grouping.can_join[a][b] { grouping.join(a, b) }
  }

  grouping.face_of
}

// The harm that `may_combine` has to prevent: a face joins one that's elsewhere in the picture, or
// a large box swallows a small one, as a mother's might her baby's.
pub proof fn combined_boxes_are_alike(a: Mark, b: Mark) {
  require may_combine(a, b)
  claim a.rect.has_pixel(max(a.rect.x, b.rect.x), max(a.rect.y, b.rect.y))
  claim b.rect.has_pixel(max(a.rect.x, b.rect.x), max(a.rect.y, b.rect.y))
  claim a.rect.area() <= 2 * b.rect.area() and b.rect.area() <= 2 * a.rect.area()
}
