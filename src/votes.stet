// Counts the votes on one face, and decides which of its boxes a new vote names.
import sql { Row }

// The name that a cousin gave a box. A later tag has a higher id. `key` is the name's, by which
// names are compared. No two cousins have the same name.
pub data Tag { id: Int, cousin: Text, name: Text, key: Text }
pub Tag is Row

// One of a face's competing names. A merge can bring together boxes that a cousin named
// differently. They're then a voter for their latest name, and `earlier` for the others.
pub data Candidate { name: Text, voters: Set<Text> = Set(), earlier: Set<Text> = Set() }

pub spec fn is_latest(tag: Tag, tags: [Tag]) -> Bool {
  every other in tags {
    if other.cousin == tag.cousin { other.id <= tag.id }
  }
}

pub spec fn is_oldest(tag: Tag, tags: [Tag]) -> Bool {
  every other in tags {
    if other.key == tag.key { tag.id <= other.id }
  }
}

// Whether `names` shows this tag's name, and who gave it.
pub spec fn shows(names: Map<Text, Candidate>, tag: Tag) -> Bool {
  names.get(tag.key) is some(found)
    and (found.voters.has(tag.cousin) or found.earlier.has(tag.cousin))
}

pub spec fn gave(tags: [Tag], cousin: Text, key: Text) -> Bool {
  any tag in tags { tag.cousin == cousin and tag.key == key }
}

pub spec fn nobody_votes_twice(names: Map<Text, Candidate>) -> Bool {
  every key, candidate in names {
    every other_key, other in names {
      every cousin in candidate.voters { key == other_key or not other.voters.has(cousin) }
    }
  }
}

// Returns the competing names by their keys. Each is spelled as its oldest tag has it.
pub fn tally(tags: [Tag]) -> Map<Text, Candidate> {
  // No name is lost, and none is made up.
  claim every tag in tags { shows(result, tag) }
  claim every key, candidate in result {
    any tag in tags {
      tag.key == key and tag.name == candidate.name and is_oldest(tag, tags)
    }
  }

  // Each cousin who named the face has exactly one vote, which goes to their latest name.
  claim nobody_votes_twice(result)
  claim every tag in tags {
    any _, candidate in result { candidate.voters.has(tag.cousin) }
  }

  claim every key, candidate in result {
    every cousin in candidate.voters {
      any tag in tags {
        tag.cousin == cousin and tag.key == key and is_latest(tag, tags)
      }
    }
  }

  // A name is never put in the mouth of a cousin who didn't give it, or listed for one twice.
  claim every key, candidate in result {
    every cousin in candidate.earlier {
      gave(tags, cousin, key) and not candidate.voters.has(cousin)
    }
  }

  latest = latest_tags(tags)
  var names = Map<Text, Candidate>()

  // The id of each name's oldest tag so far. It's by position, so a long key is only hashed once.
  var oldest_ids = List<Int>()
  for done, tag in tags {
    invariant every seen in tags[..done] {
      names.get(seen.key) is some(found)
        and if latest[seen.cousin].key == seen.key {
          found.voters.has(seen.cousin)
        } else {
          found.earlier.has(seen.cousin)
        }
    }

    invariant oldest_ids.size == names.size
    invariant every at, id in oldest_ids {
      any seen in tags {
        seen.key == names.key_at(at) and seen.name == names.value_at(at).name and seen.id == id
      }
    }

    invariant every seen in tags[..done] {
      names.position(seen.key) is some(at) and oldest_ids[at] <= seen.id
    }

    invariant every key, candidate in names {
      every cousin in candidate.voters { latest.get(cousin) is some(vote) and vote.key == key }
    }

    invariant every key, candidate in names {
      every cousin in candidate.earlier {
        gave(tags, cousin, key) and latest.get(cousin) is some(vote) and vote.key != key
      }
    }

    at = names.position_or_insert(tag.key, Candidate { name: tag.name })
    if at == oldest_ids.size { oldest_ids.push(tag.id) }

    edit candidate = names.value_at(at)
    if tag.id < oldest_ids[at] {
      candidate.name = tag.name
      oldest_ids[at] = tag.id
    }

    if latest[tag.cousin].key == tag.key {
      candidate.voters.add(tag.cousin)
    } else {
      candidate.earlier.add(tag.cousin)
    }
  }

  names
}

// Each cousin's latest tag.
fn latest_tags(tags: [Tag]) -> Map<Str, read Tag> {
  claim every tag in tags {
    result.get(tag.cousin) is some(latest) and latest.id >= tag.id
  }

  claim every cousin, tag in result { tag.cousin == cousin and tags.has(tag) }

  var latest = Map<Str, read Tag>()
  for tag in tags {
    if not (latest.get(tag.cousin) is some(found) and found.id > tag.id) {
      latest[tag.cousin] = tag
    }
  }

  latest
}

// A name that the cousin who's voting had given one of the face's boxes.
pub data OwnTag { box_id: Int, key: Text }
pub OwnTag is Row

pub spec fn are_one_name(had: [OwnTag]) -> Bool {
  every one in had {
    every other in had { one.key == other.key }
  }
}

// The boxes that have the cousin's name after their vote for `key` on the box `voted`, oldest
// first. If they had one name for the face, the vote corrects it wherever it was. Several names
// suggest a mistaken merge, so then only the boxes that agreed keep one.
pub fn boxes_to_name(had: [OwnTag], voted: Int, key: Text) -> List<Int> {
  claim result.has(voted)
  claim every tag in had {
    result.has(tag.box_id) or (tag.key != key and not are_one_name(had))
  }

  // No other box gains a name, and nor does one that may be around someone else.
  claim every box_id in result {
    box_id == voted or any tag in had {
      tag.box_id == box_id and (tag.key == key or are_one_name(had))
    }
  }

  is_correction = had.all(tag => tag.key == had[0].key)
  var box_ids = had.filter(tag => is_correction or tag.key == key).map(tag => tag.box_id)
  box_ids.push_unique(voted)
  box_ids.sorted()
}
