// Helpers for names that were typed in several ways, whether to this build or to an earlier one.
import json
import ./family { faces_in, organizer, photos_of }

// How Ann and Bo type one name, a third way that nobody has saved, and a name that's only like it.
pub data Spellings { anns: Text, bos: Text, unsaved: Text, someone_else: Text }

pub const apostrophes = Spellings {
  anns: "O'Brien",
  bos: "O\u{2019}Brien",
  unsaved: "O\u{2bc}Brien",
  someone_else: "OBrien",
}

// These differ in double quotes, hyphens or spaces after a full stop.
pub const punctuation: List<Spellings> = [
  Spellings {
    anns: "J. R. Smith",
    bos: "J.R. Smith",
    unsaved: "j.r.smith",
    someone_else: "J R Smith",
  },
  Spellings {
    anns: `Bob "Red" Lee`,
    bos: "Bob \u{201c}Red\u{201d} Lee",
    unsaved: "bob \u{201c}red\u{201d} lee",
    someone_else: "Bob 'Red' Lee",
  },
  Spellings {
    anns: "Mary-Ann",
    bos: "Mary\u{2011}Ann",
    unsaved: "mary\u{2011}ann",
    someone_else: "Mary Ann",
  },
  Spellings {
    anns: "John (b. 1901-02)",
    bos: "John (b.1901\u{2013}02)",
    unsaved: "john (b.1901\u{2013}02)",
    someone_else: "John (b 1901-02)",
  },
]

// Photo 1 is as `picnic.set_up_duplicates` leaves it, and box 1 was named by Ann and then by Bo.
pub fn expect_one_person(spellings: Spellings) {
  Spellings { anns, bos, unsaved, someone_else } = spellings
  expect faces_in(1) == ["1+3: {anns}(Ann Bo)", "2: Walter(Ann)"]
  expect organizer().get("/people").json_at("items")
    == "[\{\"name\":{json.quote(anns)}},\{\"name\":\"Walter\"}]"
  for name in [anns, bos, unsaved] { expect photos_of(name, "Walter") == [(1, false)] }
  expect photos_of(someone_else, "Walter").is_empty()

  reply = organizer().get("/together?first={anns.percent_encode()}&second={bos.percent_encode()}")
  expect reply.status() == 400 and reply.text_at("code") == "same_person"
}
