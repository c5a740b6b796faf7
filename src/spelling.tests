// Which spellings are one name, as the family sees it. names.tests tries the keys themselves.
import keys
import server/scenarios
import ./family {
  draw, enrolled, enter_scan, faces_in, photos_of, server_keys, vote_for, with_server,
}
import ./lookalikes { apostrophes, expect_one_person, punctuation }
import ./picnic { rose_area, set_up_duplicates, walter_area }

with scenarios
with keys.Keys, keys.KeyChecks = server_keys()

test "a name that was pasted with invisible marks is the same name" {
  with_server(() => {
    (ann, bo) = (enrolled("Ann"), enrolled("Bo"))
    scan = enter_scan(ann)
    _ = draw(ann, scan, walter_area, "\u{202a}Walter\u{202c}")
    vote_for(bo, draw(ann, scan, rose_area, "Rose"), "Rose\u{200e}")
    expect photos_of("Rose", "Walter") == [(scan, false)]
  })
}

test "a name is the same whichever apostrophes, quotes, hyphens or spaces after a stop were typed" {
  spellings = each([apostrophes] + punctuation)
  with_server(() => {
    set_up_duplicates(enrolled("Ann"), spellings.anns)
    vote_for(enrolled("Bo"), 1, spellings.bos)
    expect_one_person(spellings)
  })
}

test "two boxes on one spot aren't rivals over an apostrophe, and each shows it as it was typed" {
  with_server(() => {
    (ann, bo) = (enrolled("Ann"), enrolled("Bo"))
    scan = enter_scan(ann)
    _ = draw(ann, scan, rose_area, "O'Brien")
    _ = draw(bo, scan, rose_area, "O\u{2019}Brien")
    expect faces_in(scan) == ["1: O'Brien(Ann)", "2: O\u{2019}Brien(Bo)"]
  })
}

test "other spaces and marks still make another name" {
  (anns, bos) = each(
    ("Mary Ann", "MaryAnn"),
    ("Mary-Ann", "Mary Ann"),
    ("J. R. Smith", "J R Smith"),
    (`Bob "Red" Lee`, "Bob 'Red' Lee"),
    ("O'Brien", "O\u{b4}Brien"),
  )

  with_server(() => {
    set_up_duplicates(enrolled("Ann"), anns)
    vote_for(enrolled("Bo"), 1, bos)
    expect faces_in(1)[0] == "1+3: {["{anns}(Ann)", "{bos}(Bo)"].sorted().join(" ")} disputed"
  })
}

test "case doesn't follow Turkish rules, so a dotted capital I makes another name" {
  with_server(() => {
    (ann, bo) = (enrolled("Ann"), enrolled("Bo"))
    box = draw(ann, enter_scan(ann), rose_area, "\u{130}PEK")
    vote_for(bo, box, "ipek")
    expect faces_in(1) == ["1: ipek(Bo) \u{130}PEK(Ann) disputed"]
  })
}
