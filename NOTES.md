# Notes

## Open questions
None.

## Rules that must always hold
1. At any scale, a box that's moved to the shared frame and back has exactly the same pixel coordinates.
2. Boxes are combined only when they overlap enough and come from different scans.
3. Each cousin has one vote per face.
4. A merge never discards a dissenting name. Only the cousin who gave a name can take it back.
5. Two people are listed together only when they're named on two different faces of a photo, and the
   photo is marked if any face with either name is disputed.
6. Only the family sees the catalog, and only the organizer merges scans.
7. Two people who are named on the same spot are never listed as together without the photo being marked.
8. Marking rivals never moves, adds or removes a box, a name or a vote.
9. A name is found, and counted as one, whichever apostrophe was typed.
10. A carried face's rectangle covers the whole box, with no row or column to spare.
11. Multiplying all of a photo's scales and offsets by one whole number, within the limits, changes no
    face's boxes, votes or mark, and nothing that a scan shows.
12. A merge that's refused changes nothing.
13. A scan and its boxes are deleted together or not at all. A deletion that's refused changes nothing.
14. Deleting a scan changes no other photo.
15. Deleting a scan never takes another cousin's name. While any of its boxes has one, even
    `with_boxes=true` gets 409, `named_by_others`.
16. Correcting my only name for a face never leaves a box that I had named without my name.
17. A vote changes nobody else's names, and no other face's.
18. A name is found, and counted as one, whichever double quotes, hyphens or spaces after a full stop
    were typed.

## Other rules
- A server holds one family, who all see the whole catalog.
- A person is known only by name. Case, invisible characters and how an accent was typed don't count, so
  two relatives with one name need something to tell them apart, as in "John (b. 1901)".
- Spaces don't count at either end of a name, or after a full stop (U+002E). Anywhere else a space does
  count, though not its kind or how many there are in a row. So J. R. Smith is J.R.Smith, but Mary Ann
  isn't MaryAnn, and J. R. Smith isn't J R Smith.
- The apostrophes U+0027, U+2018, U+2019 and U+02BC count as one. So do the double quotes U+0022, U+201C,
  U+201D and U+201E, and so do the hyphens and dashes U+002D and U+2010 to U+2014. A name is still shown as
  it was typed. OBrien isn't O'Brien, Mary Ann isn't Mary-Ann, and 'Red' isn't "Red".
- A face shows a name as its oldest tag of that name spells it, whichever box that's on. The list of
  people goes by the oldest in the catalog.
- Case follows Unicode's default rules and not Turkish ones, so İPEK and ipek are two names.
- The organizer is a cousin called "Organizer", with one vote. A new cousin can't take another's name.
  Two who were added while their spellings counted as different names stay separate voters.
- Only the cousin who drew a box can delete it by itself, even if theirs have used up a photo's quota.
- `with_boxes` is exactly `true` or `false`. Anything else gets 400, even if it's empty, and before the
  scan is looked at. The other refusals come in the order 404, 403, `merged`, `has_boxes`, `named_by_others`.
- A scale that a merge leaves out is 1, even if the scan had another. New scans have 1, and so do
  those that were saved before there were scales.
- Lining up rounds an offset that ends in a half to the lower number, so -0.5 is -1. Only the offset is
  saved, so deleting either box later moves nothing.
- In a merge, null isn't a way to leave out `scale`, `x`, `y` or `line_up`. It gets 400.
- If one box of a `line_up` doesn't exist and the other is on the wrong scan, the merge gets 404.
- Boxes are combined if they share at least half of the pixels that they cover together. So a face that
  a crop has cut by more than half stays apart from the whole one.
- A merged photo keeps the lowest of its parts' ids, and the others get 404. A detached scan gets a
  new photo id, and loses its turn, scale and offset.
- A name stays with the box that it was given on. So it follows that box if its scan is detached, or
  if a closer box is drawn and takes its place in the face.
- If a merge joins boxes that one cousin named differently, their latest name gets the vote. The others
  stay listed with no vote, so the face is disputed.
- A vote names the box that it's sent to. If the cousin had just one name for the face, it's a
  correction: the new name takes its place on every box where they had given it, and stays there when
  the boxes are parted. If they had several, those that differ from the vote are removed for good, even
  if a merge is undone later. No other box gains a name.
- A correction that's sent to a box that the cousin hadn't named adds a name tag, so it gets 409,
  `over_quota`, on a photo that has its 20,000.
- After a vote, all of that cousin's tags on the face are spelled as the vote was, and count as given
  at that moment.
- A name that's given while drawing a box replaces none of the cousin's others, even if the box joins
  a face that they've named. Only a vote does.
- Two boxes around one face on the same scan are two faces, each with its own names and votes. No box
  is refused for being on another's spot.
- A face is placed in the shared frame by its oldest box. A scan shows its own box if it has one, and
  otherwise the oldest that reaches it, which isn't trimmed to the scan's edge. A box reaches a scan if
  they share one pixel of the frame.
- If two boxes match a third equally well, to a millionth, the older one is combined with it. Of
  any two pairs that tie, the one that was complete first goes first.
- A majority settles nothing. A name with a minority of the votes, or none, still makes a dispute, and
  is still found by a search.
- Names are listed by their votes, and then by their spelling.
