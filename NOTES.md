# Notes

## Rules that must always hold
1. At any scale, a box that's moved to the shared frame and back has exactly the same pixel coordinates.
   On another scan, its rectangle covers the whole box, with no row or column to spare.
2. Multiplying all of a photo's scales and offsets by one whole number, within the limits, changes no
   face's boxes, votes or mark, and nothing that a scan shows.
3. Boxes are combined only when they overlap enough and come from different scans.
4. Each cousin has one vote per face, and it changes no other face's names.
5. Only the cousin who gave a name can take it back. A merge never discards a dissenting name, and no
   vote or deletion takes another cousin's, even with `with_boxes=true`.
6. Correcting my only name for a face never leaves a box that I had named without my name.
7. A name is found, and counted as one, whichever apostrophes, double quotes, hyphens or spaces after a
   full stop were typed.
8. Two people are listed together only when they're named on two different faces of a photo. The photo
   is marked if they're named on the same spot, or if any face with either name is disputed.
9. Marking rivals never moves, adds or removes a box, a name or a vote.
10. A scan and its boxes are deleted together or not at all, and no other photo changes.
11. A merge or a deletion that's refused changes nothing.
12. Only the family sees the catalog, and only the organizer merges scans.

## Other rules

### Cousins
- A server holds one family, who all see the whole catalog.
- The organizer is a cousin called "Organizer", with one vote. A new cousin can't take another's name.
  Two who were added while their spellings counted as different names are separate voters.

### Names
- A person is known only by name, so two relatives with one name need something to tell them apart, as in
  "John (b. 1901)".
- Invisible characters don't count in a name, and nor does how an accent was typed. Case follows Unicode's
  default rules and not Turkish ones, so İPEK and ipek are two names.
- Spaces don't count at either end of a name, or after a full stop (U+002E). Anywhere else a space does
  count, though not its kind or how many there are in a row. So J. R. Smith is J.R.Smith, but Mary Ann
  isn't MaryAnn, and J. R. Smith isn't J R Smith.
- The apostrophes U+0027, U+2018, U+2019 and U+02BC count as one. So do the double quotes U+0022, U+201C,
  U+201D and U+201E, and so do the hyphens and dashes U+002D and U+2010 to U+2014. OBrien isn't O'Brien,
  Mary Ann isn't Mary-Ann, and 'Red' isn't "Red".
- A face takes a name's spelling from its own oldest tag of that name, whichever box that's on. The list
  of people goes by the oldest in the catalog.
- A face's names are listed by their votes, and then by their spelling. One with a minority of the votes,
  or none, is found by a search like any other.
- A name belongs to the box that it was given on. So it follows that box if its scan is detached, or if a
  closer box is drawn and takes its place in the face.
- A name that's given while drawing a box replaces none of the cousin's others, even if the box joins a
  face that they've named. Only a vote does.

### Faces
- If two boxes match a third equally well, to a millionth, the older one is combined with it. Of any two
  pairs that tie, the one that was complete first goes first.
- A face is placed in the shared frame by its oldest box. A scan shows its own box if it has one, and
  otherwise the oldest that reaches it, which isn't trimmed to the scan's edge. A box reaches a scan if
  they share one pixel of the frame.

### Merges
- A merged photo keeps the lowest of its parts' ids, and the others get 404. A detached scan gets a new
  photo id, and loses its turn, scale and offset.
- A scan's scale is 1 unless its latest merge gave it another. In a merge, null isn't a way to leave out
  `scale`, `x`, `y` or `line_up`. It gets 400.
- Lining up rounds an offset that ends in a half to the lower number, so -0.5 is -1. Only the offset is
  saved, so deleting either box later moves nothing.

### Refusals
- If one box of a `line_up` doesn't exist and the other is on the wrong scan, the merge gets 404.
- A bad value of `with_boxes`, even an empty one, gets its 400 before the scan is looked at. The other
  refusals come in the order 404, 403, `merged`, `has_boxes`, `named_by_others`.
- A correction that's sent to a box that the cousin hadn't named adds a name tag, so it gets 409,
  `over_quota`, on a photo that has its 20,000.
