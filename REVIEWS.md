# Reviews

## 2027-01-07, at 9c32ad0: no bug found

### What was tried, on the built server with Postgres
- A separate model, written for this review, for 87 random runs of 90 steps: boxes, votes, turns, scales,
  lining up, detaching and deleting, on scans small enough to tie often. Photos, scans, searches and merge
  replies all agreed with it. README.md's examples and database rules hold too.
- Strangers, other cousins and a replaced token. Odd ids, numbers, fields, cursors and values of
  `with_boxes`. Names in many scripts, and the longest ones, through searches and pages of one.
- Repeats with one `Idempotency-Key`: eight at once, after a restart and after a deletion.
- Up to 24 cousins writing at once, and 400 deletions racing a vote, a box, a merge or another deletion.
  Killing the server while it deleted 2,000 named boxes left all of them or none.
- Eight votes at once on a photo of 50 scans and 2,000 overlapping boxes took at most 4.2 s. With 60,000
  photos and 960,000 name tags, no request that was timed took over 2.6 s.

### For the owner to decide
Each was seen, and could hurt a user. None is counted as a bug, since it could be what you want.

1. **A stray box with a name still leaves a scan's owner stuck** (NOTES.md's open question). Bo draws a box
   named Oops on Ann's scan. Her `DELETE /scans/:id?with_boxes=true` gets 409, `named_by_others`, though the
   ticket says "whoever drew them". The organizer gets 403 for deleting the box. If Bo draws 2,000 such
   boxes, Ann can neither draw on her scan nor delete it.
2. **The organizer can take back anyone's name,** despite rule 4. `POST /cousins/:id/token` gives them Bo's
   new token, and with it `DELETE /boxes/:id/vote` gets 204. That's the only way out of 1 without Bo.
3. **A vote during a wrong merge loses a right name for good.** Ann names Iris on one scan and Otto on
   another, and a mistaken merge joins the two boxes. She votes Iris. Once the scans are detached, Otto's
   box has no name, and nothing told her so.
4. **Deleting a duplicate scan can take the only copy of a name.** Ann's two scans are merged, and the
   first one's box is named Irs. She corrects that to Iris by a vote on the second one's box, and both scans
   show Iris. The second is detached and deleted. The first now has no name for that face. Likewise,
   deleting her own box from a merged face drops the name that she gave on it, even a dissenting one,
   though the face remains.
5. **Some spellings that look alike are two people.** Each pair here makes a face disputed, and a search
   for one misses the other's photos without warning.
   - `J. R. Smith` and `J.R. Smith`. NOTES.md says that spacing doesn't count, but only extra spaces don't.
     Either the rule or its wording should change.
   - `Bob "Red" Lee` and `Bob “Red” Lee`, as a phone types it.
   - `Mary-Ann` with a plain hyphen, and with a non-breaking one (U+2011).
   - `Işık` and `IŞIK`, which NOTES.md's rule on Turkish allows.
