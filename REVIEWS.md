# Reviews

## 2027-01-07, at 9c32ad0: no bug found

### What was tried, on the built server with Postgres
- A separate model, written for this review, for 87 random runs of 90 steps: boxes, votes, turns, scales,
  lining up, detaching and deleting, on scans small enough to tie often. Photos, scans, searches and merge
  replies all agreed with it. README.md's examples and database rules hold too.
- Strangers, other cousins and a replaced token. Odd ids, numbers, fields, cursors and values of
  `with_boxes`. Names in many scripts, and the longest ones, through searches and pages of one.
- Repeats with one `Idempotency-Key`: eight at once, after a restart and after a deletion.
- Up to 24 cousins writing at once, and 400 deletions racing a vote, a box, a merge or another deletion.
  Killing the server while it deleted 2,000 named boxes left all of them or none.
- Eight votes at once on a photo of 50 scans and 2,000 overlapping boxes took at most 4.2 s. With 60,000
  photos and 960,000 name tags, no request that was timed took over 2.6 s.

### For the owner to decide
Each was seen, and could hurt a user. None is counted as a bug, since it could be what you want.

1. **A stray box with a name still leaves a scan's owner stuck** (NOTES.md's open question). Bo draws a box
   named Oops on Ann's scan. Her `DELETE /scans/:id?with_boxes=true` gets 409, `named_by_others`, though the
   ticket says "whoever drew them". The organizer gets 403 for deleting the box. If Bo draws 2,000 such
   boxes, Ann can neither draw on her scan nor delete it.
2. **The organizer can take back anyone's name,** despite rule 4. `POST /cousins/:id/token` gives them Bo's
   new token, and with it `DELETE /boxes/:id/vote` gets 204. That's the only way out of 1 without Bo.
3. **A vote during a wrong merge loses a right name for good.** Ann names Iris on one scan and Otto on
   another, and a mistaken merge joins the two boxes. She votes Iris. Once the scans are detached, Otto's
   box has no name, and nothing told her so.
4. **Deleting a duplicate scan can take the only copy of a name.** Ann's two scans are merged, and the
   first one's box is named Irs. She corrects that to Iris by a vote on the second one's box, and both scans
   show Iris. The second is detached and deleted. The first now has no name for that face. Likewise,
   deleting her own box from a merged face drops the name that she gave on it, even a dissenting one,
   though the face remains.
5. **Some spellings that look alike are two people.** Each pair here makes a face disputed, and a search
   for one misses the other's photos without warning.
   - `J. R. Smith` and `J.R. Smith`. NOTES.md says that spacing doesn't count, but only extra spaces don't.
     Either the rule or its wording should change.
   - `Bob "Red" Lee` and `Bob “Red” Lee`, as a phone types it.
   - `Mary-Ann` with a plain hyphen, and with a non-breaking one (U+2011).
   - `Işık` and `IŞIK`, which NOTES.md's rule on Turkish allows.

## 2027-01-07, at fe62f23: no bug found

This looked where the review above didn't.

### What was tried, on a release build with Postgres
- Upgrades of catalogs that four earlier builds had filled (659460f, cd0d2da, e447ddc and 7a57df4), with two
  new copies starting at once. No box, name or offset changed, and each old build then refused to start.
- 12 cousins using two copies of the server while their database connections were cut at random. Each retried
  under one `Idempotency-Key`, and no scan, box, vote, detaching or deletion was lost or done twice.
- A table that stayed locked past a request's time limit, a dump and restore, and paging through people in
  ICU's English order. One key from several cousins, after a new token, and either side of a day.
- The other cases and the decomposed form of each character in Unicode 14 below U+30000. Of 16,677 pairs, only
  ı and I were two names, as NOTES.md allows. Malformed text, odd organizer's tokens, and changing that token.
- The scan and box quotas, reached by 32 and 24 callers at once. Each stopped exactly at its limit.
- The largest photos, with cousins' names as well as people's at their longest, and 400 cousins on one face.
  A search that read two of them took at most 1.4 s by itself.

### For the owner to decide
Each was seen. None is counted as a bug, since it could be what you want. Boxes are (x, y, width, height).

1. **A loose fit shows a disagreement as two people, unmarked.** Ann names Una at (300, 200, 100, 120), and Bo
   names the same face Vera on his scan. The merge is a little off, and puts his box at (320, 225, 100, 120).
   They share 63% of their pixels, just under the two thirds that makes rivals. A search lists Una and Vera
   together, undisputed. The only hint is `combined: 0` in the merge's reply, which only the organizer sees.
2. **Disagreeing about which face is Rose isn't a dispute.** On merged scans, Ann names one face Rose, and Bo
   names another face Rose. Neither face is marked, and nor is the photo in a search for Rose and Walter.
3. **Taking back one name takes back them all.** Bo has named his own box Lily, and voted Lily on Ann's box of
   the same face. So that she can delete hers, he sends `DELETE /boxes/:id/vote` for it, and his own box loses
   its name too. That route also ignores a query, so with `?name=Lily` it took back a vote for Rose.
4. **Correcting a name's capitals can get 204 and change nothing that's shown.** Ann's box is named
   `mary mcdonald`. She votes `Mary McDonald` on Bo's box of that face, which is the `box_id` that his scan
   shows. His scan and `GET /people` still have `mary mcdonald`, though she's the only voter.
5. **More spellings that look alike are two people,** beyond those above. Most come from a keyboard's layout.
   - `O'Brien`, and the same with ´ (U+00B4) or a backtick. `Ka'iulani`, and the same with ʻ (U+02BB).
   - `Ștefan` and `Ştefan`, with a comma or a cedilla. `علی` and `علي`, with a Persian or an Arabic last letter.
   - `Νίκος` and `ΝΙΚΟΣ`, since Greek capitals drop the accent. `ヤマダ` and the half-width `ﾔﾏﾀﾞ`.
6. **Nothing stops an old build that's left running,** which README.md warns of. With e447ddc still up after the
   new build had started, Ann named O’Brien and Walter through it. The new build lists both people, but finds
   no photo of them with either apostrophe, even after a restart. Voting for O’Brien again mends it.
7. **A merge between two pages can hide a photo from a search.** The first page ended at photo 25. Photo 27 was
   then merged into 24, and the next page had only 26. A fresh search lists all three.
8. **Many votes at once on one very large photo wait, and can fail.** With 24 cousins voting on 2,000 boxes and
   18,000 name tags, a vote took up to 16 s. Where all the boxes overlapped, 11 of 96 votes got 503, after up
   to 30 s. With 8 cousins, none failed.
