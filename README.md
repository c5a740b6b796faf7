# Cousins' Photograph Scans

A family photo catalog, as an HTTP service on Postgres. Cousins enter the dimensions of their scans,
draw boxes around faces and say who each one is. No picture is uploaded. When the organizer merges
the scans of one print, boxes around the same face are combined and their names are gathered, with
every disagreement left in view.

## Run it

Postgres 14 or later has to be installed. This serves http://127.0.0.1:8080 from a development
database:

    export ORGANIZER_TOKEN=$(openssl rand -hex 16)
    stet run

`stet release` builds a program that uses the database in DATABASE_URL, and listens on HOST and PORT.
Stop the old build before you start a new one. The new one updates how saved names are compared just
once, as it starts, so it may not find a name that the old one saves after that. A build from before
there were scales won't start on a database that has them.

## Try it

In another shell with the same ORGANIZER_TOKEN, on an empty database:

    api() { curl -s "127.0.0.1:8080$2" -H "Authorization: Bearer $1" ${3:+--json "$3"}; echo; }
    ANN=$(api $ORGANIZER_TOKEN /cousins '{"name":"Ann"}' | sed 's/.*"token":"\([^"]*\)".*/\1/')
    BO=$(api $ORGANIZER_TOKEN /cousins '{"name":"Bo"}' | sed 's/.*"token":"\([^"]*\)".*/\1/')

    # Ann has the whole print, and Bo has a sideways crop.
    api $ANN /scans '{"title":"Picnic","width":1000,"height":800}'
    api $ANN /scans/1/boxes '{"x":300,"y":200,"width":100,"height":120,"name":"Rose"}'
    api $ANN /scans/1/boxes '{"x":600,"y":220,"width":90,"height":110,"name":"Walter"}'
    api $BO /scans '{"width":400,"height":600}'
    api $BO /scans/2/boxes '{"x":102,"y":395,"width":120,"height":100,"name":"Lily"}'

    api $ORGANIZER_TOKEN /merges '{"scans":[{"id":1,"quarter_turns":0,"x":0,"y":0},
                                            {"id":2,"quarter_turns":1,"x":200,"y":100}]}'

    api $BO /photos/1                               # One face is Rose or Lily, and is disputed.
    api $BO /scans/2                                # Walter is carried over to Bo's scan.
    api $BO '/together?first=Lily&second=Walter'    # Photo 1, marked as disputed.

## Scans at different resolutions

A merge can give each scan a `scale`, from 1 to 1,000, so that each of its pixels becomes that many
across and down in the shared frame. **Choose scales so that dpi times scale is the same for every
scan.** So 300 and 600 dpi take 2 and 1, 300 and 400 take 4 and 3, and 300, 400 and 600 take 4, 3 and 2.
If nobody knows the dpi, use the distance in each scan's pixels between the same two points of the print.

You needn't work out the offsets. In place of `x` and `y`, give a scan `line_up`, with one of its boxes
and a box around the same face on a scan that's listed earlier. Going on from above:

    # Ann's scan was at 300 dpi. Bo makes another sideways crop at 400, and boxes the same face.
    api $BO /scans '{"width":600,"height":900}'
    api $BO /scans/3/boxes '{"x":167,"y":600,"width":160,"height":133,"name":"Lily"}'

    api $ORGANIZER_TOKEN /merges '{"scans":[
      {"id":1,"quarter_turns":0,"scale":4,"x":0,"y":0},
      {"id":2,"quarter_turns":1,"scale":4,"x":800,"y":400},
      {"id":3,"quarter_turns":1,"scale":3,"line_up":{"box_id":4,"with_box_id":1}}]}'

Offsets are in the frame's pixels, so scan 2's are four times what they were. The reply says where each
scan went, how many `boxes` were drawn on it, and how many of those are `combined` with another:

    {"photo_id":1,"scans":[{"id":1,"x":0,"y":0,"boxes":2,"combined":1},
                           {"id":2,"x":800,"y":400,"boxes":1,"combined":1},
                           {"id":3,"x":699,"y":299,"boxes":1,"combined":1}]}

A poor fit isn't refused. If fewer are combined than you expect, check the turns, scales and boxes, and
send the merge again. Lining up only puts the two boxes' centers together, so they still have to overlap
enough. One pair can be combined even at a wrong turn, so a second face is the better check.

## Routes

Each takes a bearer token, and any body is JSON. The organizer can also do all that a cousin can.

| Who | Route | What it does |
|-|-|-|
| Organizer | `POST /cousins` `{name}` | Adds a cousin, and shows their token once |
| Organizer | `POST /cousins/:id/token` | Replaces a cousin's token |
| Organizer | `POST /merges` `{scans: [{id, quarter_turns, scale?, x, y}]}` | Makes these scans one photo, and returns its `photo_id` and how its `scans` fit. A scan may have `line_up: {box_id, with_box_id}` in place of `x` and `y` |
| Organizer | `POST /scans/:id/detach` | Makes a merged scan a photo of its own again |
| Cousin | `POST /scans` `{width, height, title?}` | Enters a scan, which starts as a photo of its own |
| Cousin | `POST /scans/:id/boxes` `{x, y, width, height, name?}` | Draws a box inside anyone's scan |
| Cousin | `PUT /boxes/:id/vote` `{name}` | Names the face that the box is part of, in place of their other names for it |
| Cousin | `DELETE /boxes/:id/vote` | Takes back their names for that face |
| Cousin | `DELETE /boxes/:id` | Deletes their own box, unless another cousin has named it |
| Cousin | `DELETE /scans/:id` | Deletes their own scan, if it's unmerged and has no boxes |
| Cousin | `DELETE /scans/:id?with_boxes=true` | Deletes their own unmerged scan with its boxes, whoever drew them, unless another cousin has named one |
| Cousin | `GET /photos/:id` | Shows a photo's faces in its shared frame, with their boxes, names and votes |
| Cousin | `GET /scans/:id` | Shows the faces that can be seen on one scan, in its own pixels |
| Cousin | `GET /together?first=…&second=…` | Lists the photos of two people together, each with `disputed` |
| Cousin | `GET /photos`, `/scans`, `/people`, `/cousins` | Lists those |

A list has `items`, and a `next` to pass as `?after=` if there's more. `?limit=` makes pages shorter.
A search's page also ends once it has read 200 photos, 2,000 boxes or 20,000 name tags. It may then be
short or even empty, so go on until there's no `next`.
A scan or a box that's sent again within a day with the same `Idempotency-Key` header isn't added twice.
`GET /healthz` needs no token. It says that the server is up, and doesn't ask the database.

**Coordinates** are whole pixels from the top left corner. A merge turns each scan clockwise by
`quarter_turns` (0 to 3), scales it, and then puts its top left corner at `x`, `y` in the shared
frame. It has to list every scan that its scans are merged with already. Send it again to correct it.
Boxes are drawn and shown in their own scan's pixels. A face that's carried to another scan gets the
smallest rectangle of that scan's whole pixels that covers its box.

**A merge gets 400** unless each scan has either both `x` and `y`, or `line_up`. Its `code` is
`bad_line_up` for a box on the wrong scan, and `too_large` if a scaled side or a worked-out offset passes
the limit. A box that doesn't exist gets 404.

**Deleting a scan gets 409** with the `code` `merged` until the organizer detaches it, and with `has_boxes`
if it has any and `with_boxes` is left out or `false`. With `with_boxes=true` the owner's own names go too.
But only the cousin who gave a name can take it back, so it gets `named_by_others` until the others have,
by `DELETE /boxes/:id/vote`. `GET /scans/:id` shows who they are. Any other value of `with_boxes` gets 400.

**Boxes are combined** if they're on different scans and share at least half of the pixels that they
cover together in the shared frame. The closest are combined first, and every two boxes of a face have
to pass that test.

**A face is disputed** if it has more than one name, or has a rival. Each name lists its `voters`. If a
merge joins boxes that one cousin named differently, their latest name has their vote, and the others
list them under `earlier`. A search marks a photo if any face with either name is disputed.

**A vote** names the box that it's sent to. If the cousin had just one name for the face, it corrects that
name on every box where they had given it, so the correction lasts when the scans are parted. If they had
several, as after a mistaken merge, those that differ from the vote are removed for good. All of their
tags on the face then have the vote's spelling, and count as new. A name is shown as its oldest tag spells it.

**Two faces are rivals** if a box of one is on the same spot as a box of the other, each has a name,
and they have two names or more between them. A name with no vote counts, and a rival's rival isn't
thereby a rival. Two boxes are on the same spot if, in the shared frame, they share at least two thirds
of the smaller one's pixels, whichever scans they're on. Rivals stay two faces. Each shows
`rival_box_id`, the lowest id of all its rivals' boxes, in a photo, a search and a scan, even if the
rival is off that scan. Other faces leave that field out. The mark follows the photo as it stands.

Boxes can't tell for certain whether they're around one face. So a baby boxed inside her mother's box
is marked too, until the boxes are drawn tighter.

**Limits:** sides, even once they're scaled, and offsets of up to 1,000,000 pixels, names of 100
characters, titles of 200 with no NUL, and 20,000 scans for each cousin. A photo may have 50 scans,
2,000 boxes and 20,000 name tags.

## What to watch for

- Case doesn't count in a name, and nor do spaces after a full stop, or the usual kinds of apostrophe, double
  quote and hyphen (NOTES.md lists them). Other look-alikes, such as O´Brien and O'Brien, stay two people, so
  check the list of people for a spelling.
- A loose fit can leave two names for one face unmarked, as if they were two people.
- One name on two faces is no dispute.
- Taking back a vote clears the cousin's names from all of the face's boxes.
- Deleting their own box takes a cousin's name on it too, even if the face remains.
- The organizer can act as any cousin by replacing their token, which that cousin will notice.
- A merge between two pages of a search can hide a photo until the search is begun again.
- Many votes at once on a photo near the limits can fail.

## What's proved, and what's tested

**Proved, from a photo's rows to its reply.** These start from whichever rows the SQL returned, and
hold however the scans are placed. They say nothing of a request that panics or runs out of time.
- At any scale, a box that's moved to the shared frame covers the same part of the print, and comes
  back with exactly the same coordinates (src/geometry.stet). A photo's reply has every box, exactly as
  it was drawn (src/promises.stet).
- A carried face's rectangle covers its whole box, with no row or column to spare (src/geometry.stet,
  src/views.stet).
- Every two boxes of a face are on different scans and overlap enough. Matching leaves two faces apart
  only if joining them would break that (src/matching.stet). Every box is in a face, and none is
  repeated (src/faces.stet, src/catalog.stet).
- Each cousin who named a face has exactly one vote on it, for their latest name, and `votes` counts
  those (src/votes.stet, src/faces.stet, src/views.stet).
- Every name on any of a face's boxes is listed with who gave it, even if it has no votes, and no other
  name is. A cousin is listed only under a name that they gave that face, and never in both its `voters`
  and its `earlier`. The face is marked as disputed exactly when it has two names or more, or a rival
  (the same files, and src/promises.stet).
- A face spells each name as its oldest tag of that name does (src/votes.stet, src/faces.stet,
  src/views.stet).
- A face shows `rival_box_id` exactly when it has a rival, and that's the lowest id of its rivals'
  boxes. Marking rivals changes no box, name or vote (src/rivals.stet, src/views.stet).
- A scan's reply has just the faces that have a box on it, or one that reaches a pixel of it. Each is
  in the scan's own pixels, with all of its names, and is marked as it is in the photo (src/views.stet).
- Two people count as together exactly when they're named on two different faces, and as disputed
  exactly when a face with either name has another too, or has a rival (src/faces.stet).
- A search reads at most 200 photos for a page. Of those, it lists just the ones where the two are
  together, and marks the disputed ones (src/search.stet). Finding the photos to read, and going on to the
  next page, are only tested. So it isn't proved that a search misses no photo.
- Two people who are named on the same spot never count as together without the photo being marked,
  given that their boxes are inside their scans (src/promises.stet). That other boxes are refused is
  only tested.
- The JSON of a photo or a scan leaves none of that out (src/promises.stet). A search's JSON is only tested.

**Proved of one box or two** (src/geometry.stet, src/matching.stet)
- Lining up changes only a scan's offset, and puts the two boxes' centers together, with a half going to
  the lower number. It gives up only if no offset within the limits does that. That a merge gives it the
  right boxes is only tested.
- Multiplying every scale and offset by one number changes nothing about how two boxes compare: whether
  they may be combined, how close they are, or whether they're on the same spot. Each scan shows a box
  just as before. That a whole photo's faces, votes and marks stay the same is only tested
  (src/catalog.tests).

**Proved, or checked by the compiler, of the routes** (src/main.stet, src/merges.stet, src/scans.stet,
src/boxes.stet). These say which functions a route can use, and not what its SQL does. They cover the ways
to write that src/access.stet has today, and wouldn't notice a new one.
- Merging and detaching write only by the statements that place a scan. Neither can write a name
  tag or a box. Only drawing, deleting a box or a scan, voting and withdrawing a vote can.
- Deleting a scan takes its boxes only given `with_boxes=true`, and only after lookups have said that the
  scan is the caller's own and isn't merged. That those lookups are right, and that no other scan's boxes
  go, is only tested.
- A vote that corrects a cousin's only name for a face gives the new name to every box that it took the old
  one from. Any vote only takes the caller's names, from the boxes that a lookup gave as the face's. It
  only gives the vote's name, to the box that it was sent to or one that it took a name from. That the
  lookup is right is only tested.
- Given a cousin's tags on a face and a vote's name, the boxes that are chosen for it are the vote's box,
  those that agreed with it, and if the cousin had just one name, the rest that had it. No others are
  (src/votes.stet). That the route gives it the right name to compare is only tested.
- Every route but `/healthz` asks for a token, and merging and detaching ask for the organizer's role.
  Telling whose token it is is only tested.

**Checked at run time**
- Postgres refuses to commit a transaction that both updates a scan and deletes a name tag, or one that
  updates a tag or a box (src/database.stet). That catches a slip in psql or another program too, but
  `truncate`, `set constraints` and `reset all` can get past the first rule.
- Postgres refuses a scale that's out of range, or that takes a side past 1,000,000.
- Each write to the tags is limited to the caller's own, and a cousin has at most one on each box.
- Postgres refuses to delete a scan that still has a box, or a box that still has a name.

**Only tested,** mostly by running the server on Postgres:
- What the SQL reads and saves, including which names a vote replaces and where a merge puts each scan.
  A plain model follows the server as boxes are drawn and deleted, and scans are merged, scaled, lined
  up, corrected, detached and deleted. After each step it's compared with the saved names, and with every
  photo, scan and search (src/regrouping.tests).
- That the tags which a vote saves have its spelling and count as new, and that no other cousin's or face's
  tags change. That's tried for 125 ways that a cousin may have named three boxes, and with votes that race
  (src/correcting.tests).
- That a scan and its boxes go together or not at all, even in a race or a failure, and that no other
  photo changes. That another cousin's name gets the deletion a 409, and that a refusal changes nothing
  (src/deleting.tests).
- The counts in a merge's reply, which merges are refused, and that those change nothing.
- That the closest boxes are combined first, how ties go, and that a face's oldest box comes first.
- Which spellings are the same name, such as O'Brien and O’Brien, or J. R. Smith and J.R. Smith, also in
  names that an earlier build saved.
- Paging, and the lists of photos, scans, people and cousins.
- Who may do the rest, the limits, requests that race, and merges that are cut short by a failure.
- That no reply tells a stranger anything of the catalog, or a cousin anything of another's token.

To run all of it: `stet prove --thorough`, and then `stet test --thorough --scripts`. The scripts need
psql. The longest searches take most of a minute, so they're run by hand, after `stet build`:

    DATA=$(mktemp -d) PORT=8081 PROGRAM=tmp/main kit/bin/with-database slow/long-searches.py
