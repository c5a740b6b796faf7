# Cousins' Photograph Scans

This is a catalog for a family whose cousins have each scanned the same old photographs, some cropped
and some sideways. It gathers everyone's names for each face, keeps their disagreements in view, and
finds the photos that show two people together. It's an HTTP service on Postgres, and no picture is
ever uploaded.

A cousin enters the size of a **scan**, draws a **box** around each person on it, and gives the box a
name, which is saved as a **tag**. The family's organizer **merges** the scans of one print into a
**photo**, by saying where each lies in a shared frame. Boxes that then overlap enough become one
**face**. Each cousin has one **vote** on who a face is, and a face with competing names is **disputed**.

## Try it

You need Postgres 14 or later, and curl 7.82 or later. This serves http://127.0.0.1:8080 from a
development database, which starts out empty:

    export ORGANIZER_TOKEN=a-token-just-for-this-trial
    stet run

Once it's ready, run this in another shell:

    ORGANIZER_TOKEN=a-token-just-for-this-trial
    api() { curl -s "127.0.0.1:8080$2" -H "Authorization: Bearer $1" ${3:+--json} ${3:+"$3"}; echo; }
    ANN=$(api $ORGANIZER_TOKEN /cousins '{"name":"Ann"}' | sed 's/.*"token":"\([^"]*\)".*/\1/')
    BO=$(api $ORGANIZER_TOKEN /cousins '{"name":"Bo"}' | sed 's/.*"token":"\([^"]*\)".*/\1/')

    # Ann has the whole print, and Bo has a sideways crop.
    api $ANN /scans '{"title":"Picnic","width":1000,"height":800}'
    api $ANN /scans/1/boxes '{"x":300,"y":200,"width":100,"height":120,"name":"Rose"}'
    api $ANN /scans/1/boxes '{"x":600,"y":220,"width":90,"height":110,"name":"Walter"}'
    api $BO /scans '{"width":400,"height":600}'
    api $BO /scans/2/boxes '{"x":102,"y":395,"width":120,"height":100,"name":"Lily"}'

    api $ORGANIZER_TOKEN /merges '{"scans":[{"id":1,"quarter_turns":0,"x":0,"y":0},
                                            {"id":2,"quarter_turns":1,"x":200,"y":100}]}'

    api $BO /photos/1
    api $BO /scans/2
    api $BO '/together?first=Lily&second=Walter'

The last three replies show that one face is either Rose or Lily, that Walter has been carried over to
Bo's scan, and that photo 1 has Lily and Walter together but is disputed.

For real use, make a secret token with `openssl rand -hex 16`. `stet release` builds a program that uses
the database in DATABASE_URL, and listens on HOST and PORT.

## Routes

Each takes a bearer token, and any body is JSON. The organizer can also do all that a cousin can.

| Who | Route | What it does |
|-|-|-|
| Organizer | `POST /cousins` `{name}` | Adds a cousin, and shows their token once |
| Organizer | `POST /cousins/:id/token` | Replaces a cousin's token |
| Organizer | `POST /merges` `{scans: [{id, quarter_turns, scale?, x, y}]}` | Makes these scans one photo |
| Organizer | `POST /scans/:id/detach` | Makes a merged scan a photo of its own again |
| Cousin | `POST /scans` `{width, height, title?}` | Enters a scan, which starts as a photo of its own |
| Cousin | `POST /scans/:id/boxes` `{x, y, width, height, name?}` | Draws a box anywhere inside anyone's scan |
| Cousin | `PUT /boxes/:id/vote` `{name}` | Names the box's face, in place of their other names for it |
| Cousin | `DELETE /boxes/:id/vote` | Takes back their names from all of that face's boxes |
| Cousin | `DELETE /boxes/:id` | Deletes their own box, unless another cousin has named it |
| Cousin | `DELETE /scans/:id` | Deletes their own scan, and given `?with_boxes=true`, everyone's boxes on it |
| Cousin | `GET /photos/:id` | Shows a photo's faces in its shared frame, with their boxes, names and votes |
| Cousin | `GET /scans/:id` | Shows the faces that can be seen on one scan, in its own pixels |
| Cousin | `GET /together?first=…&second=…` | Lists the photos of two people together, each with `disputed` |
| Cousin | `GET /photos`, `/scans`, `/people`, `/cousins` | Lists those |
| Anyone | `GET /healthz` | Says that the server is up, with no token and without asking the database |

A list has `items`, and a `next` to pass as `?after=` if there's more. `?limit=` makes pages shorter.
A scan or a box that's sent again within a day with the same `Idempotency-Key` header isn't added twice.

Deleting a scan gets 409 with the `code` `merged` until it's detached, and with `has_boxes` if it has any
and `with_boxes` is left out or `false`. Any value but `true` or `false` gets 400. The owner's names go with
the boxes, but another cousin's gets `named_by_others` until they take it back.

## Faces and votes

**Boxes are combined** if they're on different scans and share at least half of the pixels that they
cover together in the shared frame. The closest are combined first, and every two boxes of a face have
to pass that test. So two boxes on one scan are always two faces.

**A face is disputed** if it has more than one name, whatever the majority, or if it has a rival. Each
name lists its `voters`, and is spelled as its oldest tag has it. If a merge joins boxes that one cousin
named differently, their latest name has their vote, and the others list them under `earlier`. A search
marks a photo if any face with either name is disputed.

**A vote** names the box that it's sent to, and no other box gains a name. If the cousin had just one name
for the face, the vote corrects it on every box where they had given it, so that lasts when the scans are
parted. If they had several, those that differ from the vote are removed for good. All of their tags on
the face then have the vote's spelling, and count as new.

**Two faces are rivals** if each has a name, they have two or more between them, and a box of one is on
the same spot as a box of the other. That means sharing at least two thirds of the smaller box, whichever
scans they're on. A name with no vote counts, and a rival's rival isn't thereby a rival. Rivals stay two
faces. For as long as they're rivals, each shows `rival_box_id`, the lowest id of all its rivals' boxes,
even on a scan that the rival is off.

## Merging

Coordinates are whole pixels from the top left corner. A merge turns each scan clockwise by
`quarter_turns` (0 to 3), scales it, and then puts its top left corner at `x`, `y` in the shared frame.
It has to list every scan that its scans are merged with already. Send it again to correct it.

If the scans' resolutions differ, give each a `scale` so that dpi times scale is the same for all of
them. So 300 and 400 dpi take 4 and 3. If nobody knows the dpi, use the distance in each scan's pixels
between the same two points of the print.

You needn't work out the offsets. In place of `x` and `y`, give a scan `line_up`, with one of its boxes
and a box around the same face on a scan that's listed earlier. That puts their centers together. To go
on from the example, say that its scans were at 300 dpi, and that Bo makes another crop at 400:

    api $BO /scans '{"width":600,"height":900}'
    api $BO /scans/3/boxes '{"x":167,"y":600,"width":160,"height":133,"name":"Lily"}'

    api $ORGANIZER_TOKEN /merges '{"scans":[
      {"id":1,"quarter_turns":0,"scale":4,"x":0,"y":0},
      {"id":2,"quarter_turns":1,"scale":4,"x":800,"y":400},
      {"id":3,"quarter_turns":1,"scale":3,"line_up":{"box_id":4,"with_box_id":1}}]}'

Offsets are in the frame's pixels, so scan 2's are four times what they were. The reply says where each
scan went, how many `boxes` were drawn on it, and how many of those are `combined` with another:

    {"photo_id":1,"scans":[{"id":1,"x":0,"y":0,"boxes":2,"combined":1},
                           {"id":2,"x":800,"y":400,"boxes":1,"combined":1},
                           {"id":3,"x":699,"y":299,"boxes":1,"combined":1}]}

A poor fit isn't refused, so check those counts. One pair can be combined even at a wrong turn, and a
second face is the better check.

A merge gets 400 unless each scan has either both `x` and `y`, or `line_up`. Its `code` is `bad_line_up`
for a box on the wrong scan, and `too_large` if a scaled side or a worked-out offset passes the limit.
A box that doesn't exist gets 404.

## Limits, and what to watch for

Sides, even once they're scaled, and offsets may be up to 1,000,000 pixels, and a scale from 1 to 1,000.
A name may have 100 characters, and a title 200 with no NUL. Each cousin may enter 20,000 scans, and a
photo may have 50 scans, 2,000 boxes and 20,000 name tags.

- A search's page ends once it has read 200 photos, 2,000 boxes or 20,000 tags. It may then be short or
  even empty, so go on until there's no `next`.
- A merge between two pages of a search can hide a photo until the search is begun again.
- Case doesn't count in a name, and nor do spaces after a full stop, or the usual kinds of apostrophe,
  double quote and hyphen (NOTES.md lists them). Other look-alikes, such as O´Brien and O'Brien, stay two
  people, so check the list of people for a spelling.
- A loose fit can leave two names for one face unmarked, as if they were two people.
- A baby who's boxed inside her mother's box is marked as her rival, until the boxes are drawn tighter.
- One name on two faces is no dispute.
- Deleting their own box takes a cousin's name on it too, even if the face remains. Nobody else can delete
  it by itself, even if that cousin's boxes have filled the photo.
- The organizer can act as any cousin by replacing their token, which that cousin will notice.
- Many votes at once on a photo near the limits can fail.
- Stop an old build before you start a new one, which may never find names that the old one saves
  afterward. A build from before there were scales won't start on a database that has them.

## What's proved, and what's only tested

**In short,** it's proved that once a photo has been read from the database, its boxes keep their pixels
and are combined only when the rule allows it, each cousin has one vote on a face, and no name is lost.
That holds however the scans are placed. What the SQL reads and saves is only tested, and so it isn't proved
that a search finds every photo.

### Proved

These start from whichever rows the SQL returned, and say nothing of a request that panics or runs out of time.

- At any scale, a box covers the same part of the print in the shared frame, and comes back with exactly
  the same coordinates. On another scan it gets the smallest rectangle of whole pixels that covers it
  (src/geometry.stet, src/round_trip.stet).
- Lining up changes only a scan's offset, and puts the two boxes' centers together, with a half going to the
  lower number. It gives up only if no offset within the limits does that (src/geometry.stet).
- Multiplying every scale and offset by one number changes neither how two boxes compare nor how a scan
  shows a box (src/magnifying.stet).
- Every box is in just one face. Every two boxes of a face are on different scans and overlap enough, and
  two faces stay apart only if joining them would break that (src/matching.stet, src/faces.stet).
- A face lists just the names on its boxes, each with just the cousins who gave it, and spelled as its oldest
  tag is. Each of those cousins has exactly one vote, for their latest name (src/votes.stet, src/views.stet).
- A face is disputed exactly when it has two names or a rival, and `rival_box_id` is as described above.
  Marking rivals changes no box, name or vote (src/faces.stet, src/rivals.stet).
- A photo's reply has every box as it was drawn, and a scan's has just the faces that were drawn on it or
  reach it. Their JSON leaves none of this out (src/views.stet, src/promises.stet).
- A search reads at most 200 photos for a page. Of those, it lists just the ones with the two names on
  different faces, and marks one exactly when a face with either name is disputed. So two people who are named
  on one spot, by boxes inside their scans, are never listed unmarked (src/search.stet, src/promises.stet).

The rest say which functions a route can use, and not what its SQL does. They cover the ways to write that
src/access.stet has today, and wouldn't notice a new one.

- Every route but `/healthz` asks for a token. Merging and detaching ask for the organizer's role, and can't
  write a tag or a box (src/main.stet, src/merges.stet).
- Deleting a scan takes its boxes only given `with_boxes=true`, and after lookups have said that it's the
  caller's own and unmerged (src/scans.stet).
- A vote takes only the caller's names, from the boxes that a lookup gave as the face's. It gives only its own
  name, to its box or those that it took one from. A correction reaches all of those (src/boxes.stet).
  Given the cousin's tags and a name, the boxes are chosen as "A vote" says above (src/votes.stet).

### Checked as it runs

Postgres refuses a transaction that both updates a scan and deletes a tag, though `truncate`,
`set constraints` and `reset all` can get past that. It also refuses any update of a tag or a box, a scale
past the limits, a cousin's second tag on a box, and deleting a scan or a box from under its boxes or names.
Each write to the tags is limited to the caller's own.

### Only tested

Most of these run the server on Postgres, some of them beside a slow model (src/regrouping.tests) or a
ledger of who said what (src/ledger.tests).

- All that the SQL reads and saves is only tested. That includes the lookups above, which tags a vote saves,
  where a merge puts each scan, which boxes it lines up, and the counts in its reply.
- So are finding the photos for a search, its JSON, paging, and the other lists.
- Tests check that the closest boxes are combined first, how ties go, that a face's oldest box comes first,
  and that multiplying a layout leaves a whole photo's faces, votes and marks the same.
- They check which spellings are one name, also in names that an earlier build saved.
- They check which requests are refused, such as a box outside its scan or one past a limit, and that a
  refused merge or deletion changes nothing.
- They check that a merge or a deletion is whole or not made at all, even in a race or a failure, and that
  deleting a scan changes no other photo.
- They check whose a token is and what each caller may do, and that no reply tells a stranger anything of the
  catalog, or a cousin anything of another's token.

To check it all, run `stet prove --thorough`, and then `stet test --thorough --scripts`, which needs psql.
The longest searches take most of a minute, so they're run by hand, after `stet build`:

    DATA=$(mktemp -d) PORT=8081 PROGRAM=tmp/main kit/bin/with-database slow/long-searches.py
