#!/usr/bin/env python3
"""Runs the built server: cousins who all write at once, and the largest photos.

Each scene adds the cousins and scans that it needs, so it can run alone.
"""
import random
from concurrent.futures import ThreadPoolExecutor
from urllib.parse import quote

from harness import ORGANIZER, call, run_sql, running_server, timed


def layout(scans):
    return {"scans": [{"id": scan, "quarter_turns": 0, "x": 0, "y": 0} for scan in scans]}


def enroll(count, surname):
    """Adds cousins for one scene, and returns each one's id and token."""
    return [call(ORGANIZER, "POST", "/cousins", {"name": f"{surname} {n}"}) for n in range(count)]


def enroll_ids(count, surname):
    return [cousin["id"] for cousin in enroll(count, surname)]


def first_box(scan):
    return call(ORGANIZER, "GET", f"/scans/{scan}")["faces"][0]["box_id"]


def cousins_at_once():
    tokens = [cousin["token"] for cousin in enroll(12, "Cousin")]
    scans = [call(token, "POST", "/scans", {"width": 2000, "height": 100})["id"] for token in tokens]
    photo = call(ORGANIZER, "POST", "/merges", layout(scans))["photo_id"]

    def work(n):
        for spot in range(10):
            box = {"x": spot * 100 + n, "y": 0, "width": 80, "height": 80, "name": "Someone"}
            box_id = call(tokens[n], "POST", f"/scans/{scans[n]}/boxes", box)["id"]
            call(tokens[n], "PUT", f"/boxes/{box_id}/vote", {"name": f"Person {spot}" if n else "Lily"})

    with ThreadPoolExecutor(len(tokens)) as pool:
        list(pool.map(work, range(len(tokens))))

    faces = call(ORGANIZER, "GET", f"/photos/{photo}")["faces"]
    assert [[name["votes"] for name in face["names"]] for face in faces] == [[11, 1]] * 10, faces


def largest_photo():
    """50 scans, 2,000 boxes that all overlap, and 20,000 different names of the greatest length."""
    namers = enroll_ids(10, "Large")
    most = 1_000_000
    new_scan = {"title": "𝄞" * 200, "width": most, "height": most}
    scans = [call(ORGANIZER, "POST", "/scans", new_scan)["id"] for _ in range(50)]

    run_sql(f"""
        insert into box (scan_id, cousin_id, x, y, width, height)
        select {scans[0]} + n % 50, 1, n * 7919 % 90001, n * 104729 % 90007, 900000, 900000
        from generate_series(1, 1999) n;
        insert into tag (box_id, cousin_id, name, name_key)
        select box.id, cousin, name, name from box, unnest(array{namers}) cousin,
          lateral (select rpad(box.id || '.' || cousin, 100, '𝄞') as name) named
        where scan_id >= {scans[0]}
        """)

    merged = timed(ORGANIZER, "POST", "/merges", layout(scans))
    photo = merged["photo_id"]
    assert sum(scan["boxes"] for scan in merged["scans"]) == 1999
    last = {"x": 0, "y": 0, "width": most, "height": most, "name": "Rose"}
    box = timed(ORGANIZER, "POST", f"/scans/{scans[0]}/boxes", last)["id"]
    timed(ORGANIZER, "POST", f"/scans/{scans[0]}/boxes", last, status=409)
    timed(ORGANIZER, "PUT", f"/boxes/{box}/vote", {"name": "Iris"})
    timed(ORGANIZER, "PUT", f"/boxes/{box - 50}/vote", {"name": "Walter"})

    faces = timed(ORGANIZER, "GET", f"/photos/{photo}")["faces"]
    assert sum(len(face["boxes"]) for face in faces) == 2000
    assert sum(len(face["names"]) for face in faces) == 19_992
    assert [face["rival_box_id"] for face in faces[1:]] == [faces[0]["boxes"][0]["id"]] * (len(faces) - 1)
    assert len(timed(ORGANIZER, "GET", f"/scans/{scans[0]}")["faces"]) == len(faces)
    assert timed(ORGANIZER, "GET", "/together?first=Iris&second=Walter")["items"][0]["disputed"]
    timed(ORGANIZER, "GET", "/people")
    timed(ORGANIZER, "DELETE", f"/boxes/{box}/vote")
    timed(ORGANIZER, "POST", f"/scans/{scans[1]}/detach")


def line_up_largest_photo(namers):
    """Merges 50 scans with scales from 1 to 1,000, each lined up with the one before. They have the same 40
    faces, and each of `namers` names every box. Returns the photo's id, and its scans' ids."""
    scales = [1, 8, 125, 500, 1000] * 10
    sides = [1_000_000 // scale for scale in scales]
    scans = [call(ORGANIZER, "POST", "/scans", {"width": side, "height": side})["id"] for side in sides]

    # Every box is in the middle of its scan, so that it's in the same place however that's turned.
    run_sql(f"""
        with boxes as (
          insert into box (scan_id, cousin_id, x, y, width, height)
          select id, 1, inset, inset, width - 2 * inset, width - 2 * inset
          from scan, generate_series(1, 40) n, lateral (select n * width / 1000 as inset) drawn
          where id >= {scans[0]} returning id
        )
        insert into tag (box_id, cousin_id, name, name_key)
        select id, cousin, name, name from boxes, unnest(array{namers}) cousin,
          lateral (select rpad(id || '.' || cousin, 100, '𝄞') as name) named
        """)

    boxes = [first_box(scan) for scan in scans]
    corner = {"x": -1_000_000, "y": 1_000_000}
    places = [corner] + [{"line_up": {"box_id": box, "with_box_id": last}} for last, box in zip(boxes, boxes[1:])]
    laid = [{"id": scans[n], "quarter_turns": n % 4, "scale": scales[n], **places[n]} for n in range(50)]
    merged = timed(ORGANIZER, "POST", "/merges", {"scans": laid})
    assert merged["scans"] == [{"id": scan, **corner, "boxes": 40, "combined": 40} for scan in scans]
    return merged["photo_id"], scans


def largest_photo_lined_up():
    """A photo at the limits is lined up across resolutions, and then read."""
    photo, scans = line_up_largest_photo(enroll_ids(10, "Lined"))
    faces = timed(ORGANIZER, "GET", f"/photos/{photo}")["faces"]
    assert [(len(face["boxes"]), len(face["names"])) for face in faces] == [(50, 500)] * 40
    assert len(timed(ORGANIZER, "GET", f"/scans/{scans[-1]}")["faces"]) == 40


def largest_correction():
    """One vote corrects a name on 50 boxes, in a photo that's at the limit on tags."""
    namers = enroll_ids(10, "Corrected")
    _, scans = line_up_largest_photo(namers)

    # The organizer's names take the place of one cousin's.
    run_sql(f"""
        with gone as (
          delete from tag where cousin_id = {namers[0]} returning box_id
        )
        insert into tag (box_id, cousin_id, name, name_key) select box_id, 1, 'Irs', 'irs' from gone
        """)
    corrected = "𝄞. " * 33 + "”"
    timed(ORGANIZER, "PUT", f"/boxes/{first_box(scans[0])}/vote", {"name": corrected})

    timed(ORGANIZER, "POST", f"/scans/{scans[-1]}/detach")
    faces = call(ORGANIZER, "GET", f"/scans/{scans[-1]}")["faces"]
    own = [name["name"] for face in faces for name in face["names"] if name["voters"] == ["Organizer"]]
    assert own == [corrected] + ["Irs"] * 39


def faces_on_one_spot():
    """2,000 faces are on one spot. All have the name with the longest key, until one gets another."""
    namers = enroll_ids(10, "Spot")
    name = "\U0001d160" * 100  # Its key has three characters for each of these.
    scan = call(ORGANIZER, "POST", "/scans", {"width": 10, "height": 10})
    first = call(ORGANIZER, "POST", f"/scans/{scan['id']}/boxes", {"x": 0, "y": 0, "width": 9, "height": 9, "name": name})["id"]
    run_sql(f"""
        with boxes as (
          insert into box (scan_id, cousin_id, x, y, width, height)
          select {scan['id']}, 1, 0, 0, 9, 9 from generate_series(1, 1999) returning id
        )
        insert into tag (box_id, cousin_id, name, name_key)
        select boxes.id, cousin, name, name_key from boxes, tag, unnest(array{namers}) cousin where box_id = {first}
        """)

    def rival_boxes(path):
        return [face.get("rival_box_id") for face in timed(ORGANIZER, "GET", path)["faces"]]

    assert rival_boxes(f"/photos/{scan['photo_id']}") == [None] * 2000
    timed(ORGANIZER, "PUT", f"/boxes/{first}/vote", {"name": "Hazel"})
    assert rival_boxes(f"/scans/{scan['id']}") == [first + 1] + [first] * 1999
    assert timed(ORGANIZER, "GET", f"/together?first=Hazel&second={quote(name)}")["items"][0]["disputed"]


def faces_of_row(lefts):
    """Reads a new photo of 50 scans. Each has 40 boxes, 1,000 pixels wide, that start at its x in `lefts`."""
    scans = [call(ORGANIZER, "POST", "/scans", {"width": 2000, "height": 100})["id"] for _ in lefts]
    run_sql(f"""
        insert into box (scan_id, cousin_id, x, y, width, height)
        select scan, 1, x, 0, 1000, 100 from generate_series(1, 40) n, unnest(array{scans}, array{lefts}) laid(scan, x)
        order by n, scan
        """)

    photo = call(ORGANIZER, "POST", "/merges", layout(scans))["photo_id"]
    return timed(ORGANIZER, "GET", f"/photos/{photo}")["faces"]


def faces_that_nearly_join():
    """Each face on the left fits each on the right, but for the last box of each."""
    faces = faces_of_row([20] * 24 + [0] + [320] * 24 + [340])
    assert [len(face["boxes"]) for face in faces] == [25] * 80
    timed(ORGANIZER, "PUT", f"/boxes/{faces[0]['boxes'][0]['id']}/vote", {"name": "Otto"})


def crowded_faces():
    """Two clusters of any sizes, just close enough to join, and a few strays that may keep them apart."""
    draw = random.Random(1)
    for _ in range(4):
        on_left = draw.randint(10, 40)
        lefts = [20] * on_left + [320] * (50 - on_left)
        for at in sorted({on_left - 1, 49, *draw.sample(range(50), draw.randint(0, 2))}):
            lefts[at] += draw.randint(15, 20) * (-1 if at < on_left else 1)
        assert sum(len(face["boxes"]) for face in faces_of_row(lefts)) == 2000


def largest_deletions():
    """A cousin with 20,000 scans deletes two that have 2,000 boxes. One starts with 20,000 name tags."""
    owner = call(ORGANIZER, "POST", "/cousins", {"name": "Ann"})
    others = enroll_ids(12, "Other")
    scans = [call(owner["token"], "POST", "/scans", {"width": 10, "height": 10})["id"] for _ in range(2)]
    run_sql(f"""
        insert into scan (cousin_id, title, width, height) select {owner['id']}, '', 10, 10 from generate_series(1, 19998);
        with boxes as (
          insert into box (scan_id, cousin_id, x, y, width, height)
          select scan, (array{others})[1 + n % 12], 0, 0, 9, 9 from generate_series(1, 2000) n, unnest(array{scans}) scan
          returning id, scan_id
        )
        insert into tag (box_id, cousin_id, name, name_key)
        select id, cousin, name, name from boxes, unnest(array{[owner['id'], *others[:9]]}) cousin,
          lateral (select rpad(id || '.' || cousin, 100, '𝄞') as name) named
        where cousin = {owner['id']} or scan_id = {scans[1]}
        """)

    def delete(scan, status):
        return timed(owner["token"], "DELETE", f"/scans/{scan}?with_boxes=true", status=status)

    before = call(ORGANIZER, "GET", f"/scans/{scans[1]}")
    assert sum(len(face["names"]) for face in before["faces"]) == 20_000
    delete(scans[0], 204)
    assert delete(scans[1], 409)["code"] == "named_by_others"
    assert call(ORGANIZER, "GET", f"/scans/{scans[1]}") == before

    run_sql(f"""
        delete from tag where cousin_id <> {owner['id']} and box_id in (select id from box where scan_id = {scans[1]})
        """)
    delete(scans[1], 204)
    for scan in scans:
        call(ORGANIZER, "GET", f"/scans/{scan}", status=404)


with running_server():
    cousins_at_once()
    largest_photo()
    largest_photo_lined_up()
    largest_correction()
    faces_on_one_spot()
    faces_that_nearly_join()
    crowded_faces()
    largest_deletions()
