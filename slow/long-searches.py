#!/usr/bin/env python3
"""Runs the longest searches on the built server. README.md says how to run this."""
import sys
from pathlib import Path

sys.path.insert(0, str(Path(__file__).resolve().parent.parent / "test"))
from harness import ORGANIZER, call, run_sql, running_server


def photos_of(first, second, limit=25):
    """The ids on every page of a search."""
    ids, after = [], ""
    while after is not None:
        page = call(ORGANIZER, "GET", f"/together?first={first}&second={second}&limit={limit}&after={after}")
        ids += [item["photo_id"] for item in page["items"]]
        after = page.get("next")
    return ids


def add_photos(count, boxes, names):
    """Adds photos of one scan each. Cousins give every box all of these names."""
    run_sql(f"""
        with scans as (
          insert into scan (cousin_id, title, width, height)
          select 2, '', 2000, 1 from generate_series(1, {count}) returning id
        ), boxes as (
          insert into box (scan_id, cousin_id, x, y, width, height)
          select id, 2, n - 1, 0, 1, 1 from scans, generate_series(1, {boxes}) n returning id
        )
        insert into tag (box_id, cousin_id, name, name_key)
        select id, cousin, name, name from boxes, unnest(array{names}) with ordinality given(name, cousin)
        """)


def search_of_large_photos():
    add_photos(20, 2000, ["ada", "ben"] + [str(n) + "𝄞" * 99 for n in range(8)])
    assert len(photos_of("ada", "ben")) == 20


def search_for_twins():
    """In all but the last photo, the cousins can't agree which twin the one face is."""
    add_photos(5000, 1, ["dot", "flo"])
    add_photos(1, 2, ["dot", "flo"])
    assert len(photos_of("dot", "flo", limit=1)) == 1


with running_server():
    for n in range(9):
        call(ORGANIZER, "POST", "/cousins", {"name": f"Cousin {n}"})
    search_for_twins()
    search_of_large_photos()
