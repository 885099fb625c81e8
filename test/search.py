#!/usr/bin/env python3
"""Searches thousands of entries on the built server, with the longest texts and several members."""
import sys
from concurrent.futures import ThreadPoolExecutor

sys.dont_write_bytecode = True
from harness import ADMIN, add_members, post, read_all, run

MEMBERS = 4
ENTRIES_EACH = 500
LONGEST = "\U0001d53d" * 200


def search(token, text):
    """Reads every page, and returns each entry that's found with its `matches`."""
    found = read_all(token, "/entries", {"text": text}, within=5)
    return [(item["id"], item["matches"]) for item in found]


def contribute(k, token):
    """Each member's searches find just their own private notes, while the others are writing."""
    own = []
    for i in range(ENTRIES_EACH):
        made = post(token, "/submissions", {"a": 1, "b": 0, "c": 1 + k * ENTRIES_EACH + i})
        path = f"/submissions/{made['id']}"
        post(token, f"{path}/notes", {"visibility": "private", "text": "A hunch"})
        post(token, f"{path}/examples", {"point": {"x": 1, "y": 0}, "comment": "A" * 9_800 + LONGEST})
        own.append(made["entry_id"])
        if i % 100 == 99:
            assert search(token, "HUNCH") == [(entry, 1) for entry in own]
    return own


def thousands_of_entries():
    tokens = add_members(MEMBERS)
    with ThreadPoolExecutor(MEMBERS) as pool:
        entries = sorted(sum(pool.map(contribute, range(MEMBERS), tokens), []))

    assert search(ADMIN, LONGEST) == [(entry, 1) for entry in entries]
    assert search(ADMIN, "hunch") == []
    assert search(ADMIN, "a" * 199 + "b") == []  # It nearly matches at every position.


run(thousands_of_entries)
