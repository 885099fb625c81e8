#!/usr/bin/env python3
"""Runs the built server on a real database, with several members at once and the largest inputs.

The answers are checked with Python's own integers. Each form is made by scrambling a known reduced
form, so nothing here reduces one.
"""
import random
import sys
from concurrent.futures import ThreadPoolExecutor

sys.dont_write_bytecode = True
from harness import ADMIN, add_members, call, post, read_all, run

LIMIT = 10**9
MEMBERS = 8
SUBMISSIONS_EACH = 60
CLASSES = [(1, 0, 1), (1, 1, 1), (2, 1, 3), (2, -1, 3), (2, 2, 3), (3, 2, 3), (LIMIT, LIMIT, LIMIT)]


def value(form, point):
    x, y = point["x"], point["y"]
    return form["a"] * x * x + form["b"] * x * y + form["c"] * y * y


def scramble(rng, a, b, c):
    for _ in range(100):
        k = rng.randint(-5, 5)
        turned = (a * k * k + b * k + c, -b - 2 * a * k, a)
        if max(map(abs, turned)) <= LIMIT:
            a, b, c = turned
    return {"a": a, "b": b, "c": c}


def contribute(seed, token):
    """Returns the class and the entry of each form that this member submits."""
    rng, filed = random.Random(seed), []
    draft = post(token, "/drafts", {"title": "A survey"})["id"]
    for i in range(SUBMISSIONS_EACH):
        reduced = CLASSES[i % len(CLASSES)]
        form = scramble(rng, *reduced)
        made = post(token, "/submissions", form)
        assert made["reduced"] == dict(zip("abc", reduced)), made
        filed.append((reduced, made["entry_id"]))

        path = f"/submissions/{made['id']}"
        point = {axis: rng.choice([LIMIT, -LIMIT, rng.randint(-LIMIT, LIMIT)]) for axis in "xy"}
        example = post(token, f"{path}/examples", {"point": point, "value": str(value(form, point))})
        assert int(example["value"]) == value(form, point)
        assert value(made["reduced"], example["reduced_point"]) == value(form, point)

        post(token, f"{path}/claims", {"property": "order", "value": str(seed)})
        call(token, "PUT", f"/drafts/{draft}/citations/{made['id']}", status=204)
        if i % 2:
            post(token, f"{path}/withdrawal", None, 200)

    assert len(read_all(token, f"/drafts/{draft}/citations")) == SUBMISSIONS_EACH
    return filed


def members_at_once():
    tokens = add_members(MEMBERS)
    with ThreadPoolExecutor(MEMBERS) as pool:
        filed = {pair for pairs in pool.map(contribute, range(MEMBERS), tokens) for pair in pairs}

    entries = {entry for _, entry in filed}
    assert len(filed) == len(entries) == len(CLASSES)
    versions = sum(len(read_all(ADMIN, f"/entries/{entry}/versions")) for entry in entries)
    assert versions == MEMBERS * SUBMISSIONS_EACH // 2
    assert [len(each["values"]) for each in read_all(ADMIN, "/conflicts")] == [MEMBERS] * len(CLASSES)


def longest_texts():
    """Fills the first page of each of an entry's lists with the longest texts, and reads them.

    Their author then withdraws them, and reads them again.
    """
    # JSON makes these characters longest, with 6 or 12 bytes for each.
    text, line = "\x01" * 9_999 + "\U0001d53d", "\U0001d160" * 197
    made = post(ADMIN, "/submissions", {"a": 5, "b": 0, "c": 7})
    path, entry = f"/submissions/{made['id']}", f"/entries/{made['entry_id']}"
    post(ADMIN, f"{path}/notes", {"visibility": "group", "text": "\U0001d53d" * 10_000})
    post(ADMIN, f"{path}/notes", {"visibility": "group", "text": text + "!"}, 400)
    post(ADMIN, f"{path}/notes", {"visibility": "group", "text": "a\x00"}, 400)
    post(ADMIN, f"{path}/notes", {"visibility": "group", "text": "a" * 200_000}, 413)
    for i in range(100):
        claim = {"property": f"{line}{i:03}", "value": line}
        post(ADMIN, f"{path}/notes", {"visibility": "group", "text": text})
        post(ADMIN, f"{path}/examples", {"point": {"x": i, "y": LIMIT}, "comment": text})
        post(ADMIN, f"{path}/claims", claim)
        ruling = {"property": claim["property"], "accepted": line, "reason": text}
        post(ADMIN, f"{entry}/rulings", {**ruling, "rejected": [f"{line}{n}" for n in range(25)]})

    gathered = call(ADMIN, "GET", entry)
    for name in ["notes", "examples", "claims", "rulings"]:
        assert len(gathered[name]["items"]) == 100
    assert len(read_all(ADMIN, f"{entry}/notes")) == 101

    post(ADMIN, f"{path}/withdrawal", None, 200)
    assert read_all(ADMIN, "/examples") == gathered["examples"]["items"]
    withdrawn = [{**one, "standing": "withdrawn"} for one in gathered["claims"]["items"]]
    assert read_all(ADMIN, "/claims") == withdrawn


def longest_conflicts():
    """Fills a page of conflicts, in each of which 20 claims space the longest property differently."""
    made = [post(ADMIN, "/submissions", {"a": 5, "b": 0, "c": 11}) for _ in range(20)]
    line, expected = "\U0001d160" * 177, []
    for i in range(100):
        written = [f"{i:03}{' ' * k}({' ' * (19 - k)}{line}" for k in range(20)]
        for k, version in enumerate(made):
            claim = {"property": written[k], "value": f"{line}{k:023}"}
            post(ADMIN, f"/submissions/{version['id']}/claims", claim)
        expected.append(written)

    conflicts = read_all(ADMIN, "/conflicts")
    assert [one["written"] for one in conflicts if one["entry_id"] == made[0]["entry_id"]] == expected


run(members_at_once, longest_texts, longest_conflicts)
