#!/usr/bin/env python3
"""Times the built server on the largest class groups, and on thousands of checked claims."""
import math
import sys
from concurrent.futures import ThreadPoolExecutor

sys.dont_write_bytecode = True
from arithmetic import reduced_forms
from harness import ADMIN, call, post, run

CALLERS = 8


def within(seconds, path):
    return call(ADMIN, "GET", path, within=seconds)


def largest_discriminant():
    """Eight callers at once work on a discriminant with about as many classes as any in range."""
    d = -99_959_471
    forms = reduced_forms(d)

    def work(k):
        form = dict(zip("abc", forms[2_000 * k + 1]))
        assert within(2, f"/discriminants/{d}")["structure"] == [len(forms)]
        page = within(2, f"/discriminants/{d}/classes")
        assert [tuple(item["reduced"].values()) for item in page["items"]] == forms[:100]

        made = post(ADMIN, "/submissions", form)
        claim = {"property": "class number", "value": str(len(forms))}
        assert post(ADMIN, f"/submissions/{made['id']}/claims", claim)["standing"] == "undisputed"

        order = within(2, f"/entries/{made['entry_id']}")["order"]
        square = within(2, "/compose?a={a}&b={b}&c={c}&a2={a}&b2={b}&c2={c}".format(**form))
        assert square["order"] == order // math.gcd(order, 2)

    with ThreadPoolExecutor(CALLERS) as pool:
        list(pool.map(work, range(CALLERS)))
    assert within(2, f"/discriminants/{d}")["missing"] == len(forms) - CALLERS


def many_checked_claims():
    """Makes 5,000 claims on 1,000 discriminants. Only the last is wrong, so no page ends early."""
    def work(d):
        items = call(ADMIN, "GET", f"/discriminants/{d}/classes?limit=30")["items"]
        class_number = call(ADMIN, "GET", f"/discriminants/{d}")["class_number"]
        claims = [("class number", "order"), ("class number", "order"), ("order",)]
        for item, properties in zip([item for item in items if item["primitive"]], claims):
            made = post(ADMIN, "/submissions", item["reduced"])
            for name in properties:
                right = str(item["order"] if name == "order" else class_number)
                claim = {"property": name, "value": right}
                assert post(ADMIN, f"/submissions/{made['id']}/claims", claim)["computed"] == right
        return made["id"]

    with ThreadPoolExecutor(4) as pool:
        last = max(pool.map(work, range(-1_000_000, -996_000, 4)))
    wrong = post(ADMIN, f"/submissions/{last}/claims", {"property": "class number", "value": "0"})
    [conflict] = within(1, "/conflicts")["items"]
    assert conflict["values"] == ["0", wrong["computed"]]


run(largest_discriminant, many_checked_claims)
