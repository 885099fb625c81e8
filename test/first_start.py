#!/usr/bin/env python3
"""Times the built server's first start on claims that an earlier release saved without checking.

It needs psql, to save those. The right orders come from arithmetic.py.
"""
import os
import random
import subprocess
import sys
import time

sys.dont_write_bytecode = True
from arithmetic import orders
from harness import ADMIN, call, read_all, run, start_server

PSQL = ["psql", "-XqAt", "-v", "ON_ERROR_STOP=1", os.environ["DATABASE_URL"]]


def psql(statements):
    return subprocess.check_output(PSQL, input=statements, text=True)


def count(table):
    return int(psql(f"select count(*) from {table}"))


def save_unchecked(claims):
    """Adds claims on new entries. Each is a reduced form, a property and a value."""
    rows = ", ".join(f"({a}, {b}, {c}, '{name}', '{value}')" for (a, b, c), name, value in claims)
    psql(f"""
        create temporary table given (a, b, c, property, value) as values {rows};
        with added as (
          insert into entry (reduced_a, reduced_b, reduced_c)
          select distinct a, b, c from given order by a, b, c returning *)
        insert into submission (entry_id, member_id, a, b, c, p, q, r, s)
          select id, 1, reduced_a, reduced_b, reduced_c, 1, 0, 0, 1 from added;
        alter table claim disable trigger user;  -- That release had no rule that claims are checked.
        insert into claim (submission_id, property, written, value)
          select id, property, property, value from given join submission using (a, b, c) order by id;
        alter table claim enable trigger user;
        """)


def expect_checked_within(seconds):
    """Starts the server. The claims are all right, so each should have its own value as `computed`."""
    began = time.monotonic()

    def check():
        took = time.monotonic() - began
        assert took < seconds, f"it took {took:.1f} s to start"
        listed = read_all(ADMIN, "/claims")
        assert len(listed) == count("claim")
        assert all(one["computed"] == one["value"] for one in listed)
        assert call(ADMIN, "GET", "/conflicts")["items"] == []

    run(check)


def every_order_of_one_discriminant():
    claims = [(form, "order", order) for form, order in orders(-99_959_471).items()]
    assert len(claims) == 20_630 and ((1, 1, 24_989_868), "order", 1) in claims
    save_unchecked(claims)
    expect_checked_within(10)


def claims_on(d, share, rng):
    """Both properties, each claimed of about that share of the discriminant's classes."""
    found = orders(d)
    claims = [(form, "order", order) for form, order in found.items()]
    claims += [(form, "class number", len(found)) for form in found]
    return [claim for claim in claims if rng.random() < share]


def stop_part_way(wanted):
    """Holds the start up at the entry of discriminant -3, and kills it once that many are saved."""
    hold = subprocess.Popen(PSQL, stdin=subprocess.PIPE, stdout=subprocess.PIPE, text=True)
    print("begin; select id from entry where discriminant = -3 for update;", file=hold.stdin, flush=True)
    hold.stdout.readline()

    server = start_server()
    try:
        saved, since = count("computed_value"), time.monotonic()
        while saved < wanted:
            assert time.monotonic() - since < 5, "it has worked for 5 s, and saved nothing"
            time.sleep(0.1)
            if (now := count("computed_value")) > saved:
                saved, since = now, time.monotonic()
    finally:
        server.kill()
        server.wait()
        hold.communicate()


def any_classes_of_any_groups():
    """Large groups, cyclic or not, with claims on all of their classes, on some, or on a few."""
    rng = random.Random(1)
    claims = [((1, 1, 1), "order", 1)]
    for share in [1, 1, 0.5, 0.1, 0.001]:
        claims += claims_on(4 * rng.randrange(-25_000_000, -20_000_000) + 1, share, rng)
    for d in [-99_999_999, -100_000_000, -99_776_231]:
        claims += claims_on(d, 1, rng)

    save_unchecked(claims)
    stop_part_way(count("claim") - len(claims) // 4)
    expect_checked_within(10)


run()  # This makes the tables.
every_order_of_one_discriminant()
any_classes_of_any_groups()
