#!/usr/bin/env python3
"""Times the built server's first start on claims that an earlier release saved without checking.

It needs psql, to save those. The right orders are worked out here, by Dirichlet's composition.
"""
import math
import os
import random
import subprocess
import sys
import time

sys.dont_write_bytecode = True
from catalog import ADMIN, call, read_all, run
from discriminants import reduced_forms

PSQL = ["psql", "-XqAt", "-v", "ON_ERROR_STOP=1", os.environ["DATABASE_URL"]]


def psql(statements):
    return subprocess.check_output(PSQL, input=statements, text=True)


def count(table):
    return int(psql(f"select count(*) from {table}"))


def save_unchecked(claims):
    """Adds claims on new entries. Each is a reduced form, a property and a value."""
    rows = ", ".join(f"({a}, {b}, {c}, '{name}', '{value}')" for (a, b, c), name, value in claims)
    psql(f"""
        create temporary table given (a, b, c, property, value) as values {rows};
        with added as (
          insert into entry (reduced_a, reduced_b, reduced_c)
          select distinct a, b, c from given order by a, b, c returning *)
        insert into submission (entry_id, member_id, a, b, c, p, q, r, s)
          select id, 1, reduced_a, reduced_b, reduced_c, 1, 0, 0, 1 from added;
        alter table claim disable trigger user;  -- That release had no rule that claims are checked.
        insert into claim (submission_id, property, written, value)
          select id, property, property, value from given join submission using (a, b, c) order by id;
        alter table claim enable trigger user;
        """)


def reduce(a, b, d):
    while True:
        b = a - (a - b) % (2 * a)
        c = (b * b - d) // (4 * a)
        if a < c or (a == c and b >= 0):
            return a, b, c
        a, b = c, -b


def compose(f, g, d):
    """Rewrites g until its a is coprime to f's, and finds a b that both can be given."""
    for x, y in ((x, n - x) for n in range(1, 100) for x in range(1, n + 1)):
        a = g[0] * x * x + g[1] * x * y + g[2] * y * y
        if math.gcd(x, y) == 1 == math.gcd(a, f[0]):
            s = pow(x, -1, y) if y else 1
            q = (x * s - 1) // y if y else 0
            b = 2 * g[0] * x * q + g[1] * (x * s + q * y) + 2 * g[2] * y * s
            return reduce(f[0] * a, b + a * (f[1] - b) * pow(a, -1, f[0]), d)


def orders(d):
    """The order of each primitive class of that discriminant."""
    found = {}
    for f in reduced_forms(d):
        if f not in found and math.gcd(*f) == 1:
            powers = [f]
            while powers[-1][0] != 1:
                powers.append(compose(powers[-1], f, d))
            found |= {g: len(powers) // math.gcd(len(powers), k) for k, g in enumerate(powers, 1)}
    return found


def expect_checked_within(seconds):
    """Starts the server. The claims are all right, so each should have its own value as `computed`."""
    began = time.monotonic()

    def check():
        took = time.monotonic() - began
        assert took < seconds, f"it took {took:.1f} s to start"
        listed = read_all(ADMIN, "/claims")
        assert len(listed) == count("claim")
        assert all(one["computed"] == one["value"] for one in listed)
        assert call(ADMIN, "GET", "/conflicts")["items"] == []

    run(check)


def every_order_of_one_discriminant():
    claims = [(form, "order", order) for form, order in orders(-99_959_471).items()]
    assert len(claims) == 20_630 and ((1, 1, 24_989_868), "order", 1) in claims
    save_unchecked(claims)
    expect_checked_within(10)


def claims_on(d, share, rng):
    """Both properties, each claimed of about that share of the discriminant's classes."""
    found = orders(d)
    claims = [(form, "order", order) for form, order in found.items()]
    claims += [(form, "class number", len(found)) for form in found]
    return [claim for claim in claims if rng.random() < share]


def stop_part_way(wanted):
    """Holds the start up at the entry of discriminant -3, and kills it once that many are saved."""
    hold = subprocess.Popen(PSQL, stdin=subprocess.PIPE, stdout=subprocess.PIPE, text=True)
    print("begin; select id from entry where discriminant = -3 for update;", file=hold.stdin, flush=True)
    hold.stdout.readline()

    server = subprocess.Popen([os.environ["PROGRAM"]], env={**os.environ, "ADMIN_TOKEN": ADMIN})
    try:
        saved, since = count("computed_value"), time.monotonic()
        while saved < wanted:
            assert time.monotonic() - since < 5, "it has worked for 5 s, and saved nothing"
            time.sleep(0.1)
            if (now := count("computed_value")) > saved:
                saved, since = now, time.monotonic()
    finally:
        server.kill()
        server.wait()
        hold.communicate()


def any_classes_of_any_groups():
    """Large groups, cyclic or not, with claims on all of their classes, on some, or on a few."""
    rng = random.Random(1)
    claims = [((1, 1, 1), "order", 1)]
    for share in [1, 1, 0.5, 0.1, 0.001]:
        claims += claims_on(4 * rng.randrange(-25_000_000, -20_000_000) + 1, share, rng)
    for d in [-99_999_999, -100_000_000, -99_776_231]:
        claims += claims_on(d, 1, rng)

    save_unchecked(claims)
    stop_part_way(count("claim") - len(claims) // 4)
    expect_checked_within(10)


run()  # This makes the tables.
every_order_of_one_discriminant()
any_classes_of_any_groups()
