"""Classes and their orders, for the scripts to check the server against. It isn't a script itself.

It has to stay separate from the server's arithmetic, and uses other methods.
"""
import math


def reduced_forms(d):
    """Goes by b and then a's divisors of ac, where the server goes by a and then b."""
    found = []
    for b in range(d % 2, math.isqrt(-d // 3) + 1, 2):
        ac = (b * b - d) // 4
        for a in range(max(b, 1), math.isqrt(ac) + 1):
            if ac % a == 0:
                c = ac // a
                found += [(a, b, c), (a, -b, c)] if 0 < b < a < c else [(a, b, c)]
    return sorted(found)


def reduce(a, b, d):
    while True:
        b = a - (a - b) % (2 * a)
        c = (b * b - d) // (4 * a)
        if a < c or (a == c and b >= 0):
            return a, b, c
        a, b = c, -b


def compose(f, g, d):
    """Dirichlet's method rewrites g until its a is coprime to f's, and finds a b that both can have."""
    for x, y in ((x, n - x) for n in range(1, 100) for x in range(1, n + 1)):
        a = g[0] * x * x + g[1] * x * y + g[2] * y * y
        if math.gcd(x, y) == 1 == math.gcd(a, f[0]):
            s = pow(x, -1, y) if y else 1
            q = (x * s - 1) // y if y else 0
            b = 2 * g[0] * x * q + g[1] * (x * s + q * y) + 2 * g[2] * y * s
            return reduce(f[0] * a, b + a * (f[1] - b) * pow(a, -1, f[0]), d)


def orders(d):
    """The order of each primitive class of that discriminant."""
    found = {}
    for f in reduced_forms(d):
        if f not in found and math.gcd(*f) == 1:
            powers = [f]
            while powers[-1][0] != 1:
                powers.append(compose(powers[-1], f, d))
            found |= {g: len(powers) // math.gcd(len(powers), k) for k, g in enumerate(powers, 1)}
    return found
