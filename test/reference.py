#!/usr/bin/env python3
"""Compares $PROGRAM with R3 to R12 as the spec words them, in 60-digit arithmetic.
It needs only Python's standard library, so it's never skipped.

Usage: PROGRAM=out/main test/reference.py [CASES]
"""
import math
import os
import random
import re
import subprocess
import sys
from collections import Counter
from decimal import MAX_EMAX, MIN_EMIN, Context, Decimal, setcontext
from functools import lru_cache
from multiprocessing import Pool

# The 20 spare digits cover what the series in `tail` cancels.
setcontext(Context(prec=80, Emin=MIN_EMIN, Emax=MAX_EMAX))
PI = Decimal("3.14159265358979323846264338327950288419716939937510582097494459230781640628620899")
ROOT_TAU = (2 * PI).sqrt()
Z = {90: "1.6448536269514722", 95: "1.959963984540054", 99: "2.5758293035489004"}
R6 = Decimal("1e-8")  # How far a and b may be from the maximum, in standard errors.
sqrt, log = Decimal.sqrt, Decimal.ln

# The spec's layout, where <N> is a number with N decimals, no extra leading zero and no "-0.000".
LAYOUT = re.sub(
    r"<(\d)>",
    lambda found: rf"(?!-0\.0+\s)-?(0|[1-9]\d*)\.\d{{{found[1]}}}",
    r"trend \w+\nintercept <6> se <6>\nslope <8> se <8>\ndeviance <3> df \d+\n"
    r"half-life (<3>|none)\ninterval (all|\w+ <3> <3>)\n",
)

# The lots have to reach each of these, or else agreeing on them would show little.
OUTCOMES = {"times", "separated", "falling", "rising", "outside", "all", "flat"}


def density(x):
    return (-x * x / 2).exp() / ROOT_TAU


def tail(u):
    """(1 - Φ(u)) / φ(u) for u >= 0, by a power series or, far out, a continued fraction."""
    if u > 8:
        ratio = u
        for k in range(200, 0, -1):
            ratio = u + k / ratio
        return 1 / ratio
    total, term, k = 0, u, 1
    while total + term != total:
        total, term, k = total + term, term * u * u / (k + 2), k + 2
    return 1 / (2 * density(u)) - total


@lru_cache(maxsize=64)
def normal(eta):
    """Returns ln Φ(η) and φ(η)/Φ(η)."""
    if eta < 0:
        ratio = tail(-eta)
        return log(ratio / ROOT_TAU) - eta * eta / 2, 1 / ratio
    cdf = 1 - density(eta) * tail(eta)
    return log(cdf), density(eta) / cdf


def check_normal():
    """The reference's own Φ has to agree with the C library's, and its two methods with each other."""
    for tenths in range(-370, 80):
        cdf = normal(Decimal(tenths) / 10)[0].exp()
        assert math.isclose(cdf, math.erfc(-tenths / 10 / 2**0.5) / 2, rel_tol=1e-12), tenths
    assert abs(tail(Decimal(8)) - tail(8 + Decimal("1e-70"))) < 1e-60


def fit(rows):
    """Takes (ticks, tested, germinated) at distinct times. Returns an error word, or the fit in x."""
    if len(rows) < 2:
        return "times"
    grown = [t for t, n, y in rows if y > 0]
    failed = [t for t, n, y in rows if y < n]
    if not (grown and failed and min(grown) < max(failed) and min(failed) < max(grown)):
        return "separated"

    total = sum(n for t, n, y in rows)
    m = Decimal(sum(t * n for t, n, y in rows)) / total / 1000
    s = Decimal(max(rows)[0] - min(rows)[0]) / 1000
    data = [((Decimal(t) / 1000 - m) / s, n, y) for t, n, y in rows]

    def likelihood(a, b):
        return sum(y * normal(a + b * x)[0] + (n - y) * normal(-a - b * x)[0] for x, n, y in data)

    def solve(a, b, observed=False):
        u0 = u1 = i0 = i1 = i2 = 0
        for x, n, y in data:
            eta = a + b * x
            up, down = normal(eta)[1], normal(-eta)[1]
            u = y * up - (n - y) * down
            w = y * up * (up + eta) + (n - y) * down * (down - eta) if observed else n * up * down
            u0, u1, i0, i1, i2 = u0 + u, u1 + u * x, i0 + w, i1 + w * x, i2 + w * x * x
        det = i0 * i2 - i1 * i1
        vaa, vab, vbb = i2 / det, -i1 / det, i0 / det
        return vaa * u0 + vab * u1, vab * u0 + vbb * u1, (vaa, vab, vbb)

    # The likelihood is strictly concave, so the one place where its gradient vanishes is the maximum.
    a = b = Decimal(0)
    for _ in range(1000):
        da, db, _ = solve(a, b, observed=True)
        if max(abs(da), abs(db)) <= 1e-30:
            break
        lowest = likelihood(a, b) - Decimal("1e-50")
        while likelihood(a + da, b + db) < lowest:
            da, db = da / 2, db / 2
        a, b = a + da, b + db
    else:
        raise AssertionError(f"the reference found no maximum for {rows}")

    vaa, vab, vbb = solve(a, b)[2]
    saturated = sum(k * log(Decimal(k) / n) for t, n, y in rows for k in (y, n - y) if k)
    return a, b, vaa, vab, vbb, m, s, 2 * (saturated - likelihood(a, b))


def report(rows, z):
    """Returns an error word, or the report's words, with each number as (value, allowed error)."""
    found = fit(rows)
    if isinstance(found, str):
        return found

    a, b, vaa, vab, vbb, m, s, deviance = found
    z2 = Decimal(z) ** 2
    p, q, r = b * b - z2 * vbb, a * b - z2 * vab, a * a - z2 * vaa
    if abs(p) <= z2 * vbb / 10**9:
        p = -z2 * vbb / 10**9

    def number(value, decimals, slack):
        return value, Decimal(10) ** -decimals / 2 + slack

    def time(x, divisor):
        # R6 lets the slope be off by 1e-8 of its error, which counts for more as `divisor` nears 0.
        return number(m + s * x, 3, Decimal("1e-9") + R6 * abs(s * x) * (1 + sqrt(vbb) / abs(divisor)))

    sa, sb = sqrt(vaa - 2 * m / s * vab + (m / s) ** 2 * vbb), sqrt(vbb) / s
    words = ["trend", "none" if p < 0 else "falling" if b < 0 else "rising"]
    words += ["intercept", number(a - b * m / s, 6, R6 * sa), "se", number(sa, 6, R6 * sa)]
    words += ["slope", number(b / s, 8, R6 * sb), "se", number(sb, 8, R6 * sb)]
    words += ["deviance", number(deviance, 3, Decimal("1e-5")), "df", str(len(rows) - 2)]
    words += ["half-life", "none" if abs(b) < sqrt(vbb) / 10**6 else time(-a / b, b), "interval"]
    if q * q - p * r <= 0:
        return words + ["all"]
    roots = sorted((-q + sign * sqrt(q * q - p * r)) / p for sign in (-1, 1))
    return words + ["bounded" if p > 0 else "outside"] + [time(x, p / sqrt(vbb)) for x in roots]


def lot(seed):
    """Ordinary lots, and hard ones: tight clusters, distant times, huge counts, bad fits and flat lines."""
    rng = random.Random(seed)
    width = rng.choice([3, 50, 10_000, 1_000_000, 20_000_000])
    start = rng.choice([0, rng.randint(0, 20_000_000 - width), 20_000_000 - width])
    times = {start + rng.randint(0, width) for _ in range(rng.randint(2, 7))}
    times |= {rng.choice([0, 20_000_000, rng.randint(0, 20_000_000)]) for _ in range(rng.choice([0, 0, 1, 2]))}
    most = rng.choice([3, 50, 400, 10**6, 10**9])
    level, slope = rng.gauss(0, 2), rng.gauss(0, 1) * rng.choice([0, 0.01, 2, 6]) / width
    misfit = rng.choice([0, 0, 0.3, 2])
    rows = []
    for t in sorted(times):
        n = rng.choice([most, rng.randint(1, most), rng.randint(1, 3)])
        p = math.erfc(-(level + slope * (t - start - width / 2) + rng.gauss(0, misfit)) / 2**0.5) / 2
        y = round(n * p + rng.gauss(0, 1) * (n * p * (1 - p)) ** 0.5)
        rows.append((t, n, min(max(y, 0), n)))
    if seed % 20 == 19:  # The same sample at every time, which has no half-life.
        rows = [(t, *rows[0][1:]) for t, n, y in rows]
    return rows, rng.choice(list(Z))


def late_survivor_lot(seed):
    """An ordinary decline, and then one or two seeds that germinate long after it."""
    rng = random.Random(seed)
    n, gap = rng.choice([25, 100, 400, 10**6, 10**9]), rng.choice([1, 1000, 10_000, 365_250])
    rows = [(i * gap, n, round(n * math.erfc((1.2 * i - rng.gauss(2, 0.3)) / 2**0.5) / 2)) for i in range(4)]
    late = rng.choice([rng.randint(5, 50) * gap, 20_000_000])
    return rows + [(late, rng.choice([2, n]), rng.randint(1, 2))], rng.choice(list(Z))


def data_lines(rows):
    for t, n, y in rows:
        while n > 0:
            tested = min(n, 10**6)
            germinated = min(y, tested)
            yield f"{t // 1000}.{t % 1000:03},{tested},{germinated}\n"
            n, y = n - tested, y - germinated


def outcome(expected):
    if isinstance(expected, str):
        return expected
    if expected[1] != "none":
        return expected[1]
    return "flat" if expected[expected.index("half-life") + 1] == "none" else expected[expected.index("interval") + 1]


def compare(draw, seed):
    """Returns the expected outcome, and whether the program agrees."""
    rows, percent = draw(seed)
    expected = report(rows, Z[percent])
    command = [os.environ["PROGRAM"], "--conf", str(percent)]
    lines = list(data_lines(rows))
    random.Random(seed).shuffle(lines)
    run = subprocess.run(command, input="".join(lines), capture_output=True, text=True)
    if isinstance(expected, str):
        agrees = (run.returncode, run.stdout, run.stderr) == (4, "", f"error: {expected}\n")
    else:
        words = run.stdout.split()
        is_report = (run.returncode, run.stderr) == (0, "") and re.fullmatch(LAYOUT, run.stdout) is not None
        agrees = is_report and len(words) == len(expected) and all(
            word == want if isinstance(want, str) else word != "none" and abs(Decimal(word) - want[0]) <= want[1]
            for word, want in zip(words, expected)
        )
    if not agrees:
        shown = expected if isinstance(expected, str) else [w if isinstance(w, str) else float(w[0]) for w in expected]
        print(f"{draw.__name__}({seed}): {rows}\n  expected {shown}\n  got {run.stdout + run.stderr!r}", flush=True)
    return outcome(expected), agrees


if __name__ == "__main__":
    check_normal()
    count = int(sys.argv[1]) if len(sys.argv) > 1 else 500
    cases = [(lot, seed) for seed in range(count)] + [(late_survivor_lot, seed) for seed in range(count // 5)]
    with Pool() as pool:
        results = pool.starmap(compare, cases, 10)
    reached = Counter(word for word, _ in results)
    print(dict(reached))
    assert all(agrees for _, agrees in results), "the program disagrees with the reference"
    assert set(reached) == OUTCOMES, f"no lot reached {OUTCOMES - set(reached)}"
