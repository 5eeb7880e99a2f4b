#!/usr/bin/env python3
"""Compares $PROGRAM with R3 to R19 as the spec words them, in 60-digit arithmetic.
It needs only Python's standard library, so it's never skipped.

Usage: PROGRAM=out/main test/reference.py [CASES]
"""
import math
import os
import random
import re
import subprocess
import sys
from collections import Counter
from decimal import MAX_EMAX, MIN_EMIN, Context, Decimal, setcontext
from functools import lru_cache
from multiprocessing import Pool

# The 20 spare digits cover what the series in `tail` cancels.
setcontext(Context(prec=80, Emin=MIN_EMIN, Emax=MAX_EMAX))
PI = Decimal("3.14159265358979323846264338327950288419716939937510582097494459230781640628620899")
ROOT_TAU = (2 * PI).sqrt()
Z = {90: "1.6448536269514722", 95: "1.959963984540054", 99: "2.5758293035489004"}
R6 = Decimal("1e-8")  # How far a and b may be from the maximum, in standard errors.
sqrt, log = Decimal.sqrt, Decimal.ln


def layout(percent, is_collection):
    """The spec's layout, where <N> is a number with N decimals, no extra leading zero and no "-0.000"."""
    time, interval = r"(<3>|none)", r"interval (all|\w+ <3> <3>)"
    standard = [f"standard {percent} time {time} {interval}"] if percent else []
    trend, intercept, slope, deviance = r"trend \w+", "intercept <6> se <6>", "slope <8> se <8>", r"deviance <3> df \d+"
    if is_collection:
        fitted = " ".join(["deviance <3>", intercept, f"half-life {time}", interval] + standard)
        text = rf"{trend}\n{slope}\n{deviance}\n(lot \S+ ({fitted}|\w+-germinated|deviance <3> undetermined)\n)+"
    else:
        text = "\n".join([trend, intercept, slope, deviance, f"half-life {time}", interval] + standard + [""])
    return re.sub(r"<(\d)>", lambda found: rf"(?!-0\.0+\s)-?(0|[1-9]\d*)\.\d{{{found[1]}}}", text)


# The cases have to reach each of these words, or else agreeing on them would show little.
OUTCOMES = {"times", "separated", "falling", "rising", "outside", "all", "flat", "standard"}
COLLECTION_OUTCOMES = OUTCOMES | {"all-germinated", "none-germinated", "undetermined"}


def density(x):
    return (-x * x / 2).exp() / ROOT_TAU


def tail(u):
    """(1 - Φ(u)) / φ(u) for u >= 0, by a power series or, far out, a continued fraction."""
    if u > 8:
        ratio = u
        for k in range(200, 0, -1):
            ratio = u + k / ratio
        return 1 / ratio
    total, term, k = 0, u, 1
    while total + term != total:
        total, term, k = total + term, term * u * u / (k + 2), k + 2
    return 1 / (2 * density(u)) - total


@lru_cache(maxsize=64)
def normal(eta):
    """Returns ln Φ(η) and φ(η)/Φ(η)."""
    if eta < 0:
        ratio = tail(-eta)
        return log(ratio / ROOT_TAU) - eta * eta / 2, 1 / ratio
    cdf = 1 - density(eta) * tail(eta)
    return log(cdf), density(eta) / cdf


def check_normal():
    """The reference's own Φ has to agree with the C library's, and its two methods with each other."""
    for tenths in range(-370, 80):
        cdf = normal(Decimal(tenths) / 10)[0].exp()
        assert math.isclose(cdf, math.erfc(-tenths / 10 / 2**0.5) / 2, rel_tol=1e-12), tenths
    assert abs(tail(Decimal(8)) - tail(8 + Decimal("1e-70"))) < 1e-60


def fit(rows):
    """Takes (ticks, tested, germinated) at distinct times. Returns an error word, or the fit in x."""
    if len(rows) < 2:
        return "times"
    grown = [t for t, n, y in rows if y > 0]
    failed = [t for t, n, y in rows if y < n]
    if not (grown and failed and min(grown) < max(failed) and min(failed) < max(grown)):
        return "separated"

    total = sum(n for t, n, y in rows)
    m = Decimal(sum(t * n for t, n, y in rows)) / total / 1000
    s = Decimal(max(rows)[0] - min(rows)[0]) / 1000
    data = [((Decimal(t) / 1000 - m) / s, n, y) for t, n, y in rows]

    def likelihood(a, b):
        return sum(y * normal(a + b * x)[0] + (n - y) * normal(-a - b * x)[0] for x, n, y in data)

    def solve(a, b, observed=False):
        u0 = u1 = i0 = i1 = i2 = 0
        for x, n, y in data:
            eta = a + b * x
            up, down = normal(eta)[1], normal(-eta)[1]
            u = y * up - (n - y) * down
            w = y * up * (up + eta) + (n - y) * down * (down - eta) if observed else n * up * down
            u0, u1, i0, i1, i2 = u0 + u, u1 + u * x, i0 + w, i1 + w * x, i2 + w * x * x
        det = i0 * i2 - i1 * i1
        vaa, vab, vbb = i2 / det, -i1 / det, i0 / det
        return vaa * u0 + vab * u1, vab * u0 + vbb * u1, (vaa, vab, vbb)

    # The likelihood is strictly concave, so the one place where its gradient vanishes is the maximum.
    a = b = Decimal(0)
    for _ in range(1000):
        da, db, _ = solve(a, b, observed=True)
        if max(abs(da), abs(db)) <= 1e-30:
            break
        lowest = likelihood(a, b) - Decimal("1e-50")
        while likelihood(a + da, b + db) < lowest:
            da, db = da / 2, db / 2
        a, b = a + da, b + db
    else:
        raise AssertionError(f"the reference found no maximum for {rows}")

    vaa, vab, vbb = solve(a, b)[2]
    saturated = sum(k * log(Decimal(k) / n) for t, n, y in rows for k in (y, n - y) if k)
    return a, b, vaa, vab, vbb, m, s, 2 * (saturated - likelihood(a, b))


def root(start, newton_step):
    """Where a falling function crosses zero. It's bisected when Newton's step leaves the middle of the bracket."""
    x, low, high = start, Decimal(-10**10), Decimal(10**10)
    for _ in range(1000):
        step = newton_step(x)
        if abs(step) <= 1e-30:
            return x + step
        low, high = (x, high) if step > 0 else (low, x)
        x = x + step if abs(step) < (high - low) / 2 else (low + high) / 2
    raise AssertionError("the reference found no root")


@lru_cache
def quantile(percent):
    return root(Decimal(0), lambda x: (log(Decimal(percent) / 100) - normal(x)[0]) / normal(x)[1])


def inverse(matrix):
    """By Gauss-Jordan elimination, which needs no pivoting on a positive definite matrix."""
    size = len(matrix)
    rows = [row + [Decimal(i == j) for j in range(size)] for i, row in enumerate(matrix)]
    for i in range(size):
        rows[i] = [value / rows[i][i] for value in rows[i]]
        for j in set(range(size)) - {i}:
            rows[j] = [value - rows[j][i] * other for value, other in zip(rows[j], rows[i])]
    return [row[size:] for row in rows]


def fit_collection(lots):
    """Takes each lot's rows by name. Returns an error word, or the fit in x, the sum of w and the
    deviance of each remaining lot. A Decimal never underflows, so no lot needs special care."""
    if all(len(rows) < 2 for rows in lots.values()):
        return "times"
    pairs = [(early, late) for rows in lots.values() for early in rows for late in rows if early[0] < late[0]]
    if not (any(e[2] > 0 and l[2] < l[1] for e, l in pairs) and any(e[2] < e[1] and l[2] > 0 for e, l in pairs)):
        return "separated"

    lots = {name: rows for name, rows in lots.items() if 0 < sum(r[2] for r in rows) < sum(r[1] for r in rows)}
    m = {name: Decimal(sum(t * n for t, n, y in rows)) / sum(r[1] for r in rows) / 1000 for name, rows in lots.items()}
    data = {name: [(Decimal(t) / 1000 - m[name], n, y) for t, n, y in rows] for name, rows in lots.items()}
    a = dict.fromkeys(lots, Decimal(0))
    turning_point, last_b = dict(a), 0

    def pulls(name, level, b):
        """For each time: x, the two parts of the score, and the curvature of each."""
        for x, n, y in data[name]:
            eta = level + b * x
            up, down = normal(eta)[1], normal(-eta)[1]
            yield x, y * up, (n - y) * down, y * up * (up + eta), (n - y) * down * (down - eta)

    def level_step(name, level, b):
        _, up, down, up_curvature, down_curvature = map(sum, zip(*pulls(name, level, b)))
        return log(up / down) / (up_curvature / up + down_curvature / down)

    def slope_step(b):
        nonlocal last_b
        score = curvature = 0
        for name in lots:
            a[name] = root(a[name] - (b - last_b) * turning_point[name], lambda level: level_step(name, level, b))
            terms = [(x, up - down, c + d) for x, up, down, c, d in pulls(name, a[name], b)]
            mean = turning_point[name] = sum(x * c for x, u, c in terms) / sum(c for x, u, c in terms)
            score += sum(u * (x - mean) for x, u, c in terms)
            curvature += sum(c * (x - mean) ** 2 for x, u, c in terms)
        last_b = b
        return score / curvature

    b = root(Decimal(0), slope_step)
    slope_step(b)

    # The last row and column are the slope's.
    information = [[Decimal(0)] * (len(lots) + 1) for _ in range(len(lots) + 1)]
    deviance = dict.fromkeys(lots, 0)
    for i, name in enumerate(lots):
        for x, n, y in data[name]:
            (ln_p, up), (ln_q, down) = normal(a[name] + b * x), normal(-a[name] - b * x)
            for row, column, factor in (i, i, 1), (i, -1, x), (-1, i, x), (-1, -1, x * x):
                information[row][column] += n * up * down * factor
            deviance[name] += 2 * sum(k * (log(Decimal(k) / n) - ln) for k, ln in ((y, ln_p), (n - y, ln_q)) if k)

    v = inverse(information)
    return {
        name: ((a[name], b, v[i][i], v[i][-1], v[-1][-1], m[name], 1), information[i][i], deviance[name])
        for i, name in enumerate(lots)
    }


def number(value, decimals, slack):
    """A number of the report, as its value and the error that's allowed."""
    return value, Decimal(10) ** -decimals / 2 + slack


def fit_words(found, z, standard):
    """The words for a fit's trend, its intercept, its slope, and its times with their intervals."""
    a, b, vaa, vab, vbb, m, s = found
    z2 = Decimal(z) ** 2
    p = b * b - z2 * vbb
    if abs(p) <= z2 * vbb / 10**9:
        p = -z2 * vbb / 10**9

    def time(x, divisor):
        # R6 lets the slope be off by 1e-8 of its error, which counts for more as `divisor` nears 0.
        return number(m + s * x, 3, Decimal("1e-9") + R6 * abs(s * x) * (1 + sqrt(vbb) / abs(divisor)))

    def time_and_interval(a):
        q, r = a * b - z2 * vab, a * a - z2 * vaa
        words = ["none" if abs(b) < sqrt(vbb) / 10**6 else time(-a / b, b), "interval"]
        if q * q - p * r <= 0:
            return words + ["all"]
        roots = sorted((-q + sign * sqrt(q * q - p * r)) / p for sign in (-1, 1))
        return words + ["bounded" if p > 0 else "outside"] + [time(x, p / sqrt(vbb)) for x in roots]

    sa, sb = sqrt(vaa - 2 * m / s * vab + (m / s) ** 2 * vbb), sqrt(vbb) / s
    return (
        ["trend", "none" if p < 0 else "falling" if b < 0 else "rising"],
        ["intercept", number(a - b * m / s, 6, R6 * sa), "se", number(sa, 6, R6 * sa)],
        ["slope", number(b / s, 8, R6 * sb), "se", number(sb, 8, R6 * sb)],
        ["half-life"]
        + time_and_interval(a)
        + (["standard", str(standard), "time"] + time_and_interval(a - quantile(standard)) if standard else []),
    )


def deviance_words(deviance):
    return ["deviance", number(deviance, 3, Decimal("1e-5"))]


def report(rows, z, standard):
    """Returns an error word, or the report's words."""
    found = fit(rows)
    if isinstance(found, str):
        return found

    trend, intercept, slope, times = fit_words(found[:-1], z, standard)
    return trend + intercept + slope + deviance_words(found[-1]) + ["df", str(len(rows) - 2)] + times


def collection_report(lots, z, standard):
    """The same, with --lots."""
    fits = fit_collection(lots)
    if isinstance(fits, str):
        return fits

    lines = []
    for name in sorted(lots):
        lines += ["lot", name]
        if name not in fits:
            lines += ["all-germinated" if lots[name][0][2] else "none-germinated"]
            continue
        found, weight, deviance = fits[name]
        lines += deviance_words(deviance)
        if weight < Decimal("1e-6"):
            lines += ["undetermined"]
        else:
            trend, intercept, slope, times = fit_words(found, z, standard)
            lines += intercept + times

    df = sum(len(lots[name]) for name in fits) - len(fits) - 1
    return trend + slope + deviance_words(sum(d for _, _, d in fits.values())) + ["df", str(df)] + lines


def lot(seed):
    """Ordinary lots, and hard ones: tight clusters, distant times, huge counts, bad fits and flat lines."""
    rng = random.Random(seed)
    width = rng.choice([3, 50, 10_000, 1_000_000, 20_000_000])
    start = rng.choice([0, rng.randint(0, 20_000_000 - width), 20_000_000 - width])
    times = {start + rng.randint(0, width) for _ in range(rng.randint(2, 7))}
    times |= {rng.choice([0, 20_000_000, rng.randint(0, 20_000_000)]) for _ in range(rng.choice([0, 0, 1, 2]))}
    most = rng.choice([3, 50, 400, 10**6, 10**9])
    level, slope = rng.gauss(0, 2), rng.gauss(0, 1) * rng.choice([0, 0.01, 2, 6]) / width
    misfit = rng.choice([0, 0, 0.3, 2])
    rows = []
    for t in sorted(times):
        n = rng.choice([most, rng.randint(1, most), rng.randint(1, 3)])
        p = math.erfc(-(level + slope * (t - start - width / 2) + rng.gauss(0, misfit)) / 2**0.5) / 2
        y = round(n * p + rng.gauss(0, 1) * (n * p * (1 - p)) ** 0.5)
        rows.append((t, n, min(max(y, 0), n)))
    if seed % 20 == 19:  # The same sample at every time, which has no half-life.
        rows = [(t, *rows[0][1:]) for t, n, y in rows]
    return rows, rng.choice(list(Z))


def late_survivor_lot(seed):
    """An ordinary decline, and then one or two seeds that germinate long after it."""
    rng = random.Random(seed)
    n, gap = rng.choice([25, 100, 400, 10**6, 10**9]), rng.choice([1, 1000, 10_000, 365_250])
    rows = [(i * gap, n, round(n * math.erfc((1.2 * i - rng.gauss(2, 0.3)) / 2**0.5) / 2)) for i in range(4)]
    late = rng.choice([rng.randint(5, 50) * gap, 20_000_000])
    return rows + [(late, rng.choice([2, n]), rng.randint(1, 2))], rng.choice(list(Z))


def collection(seed):
    """Sparsely tested lots on one slope, among which may be hard ones and ones that die between two tests."""
    rng = random.Random(seed)
    gap = rng.choice([1, 1000, 10_000, 365_250])
    slope, most = rng.choice([0, -0.05, -0.5, -2, 1]), rng.choice([2, 100, 10**6, 10**8])
    lots = {}
    for name in rng.sample(["A", "a", "B-2", "10", "9", "W/2_b.1"], rng.randint(1, 5)):
        kind, n = rng.random(), rng.randint(1, most)
        if kind < 0.2:
            rows = [(t, min(n, 10**8), min(n, 10**8) * y // n) for t, n, y in lot(rng.getrandbits(32))[0]]
        elif kind < 0.4:
            late, y = rng.choice([rng.randint(1, 50) * gap, 20_000_000]), rng.choice([n, n, n, 0])
            rows = [(0, n, y), (late, rng.choice([1, n]), 0)] if y else [(0, 1, 0), (late, 1, 1)]
        else:
            level = rng.gauss(1, 1.5)
            steps = sorted(rng.sample(range(6), rng.randint(1, 3)))
            noise = rng.choice([0, 0.2]) if slope else 0
            rows = [(i * gap, n, round(n * math.erfc(-rng.gauss(level + slope * i, noise) / 2**0.5) / 2)) for i in steps]
        lots[name] = rows
    return lots, rng.choice(list(Z))


def data_lines(rows):
    for t, n, y in rows:
        while n > 0:
            tested = min(n, 10**6)
            germinated = min(y, tested)
            yield f"{t // 1000}.{t % 1000:03},{tested},{germinated}\n"
            n, y = n - tested, y - germinated


def outcomes(expected):
    if isinstance(expected, str):
        return {expected}
    is_flat = expected[expected.index("half-life") + 1] == "none"
    return COLLECTION_OUTCOMES & set(expected) | ({"flat"} if is_flat else set())


def compare(draw, seed):
    """Returns the expected outcomes, and whether the program agrees."""
    rows, percent = draw(seed)
    standard = [None, 1 + seed % 99][seed % 2]
    command = [os.environ["PROGRAM"], "--conf", str(percent)] + (["--standard", str(standard)] if standard else [])
    is_collection = isinstance(rows, dict)
    if is_collection:
        expected = collection_report(rows, Z[percent], standard)
        command.append("--lots")
        lines = [f"{name},{line}" for name in rows for line in data_lines(rows[name])]
    else:
        expected = report(rows, Z[percent], standard)
        lines = list(data_lines(rows))
    random.Random(seed).shuffle(lines)
    run = subprocess.run(command, input="".join(lines), capture_output=True, text=True)
    if isinstance(expected, str):
        agrees = (run.returncode, run.stdout, run.stderr) == (4, "", f"error: {expected}\n")
    else:
        words = run.stdout.split()
        is_report = (run.returncode, run.stderr) == (0, "") and re.fullmatch(layout(standard, is_collection), run.stdout)
        agrees = bool(is_report) and len(words) == len(expected) and all(
            word == want if isinstance(want, str) else word != "none" and abs(Decimal(word) - want[0]) <= want[1]
            for word, want in zip(words, expected)
        )
    if not agrees:
        shown = expected if isinstance(expected, str) else [w if isinstance(w, str) else float(w[0]) for w in expected]
        print(f"{draw.__name__}({seed}): {rows}\n  expected {shown}\n  got {run.stdout + run.stderr!r}", flush=True)
    return outcomes(expected), agrees


def check(cases, needed):
    with Pool() as pool:
        results = pool.starmap(compare, cases, 10)
    reached = Counter(word for words, _ in results for word in words)
    print(dict(reached))
    assert all(agrees for _, agrees in results), "the program disagrees with the reference"
    assert set(reached) == needed, f"no case reached {needed - set(reached)}"


if __name__ == "__main__":
    check_normal()
    count = int(sys.argv[1]) if len(sys.argv) > 1 else 500
    check([(lot, seed) for seed in range(count)] + [(late_survivor_lot, seed) for seed in range(count // 5)], OUTCOMES)
    check([(collection, seed) for seed in range(count * 3 // 5)], COLLECTION_OUTCOMES)
