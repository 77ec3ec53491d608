#!/usr/bin/env python3
"""Checks the printed events, readings, totals, verdict and plan of extreme sites.

The reference has 250 digits. A model that takes steps can't follow these: the tanks run from specks
to seas, and the demand is often within 1e-12 of the refill at the floor or the rim, with or without
the leak.
"""
import os
import random
import re
import subprocess
from collections import Counter
from decimal import Decimal, getcontext

getcontext().prec = 250
ZERO, TINY, LARGEST = Decimal(0), Decimal("1e-12"), Decimal("999999999.999999999999")
PRINTED_TIME = r"day \d+ \d\d:\d\d:\d\d"


def pi():
    """By the Gauss-Legendre iteration, which doubles the correct digits each time."""
    a, b, t = Decimal(1), Decimal("0.5").sqrt(), Decimal("0.25")
    for step in range(9):
        a, b, t = (a + b) / 2, (a * b).sqrt(), t - 2**step * ((a - b) / 2) ** 2
    return (a + b) ** 2 / (4 * t)


def refill(rows, head):
    if head < 0:
        return ZERO
    for (low_head, low_rate), (high_head, high_rate) in zip(rows, rows[1:]):
        if low_head <= head <= high_head:
            return low_rate + (high_rate - low_rate) * (head - low_head) / (high_head - low_head)
    raise AssertionError(f"the rows don't cover a head of {head}")


def true_run(area, height, level, supply, rows, leak, demands, hauls=()):
    """Returns the spells, each hour's level, what each haul unloads and the liters that leak.

    A spell is [name, start, end, liters], in hours. A haul is (minute, liters).
    """
    corners = {ZERO, height} | {supply - head for head, _ in rows}
    spells, levels, unloaded, leaked = [], [], [], ZERO
    stops = sorted({*range(0, 60 * len(demands) + 1, 60), *(minute for minute, _ in hauls)})
    for stop, next_stop in zip(stops, stops[1:]):
        for liters in (liters for minute, liters in hauls if minute == stop):
            before, level = level, min(level + liters / area, height)
            unloaded.append((level - before) * area)
        if stop % 60 == 0:
            levels.append(level)
        now, end, demand = Decimal(stop) / 60, Decimal(next_stop) / 60, demands[stop // 60]
        leaked += leak * (end - now)
        while now < end:
            net = refill(rows, supply - level) - demand - leak
            if level == 0 and net < 0:
                # The leak goes short before the campers do.
                leaked -= min(leak, -net) * (end - now)
                net = min(net + leak, ZERO)
            if (level == 0 and net < 0) or (level == height and net > 0):
                name = "Dry spell" if net < 0 else "Overflow"
                if not spells or spells[-1][2] != now or spells[-1][0] != name:
                    spells.append([name, now, now, ZERO])
                spells[-1][2] = end
                spells[-1][3] += abs(net) * (end - now)
                break
            if abs(net) < Decimal("1e-150"):
                break
            ahead = (corner for corner in corners if (corner - level) * net > 0)
            corner = min(ahead, key=lambda each: abs(each - level))
            net_there = refill(rows, supply - corner) - demand - leak
            if net_there == net:
                needed = (corner - level) * area / net
                later = level + net * (end - now) / area
            else:
                settled = level + (corner - level) * net / (net - net_there)
                time_constant = (settled - level) * area / net
                needed = time_constant * (net / net_there).ln() if net * net_there > 0 else end + 1
                later = settled + (level - settled) * ((now - end) / time_constant).exp()
            if now + needed < end:
                now, level = now + needed, corner
            else:
                now, level = end, min(max(later, ZERO), height)
    return spells, levels + [level], unloaded, leaked


def allowed(number):
    return min(max(number, ZERO), LARGEST).quantize(TINY)


def random_site(rng):
    def around(exponent):
        return max(allowed(Decimal(10) ** Decimal(exponent + rng.uniform(-1, 1))), TINY)

    side_size, height_size = rng.choice([(0, 0), (1, 1), (rng.randint(-12, 9), rng.randint(-12, 9))])
    rate_size = min(max(2 * side_size + height_size + rng.randint(2, 5), -11), 8)
    side, height = around(side_size), around(height_size)
    supply = allowed(height * rng.choice([1, 2, Decimal("0.7"), Decimal("1.3")]))
    heads = sorted({max(supply, TINY)} | {around(height_size) for _ in range(rng.randint(0, 4))})
    rows = list(zip(heads, sorted(around(rate_size) for _ in heads)))
    if heads[0] > max(supply - height, ZERO):
        rows.insert(0, (ZERO, ZERO))
    rates = [refill(rows, supply), refill(rows, supply - height), ZERO, around(rate_size)]
    demands = []
    for _ in range(5):
        demands += [allowed(rng.choice(rates) + TINY * rng.randint(-1, 1))] * rng.randint(1, 5)
    return side, height, allowed(height * rng.randint(0, 3) / 3), supply, rows, demands


def random_hauls(rng, capacity, demands):
    """Returns hauls in no order, from a drop to more than the tank holds."""
    sizes = [capacity, capacity / 7, max(demands) / 3, TINY]
    return [
        (rng.randrange(0, 60 * len(demands), rng.choice([1, 20, 60])), max(allowed(size), TINY))
        for size in rng.choices(sizes, k=rng.randint(1, 6))
    ]


def random_leak(rng, rows, demands):
    """Returns a leak, and demand that often gives the two together a near tie with the refill."""
    sizes = [TINY, LARGEST, rows[-1][1], rows[-1][1] / 7, min(demands)]
    leak = max(allowed(rng.choice(sizes)), TINY)
    return leak, [allowed(demand - rng.choice([ZERO, leak])) for demand in demands]


def haul_time(minute):
    return f"{minute // 1440 + 1} {minute // 60 % 24:02}:{minute % 60:02}"


def seconds_at(printed_time):
    day, hour, minute, second = map(int, re.findall(r"\d+", printed_time))
    return (((day - 1) * 24 + hour) * 60 + minute) * 60 + second


def printed_spells(report):
    line = rf"^(Dry spell|Overflow) +({PRINTED_TIME}) +({PRINTED_TIME}) +\S+ +<?([\d.]+)"
    for name, start, end, liters in re.findall(line, report, re.MULTILINE):
        yield name, seconds_at(start), seconds_at(end), Decimal(liters)


def footprints(side):
    """Returns a square, an oblong and a round tank's lines, each with its liters per meter."""
    width = max(allowed(side / 3), TINY)
    return [
        (f"length {side:f}\nwidth {side:f}\n", side * side * 1000),
        (f"length {side:f}\nwidth {width:f}\n", side * width * 1000),
        (f"diameter {side:f}\n", pi() * side * side * 250),
    ]


def check_spells(report, expected):
    printed = list(printed_spells(report))
    assert [spell[0] for spell in printed] == [spell[0] for spell in expected]
    for (_, start, end, liters), (_, true_start, true_end, true_liters) in zip(printed, expected):
        assert abs(start - true_start * 3600) <= Decimal("0.501")
        assert abs(end - true_end * 3600) <= Decimal("0.501")
        assert abs(liters - true_liters) <= Decimal("0.1")


def check_readings(report, area, levels, rates, demands):
    printed = re.findall(r"^day \d+ \S+ +(\S+) +(\S+) +(\S+) +(\S+) +\|", report, re.MULTILINE)
    assert len(printed) == len(levels)
    for row, level, rate, demand in zip(printed, levels, rates, demands + demands[-1:]):
        assert abs(Decimal(row[0]) - level) <= Decimal("0.000501")
        for shown, true in zip(row[1:], (level * area, rate, demand)):
            assert abs(Decimal(shown) - true) <= Decimal("0.0501")


def check_hauls(report, hauls, unloaded):
    printed = re.findall(r"^Booked +day (\d+ \S+):00 +1 +(\S+) +(\S+)$", report, re.MULTILINE)
    assert len(printed) == len(hauls)
    for row, (minute, liters), fitted in zip(printed, sorted(hauls, key=lambda h: h[0]), unloaded):
        assert row[0] == haul_time(minute)
        assert abs(Decimal(row[1]) - liters) <= Decimal("0.0501")
        assert abs(Decimal(row[2]) - fitted) <= Decimal("0.0501")


def check_totals(report, spells, first_volume, last_volume, demands, unloaded, leaked):
    def lost(name):
        return sum(spell[3] for spell in spells if spell[0] == name)

    def printed(name):
        return Decimal(re.search(rf"^{name} +<?([\d.]+)$", report, re.MULTILINE)[1])

    delivered = sum(demands) - lost("Dry spell")
    assert abs(printed("Stored at the start") - first_volume) <= Decimal("0.0501")
    assert abs(printed("Stored at the end") - last_volume) <= Decimal("0.0501")
    assert abs(printed("Delivered") - delivered) <= Decimal("0.0501")
    assert abs(printed("Undelivered") - lost("Dry spell")) <= Decimal("0.1")
    assert abs(printed("Spilled") - lost("Overflow")) <= Decimal("0.1")
    if unloaded:
        assert abs(printed("Hauled in") - sum(unloaded)) <= Decimal("0.0501")
    if leaked:
        assert abs(printed("Leaked") - leaked) <= Decimal("0.1")

    # The inflow is measured, so it has the balance's tolerance as well as its rounding.
    inflow = last_volume - first_volume + delivered + lost("Overflow") + leaked - sum(unloaded)
    assert abs(printed("Flowed in") - inflow) <= Decimal("0.051") + (inflow + delivered) / 10**9


def check_verdict(report):
    first_dry = re.search(r"^Dry spell +(day \d+ \S+)", report, re.MULTILINE)
    assert report.splitlines()[-1] == (
        f"The tank doesn't last: it first runs dry on {first_dry[1]}."
        if first_dry
        else "The tank lasts: all of the demand is met."
    )


def report_for(text, *options):
    command = [os.environ["PROGRAM"], "-", *options]
    run = subprocess.run(command, input=text, capture_output=True, text=True)
    assert run.returncode == 0, f"{options}\n{text}{run.stderr}"
    return run.stdout


def haul_lines(hauls):
    return "".join(f"haul {haul_time(minute)} {liters:f}\n" for minute, liters in hauls)


def check_report(text, site, hauls):
    """Returns how many spells were checked."""
    area, _, level, supply, rows, leak, demands = site
    text += haul_lines(hauls)
    report = report_for(text)
    spells, levels, unloaded, leaked = true_run(*site, hauls)
    rates = [refill(rows, supply - each) for each in levels]
    try:
        check_spells(report, spells)
        check_readings(report, area, levels, rates, demands)
        check_hauls(report, hauls, unloaded)
        check_totals(report, spells, level * area, levels[-1] * area, demands, unloaded, leaked)
        assert ("\nLeaked " in report) == (leak > 0)
        check_verdict(report)
    except AssertionError:
        print(f"{text}{report}")
        raise
    return len(spells)


def first_dry(site, hauls):
    """Returns the hours until the first dry spell, or infinity if there's none."""
    starts = (spell[1] for spell in true_run(*site, hauls)[0] if spell[0] == "Dry spell")
    return next(starts, Decimal("Infinity"))


def hours_line(hours):
    """Describes a day's chances, which are in hours since the midnight before the first."""
    first, last = (f"{hour % 24:02}:00" for hour in (hours[0], hours[-1]))
    when = f"at {first} each day" if len(hours) == 1 else f"from {first} through {last}"
    next_day = " the next day" * (hours[-1] >= 24)
    return f"The truck is taken to come only on the hour, {when}{next_day}.\n"


def check_plan(text, site, booked, size, first, last):
    """Holds a plan to the rule, one order at a time. Returns which kind of answer it was."""
    area, height, *_, demands = site
    text += haul_lines(booked)
    report = report_for(text, "--truck", str(size), "--truck-hours", f"{first}-{last}")
    context = f"--truck {size} --truck-hours {first}-{last}\n{text}{report}"
    shift = range(first, last + 1 + 24 * (last < first))
    times_of_day = [hour % 24 for hour in shift]
    chances = [hour for hour in range(len(demands)) if hour % 24 in times_of_day]

    if first_dry(site, booked).is_infinite():
        assert report == report_for(text), context
        return "not needed"

    topped_up = first_dry(site, booked + [(60 * hour, area * height) for hour in chances])
    if topped_up.is_finite():
        plain, rest = report.split("Even topped up whenever the truck can come, it runs dry on ")
        when, last_line = rest.split("\n", 1)
        assert plain == report_for(text), context
        assert abs(seconds_at(when) - topped_up * 3600) <= Decimal("0.501"), context
        assert last_line == hours_line(shift), context
        return "hopeless"

    hauls, total = list(booked), 0
    for when, loads in re.findall(r"^Planned +(day \d+ \d+:00:00) +(\d+)", report, re.MULTILINE):
        hour, loads = seconds_at(when) // 3600, int(loads)
        next_chance = (chances + [len(demands)])[chances.index(hour) + 1]
        one_fewer = hauls + [(60 * hour, Decimal((loads - 1) * size))]
        assert hour <= first_dry(site, one_fewer) < next_chance, context
        hauls.append((60 * hour, Decimal(loads * size)))
        total += loads
    assert first_dry(site, hauls).is_infinite(), context
    verdict = f"lasts if you order {total} load{'s' * (total != 1)}.\n"
    warning = "The plan adds no margin: with a late truck or more demand, the tank can run dry.\n"
    assert report.endswith(verdict + hours_line(shift) + warning), context
    return "planned"


def site_file(footprint, site):
    _, height, level, supply, rows, leak, demands = site
    return (
        f"{footprint}height {height:f}\nstart_level {level:f}\nsupply_level {supply:f}\n"
        + f"demand {' '.join(f'{each:f}' for each in demands)}\n"
        + "".join(f"refill {head:f} {rate:f}\n" for head, rate in rows)
        + (f"leak {leak:f}\n" if leak else "")
    )


checked = checked_with_hauls = checked_with_leaks = 0
plans, plans_with_leaks = Counter(), Counter()
for seed in range(int(os.environ.get("SITES", 200))):
    rng = random.Random(seed)
    side, height, level, supply, rows, demands = random_site(rng)
    for footprint, area in footprints(side):
        site = area, height, level, supply, rows, ZERO, demands
        text = site_file(footprint, site)
        checked += check_report(text, site, [])
        checked_with_hauls += check_report(text, site, random_hauls(rng, area * height, demands))

    # Few of those sites need a truck, so plans also get one that drains in a few hours.
    footprint, area = rng.choice(footprints(side))
    quarter = area * height / 4
    slow_rows = [(head, allowed(quarter * rate / rows[-1][1])) for head, rate in rows]
    thirsty = [allowed(quarter * rng.randint(0, 3)) for _ in range(8)]
    for table, wanted in (rows, demands), (slow_rows, thirsty):
        site = area, height, level, supply, table, ZERO, wanted
        booked = rng.choice([[], random_hauls(rng, area * height, wanted)])
        size = min(max(int(area * height / rng.choice([1, 3, 1000])), 1), 999999999)
        hours = rng.choice([(0, 23), (rng.randrange(8), rng.randrange(8))])
        plans[check_plan(site_file(footprint, site), site, booked, size, *hours)] += 1

    # For every other seed, the first site and the last plan again, each with a leak.
    if seed % 2:
        continue
    leak, wanted = random_leak(rng, rows, demands)
    site = area, height, level, supply, rows, leak, wanted
    for hauls in [], random_hauls(rng, area * height, wanted):
        checked_with_leaks += check_report(site_file(footprint, site), site, hauls)
    leak = max(allowed(quarter * rng.randint(1, 4) / 4), TINY)
    site = area, height, level, supply, slow_rows, leak, thirsty
    plans_with_leaks[check_plan(site_file(footprint, site), site, booked, size, *hours)] += 1

assert checked >= 300, f"only {checked} spells were checked"
assert checked_with_hauls >= 300, f"only {checked_with_hauls} spells were checked with hauls"
assert checked_with_leaks >= 150, f"only {checked_with_leaks} spells were checked with leaks"
assert len(plans) == 3 and min(plans.values()) >= 30, plans
assert len(plans_with_leaks) == 3 and min(plans_with_leaks.values()) >= 15, plans_with_leaks
print(f"{checked} spells match, and {checked_with_hauls} with hauls; plans: {dict(plans)}")
print(f"with leaks, {checked_with_leaks} spells match; plans: {dict(plans_with_leaks)}")
