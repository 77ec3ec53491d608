#!/usr/bin/env python3
"""Checks the printed events, readings, totals, verdict and plan of extreme sites.

The reference has 250 digits. A model that takes steps can't follow these: the tanks run from specks
to seas, and the demand is often within 1e-12 of the refill at the floor or the rim, with or without
the leak.
"""
import os
import random
import re
import subprocess
from collections import Counter
from dataclasses import dataclass, replace
from decimal import Decimal, getcontext
from typing import NamedTuple

getcontext().prec = 250
ZERO, TINY, LARGEST = Decimal(0), Decimal("1e-12"), Decimal("999999999.999999999999")
PRINTED_TIME = r"day \d+ \d\d:\d\d:\d\d"


class Haul(NamedTuple):
    minute: int
    liters: Decimal


class Row(NamedTuple):
    head: Decimal
    rate: Decimal


@dataclass(frozen=True)
class Site:
    footprint: str  # The file's lines for the tank's shape.
    area: Decimal  # In liters per meter.
    height: Decimal
    start_level: Decimal
    supply_level: Decimal
    rows: list[Row]
    demands: list[Decimal]
    leak: Decimal = ZERO
    hauls: tuple[Haul, ...] = ()

    @property
    def capacity(self):
        return self.area * self.height

    def refill_at(self, level):
        return refill(self.rows, self.supply_level - level)

    def with_hauls(self, more):
        return replace(self, hauls=(*self.hauls, *more))

    def file(self):
        return (
            f"{self.footprint}height {self.height:f}\n"
            + f"start_level {self.start_level:f}\nsupply_level {self.supply_level:f}\n"
            + f"demand {' '.join(f'{each:f}' for each in self.demands)}\n"
            + "".join(f"refill {head:f} {rate:f}\n" for head, rate in self.rows)
            + (f"leak {self.leak:f}\n" if self.leak else "")
            + "".join(f"haul {haul_time(minute)} {liters:f}\n" for minute, liters in self.hauls)
        )


@dataclass(frozen=True)
class Truck:
    liters: int
    first_hour: int
    last_hour: int


@dataclass(frozen=True)
class Case:
    """One run of the program. With a truck its plan is checked, and otherwise its report."""

    site: Site
    truck: "Truck | None" = None


@dataclass
class Spell:
    name: str
    start: Decimal  # Both times are in hours.
    end: Decimal
    liters: Decimal


@dataclass(frozen=True)
class Run:
    spells: list[Spell]
    levels: list[Decimal]  # At each hour's start, and at the run's end.
    unloaded: list[Decimal]  # From each haul, in order of time.
    leaked: Decimal


def pi():
    """By the Gauss-Legendre iteration, which doubles the correct digits each time."""
    a, b, t = Decimal(1), Decimal("0.5").sqrt(), Decimal("0.25")
    for step in range(9):
        a, b, t = (a + b) / 2, (a * b).sqrt(), t - 2**step * ((a - b) / 2) ** 2
    return (a + b) ** 2 / (4 * t)


def refill(rows, head):
    if head < 0:
        return ZERO
    for (low_head, low_rate), (high_head, high_rate) in zip(rows, rows[1:]):
        if low_head <= head <= high_head:
            return low_rate + (high_rate - low_rate) * (head - low_head) / (high_head - low_head)
    raise AssertionError(f"the rows don't cover a head of {head}")


def true_run(site):
    area, height, leak = site.area, site.height, site.leak
    corners = {ZERO, height} | {site.supply_level - row.head for row in site.rows}
    level = site.start_level
    spells, levels, unloaded, leaked = [], [], [], ZERO
    on_the_hour = range(0, 60 * len(site.demands) + 1, 60)
    stops = sorted({*on_the_hour, *(haul.minute for haul in site.hauls)})
    for stop, next_stop in zip(stops, stops[1:]):
        for liters in (haul.liters for haul in site.hauls if haul.minute == stop):
            before, level = level, min(level + liters / area, height)
            unloaded.append((level - before) * area)
        if stop % 60 == 0:
            levels.append(level)
        now, end, demand = Decimal(stop) / 60, Decimal(next_stop) / 60, site.demands[stop // 60]
        leaked += leak * (end - now)
        while now < end:
            net = site.refill_at(level) - demand - leak
            if level == 0 and net < 0:
                # The leak goes short before the campers do.
                leaked -= min(leak, -net) * (end - now)
                net = min(net + leak, ZERO)
            if (level == 0 and net < 0) or (level == height and net > 0):
                name = "Dry spell" if net < 0 else "Overflow"
                if not spells or spells[-1].end != now or spells[-1].name != name:
                    spells.append(Spell(name, now, now, ZERO))
                spells[-1].end = end
                spells[-1].liters += abs(net) * (end - now)
                break
            if abs(net) < Decimal("1e-150"):
                break
            ahead = (corner for corner in corners if (corner - level) * net > 0)
            corner = min(ahead, key=lambda each: abs(each - level))
            net_there = site.refill_at(corner) - demand - leak
            if net_there == net:
                needed = (corner - level) * area / net
                later = level + net * (end - now) / area
            else:
                settled = level + (corner - level) * net / (net - net_there)
                time_constant = (settled - level) * area / net
                needed = time_constant * (net / net_there).ln() if net * net_there > 0 else end + 1
                later = settled + (level - settled) * ((now - end) / time_constant).exp()
            if now + needed < end:
                now, level = now + needed, corner
            else:
                now, level = end, min(max(later, ZERO), height)
    return Run(spells, levels + [level], unloaded, leaked)


def allowed(number):
    return min(max(number, ZERO), LARGEST).quantize(TINY)


def footprints(side):
    """Returns a square, an oblong and a round tank's lines, each with its liters per meter."""
    width = max(allowed(side / 3), TINY)
    return [
        (f"length {side:f}\nwidth {side:f}\n", side * side * 1000),
        (f"length {side:f}\nwidth {width:f}\n", side * width * 1000),
        (f"diameter {side:f}\n", pi() * side * side * 250),
    ]


def random_sites(rng):
    """Returns three sites that differ only in their footprints."""

    def around(exponent):
        return max(allowed(Decimal(10) ** Decimal(exponent + rng.uniform(-1, 1))), TINY)

    side_size, height_size = rng.choice([(0, 0), (1, 1), (rng.randint(-12, 9), rng.randint(-12, 9))])
    rate_size = min(max(2 * side_size + height_size + rng.randint(2, 5), -11), 8)
    side, height = around(side_size), around(height_size)
    supply = allowed(height * rng.choice([1, 2, Decimal("0.7"), Decimal("1.3")]))
    heads = sorted({max(supply, TINY)} | {around(height_size) for _ in range(rng.randint(0, 4))})
    rows = list(map(Row, heads, sorted(around(rate_size) for _ in heads)))
    if heads[0] > max(supply - height, ZERO):
        rows.insert(0, Row(ZERO, ZERO))
    rates = [refill(rows, supply), refill(rows, supply - height), ZERO, around(rate_size)]
    demands = []
    for _ in range(5):
        demands += [allowed(rng.choice(rates) + TINY * rng.randint(-1, 1))] * rng.randint(1, 5)
    start_level = allowed(height * rng.randint(0, 3) / 3)
    return [
        Site(footprint, area, height, start_level, supply, rows, demands)
        for footprint, area in footprints(side)
    ]


def with_random_hauls(rng, site):
    """The hauls are in no order, and from a drop to more than the tank holds."""
    sizes = [site.capacity, site.capacity / 7, max(site.demands) / 3, TINY]
    minutes = 60 * len(site.demands)
    return site.with_hauls(
        Haul(rng.randrange(0, minutes, rng.choice([1, 20, 60])), max(allowed(size), TINY))
        for size in rng.choices(sizes, k=rng.randint(1, 6))
    )


def with_random_leak(rng, site):
    """The demand is changed too, so that the two together often nearly tie with the refill."""
    top_rate = site.rows[-1].rate
    sizes = [TINY, LARGEST, top_rate, top_rate / 7, min(site.demands)]
    leak = max(allowed(rng.choice(sizes)), TINY)
    demands = [allowed(demand - rng.choice([ZERO, leak])) for demand in site.demands]
    return replace(site, leak=leak, demands=demands)


def with_heavy_demand(rng, site):
    """Few extreme sites need a truck, so this gives the tank flows that drain it in a few hours."""
    quarter = site.capacity / 4
    rows = [Row(head, allowed(quarter * rate / site.rows[-1].rate)) for head, rate in site.rows]
    demands = [allowed(quarter * rng.randint(0, 3)) for _ in range(8)]
    return replace(site, rows=rows, demands=demands)


def with_heavy_leak(rng, site):
    """The leak takes up to a quarter of the tank in an hour."""
    quarter = site.capacity / 4
    return replace(site, leak=max(allowed(quarter * rng.randint(1, 4) / 4), TINY))


def report_cases(rng, site):
    return [Case(site), Case(with_random_hauls(rng, site))]


def plan_case(rng, site):
    booked = rng.choice([site, with_random_hauls(rng, site)])
    liters = min(max(int(site.capacity / rng.choice([1, 3, 1000])), 1), 999999999)
    first, last = rng.choice([(0, 23), (rng.randrange(8), rng.randrange(8))])
    return Case(booked, Truck(liters, first, last))


def leaking_cases(rng, site, plan):
    """Returns a site's reports and a plan's case again, each with a leak."""
    reports = report_cases(rng, with_random_leak(rng, site))
    return reports + [Case(with_heavy_leak(rng, plan.site), plan.truck)]


def random_cases(seed):
    rng = random.Random(seed)
    sites = random_sites(rng)
    reports = [case for site in sites for case in report_cases(rng, site)]
    chosen = rng.choice(sites)
    heavy = with_heavy_demand(rng, chosen)
    plan, heavy_plan = plan_case(rng, chosen), plan_case(rng, heavy)
    leaking = leaking_cases(rng, chosen, heavy_plan) if seed % 2 == 0 else []
    return [*reports, plan, heavy_plan, *leaking]


def haul_time(minute):
    return f"{minute // 1440 + 1} {minute // 60 % 24:02}:{minute % 60:02}"


def seconds_at(printed_time):
    day, hour, minute, second = map(int, re.findall(r"\d+", printed_time))
    return (((day - 1) * 24 + hour) * 60 + minute) * 60 + second


def printed_spells(report):
    line = rf"^(Dry spell|Overflow) +({PRINTED_TIME}) +({PRINTED_TIME}) +\S+ +<?([\d.]+)"
    for name, start, end, liters in re.findall(line, report, re.MULTILINE):
        yield name, seconds_at(start), seconds_at(end), Decimal(liters)


def check_spells(report, expected):
    printed = list(printed_spells(report))
    assert [name for name, *_ in printed] == [spell.name for spell in expected]
    for (_, start, end, liters), spell in zip(printed, expected):
        assert abs(start - spell.start * 3600) <= Decimal("0.501")
        assert abs(end - spell.end * 3600) <= Decimal("0.501")
        assert abs(liters - spell.liters) <= Decimal("0.1")


def check_readings(report, site, levels):
    printed = re.findall(r"^day \d+ \S+ +(\S+) +(\S+) +(\S+) +(\S+) +\|", report, re.MULTILINE)
    assert len(printed) == len(levels)
    for row, level, demand in zip(printed, levels, site.demands + site.demands[-1:]):
        assert abs(Decimal(row[0]) - level) <= Decimal("0.000501")
        for shown, true in zip(row[1:], (level * site.area, site.refill_at(level), demand)):
            assert abs(Decimal(shown) - true) <= Decimal("0.0501")


def check_hauls(report, hauls, unloaded):
    printed = re.findall(r"^Booked +day (\d+ \S+):00 +1 +(\S+) +(\S+)$", report, re.MULTILINE)
    assert len(printed) == len(hauls)
    in_order = sorted(hauls, key=lambda haul: haul.minute)
    for row, (minute, liters), fitted in zip(printed, in_order, unloaded):
        assert row[0] == haul_time(minute)
        assert abs(Decimal(row[1]) - liters) <= Decimal("0.0501")
        assert abs(Decimal(row[2]) - fitted) <= Decimal("0.0501")


def check_totals(report, site, run):
    def lost(name):
        return sum(spell.liters for spell in run.spells if spell.name == name)

    def printed(name):
        return Decimal(re.search(rf"^{name} +<?([\d.]+)$", report, re.MULTILINE)[1])

    first_volume, last_volume = site.start_level * site.area, run.levels[-1] * site.area
    delivered = sum(site.demands) - lost("Dry spell")
    assert abs(printed("Stored at the start") - first_volume) <= Decimal("0.0501")
    assert abs(printed("Stored at the end") - last_volume) <= Decimal("0.0501")
    assert abs(printed("Delivered") - delivered) <= Decimal("0.0501")
    assert abs(printed("Undelivered") - lost("Dry spell")) <= Decimal("0.1")
    assert abs(printed("Spilled") - lost("Overflow")) <= Decimal("0.1")
    if run.unloaded:
        assert abs(printed("Hauled in") - sum(run.unloaded)) <= Decimal("0.0501")
    if run.leaked:
        assert abs(printed("Leaked") - run.leaked) <= Decimal("0.1")

    # The inflow is measured, so it has the balance's tolerance as well as its rounding.
    water_out = delivered + lost("Overflow") + run.leaked
    inflow = last_volume - first_volume + water_out - sum(run.unloaded)
    assert abs(printed("Flowed in") - inflow) <= Decimal("0.051") + (inflow + delivered) / 10**9


def check_verdict(report):
    first_dry = re.search(r"^Dry spell +(day \d+ \S+)", report, re.MULTILINE)
    assert report.splitlines()[-1] == (
        f"The tank doesn't last: it first runs dry on {first_dry[1]}."
        if first_dry
        else "The tank lasts: all of the demand is met."
    )


def report_for(site, *options):
    text = site.file()
    command = [os.environ["PROGRAM"], "-", *options]
    run = subprocess.run(command, input=text, capture_output=True, text=True)
    assert run.returncode == 0, f"{options}\n{text}{run.stderr}"
    return run.stdout


def check_report(site):
    """Returns how many spells were checked."""
    report = report_for(site)
    run = true_run(site)
    try:
        check_spells(report, run.spells)
        check_readings(report, site, run.levels)
        check_hauls(report, site.hauls, run.unloaded)
        check_totals(report, site, run)
        assert ("\nLeaked " in report) == (site.leak > 0)
        check_verdict(report)
    except AssertionError:
        print(f"{site.file()}{report}")
        raise
    return len(run.spells)


def first_dry(site, more_hauls):
    """Returns the hours until the first dry spell, or infinity if there's none."""
    spells = true_run(site.with_hauls(more_hauls)).spells
    starts = (spell.start for spell in spells if spell.name == "Dry spell")
    return next(starts, Decimal("Infinity"))


def hours_line(hours):
    """Describes a day's chances, which are in hours since the midnight before the first."""
    first, last = (f"{hour % 24:02}:00" for hour in (hours[0], hours[-1]))
    when = f"at {first} each day" if len(hours) == 1 else f"from {first} through {last}"
    next_day = " the next day" * (hours[-1] >= 24)
    return f"The truck is taken to come only on the hour, {when}{next_day}.\n"


def check_plan(site, truck):
    """Holds a plan to the rule, one order at a time. Returns which kind of answer it was."""
    first, last = truck.first_hour, truck.last_hour
    options = ["--truck", str(truck.liters), "--truck-hours", f"{first}-{last}"]
    report = report_for(site, *options)
    context = f"{' '.join(options)}\n{site.file()}{report}"
    shift = range(first, last + 1 + 24 * (last < first))
    times_of_day = [hour % 24 for hour in shift]
    chances = [hour for hour in range(len(site.demands)) if hour % 24 in times_of_day]

    if first_dry(site, []).is_infinite():
        assert report == report_for(site), context
        return "not needed"

    topped_up = first_dry(site, [Haul(60 * hour, site.capacity) for hour in chances])
    if topped_up.is_finite():
        plain, rest = report.split("Even topped up whenever the truck can come, it runs dry on ")
        when, last_line = rest.split("\n", 1)
        assert plain == report_for(site), context
        assert abs(seconds_at(when) - topped_up * 3600) <= Decimal("0.501"), context
        assert last_line == hours_line(shift), context
        return "hopeless"

    hauls, total = [], 0
    for when, loads in re.findall(r"^Planned +(day \d+ \d+:00:00) +(\d+)", report, re.MULTILINE):
        hour, loads = seconds_at(when) // 3600, int(loads)
        next_chance = (chances + [len(site.demands)])[chances.index(hour) + 1]
        one_fewer = hauls + [Haul(60 * hour, Decimal((loads - 1) * truck.liters))]
        assert hour <= first_dry(site, one_fewer) < next_chance, context
        hauls.append(Haul(60 * hour, Decimal(loads * truck.liters)))
        total += loads
    assert first_dry(site, hauls).is_infinite(), context
    verdict = f"lasts if you order {total} load{'s' * (total != 1)}.\n"
    warning = "The plan adds no margin: with a late truck or more demand, the tank can run dry.\n"
    assert report.endswith(verdict + hours_line(shift) + warning), context
    return "planned"


# The cases have to reach at least this many of each, or passing them would show little.
MINIMUM_COUNTS = {
    "spells": 300,
    "spells with hauls": 300,
    "spells with a leak": 150,
    "not needed": 30,
    "not needed with a leak": 15,
    "planned": 30,
    "planned with a leak": 15,
    "hopeless": 30,
    "hopeless with a leak": 15,
}


def check_case(case):
    """Returns the counts of what was checked, named as in MINIMUM_COUNTS."""
    leak = " with a leak" if case.site.leak else ""
    if case.truck:
        return {check_plan(case.site, case.truck) + leak: 1}
    hauls = " with hauls" if case.site.hauls else ""
    return {"spells" + (leak or hauls): check_report(case.site)}


def main():
    counts = Counter()
    for seed in range(int(os.environ.get("SITES", 200))):
        for case in random_cases(seed):
            counts.update(check_case(case))

    for name, minimum in MINIMUM_COUNTS.items():
        print(f"{name}: {counts[name]}")
        assert counts[name] >= minimum, f"{name}: only {counts[name]} were checked"


if __name__ == "__main__":
    main()
