#!/usr/bin/env python3
"""Checks the printed events of extreme sites against a reference with 250 digits.

A model that takes steps can't follow these: the tanks run from specks to seas, and the demand is
often within 1e-12 of the refill at the floor or the rim.
"""
import os
import random
import re
import subprocess
from decimal import Decimal, getcontext

getcontext().prec = 250
ZERO, TINY, LARGEST = Decimal(0), Decimal("1e-12"), Decimal("999999999.999999999999")


def refill(rows, head):
    for (low_head, low_rate), (high_head, high_rate) in zip([(ZERO, ZERO)] + rows, rows):
        if low_head < head <= high_head:
            return low_rate + (high_rate - low_rate) * (head - low_head) / (high_head - low_head)
    return ZERO


def true_spells(area, height, level, supply, rows, demands):
    """Returns [name, start, end, liters] for each spell, with the times in hours."""
    corners = {ZERO, height} | {supply - head for head in [ZERO] + [head for head, _ in rows]}
    spells = []
    for hour, demand in enumerate(demands):
        now, end = Decimal(hour), Decimal(hour + 1)
        while now < end:
            net = refill(rows, supply - level) - demand
            if (level == 0 and net < 0) or (level == height and net > 0):
                if not spells or spells[-1][2] != now:
                    spells.append(["Dry spell" if net < 0 else "Overflow", now, now, ZERO])
                spells[-1][2] = end
                spells[-1][3] += abs(net) * (end - now)
                break
            if abs(net) < Decimal("1e-150"):
                break
            ahead = (corner for corner in corners if (corner - level) * net > 0)
            corner = min(ahead, key=lambda each: abs(each - level))
            net_there = refill(rows, supply - corner) - demand
            if net_there == net:
                needed = (corner - level) * area / net
                later = level + net * (end - now) / area
            else:
                settled = level + (corner - level) * net / (net - net_there)
                time_constant = (settled - level) * area / net
                needed = time_constant * (net / net_there).ln() if net * net_there > 0 else end + 1
                later = settled + (level - settled) * ((now - end) / time_constant).exp()
            if now + needed < end:
                now, level = now + needed, corner
            else:
                now, level = end, min(max(later, ZERO), height)
    return spells


def allowed(number):
    return min(max(number, ZERO), LARGEST).quantize(TINY)


def random_site(rng):
    def around(exponent):
        return max(allowed(Decimal(10) ** Decimal(exponent + rng.uniform(-1, 1))), TINY)

    side_size, height_size = rng.choice([(0, 0), (1, 1), (rng.randint(-12, 9), rng.randint(-12, 9))])
    rate_size = min(max(2 * side_size + height_size + rng.randint(2, 5), -11), 8)
    side, height = around(side_size), around(height_size)
    supply = allowed(height * rng.choice([1, 2, Decimal("0.7"), Decimal("1.3")]))
    heads = sorted({max(supply, TINY)} | {around(height_size) for _ in range(rng.randint(0, 4))})
    rows = list(zip(heads, sorted(around(rate_size) for _ in heads)))
    rates = [refill(rows, supply), refill(rows, supply - height), ZERO, around(rate_size)]
    demands = []
    for _ in range(5):
        demands += [allowed(rng.choice(rates) + TINY * rng.randint(-1, 1))] * rng.randint(1, 5)
    return side, height, allowed(height * rng.randint(0, 3) / 3), supply, rows, demands


def printed_spells(report):
    clock = r"day (\d+) (\d\d):(\d\d):(\d\d)"
    line = rf"^(Dry spell|Overflow) +{clock} +{clock} +\S+ +<?([\d.]+)"
    for name, *parts, liters in re.findall(line, report, re.MULTILINE):
        start, end = (
            (((int(day) - 1) * 24 + int(hour)) * 60 + int(minute)) * 60 + int(second)
            for day, hour, minute, second in (parts[:4], parts[4:])
        )
        yield name, start, end, Decimal(liters)


checked = 0
for seed in range(int(os.environ.get("SITES", 200))):
    side, height, level, supply, rows, demands = random_site(random.Random(seed))
    text = f"length {side:f}\nwidth {side:f}\nheight {height:f}\nstart_level {level:f}\n"
    text += f"supply_level {supply:f}\ndemand {' '.join(f'{each:f}' for each in demands)}\n"
    text += "".join(f"refill {head:f} {rate:f}\n" for head, rate in rows)
    run = subprocess.run([os.environ["PROGRAM"], "-"], input=text, capture_output=True, text=True)
    assert run.returncode == 0, f"{text}{run.stderr}"

    printed = list(printed_spells(run.stdout))
    expected = true_spells(side * side * 1000, height, level, supply, rows, demands)
    context = f"seed {seed}\n{text}{run.stdout}"
    assert [spell[0] for spell in printed] == [spell[0] for spell in expected], context
    for (_, start, end, liters), (_, true_start, true_end, true_liters) in zip(printed, expected):
        assert abs(start - true_start * 3600) <= Decimal("0.501"), context
        assert abs(end - true_end * 3600) <= Decimal("0.501"), context
        assert abs(liters - true_liters) <= Decimal("0.1"), context
    checked += len(expected)

assert checked >= 100, f"only {checked} spells were checked"
print(f"{checked} spells match")
