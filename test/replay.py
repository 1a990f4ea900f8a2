#!/usr/bin/env python3
"""Opens trials in the built program, $PROGRAM, and follows each printed sheet as a technician would.

This shares nothing with the program. It reads only the sheet's text, and pours exact fractions.
"""
import itertools
import json
import math
import os
import random
import re
import termios
import time
from fractions import Fraction

import harness

BOXES = re.compile(r"  ((?:\[ \] )+) *(.+)")
STEP = re.compile(r"(.+?)  +(?:(\d+) × )?([\d.]+) mL  with (.+)")
STOCK = re.compile(r"  \[ \] ((.+) ([\d.]+) g/L)  +([\d.]+) mL  will be drawn")
DILUTION = re.compile(r"(D\d+ (.+) 1:(\d+)) \(([\d.]+) g/L\): make ([\d.]+) mL, use ([\d.]+) mL")
BATCHES = re.compile(r"Mix this (\d+) times")
BATH = re.compile(
    r"(.+): (?:([2-6]) beakers, each )?([\d.]+) g in ([\d.]+) mL"
    r"(?:, liquor ratio 1:([\d.]+))?, expected error ([\d.]+) %")
SHORT = re.compile(r"(It|Each) holds ([\d.]+) mL at the start, and gets the rest later.")
LATER = re.compile(r"After (\d+) minutes?")
ADDITION = re.compile(r"(.+?)  +(.+)")


def exact(number):
    return Fraction(str(number))


def ticked(lines, beakers):
    """Returns the steps without their boxes, of which each has to have one for each beaker."""
    matches = [BOXES.fullmatch(line) for line in lines]
    assert all(match[1] == "[ ] " * beakers for match in matches), lines
    return [match[2] for match in matches]


def sheet_for(trial):
    """Opens the trial on a pseudo-terminal, quits, and returns the sheet."""
    os.makedirs("trial", exist_ok=True)
    with open("trial/trial.json", "w") as file:
        json.dump(trial, file)
    keyboard, terminal = harness.open_terminal()
    mode = termios.tcgetattr(terminal)
    program = harness.start("trial", terminal)
    os.close(terminal)

    harness.read_until(keyboard, lambda screen: b"quit" in screen)
    os.write(keyboard, b"q")
    try:
        while os.read(keyboard, 4096):
            pass
    except OSError:
        pass  # On Linux, this is how a read says that the program has closed the terminal.

    assert program.wait() == 0
    assert termios.tcgetattr(keyboard) == mode, "the terminal wasn't put back"
    os.close(keyboard)
    with open("trial/pipetting-sheet.txt", encoding="utf-8") as file:
        return file.read()


class Bottle:
    """A stock or a dilution. `name` is that of its dye or auxiliary."""

    def __init__(self, name, strength, volume, to_leave, factor=1, scatter=0.0):
        self.name, self.strength, self.factor, self.scatter = name, strength, factor, scatter
        self.volume, self.to_leave = volume, to_leave


class Beaker:
    """One beaker of a bath. `wanted` has the grams that it still lacks of each ingredient."""

    def __init__(self, bath):
        self.volume, self.held, self.wanted = exact(bath["volume"]), 0, {}
        for item in bath["recipe"]:
            name, amount = (item["name"], item["amount"]) if "amount" in item else (item["dye"], item)
            if "percent" in amount:
                self.wanted[name] = exact(bath["fabric"]) * exact(amount["percent"]) / 100
            else:
                self.wanted[name] = self.volume / 1000 * exact(amount["grams_per_liter"])


class Bench:
    def __init__(self, trial):
        self.settings = trial["settings"]
        self.pipettes = {pipette["name"]: pipette for pipette in trial["pipettes"]}
        self.baths_to_do = {bath["name"]: bath for bath in trial["baths"]}
        self.stocks = {(stock["dye"], exact(stock["strength"])) for stock in trial["stocks"]}
        self.times = {stock["dye"]: stock["minutes"] for stock in trial["stocks"] if "minutes" in stock}
        self.bath_order = list(self.baths_to_do)
        self.bottles = {}
        self.beakers = {}
        self.minutes = 0

    def follow(self, sheet):
        for paragraph in sheet.split("\n\n"):
            first, *rest = lines = paragraph.splitlines()
            if first.startswith("NOT MADE: "):
                del self.baths_to_do[first.removeprefix("NOT MADE: ").split(".")[0]]
            elif STOCK.fullmatch(first):
                for line in lines:
                    label, name, strength, volume = STOCK.fullmatch(line).groups()
                    assert (name, exact(strength)) in self.stocks
                    self.bottles[label] = Bottle(name, exact(strength), exact(volume), 0)
            elif heading := DILUTION.fullmatch(first):
                self.dilute(*heading.groups(), rest)
            elif heading := BATH.fullmatch(first):
                self.fill(*heading.groups(), rest)
            elif heading := BATH.fullmatch(" ".join(lines[:2])):  # A long heading wraps.
                self.fill(*heading.groups(), lines[2:])
            elif heading := LATER.fullmatch(first):
                self.add_later(int(heading[1]), rest)

        assert not self.baths_to_do, "a bath went missing"
        assert ("LATER ADDITIONS" in sheet) == (self.minutes > 0)
        for beaker in itertools.chain(*self.beakers.values()):
            assert not beaker.wanted, f"{beaker.wanted} was never added"
            assert beaker.held == beaker.volume
        assert all(bottle.volume == bottle.to_leave for bottle in self.bottles.values())

    def pour(self, lines, batches=1):
        """Returns the volume and the tolerance of each liquid in one batch."""
        poured = {}
        for line in lines:
            liquid, times, volume, name = STEP.fullmatch(line).groups()
            times, volume, pipette = int(times or 1), exact(volume), self.pipettes[name]
            assert exact(pipette["smallest"]) <= volume <= exact(pipette["largest"]), line
            assert volume % exact(pipette["step"]) == 0, line
            if liquid != "Water":
                self.bottles[liquid].volume -= volume * times * batches
                assert self.bottles[liquid].volume >= 0, f"{liquid} ran out"
            so_far, tolerance = poured.get(liquid, (0, 0))
            poured[liquid] = (so_far + volume * times, tolerance + pipette["tolerance"] * times)
        return poured

    def dilute(self, label, name, factor, strength, made, used, lines):
        batches = int(BATCHES.match(lines.pop(0))[1]) if BATCHES.match(lines[0]) else 1
        poured = self.pour(ticked(lines, 1), batches)
        water, water_tolerance = poured.pop("Water")
        [(source, (aliquot, tolerance))] = poured.items()
        parent, size = self.bottles[source], aliquot + water
        assert parent.name == name and parent.factor * size / aliquot == int(factor)
        assert size * batches == exact(made) and size <= exact(self.settings["largest_batch"])
        assert exact(used) > 0 and exact(made) - exact(used) >= exact(self.settings["spare"])

        true_strength = parent.strength * aliquot / size
        assert math.isclose(true_strength, float(strength), rel_tol=0.001)
        scatter = water / size * math.hypot(tolerance / aliquot, water_tolerance / water)
        self.bottles[label] = Bottle(
            name, true_strength, exact(made), exact(made) - exact(used),
            int(factor), math.hypot(scatter, parent.scatter))

    def fill(self, name, count, fabric, volume, ratio, printed_error, lines):
        bath = self.baths_to_do.pop(name)
        assert self.minutes == 0 and exact(fabric) == exact(bath["fabric"])
        assert exact(volume) == exact(bath["volume"]) and exact(ratio or 0) == exact(bath.get("ratio", 0))
        assert int(count or 1) == bath.get("beakers", 1)

        beakers = self.beakers[name] = [Beaker(bath) for _ in range(int(count or 1))]
        short = SHORT.fullmatch(lines[-1])
        assert not short or short[1] == ("Each" if count else "It")
        for beaker in beakers:
            worst = self.add(beaker, ticked(lines[:-1] if short else lines, len(beakers)))
            assert abs(worst - float(printed_error)) < 0.00501, (name, worst)
            assert exact(short[2]) == beaker.held < beaker.volume if short else beaker.held == beaker.volume

    def add_later(self, minutes, lines):
        assert minutes > self.minutes and lines
        self.minutes = minutes
        rows = {line: ADDITION.fullmatch(line, BOXES.fullmatch(line).start(2)) for line in lines}
        columns = {(row.start(1), row.start(2), line.index(" mL  with")) for line, row in rows.items()}
        assert len(columns) == 1, lines
        assert lines == sorted(lines, key=lambda line: self.bath_order.index(rows[line][1]))
        for name, own in itertools.groupby(lines, key=lambda line: rows[line][1]):
            steps = [ADDITION.fullmatch(step)[2] for step in ticked(own, len(self.beakers[name]))]
            for beaker in self.beakers[name]:
                self.add(beaker, steps)

    def add(self, beaker, lines):
        """Pours what's due now into the beaker, and returns the error of the worst dye."""
        poured = self.pour(lines)
        beaker.held += sum(amount for amount, _ in poured.values())
        if "Water" in poured:
            assert self.minutes == 0 and next(iter(poured)) == "Water"
            del poured["Water"]

        worst, ranks, auxiliaries = 0, [], list(self.times)
        for source, (amount, tolerance) in poured.items():
            bottle = self.bottles[source]
            share = amount / 1000 * bottle.strength / beaker.wanted.pop(bottle.name)
            error = 100 * (abs(share - 1) + share * math.hypot(tolerance / amount, bottle.scatter))
            assert self.minutes == self.times.get(bottle.name, 0), f"{source} isn't due now"
            if bottle.name in auxiliaries:
                assert error < self.settings["auxiliary_error"] + 1e-6
                ranks.append(auxiliaries.index(bottle.name))
            else:
                assert error < self.settings["allowed_error"] + 1e-6
                ranks.append(len(auxiliaries))
                worst = max(worst, error)
        assert ranks == sorted(ranks), lines
        return worst


PIPETTES = harness.pipettes("P200", "P1000", "Glass 10", "Dispenser", "Bulb 5", "Narrow", "Cylinder")


def trial_of(rng, baths, dyes, pipettes, volumes, settings):
    names = [f"Grün {number}" for number in range(dyes)]
    stocks = [dict(dye=dye, strength=rng.choice([5, 10, 12.5, 20])) for dye in names]
    return dict(
        pipettes=pipettes,
        settings=settings,
        stocks=stocks + [dict(dye=names[0], strength=0.8)],
        baths=[
            dict(name=f"B{number}", fabric=round(rng.uniform(2, 10), 2), volume=rng.choice(volumes), recipe=[
                dict(dye=dye, percent=round(10 ** rng.uniform(-4.5, 0.5), 6))
                for dye in rng.sample(names, rng.randint(0, min(dyes, 4)))
            ])
            for number in range(baths)
        ])


def with_auxiliaries(rng, trial, count):
    """Adds auxiliaries to the stocks and the recipes, in any order, and gives some baths a ratio."""
    names = [f"Säure {number}" for number in range(count)]
    for name in names:
        minutes = rng.choice([0, 0, 1, 30, 30, 600, rng.randint(1, 600)])
        for strength in rng.sample([2.5, 100, 200], rng.randint(1, 2)):
            stock = dict(dye=name, strength=strength, kind="auxiliary", minutes=minutes)
            trial["stocks"].insert(rng.randint(0, len(trial["stocks"])), stock)
    trial["settings"]["auxiliary_error"] = rng.choice([1.5, 5, 20])

    for bath in trial["baths"]:
        for name in rng.sample(names, rng.randint(0, 4)):
            amount = dict(grams_per_liter=round(10 ** rng.uniform(-4, 1.3), 4))
            bath["recipe"].append(dict(stet_version=2, name=name, amount=amount))
        if rng.random() < 0.5:
            bath["ratio"] = rng.choice([7.5, 10, 20, 200])
            tenths = 10 * exact(bath["fabric"]) * exact(bath["ratio"])
            bath["volume"] = math.floor(tenths + Fraction(1, 2)) / 10
    return trial


def in_beakers(rng, trial, counts):
    for bath in trial["baths"]:
        bath["beakers"] = rng.choice(counts)
    return trial


def replay(trial):
    """Returns how many baths were filled."""
    bench = Bench(trial)
    bench.follow(sheet_for(trial))
    return len(bench.beakers)


def main():
    rng = random.Random(1)
    filled = 0
    for _ in range(150):
        settings = dict(
            allowed_error=rng.choice([1, 2, 5]),
            largest_batch=rng.choice([50, 250, 1000]),
            spare=rng.choice([0, 2, 60]))
        pipettes = rng.sample(PIPETTES, rng.randint(1, 5))
        filled += replay(trial_of(rng, 8, 3, pipettes, [10, 30, 75, 100, 120.5], settings))
    print(f"{filled} of 1200 baths filled with odd sets of pipettes")
    assert filled > 600

    # Far more than a day's work, with the largest bath and batch on the finest scale.
    settings = dict(allowed_error=2, largest_batch=5000, spare=2)
    started = time.monotonic()
    assert replay(trial_of(rng, 500, 30, PIPETTES, [100, 250, 5000], settings)) == 500
    print(f"500 baths took {time.monotonic() - started:.1f} s")

    filled = 0
    for _ in range(100):
        settings = dict(allowed_error=rng.choice([1, 2, 5]), largest_batch=250, spare=2)
        trial = trial_of(rng, 8, 3, rng.sample(PIPETTES, rng.randint(3, 6)), [30, 100, 120.5], settings)
        filled += replay(with_auxiliaries(rng, trial, 5))
    print(f"{filled} of 800 baths filled with auxiliaries")
    assert filled > 400

    settings = dict(allowed_error=2, largest_batch=5000, spare=2)
    trial = with_auxiliaries(rng, trial_of(rng, 500, 30, PIPETTES, [100, 250, 5000], settings), 10)
    started = time.monotonic()
    filled = replay(trial)
    print(f"{filled} of 500 baths with auxiliaries took {time.monotonic() - started:.1f} s")
    assert filled > 400

    started = time.monotonic()
    assert replay(in_beakers(rng, trial, [6])) == filled
    print(f"the same in six beakers each took {time.monotonic() - started:.1f} s")

    filled = 0
    for _ in range(100):
        settings = dict(allowed_error=rng.choice([1, 2, 5]), largest_batch=rng.choice([50, 250]), spare=2)
        trial = trial_of(rng, 8, 3, rng.sample(PIPETTES, rng.randint(3, 6)), [30, 100, 120.5], settings)
        filled += replay(in_beakers(rng, with_auxiliaries(rng, trial, 5), range(1, 7)))
    print(f"{filled} of 800 baths filled in one to six beakers")
    assert filled > 400


if __name__ == "__main__":
    main()
