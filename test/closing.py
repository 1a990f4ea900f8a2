#!/usr/bin/env python3
"""Stops the built program, $PROGRAM, while it plans a change to an atlas, which takes over 10 s."""
import itertools
import json
import os
import signal
import time
from concurrent.futures import ProcessPoolExecutor
from pathlib import Path

import harness

DYES = ["Gelb", "Rot", "Blau"]
PERCENTS = [0.0003, 0.001, 0.003, 0.01, 0.03, 0.1, 0.3, 1]
AUXILIARIES = dict(Netzer=1, Essig=0.5, Salz=30, Soda=10)
PIPETTES = harness.pipettes("P1000", "Glass 10", "Dispenser", "P20", "P200", "P5000")


def atlas():
    auxiliaries = [
        dict(stet_version=2, name=name, amount=dict(grams_per_liter=amount))
        for name, amount in AUXILIARIES.items()
    ]
    return dict(
        pipettes=PIPETTES,
        stocks=[dict(dye=dye, strength=strength) for dye in DYES for strength in [20, 10, 5]]
        + [dict(dye=name, strength=200, kind="auxiliary") for name in AUXILIARIES],
        baths=[
            dict(name=f"B{number}", fabric=5, volume=100, recipe=[
                dict(dye=dye, percent=percent) for dye, percent in zip(DYES, percents)
            ] + auxiliaries)
            for number, percents in enumerate(itertools.product(PERCENTS, repeat=3))
        ])


def rename_and_stop(stop):
    folder = Path(stop.name)
    trial, sheet = folder / "trial.json", folder / "pipetting-sheet.txt"
    folder.mkdir()
    trial.write_text(json.dumps(atlas()))
    keyboard, terminal = harness.open_terminal()
    program = harness.start(folder, terminal, stderr=terminal)

    try:
        harness.read_until(keyboard, lambda screen: b"quit" in screen and sheet.exists())
        os.write(keyboard, b"ex")
        harness.read_until(keyboard, lambda screen: b"B0x" in screen)
        os.write(keyboard, b"\r")
        time.sleep(0.5)
        if stop == signal.SIGHUP:
            os.close(keyboard)  # This is what closing the window does.
        else:
            program.send_signal(stop)
            harness.read_until(keyboard, lambda _: program.poll() is not None)
        assert program.wait(300) == -stop
    finally:
        program.kill()

    assert json.loads(trial.read_text())["baths"][0]["name"] == "B0x", f"{stop.name} lost the change"
    assert "\nB0x: 5 g in 100 mL" in sheet.read_text(encoding="utf-8")


if __name__ == "__main__":
    with ProcessPoolExecutor(2) as pool:
        list(pool.map(rename_and_stop, [signal.SIGHUP, signal.SIGTERM]))
