#!/usr/bin/env python3
"""Checks the built program's SVG against a textbook fit in exact fractions, on random panels."""
import math
import os
import random
import re
import subprocess
from fractions import Fraction
from xml.etree import ElementTree

QUALITIES = ["salt", "acid", "heat", "crunch", "umami"]
ROUNDING = 0.0051  # Numbers are shown to the hundredth.

# Beside the usual one: 0 is off the scale, in its middle or at its top, and the span is small, odd
# or large.
OTHER_SCALES = [(1, 9), (1, 5), (-3, 3), (-10, 0), (-20, -7), (0, 1), (0, 100), (1000, 1011)]


def random_scores(rng):
    """Returns scores by (taster, dish, quality). All score dish 0's salt."""
    scores = {}
    for taster in range(rng.randint(2, 6)):
        bias = rng.uniform(-2, 2)
        for dish in range(4):
            for quality in QUALITIES:
                if (dish, quality) == (0, "salt") or rng.random() < 0.55:
                    level = (dish * 3 + QUALITIES.index(quality) * 2) % 9 + 1
                    score = round(level + bias + rng.gauss(0, 1))
                    scores[taster, dish, quality] = min(10, max(0, score))
    return scores


def with_more_absent(scores, rng):
    """Turns all the scores of some spokes into 0."""
    share = rng.random()
    absent = {spoke for spoke in sorted({key[1:] for key in scores}) if rng.random() < share}
    return {key: 0 if key[1:] in absent else score for key, score in scores.items()}


def on_scale(score, scale):
    """Stretches a score from 0 to 10 over the scale."""
    low, high = scale
    return low + Fraction(score * (high - low), 10)


def fit_biases(scores):
    """Solves the normal equations for every level and bias, with biases that add up to 0."""
    tasters = sorted({key[0] for key in scores})
    unknowns = tasters + sorted({key[1:] for key in scores})
    size = len(unknowns)
    rows = [[Fraction(0)] * (size + 1) for _ in unknowns]
    for key, score in scores.items():
        pair = unknowns.index(key[0]), unknowns.index(key[1:])
        for i in pair:
            rows[i][size] += score
            for j in pair:
                rows[i][j] += 1
    rows[0] = [Fraction(i < len(tasters)) for i in range(size + 1)]
    for i in range(size):
        pivot = next(j for j in range(i, size) if rows[j][i])
        rows[i], rows[pivot] = rows[pivot], rows[i]
        rows[i] = [x / rows[i][i] for x in rows[i]]
        for j in range(size):
            if j != i:
                rows[j] = [x - rows[j][i] * y for x, y in zip(rows[j], rows[i])]
    return {taster: rows[i][size] for i, taster in enumerate(tasters)}


def expected_spokes(scores, scale):
    """Returns (tasters, average, disagreement) by (dish, quality)."""
    cells = {}
    for (taster, *spoke), score in scores.items():
        cells.setdefault(tuple(spoke), {})[taster] = score

    spokes, circles = {}, []
    for spoke, cell in cells.items():
        if max(cell.values()) > scale[0]:
            joined = set(cell).union(*(circle for circle in circles if circle & set(cell)))
            circles = [circle for circle in circles if not circle & joined] + [joined]
        else:
            spokes[spoke] = len(cell), scale[0], 0 if len(cell) > 1 else None

    present = {key: score for key, score in scores.items() if key[1:] not in spokes}
    for circle in circles:
        linked = {key: score for key, score in present.items() if key[0] in circle}
        spokes |= corrected_spokes(linked, scale)
    return spokes


def corrected_spokes(scores, scale):
    """Does the same for the scores of tasters who are all linked, with nothing absent."""
    biases = fit_biases(scores)
    cells = {}
    for (taster, dish, quality), score in scores.items():
        cells.setdefault((dish, quality), []).append(score - biases[taster])

    def variance(lists):
        squares = sum((x - sum(xs) / len(xs)) ** 2 for xs in lists for x in xs)
        return squares / sum(len(xs) - 1 for xs in lists)

    freedom = len(scores) - len(cells)
    left = freedom - (len(biases) - 1)
    spokes = {}
    for (dish, quality), xs in cells.items():
        disagreement = None
        if len(xs) > 1 and left > 0:
            usual = variance([ys for key, ys in cells.items() if key[1] == quality])
            disagreement = math.sqrt(max(variance([xs]), usual) * freedom / left)
        average = min(scale[1], max(scale[0], sum(xs) / len(xs)))
        spokes[dish, quality] = len(xs), average, disagreement
    return spokes


def as_cell(score):
    return "" if score is None else float(score)


def draw(scores, targets, scale):
    with open("scores.csv", "w") as file:
        print("taster", "dish", *QUALITIES, sep=",", file=file)
        for pair in sorted({key[:2] for key in scores}):
            print(*pair, *(as_cell(scores.get((*pair, q))) for q in QUALITIES), sep=",", file=file)
    with open("targets.csv", "w") as file:
        print("dish", *targets, sep=",", file=file)
        print("*", *map(as_cell, targets.values()), sep=",", file=file)
    command = [os.environ["PROGRAM"], "scores.csv", "targets.csv", "-o", "charts.svg"]
    if scale != (0, 10):
        command += [f"--min={scale[0]}", f"--max={scale[1]}"]
    subprocess.run(command, check=True, stdout=subprocess.DEVNULL)
    return ElementTree.parse("charts.svg").getroot()


def with_class(element, name):
    return [part for part in element.iter() if name in part.get("class", "").split()]


def is_drawn_at(coordinate, value, rings, scale):
    """Whether a length along a spoke stands for the value, as the rings would be read."""
    share = (value - scale[0]) / (scale[1] - scale[0])
    return abs(float(coordinate) - (rings[0] + (rings[-1] - rings[0]) * share)) < 0.051


def check_rings(card, rings, scale):
    numbers = [float(number.text) for number in with_class(card, "number")]
    assert (numbers[0], numbers[-1]) == scale and len(numbers) == len(rings), numbers
    assert all(is_drawn_at(radius, n, rings, scale) for radius, n in zip(rings, numbers)), rings


def check_spoke(spoke, expected, target, rings, scale):
    count, average, disagreement = expected
    label = " ".join(spoke.itertext())
    assert re.search(r"n=(\d+)", label)[1] == str(count), label
    [tick] = with_class(spoke, "target")
    assert is_drawn_at(-float(tick.get("y1")), target, rings, scale), label
    dots = with_class(spoke, "dot")
    if average is None:
        assert "no score" in label and not dots, label
        return

    shown = float(re.search(r"(-?[\d.]+) ·", label)[1])
    assert abs(shown - average) < ROUNDING, (label, float(average))
    assert is_drawn_at(-float(dots[0].get("cy")), shown, rings, scale), label

    excess = -1 if disagreement is None else abs(shown - target) - disagreement
    if abs(excess) > ROUNDING:
        assert ("▲" in label) == (excess > 0 and shown > target), label
        assert ("▼" in label) == (excess > 0 and shown < target), label


def check_panel(seed, scale, has_more_absent):
    print("seed", seed, "scale", scale)
    rng = random.Random(seed)
    scores = random_scores(rng)
    if has_more_absent:
        scores = with_more_absent(scores, rng)
    scores = {key: on_scale(score, scale) for key, score in scores.items()}
    shuffled = rng.sample(QUALITIES, len(QUALITIES))
    targets = {quality: on_scale(rng.randint(0, 10), scale) for quality in shuffled}
    expected = expected_spokes(scores, scale)
    cards = [card for card in draw(scores, targets, scale) if with_class(card, "chart")]
    assert len(cards) == len({key[1] for key in scores})
    layouts = set()
    for card in cards:
        dish = int(with_class(card, "heading")[0].text)
        rings = tuple(float(ring.get("r")) for ring in with_class(card, "ring"))
        names = tuple(name.text for name in with_class(card, "quality"))
        assert sorted(names) == sorted(QUALITIES)
        layouts.add((names, rings))
        check_rings(card, rings, scale)
        for name, spoke in zip(names, with_class(card, "spoke")):
            reading = expected.get((dish, name), (0, None, None))
            check_spoke(spoke, reading, targets[name], rings, scale)
    assert len(layouts) == 1


for seed in range(120):
    check_panel(seed, (0, 10), has_more_absent=seed >= 60)
for seed in range(120, 240):
    check_panel(seed, OTHER_SCALES[seed % len(OTHER_SCALES)], has_more_absent=seed >= 180)
