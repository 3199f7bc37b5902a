#!/usr/bin/env python3
"""Checks the built program's SVG against a textbook fit in exact fractions, on random panels."""
import math
import os
import random
import re
import subprocess
from fractions import Fraction
from xml.etree import ElementTree

QUALITIES = ["salt", "acid", "heat", "crunch", "umami"]
ROUNDING = 0.0051  # Numbers are shown to the hundredth.


def random_scores(rng):
    """Returns scores by (taster, dish, quality). All score dish 0's salt."""
    scores = {}
    for taster in range(rng.randint(2, 6)):
        bias = rng.uniform(-2, 2)
        for dish in range(4):
            for quality in QUALITIES:
                if (dish, quality) == (0, "salt") or rng.random() < 0.55:
                    level = (dish * 3 + QUALITIES.index(quality) * 2) % 9 + 1
                    score = round(level + bias + rng.gauss(0, 1))
                    scores[taster, dish, quality] = min(10, max(0, score))
    return scores


def with_more_absent(scores, rng):
    """Turns all the scores of some spokes into 0."""
    share = rng.random()
    absent = {spoke for spoke in sorted({key[1:] for key in scores}) if rng.random() < share}
    return {key: 0 if key[1:] in absent else score for key, score in scores.items()}


def fit_biases(scores):
    """Solves the normal equations for every level and bias, with biases that add up to 0."""
    tasters = sorted({key[0] for key in scores})
    unknowns = tasters + sorted({key[1:] for key in scores})
    size = len(unknowns)
    rows = [[Fraction(0)] * (size + 1) for _ in unknowns]
    for key, score in scores.items():
        pair = unknowns.index(key[0]), unknowns.index(key[1:])
        for i in pair:
            rows[i][size] += score
            for j in pair:
                rows[i][j] += 1
    rows[0] = [Fraction(i < len(tasters)) for i in range(size + 1)]
    for i in range(size):
        pivot = next(j for j in range(i, size) if rows[j][i])
        rows[i], rows[pivot] = rows[pivot], rows[i]
        rows[i] = [x / rows[i][i] for x in rows[i]]
        for j in range(size):
            if j != i:
                rows[j] = [x - rows[j][i] * y for x, y in zip(rows[j], rows[i])]
    return {taster: rows[i][size] for i, taster in enumerate(tasters)}


def expected_spokes(scores):
    """Returns (tasters, average, disagreement) by (dish, quality)."""
    cells = {}
    for (taster, *spoke), score in scores.items():
        cells.setdefault(tuple(spoke), {})[taster] = score

    spokes, circles = {}, []
    for spoke, cell in cells.items():
        if any(cell.values()):
            joined = set(cell).union(*(circle for circle in circles if circle & set(cell)))
            circles = [circle for circle in circles if not circle & joined] + [joined]
        else:
            spokes[spoke] = len(cell), 0, 0 if len(cell) > 1 else None

    present = {key: score for key, score in scores.items() if key[1:] not in spokes}
    for circle in circles:
        spokes |= corrected_spokes({key: x for key, x in present.items() if key[0] in circle})
    return spokes


def corrected_spokes(scores):
    """Does the same for the scores of tasters who are all linked, with nothing absent."""
    biases = fit_biases(scores)
    cells = {}
    for (taster, dish, quality), score in scores.items():
        cells.setdefault((dish, quality), []).append(score - biases[taster])

    def variance(lists):
        squares = sum((x - sum(xs) / len(xs)) ** 2 for xs in lists for x in xs)
        return squares / sum(len(xs) - 1 for xs in lists)

    freedom = len(scores) - len(cells)
    left = freedom - (len(biases) - 1)
    spokes = {}
    for (dish, quality), xs in cells.items():
        disagreement = None
        if len(xs) > 1 and left > 0:
            usual = variance([ys for key, ys in cells.items() if key[1] == quality])
            disagreement = math.sqrt(max(variance([xs]), usual) * freedom / left)
        spokes[dish, quality] = len(xs), min(10, max(0, sum(xs) / len(xs))), disagreement
    return spokes


def draw(scores, targets):
    with open("scores.csv", "w") as file:
        print("taster", "dish", *QUALITIES, sep=",", file=file)
        for pair in sorted({key[:2] for key in scores}):
            print(*pair, *(scores.get((*pair, q), "") for q in QUALITIES), sep=",", file=file)
    with open("targets.csv", "w") as file:
        print("dish", *targets, sep=",", file=file)
        print("*", *targets.values(), sep=",", file=file)
    command = [os.environ["PROGRAM"], "scores.csv", "targets.csv", "-o", "charts.svg"]
    subprocess.run(command, check=True, stdout=subprocess.DEVNULL)
    return ElementTree.parse("charts.svg").getroot()


def with_class(element, name):
    return [part for part in element.iter() if name in part.get("class", "").split()]


def check_spoke(spoke, expected, target, rings):
    count, average, disagreement = expected
    label = " ".join(spoke.itertext())
    assert re.search(r"n=(\d+)", label)[1] == str(count), label
    dots = with_class(spoke, "dot")
    if average is None:
        assert "no score" in label and not dots, label
        return

    shown = float(re.search(r"([\d.]+) ·", label)[1])
    assert abs(shown - average) < ROUNDING, (label, float(average))
    distance = rings[0] + (rings[-1] - rings[0]) * shown / 10
    assert abs(float(dots[0].get("cy")) + distance) < 0.051, label

    excess = -1 if disagreement is None else abs(shown - target) - disagreement
    if abs(excess) > ROUNDING:
        assert ("▲" in label) == (excess > 0 and shown > target), label
        assert ("▼" in label) == (excess > 0 and shown < target), label


for seed in range(120):
    print("seed", seed)
    rng = random.Random(seed)
    scores = random_scores(rng)
    if seed >= 60:
        scores = with_more_absent(scores, rng)
    targets = {quality: rng.randint(0, 10) for quality in rng.sample(QUALITIES, len(QUALITIES))}
    expected = expected_spokes(scores)
    cards = [card for card in draw(scores, targets) if with_class(card, "chart")]
    assert len(cards) == len({key[1] for key in scores})
    layouts = set()
    for card in cards:
        dish = int(with_class(card, "heading")[0].text)
        rings = tuple(float(ring.get("r")) for ring in with_class(card, "ring"))
        names = tuple(name.text for name in with_class(card, "quality"))
        assert sorted(names) == sorted(QUALITIES)
        layouts.add((names, rings))
        for name, spoke in zip(names, with_class(card, "spoke")):
            check_spoke(spoke, expected.get((dish, name), (0, None, None)), targets[name], rings)
    assert len(layouts) == 1
