#!/usr/bin/env python3
"""Checks the built program's output against a textbook fit in exact fractions, on random panels."""
import math
import os
import random
import re
import subprocess
from fractions import Fraction
from xml.etree import ElementTree

QUALITIES = ["salt", "acid", "heat", "crunch", "umami"]
DISH_COUNT = 4
UNSCORED = 0, None, None

# Beside the usual one: 0 is off the scale, in its middle or at its top, and the span is small, odd
# or large.
OTHER_SCALES = [(1, 9), (1, 5), (-3, 3), (-10, 0), (-20, -7), (0, 1), (0, 100), (1000, 1011)]


def random_scores(rng):
    """Returns scores by (taster, dish, quality). All score dish 0's salt."""
    scores = {}
    for taster in range(rng.randint(2, 6)):
        bias = rng.uniform(-2, 2)
        for dish in range(DISH_COUNT):
            for quality in QUALITIES:
                if (dish, quality) == (0, "salt") or rng.random() < 0.55:
                    level = (dish * 3 + QUALITIES.index(quality) * 2) % 9 + 1
                    score = round(level + bias + rng.gauss(0, 1))
                    scores[taster, dish, quality] = min(10, max(0, score))
    return scores


def with_more_absent(scores, rng):
    """Turns all the scores of some spokes into 0."""
    share = rng.random()
    absent = {spoke for spoke in sorted({key[1:] for key in scores}) if rng.random() < share}
    return {key: 0 if key[1:] in absent else score for key, score in scores.items()}


def in_two_teams(scores, rng):
    """Keeps the even tasters to the even dishes, and the odd to the odd, but for a few scores."""
    return {key: x for key, x in scores.items() if key[0] % 2 == key[1] % 2 or rng.random() < 0.05}


def with_guests(scores, rng):
    """Adds tasters with a score or two, some for a fifth dish, where only guests can meet."""
    spokes = [(dish, quality) for dish in range(DISH_COUNT + 1) for quality in QUALITIES]
    guests = {}
    for guest in range(10, 10 + rng.randint(1, 6)):
        for spoke in [rng.choice(spokes), rng.choice(spokes[-2:])][rng.randint(0, 1):]:
            guests[guest, *spoke] = rng.randint(0, 10)
    return scores | guests


def on_scale(score, scale):
    """Stretches a score from 0 to 10 over the scale."""
    low, high = scale
    return low + Fraction(score * (high - low), 10)


def rounded_root(square):
    """Returns the square root to the hundredth, exactly, with a half rounded to even."""
    below = math.isqrt(math.floor(square * 100**2))
    halfway = Fraction(2 * below + 1, 200)
    if square == halfway**2:
        return round(halfway, 2)
    return Fraction(below + (square > halfway**2), 100)


def fit_biases(scores):
    """Solves the normal equations for every level and bias, with biases that add up to 0."""
    tasters = sorted({key[0] for key in scores})
    unknowns = tasters + sorted({key[1:] for key in scores})
    size = len(unknowns)
    rows = [[Fraction(0)] * (size + 1) for _ in unknowns]
    for key, score in scores.items():
        pair = unknowns.index(key[0]), unknowns.index(key[1:])
        for i in pair:
            rows[i][size] += score
            for j in pair:
                rows[i][j] += 1
    rows[0] = [Fraction(i < len(tasters)) for i in range(size + 1)]
    for i in range(size):
        pivot = next(j for j in range(i, size) if rows[j][i])
        rows[i], rows[pivot] = rows[pivot], rows[i]
        rows[i] = [x / rows[i][i] for x in rows[i]]
        for j in range(size):
            if j != i:
                rows[j] = [x - rows[j][i] * y for x, y in zip(rows[j], rows[i])]
    return {taster: rows[i][size] for i, taster in enumerate(tasters)}


def by_spoke(scores):
    """Returns each taster's score by (dish, quality)."""
    cells = {}
    for (taster, *spoke), score in scores.items():
        cells.setdefault(tuple(spoke), {})[taster] = score
    return cells


def by_circle(scores):
    """Splits scores, with nothing absent, by the sets of linked tasters who gave them."""
    circles = []
    for cell in by_spoke(scores).values():
        joined = set(cell).union(*(circle for circle in circles if circle & set(cell)))
        circles = [circle for circle in circles if not circle & joined] + [joined]
    return [{key: x for key, x in scores.items() if key[0] in circle} for circle in circles]


def without_guests(scores):
    """Leaves out a taster who shares just one score, and so on, until there's none."""
    shared = [taster for cell in by_spoke(scores).values() if len(cell) > 1 for taster in cell]
    guest = next((taster for taster in shared if shared.count(taster) == 1), None)
    if guest is None:
        return scores
    return without_guests({key: x for key, x in scores.items() if key[0] != guest})


def expected_spokes(scores, scale):
    """Returns (tasters, average, disagreement) by (dish, quality), and the known biases."""
    spokes = {}
    for spoke, cell in by_spoke(scores).items():
        if max(cell.values()) == scale[0]:
            spokes[spoke] = len(cell), scale[0], 0 if len(cell) > 1 else None

    present = {key: score for key, score in scores.items() if key[1:] not in spokes}
    spreads, known_biases = {}, {}
    for linked in by_circle(without_guests(present)):
        spreads |= disagreements(linked)
    for linked in by_circle(present):
        biases = fit_biases(linked)
        left = by_spoke(without_guests(linked)).values()
        regulars = {taster for cell in left if len(cell) > 1 for taster in cell} or set(biases)
        visitors = {t for t in regulars if len({key[1] for key in present if key[0] == t}) == 1}
        if len(visitors) == 1 or len(visitors) < len(regulars - visitors):
            regulars = regulars - visitors or regulars
        middle = sum(biases[taster] for taster in regulars) / len(regulars)
        biases = {taster: bias - middle for taster, bias in biases.items()}
        for spoke, cell in by_spoke(linked).items():
            mean = sum(score - biases[taster] for taster, score in cell.items()) / len(cell)
            spokes[spoke] = len(cell), min(scale[1], max(scale[0], mean)), spreads.get(spoke)
        if len(biases) > 1:
            known_biases |= biases
    return spokes, known_biases


def measurable_qualities(scores):
    """Returns the qualities whose tasters would still differ, once corrected, had they guessed."""
    rng = random.Random(0)
    guesses = {key: Fraction(rng.getrandbits(32)) for key in scores}
    biases, cells = fit_biases(guesses), {}
    for (taster, dish, quality), guess in guesses.items():
        cells.setdefault((dish, quality), set()).add(guess - biases[taster])
    return {quality for (_, quality), corrected in cells.items() if len(corrected) > 1}


def disagreements(scores):
    """Returns the known ones, from a fit of just these scores, whose tasters are all linked."""
    biases, cells = fit_biases(scores), {}
    for (taster, dish, quality), score in scores.items():
        cells.setdefault((dish, quality), []).append(score - biases[taster])

    def variance(lists):
        squares = sum((x - sum(xs) / len(xs)) ** 2 for xs in lists for x in xs)
        return squares / sum(len(xs) - 1 for xs in lists)

    freedom = len(scores) - len(cells)
    left = freedom - (len(biases) - 1)
    spreads, measurable = {}, measurable_qualities(scores)
    for (dish, quality), xs in cells.items():
        if len(xs) > 1 and quality in measurable:
            usual = variance([ys for key, ys in cells.items() if key[1] == quality])
            spreads[dish, quality] = rounded_root(max(variance([xs]), usual) * freedom / left)
    return spreads


def as_cell(score):
    return "" if score is None else float(score)


def score_cells(scores, taster, dish):
    return [as_cell(scores.get((taster, dish, quality))) for quality in QUALITIES]


def scale_options(scale):
    return [f"--min={scale[0]}", f"--max={scale[1]}"]


def run(sheet, targets, options):
    """Returns the report and the charts. The sheet is the scores' rows, with their header."""
    aims = [["dish", *targets], ["*", *map(as_cell, targets.values())]]
    for name, rows in ("scores.csv", sheet), ("targets.csv", aims):
        with open(name, "w") as file:
            for row in rows:
                print(*row, sep=",", file=file)
    command = [os.environ["PROGRAM"], "scores.csv", "targets.csv", "-o", "charts.svg", *options]
    report = subprocess.run(command, check=True, capture_output=True, encoding="utf-8").stdout
    return report, ElementTree.parse("charts.svg").getroot()


def with_class(element, name):
    return [part for part in element.iter() if name in part.get("class", "").split()]


def is_drawn_at(coordinate, value, rings, scale):
    """Whether a length along a spoke stands for the value, as the rings would be read."""
    share = (value - scale[0]) / (scale[1] - scale[0])
    return abs(float(coordinate) - (rings[0] + (rings[-1] - rings[0]) * share)) < 0.051


def check_rings(card, rings, scale):
    numbers = [float(number.text) for number in with_class(card, "number")]
    assert (numbers[0], numbers[-1]) == scale and len(numbers) == len(rings), numbers
    assert all(is_drawn_at(radius, n, rings, scale) for radius, n in zip(rings, numbers)), rings


def check_directions(card):
    """Each quality's dot, label and corners have to lie the same way from the center."""
    spokes, tips = with_class(card, "spoke"), {"dish": [], "aim": []}
    for at, spoke in enumerate(spokes):
        degrees = 360 * at / len(spokes)
        assert spoke[0].get("transform") == f"rotate({degrees:g})", spoke[0].attrib
        across, down = math.sin(math.radians(degrees)), -math.cos(math.radians(degrees))
        [name] = with_class(spoke, "quality")
        x, y = float(name.get("x")), float(name.get("y"))
        assert (x * across + y * down) / math.hypot(x, y) > math.cos(math.radians(10)), name.attrib
        for kind, part, key in ("dish", "dot", "cy"), ("aim", "target", "y1"):
            lengths = [-float(found.get(key)) for found in with_class(spoke, part)]
            tips[kind].append((lengths[0] * across, lengths[0] * down) if lengths else None)

    # An outline joins neighbors, and never goes to a spoke that has no score, or across one.
    for kind, ends in tips.items():
        parts = with_class(card, kind)
        if None in ends:
            edges = [pair for pair in zip(ends, ends[1:] + ends[:1]) if None not in pair]
            expected = [length for edge in edges for end in edge for length in end]
            drawn = [line.get(key) for line in parts for key in ("x1", "y1", "x2", "y2")]
        else:
            expected = [length for end in ends for length in end]
            drawn = re.split("[ ,]", parts[0].get("points"))
        assert len(drawn) == len(expected), (drawn, expected)
        assert all(abs(float(a) - b) < 0.101 for a, b in zip(drawn, expected)), (drawn, expected)


def check_cards_are_clear(svg, cards):
    """No card may hide another, or run off the page."""
    boxes = []
    for card in cards:
        left, top = map(float, re.findall(r"[\d.]+", card.get("transform")))
        [frame] = with_class(card, "card")
        right, bottom = left + float(frame.get("width")), top + float(frame.get("height"))
        assert right < float(svg.get("width")) and bottom < float(svg.get("height"))
        assert all(left > r or l > right or top > b or t > bottom for l, t, r, b in boxes), boxes
        boxes.append((left, top, right, bottom))


def check_spoke(spoke, expected, target, rings, scale):
    count, average, disagreement = expected
    label = " ".join(spoke.itertext())
    assert re.search(r"n=(\d+)", label)[1] == str(count), label
    [tick] = with_class(spoke, "target")
    assert is_drawn_at(-float(tick.get("y1")), target, rings, scale), label
    dots = with_class(spoke, "dot")
    if average is None:
        assert "no score" in label and not dots, label
        return

    shown = Fraction(re.search(r"(-?[\d.]+) ·", label)[1])
    assert shown == round(average, 2), (label, float(average))
    assert is_drawn_at(-float(dots[0].get("cy")), shown, rings, scale), label

    is_marked = disagreement is not None and abs(shown - target) > disagreement
    assert ("▲" in label) == (is_marked and shown > target), label
    assert ("▼" in label) == (is_marked and shown < target), label


def is_shown_as(text, value, otherwise="-"):
    """Whether the text is the value to the hundredth, with a half rounded to even."""
    if value is None:
        return text == otherwise
    return text != otherwise and Fraction(text) == round(value, 2)


def check_row(row, given, expected, target):
    """Checks a quality's row in the report, and returns its gap."""
    _, tasters, raw, adjusted, aim, gap, spread, *mark = row
    count, average, disagreement = expected
    assert int(tasters) == count and Fraction(aim) == target, row
    assert is_shown_as(raw, sum(given) / len(given) if given else None), row
    assert is_shown_as(adjusted, average) and is_shown_as(spread, disagreement), row
    if average is None:
        assert gap == "-" and not mark, row
        return None

    difference = Fraction(adjusted) - target
    words = ["▲", "too", "high"] if difference > 0 else ["▼", "too", "low"]
    is_marked = spread != "-" and abs(difference) > Fraction(spread)
    assert Fraction(gap) == difference and mark == (words if is_marked else []), row
    return difference


def check_group(group, scores, targets, spokes, biases):
    """Checks a group's part of the report, and returns each dish's standing and spokes' names."""
    sections = [section.splitlines() for section in group.strip().split("\n\n")]
    bias_rows, sections = sections[0][1:], sections[1:]
    gaps, listed = {}, []
    for name, standing, _, *lines in sections:
        dish, rows = int(name), [line.split() for line in lines]
        differences = []
        for row in rows:
            given = [score for key, score in scores.items() if key[1:] == (dish, row[0])]
            expected = spokes.get((dish, row[0]), UNSCORED)
            differences.append(check_row(row, given, expected, targets[row[0]]))
        if None not in differences:
            gaps[dish] = round(sum(map(abs, differences)) / len(differences), 2)
        listed.append((dish, standing, tuple(row[0] for row in rows)))

    dishes = [dish for dish, _, _ in listed]
    ranked = gaps if len(gaps) > 1 else {}
    in_file = [dish for _, dish, _ in sorted(scores) if dish in dishes]
    assert dishes == sorted(dict.fromkeys(in_file), key=lambda d: ranked.get(d, math.inf)), gaps
    for dish, standing, _ in listed:
        if dish not in gaps:
            assert standing.startswith("Not ranked: no score for"), standing
            continue
        place = 1 + sum(gap < gaps[dish] for gap in gaps.values())
        rank = f"No. {place} of {len(ranked)}" if ranked else "Not ranked: no rival"
        assert standing == f"{rank} in its group · mean gap {float(gaps[dish]):.2f}", standing

    shown = {int(line.split()[0]): line.split()[-1] for line in bias_rows}
    assert set(shown) == {taster for taster, dish, _ in scores if dish in dishes}, shown
    assert all(is_shown_as(shown[taster], biases.get(taster), "unknown") for taster in shown), shown

    reached = {dishes[0]}
    for _ in range(DISH_COUNT):
        tasters = {taster for taster, dish, _ in scores if dish in reached}
        reached |= {dish for taster, dish, _ in scores if taster in tasters}
    assert reached >= set(dishes), "no chain of tasters joins these dishes"
    return listed


def expected_shortlist(groups, in_file, length):
    """Copies the closest dishes out of each group's standings, which have been checked."""
    tables = {}
    for letter, group in zip("ABCDE", groups):
        gaps = {dish: standing.partition("mean gap ")[2] for dish, standing, _ in group}
        dishes = sorted((dish for dish in in_file if gaps.get(dish)), key=lambda d: float(gaps[d]))
        kept = dishes[:length]
        kept += [dish for dish in dishes[length:] if gaps[dish] == gaps[kept[-1]]]
        if kept:
            tables[letter] = "Dish  Mean gap\n" + "".join(f"{d:<6}{gaps[d]:>8}\n" for d in kept)
    if len(tables) < 2:
        return "".join(tables.values()) or "No dish has a mean gap.\n"
    warning = "Shared tasters don't link these groups well enough to compare them.\n"
    return warning + "".join(f"\nGroup {letter}\n{table}" for letter, table in tables.items())


def check_panel(seed, scale, changes):
    print("seed", seed, "scale", scale)
    rng = random.Random(seed)
    scores = random_scores(rng)
    for change in changes:
        scores = change(scores, rng)
    scores = {key: on_scale(score, scale) for key, score in scores.items()}
    shuffled = rng.sample(QUALITIES, len(QUALITIES))
    targets = {quality: on_scale(rng.randint(0, 10), scale) for quality in shuffled}
    spokes, biases = expected_spokes(scores, scale)
    sheet = [["taster", "dish", *QUALITIES]]
    sheet += [[*row, *score_cells(scores, *row)] for row in sorted({key[:2] for key in scores})]
    options = [] if scale == (0, 10) else scale_options(scale)
    report, svg = run(sheet, targets, options)

    top, *parts = re.split(r"^== Group \w+ ==$", report, flags=re.MULTILINE)
    groups = [check_group(part, scores, targets, spokes, biases) for part in parts]
    listed = [entry for group in groups for entry in group]
    assert sorted(dish for dish, _, _ in listed) == sorted({key[1] for key in scores})

    # The charts come in the report's order, under the same headings and with the same captions.
    outline = ["Tasting panel"]
    for letter, group in zip("ABCDE", groups):
        outline += [f"Group {letter}"] * (len(groups) > 1) + [str(dish) for dish, _, _ in group]
    assert [x.text for x in svg.iter() if x.get("class") in ("title", "heading")] == outline

    layouts = set()
    cards = [card for card in svg if with_class(card, "chart")]
    assert len(cards) == len(listed)
    check_cards_are_clear(svg, cards)
    for card, (dish, standing, order) in zip(cards, listed):
        assert " ".join(note.text for note in with_class(card, "note")) == standing
        rings = tuple(float(ring.get("r")) for ring in with_class(card, "ring"))
        names = tuple(name.text for name in with_class(card, "quality"))
        assert sorted(names) == sorted(QUALITIES) and names == order
        assert f"Spokes: {', '.join(names)}" in top.splitlines()
        layouts.add((names, rings))
        check_rings(card, rings, scale)
        check_directions(card)
        for name, spoke in zip(names, with_class(card, "spoke")):
            check_spoke(spoke, spokes.get((dish, name), UNSCORED), targets[name], rings, scale)
    assert len(layouts) == 1

    # A shortlist follows the same report, with the same charts.
    length = rng.randint(1, DISH_COUNT)
    longer, same_svg = run(sheet, targets, [f"--shortlist={length}", *options])
    shortlist = expected_shortlist(groups, dict.fromkeys(key[1] for key in sorted(scores)), length)
    assert longer == f"{report}\n== Shortlist ==\n\n{shortlist}", (longer, shortlist)
    assert ElementTree.tostring(same_svg) == ElementTree.tostring(svg)


if __name__ == "__main__":
    for seed in range(120):
        check_panel(seed, (0, 10), [with_more_absent] if seed >= 60 else [])
    for seed in range(120, 240):
        check_panel(seed, OTHER_SCALES[seed % 8], [with_more_absent] if seed >= 180 else [])
    for seed in range(240, 320):
        changes = [in_two_teams, with_more_absent] if seed >= 280 else [in_two_teams]
        check_panel(seed, OTHER_SCALES[seed % 8], changes)
    for seed in range(320, 400):
        changes = [[], [with_more_absent], [in_two_teams]][seed % 3]
        check_panel(seed, OTHER_SCALES[seed % 8], changes + [with_guests])
