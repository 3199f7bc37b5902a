#!/usr/bin/env python3
"""Checks the built program's comparisons of trials against reference.py's fit, on random panels."""
import random
import re
import sys
from collections import Counter

sys.dont_write_bytecode = True
import reference
from reference import QUALITIES, UNSCORED, is_drawn_at, rounded_root, score_cells, with_class

# The recipe and the label of each of the reference's dishes.
TRIALS = [("Soup", "a"), ("Stew", ""), ("Soup", ""), ("Stew", "b"), ("Soup", "b")]
NAMES = [f"{recipe} ({label})" if label else recipe for recipe, label in TRIALS]


def with_strangers(scores, rng):
    """Has tasters that nobody else is linked to score the umami of the later dishes."""
    return {(t + 20 * (d >= 2 and q == "umami"), d, q): x for (t, d, q), x in scores.items()}


def expected_pairs(rows, label):
    """Returns each (control, trial)."""
    dishes = list(dict.fromkeys(dish for _, dish in rows))
    pairs = []
    for recipe in dict.fromkeys(TRIALS[dish][0] for dish in dishes):
        own = [dish for dish in dishes if TRIALS[dish][0] == recipe]
        control = next((dish for dish in own if TRIALS[dish][1] == label), own[0])
        pairs += [(control, trial) for trial in own if trial != control]
    return pairs


def shown(value, sign=""):
    return "-" if value is None else f"{float(value):{sign if value else ''}.2f}"


def expected_row(control, trial, is_unlinked, target):
    """Returns the cells that follow the quality's name, with "" for no mark."""
    (n, before, first), (m, after, second) = control, trial
    change = None if None in (before, after) or is_unlinked else after - before
    margin = None if None in (change, first, second) else rounded_root(first**2 + second**2)
    mark = ""
    if margin is not None and abs(change) > margin:
        mark = "▲ more" if change > 0 else "▼ less"
        gain = 0 if target is None else abs(before - target) - abs(after - target)
        mark += ", closer" if gain > margin else ", further" if -gain > margin else ""
    numbers = shown(before), n, shown(after), m, shown(target), shown(change, "+"), shown(margin)
    return [*map(str, numbers), mark]


def expected_verdict(rows, pair, spokes, targets):
    if not targets:
        return "No verdict: it has no target"
    if lacking := [q for q, row in rows.items() if q in targets and row[6] == "-"]:
        return f"No verdict: too few scores for {', '.join(lacking)}"
    distances = ([abs(spokes[dish, q][1] - aim) for q, aim in targets.items()] for dish in pair)
    before, after = (round(sum(own) / len(own), 2) for own in distances)
    moves = {row[7].partition(", ")[2] for row in rows.values()} - {""}
    if moves == {"closer"} and after < before:
        return "Better"
    if moves == {"further"} and after > before:
        return "Worse"
    return "Mixed" if moves else "No clear gain or loss"


def check_card(card, heading, verdict, rows, scale):
    for kind, words in ("heading", heading), ("verdict", verdict):
        assert " ".join(line.text for line in with_class(card, kind)) == words
    rings = [float(ring.get("r")) for ring in with_class(card, "ring")]
    for (quality, row), spoke in zip(rows.items(), with_class(card, "spoke"), strict=True):
        before, n, after, m, target, change, _, mark = row
        lines = [quality]
        for role, average, count in ("control", before, n), ("trial", after, m):
            lines.append(f"{role}: {'no score' if average == '-' else average} · n={count}")
        lines += [f"{change} {mark}"] * bool(mark)
        lines += ["tasters not linked"] * (change == "-" and "-" not in (before, after))
        assert list(spoke.itertext()) == lines, lines
        assert len(with_class(spoke, "shift")) == bool(mark), lines

        pieces = ("square", "y", 5.5), ("dot", "cy", 0), ("target", "y1", 0)
        for value, (kind, key, offset) in zip((before, after, target), pieces):
            lengths = [-float(part.get(key)) - offset for part in with_class(spoke, kind)]
            assert len(lengths) == (value != "-"), lines
            assert all(is_drawn_at(length, float(value), rings, scale) for length in lengths), lines


def check_panel(seed, scale, changes, seen):
    print("seed", seed, "scale", scale)
    rng = random.Random(seed)
    scores = reference.random_scores(rng)
    for change in changes:
        scores = change(scores, rng)
    scores = {key: reference.on_scale(score, scale) for key, score in scores.items()}
    aimed = rng.sample(QUALITIES, rng.choice([0, 1, 1, 2, 2, 3, 5]))
    targets = {quality: reference.on_scale(rng.randint(0, 10), scale) for quality in aimed}
    rows = sorted({key[:2] for key in scores})
    rng.shuffle(rows)
    label = rng.choice([None, TRIALS[rng.choice(rows)[1]][1]])
    sheet = [["taster", "dish", "trial", *QUALITIES]]
    sheet += [[taster, *TRIALS[dish], *score_cells(scores, taster, dish)] for taster, dish in rows]
    options = ["--trials", "trial", *reference.scale_options(scale)]
    options += [] if label is None else ["--control", label.upper()]
    report, svg = reference.run(sheet, {q: targets.get(q) for q in QUALITIES}, options)

    exact, _ = reference.expected_spokes(scores, scale)
    spokes = {key: (n, round(mean, 2), spread) for key, (n, mean, spread) in exact.items()}
    cells = reference.by_spoke(scores)
    present = {key: x for key, x in scores.items() if max(cells[key[1:]].values()) > scale[0]}
    circles = {key[1:]: at for at, own in enumerate(reference.by_circle(present)) for key in own}

    usual, _, section = report.partition("\n== Trials ==\n")
    order = re.search("^Spokes: (.*)", usual, re.MULTILINE)[1].split(", ")
    groups = [group.splitlines() for group in usual.split("== Group")]
    cards = [card for card in svg if with_class(card, "chart")]
    reference.check_cards_are_clear(svg, cards)
    assert len({tuple(ring.get("r") for ring in with_class(card, "ring")) for card in cards}) == 1

    pair_cards = cards[len({dish for _, dish in rows}):]
    parts = section.split("\n\n") if section else []
    for pair, part in zip(expected_pairs(rows, label), parts, strict=True):
        heading, verdict, *table = part.strip().splitlines()
        assert heading == f"{NAMES[pair[1]]} against {NAMES[pair[0]]}", heading
        seen[verdict.split(" for ")[0]] += 1
        if not any(all(NAMES[dish] in group for dish in pair) for group in groups):
            assert verdict == "Not compared: they're in different groups" and not table, part
            continue

        expected = {}
        for q in order:
            is_unlinked = len({circles[dish, q] for dish in pair if (dish, q) in circles}) > 1
            both = (spokes.get((dish, q), UNSCORED) for dish in pair)
            expected[q] = expected_row(*both, is_unlinked, targets.get(q))
            seen["unlinked"] += is_unlinked
        written = [" ".join([q, *row]).split() for q, row in expected.items()]
        assert [line.split() for line in table[1:]] == written, (part, written)
        assert verdict == expected_verdict(expected, pair, spokes, targets), part
        check_card(pair_cards.pop(0), heading, verdict, expected, scale)
    assert not pair_cards


CHANGES = [
    [],
    [reference.with_guests],
    [reference.with_more_absent],
    [with_strangers, reference.with_more_absent],
    [with_strangers, reference.in_two_teams, reference.with_guests],
]
SCALES = [(0, 10)] + reference.OTHER_SCALES
seen = Counter()
for seed in range(200):
    check_panel(seed, SCALES[seed % 9], CHANGES[seed % 5], seen)

# The panels have to reach the six verdicts, pairs in different groups and unlinked spokes.
assert len(+seen) == 8, seen
