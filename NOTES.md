# Notes

## Rules that must always hold
1. A missing score never counts as zero, in an average, in a ranking or in a picture, and never makes a quality absent.
2. Each spoke shows exactly how many tasters scored it.
3. Two dishes are ranked together only if a chain of shared tasters joins them, and the same sets of linked tasters gave their scores that count. Unlinked tasters never decide a ranking by having more say in one dish than in its rival.
4. A dish doesn't gain or lose by having been served to the generous or the harsh tasters.
5. A difference from the target is marked when it exceeds the panel's disagreement, and only then.
6. Every chart has the same spokes, in the same order and on the same scale.
7. A quality that all of its tasters found absent, whoever they are, is never shown above the lowest score or marked too high. Adding one that's absent from every dish, scored by those who already scored each dish, changes no bias and no other spoke's numbers.
8. A new taster's single score never changes a disagreement, unless its quality was absent from that dish.
9. If everyone else scored everything, one visitor changes no average of a dish that they didn't taste.
10. A trial has just the numbers that it would have as a dish of its own with that target.
11. Swapping a trial and its control only reverses their changes and marks, and swaps Better with Worse.
12. No change is shown between spokes whose tasters aren't linked, unless one is absent.
13. A shortlist has the mean gaps that the rest of the report gives, and asking for one changes nothing else in the report or the charts.
14. Nothing in a skipped column changes the report or the charts, except that a short row or a quote that may hide a row is refused.
15. Every row of scores is counted, or the file is refused, unless the scores pass for a comment. They do if they're wholly in a skipped cell of a full row, or of a row above the header. They also do if a ditto mark ends their row and closes a quote from the row above, and their row is also short or has another separator.

## Other rules
These are the ones that neither SPEC.md nor README.md gives.

### Reading the files
- Cells may be separated by commas, semicolons, tabs or bars, and names may hold the other three. A decimal comma is accepted, except before exactly three digits.
- Names in options match as those in the files do. `‘` and `’` match `'`, and `“` and `”` match `"`. U+00AD, U+200B to U+200F, U+202A to U+202E, U+2060 to U+2069 and U+FEFF are ignored, so a name, a heading or a label with nothing else is blank, and a row with nothing else is empty. They aren't ignored in a score.
- `NA` and `n/a` mean the same in any case, as a score or as a name.
- A target for a dish or a quality that the scores don't have is refused, and so is a second target for a dish.
- `--skip NAME` leaves out every column called NAME, whatever it holds, so a row with all of its cells and nothing but a comment is an empty row.
- A skipped cell may hold stray quotes or bytes that aren't UTF-8. A separator or a line break in it has to be quoted, as in any cell. So a cell that starts with a quote runs on to the next one, even rows later, if that ends a cell.
- In the checks for a short row and for a quote that may hide a row, a lone CR is a line break, and the counts include skipped columns. A row's extra cells count toward its quoted cell's separators. In either file, the mistake is on the line where its row starts, and is reported unless an earlier line has one.

### Tasters and biases
- A taster who scores the same thing twice counts once, with the mean of their scores, and the report points it out.
- A taster has one bias, for all qualities. Someone who only underrates heat shows up as disagreement about heat. A taster who shared nothing isn't corrected.
- An absent quality's scores count as blank for the biases, the Shared column, which tasters are linked and every other spoke's disagreement. Its tasters still count in the Dishes column.
- A *guest* is a taster who shares just one score, or is left with just one once other guests are left out. Repeats are one score. Unless a quality is absent, disagreements are worked out as if guests weren't on the panel, though they count in `n` and the averages.
- A *visitor* is a taster who scored just one dish or trial, leaving aside absent qualities.
- The *baseline* of a set of linked tasters is those whose biases average 0. It leaves out the guests, unless all are guests. It then leaves out the visitors, if there's just one or they're fewer than the rest.

### Spokes
- Scores, targets and results are rounded to the hundredth, and what's halfway, to nine decimal places, goes to the even one. Marks, ranks and the shortlist are decided on the hundredths that are shown, and equal gaps share a place.
- A spoke's disagreement is one standard deviation of its corrected scores, and never less than is usual for that quality, unless it's absent.
- A spoke with one taster has an unknown disagreement. Unless its quality is absent, so does one with fewer than two tasters who aren't guests, and one whose quality's shared scores were all used up by estimating the biases.
- Qualities are related if their adjusted averages rise and fall together among a group's dishes. The first column points up, and the columns keep their order if there are too few dishes to tell. The order is the best one for up to 16 qualities, and a good one for more.
- With one or two qualities, a chart has dots but no outline.

### Groups and ranks
- A dish's scores that *count* are those for the qualities that it has a target for, or all of them if it has no such scores. Its absent qualities are then dropped, unless that leaves it none. A quality that nobody scored never counts. Scores that don't count can link tasters, and a group lists everyone who scored its dishes.
- Two scored dishes share a group exactly when one set of linked tasters gave all the scores that count in both, or when the same qualities count in both, and each was scored by the same sets of linked tasters in both. A dish with no scores at all is a group by itself.
- A dish isn't ranked if it has no target, if nobody scored one of its target's qualities, or if no other dish in its group can be ranked.

### Trials
- A trial with a blank label has its dish's plain name, and `--control ''` picks it. `-` and `NA` are labels like any other, and a label is shown as first typed for its dish.
- Two trials that would share a name are a mistake in the file, on the line where the second first appears.
- A target for `Soup (v2)` is refused unless the dish column has that name.
- The comparisons go dish by dish, in the order of the file.
- A margin is unknown if its change or either disagreement is.
- A pair's chart marks changes, and leaves differences from the target to the two dishes' own charts. A spoke whose tasters aren't linked says so.

### The shortlist
- It follows any trials, and may list a dish that has a mean gap but no rival.
- If several groups have mean gaps, it repeats the warning about groups, and has their tables in the report's order. If just one has, its table has no heading, and if none has, it says `No dish has a mean gap.`

### Options and output
- After a wrong `--skip`, `--trials`, `--control` or `--shortlist`, nothing is printed or saved, and the message gives the option and its value.
- Neither `--skip` nor `--trials` may name a blank, `taster` or `dish`. A skipped column has to be in one of the files. The trials' column has to be in the scores, and not skipped, and `--control` needs `--trials`.
- The trials' column is looked for before the scores' rows are read, and the control's label after them. A file that has no header is refused for that, even if `--skip` or `--trials` names a column that isn't there.
- The N of `--shortlist` is in digits, with an optional `+`, and may be however large. Anything else, even `2.0`, is refused before either file is read.
- The report follows the charts if both go to standard output.
