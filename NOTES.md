# Notes

## Rules that must always hold
1. A missing score never counts as zero, in an average, in a ranking or in a picture, and never makes a quality absent.
2. Each spoke shows exactly how many tasters scored it.
3. Dishes with no chain of shared tasters between them are never ranked against each other.
4. A dish doesn't gain or lose by having been served to the generous or the harsh tasters. If they all found a quality absent, it's taken to be absent, whoever they are.
5. A difference from the target is marked when it exceeds the panel's disagreement, and only then.
6. Every chart has the same spokes, in the same order and on the same scale.
7. A quality that all of its tasters found absent is never shown above the lowest score, or marked too high.
8. Adding a quality that's absent from every dish, scored by those who already scored each dish, changes no bias and no other spoke's numbers.
9. A new taster's single score never changes a disagreement, unless its quality was absent from that dish.
10. Two dishes are ranked together only if the same sets of linked tasters gave their scores that count. Unlinked tasters never decide a ranking by having more say in one dish than in its rival.
11. Nothing in a skipped column changes the report or the charts, except that a short row or a quote that may hide a row is refused.
12. Swapping a trial and its control only reverses their changes and marks, and swaps Better with Worse.
13. No change is shown between spokes whose tasters aren't linked, unless one is absent.
14. A trial has just the numbers that it would have as a dish of its own with that target.
15. A dish's mean gap on the shortlist is the one that the rest of the report gives it.
16. Asking for a shortlist changes nothing else in the report, and nothing in the charts.
17. If everyone else scored everything, one visitor changes no average of a dish that they didn't taste.
18. Every row of scores is counted, or the file is refused, unless the scores pass for a comment. They do if they're wholly in a skipped cell of a full row, as in `2;Ben;Soup;9;8,,,,`, or of a row above the header. They also do if a ditto mark ends their row and closes a quote in a skipped cell of the row above, and their row is also short or has another separator.

## Other rules
- Names of tasters, dishes and qualities match whatever their case and spacing, and are shown as they were first typed.
- Wherever names or labels are matched, options included, `‘` and `’` match `'`, and `“` and `”` match `"`. U+00AD, U+200B to U+200F, U+202A to U+202E, U+2060 to U+2069 and U+FEFF are ignored, so a name, a heading or a label with nothing else is blank, and a row with nothing else is empty. They aren't ignored in a score.
- A taster or a dish whose name is blank, `-`, `NA` or `n/a`, whatever its case, is a mistake in the file.
- Scores, targets and results are rounded to the hundredth, and what's halfway, to nine decimal places, goes to the even one. Marks and ranks are decided on the hundredths that are shown, and equal gaps share a place.
- A taster who scores the same thing twice counts once, with the mean of their scores, and the report points it out.
- A taster has one bias, for all qualities. Someone who only underrates heat shows up as disagreement about heat.
- A spoke's disagreement is one standard deviation of its corrected scores, and never less than is usual for that quality, unless it's absent. It isn't a significance test.
- A taster shares a score when someone else scored the same quality of the same dish, and it isn't absent. Repeats are one score. A guest is a taster who shares just one, or is left with just one once other guests are left out. Unless a quality is absent, disagreements are worked out as if guests weren't on the panel. Their scores count for everything else, but for where the biases average 0.
- A visitor is a taster who scored just one dish, leaving aside absent qualities. Each trial is a dish. Visitors count for everything, but for where the biases average 0.
- Biases average 0 among the linked tasters who aren't guests, or among all of them if all are guests. The visitors among those are left out too, if there's just one or they're fewer than the rest. A taster who shared nothing isn't corrected.
- An adjusted average that would leave the scale is held at its end.
- Tasters are only linked by scoring the same quality of the same dish, where it isn't absent. Links come from all scores.
- When dishes are grouped, a dish counts only its scores for the qualities that it has a target for. If it has no such scores, it counts all of them. Its absent qualities are then dropped, unless that leaves it none. A quality that nobody scored never counts. A group still lists everyone who scored its dishes.
- Two scored dishes share a group exactly when one set of linked tasters gave all the scores that count in both, or when the same qualities count in both, and each was scored by the same sets of linked tasters in both.
- Groups are in the order of the file. A dish with no scores at all is a group by itself.
- A dish isn't ranked if it has no target, if nobody scored one of its target's qualities, or if no other dish in its group can be ranked.
- A spoke with one taster has an unknown disagreement, and is never marked. Unless its quality is absent, the same goes for one with fewer than two tasters who aren't guests, and for one whose quality's shared scores were all used up by estimating the biases.
- Qualities are related if their adjusted averages rise and fall together among a group's dishes. The first column points up, and the columns keep their order if there are too few dishes to tell. The order is the best one for up to 16 qualities, and a good one for more.
- With one or two qualities, a chart has dots but no outline.
- A target for a dish or a quality that the scores don't have is refused, and so is a second target for a dish.
- Cells may be separated by commas, semicolons, tabs or bars, and names may hold the other three. A decimal comma is accepted, except before exactly three digits.
- With `--skip NAME`, both files are read as if every column called NAME weren't there, whatever it holds, so a row with all of its cells and nothing but a comment is an empty row. NAME matches whatever its case and spacing.
- If that NAME is blank, `taster` or `dish`, or neither file has such a column, the exit code is 2, nothing is printed or saved, and the message gives `--skip` and NAME.
- A skipped cell may hold stray quotes or bytes that aren't UTF-8. A separator or a line break in it has to be quoted, as in any cell. So a cell that starts with a quote runs on to the next one, even rows later, if that ends a cell.
- In either file, a quoted cell may hide a row if it holds a line break, even a lone CR, and at least as many separators as there are between the header's cells. If its row has more cells than the header, each extra one counts as one of those separators. A row is short if it's below the header, and has anything in it and fewer cells than the header. Both counts include skipped columns. Either is a mistake on the line where its row starts, and is reported unless an earlier line has one.
- A file that has no header is refused for that, even if `--skip` or `--trials` names a column that isn't there.
- With `--trials NAME`, each dish and label is a dish of its own, called `Soup (v2)`, or `Soup` if the label is blank. `-` and `NA` are labels like any other. NAME and labels match whatever their case and spacing, and a label is shown as first typed for its dish.
- Two trials that would share a name, whatever its case and spacing, are a mistake in the file, on the line where the second first appears.
- Every trial has its dish's target, so a target for `Soup (v2)` is refused unless the dish column has that name.
- A dish's control is its trial with `--control`'s label, or else its first in the file. `--control ''` picks the blank label.
- If that NAME is blank, `taster`, `dish`, skipped or not in the scores, or no trial has the control's label, or `--control` comes without `--trials`, the exit code is 2, nothing is printed or saved, and the message gives the option and its value. NAME is checked before the scores' rows, and the label after them.
- Every other trial is compared with its control, dish by dish in the order of the file, unless they're in different groups.
- A change is the trial's adjusted average less the control's. It's unknown if either has no score, or if their tasters aren't linked and neither is absent. Its margin is the square root of the sum of the squared disagreements, to the nearest hundredth, and is unknown if they or the change are.
- A change that's larger than its margin is marked more or less, and also closer or further if the distance from target changed by more than the margin.
- A trial gets no verdict if it has no target, or if one of its target's qualities has no margin. It's Better if something is closer, nothing is further and its mean gap is smaller, and Worse in the reverse case. Otherwise it's Mixed if anything is closer or further, and else there's no clear gain or loss.
- Each compared pair gets a chart after the usual ones, on the same axes. It marks changes, and leaves differences from the target to the two dishes' own charts. A spoke whose tasters aren't linked says so.
- With `--shortlist N`, the report ends, after any trials, with each group's N smallest mean gaps as they're shown, and any that tie with the last. Equal ones keep the order of the file. A dish with no mean gap is left off, and one with a mean gap but no rival is listed.
- If several groups have mean gaps, the shortlist repeats the warning about groups, and has a table for each, under its usual name and in the report's order. If just one has, its table stands alone, and if none has, it says `No dish has a mean gap.`
- That N is in digits, with an optional `+`, and is 1 or more, however large. For anything else, even `2.0`, the exit code is 2 before either file is read, nothing is printed or saved, and the message gives `--shortlist` and N.
- The report follows the charts if both go to standard output.
