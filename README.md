# radar

Corrects tasting scores for harsh and generous tasters, and draws each dish against its target as a radar chart.

    stet build
    tmp/main examples/scores.csv examples/targets.csv -o tmp/charts.svg

That prints each taster's bias and each dish's numbers, and saves all the charts in one SVG file. Leave out `-o` for the report alone. The scale is 0 to 10, unless you add something like `--min 1 --max 9`.

## The two files
Both are UTF-8 CSV. The scores have a row for each tasting, and a column for each quality. A blank, `-`, `NA` or `n/a` is a missing score.

    taster,dish,salt,acid,heat
    Ana,Ramen,7,2,
    Ben,Ramen,9,4,5
    Ben,Laksa,6,5,8

The targets have a row for each dish. The row `*` is for dishes that have none, and a blank means that any level will do.

    dish,salt,acid,heat
    *,6,4,5
    Laksa,6,,7

The exit code is 1 for a mistake in a file, which is reported with its line, 2 for a wrong option or a file that can't be read, and 3 if the output couldn't be written.

## Reading a chart
- The green shape is the dish, and the dashed one is its target. `n` is the number of tasters. Where nobody gave a score, the shape has a gap.
- Averages are adjusted by each taster's bias, which is a least-squares fit to the dishes that they shared.
- A quality is *absent* from a dish if it has at least one score there, and every one, repeats included, is the scale's lowest. Its average is then that score, whoever tasted it, and its disagreement is 0.00, or unknown with one taster.
- An absent quality says nothing about who is harsh. Its scores count as blank for the biases, the Shared column, which tasters are linked and every other spoke's disagreement. Its tasters still count as having scored the dish, in the Dishes column and when dishes are grouped.
- Every other spoke is corrected, even if just one score is above the lowest, or all are full marks. So a trace of heat can come out higher than anyone scored it, and full marks from generous tasters come out below the top. The report has the raw average beside it.
- The pale bar is the panel's disagreement, on each side of the average. A target beyond it is marked ▲ if the dish has too much, or ▼ if it has too little. A hollow dot has too few scores to tell.
- Dishes are ranked by their mean gap from target, but only within a group that shared tasters link.

[NOTES.md](NOTES.md) has the finer rules.

## What's proved, and what's tested
These are proved, for the results from which the report and the charts are made:
- Recording a missing score changes nothing, and recording a real one adds just its taster. A spoke's count is the number of tasters recorded for it, and its label has that count.
- A quality that nobody scored has no average and no mark, and if it has a target, the dish isn't ranked.
- A quality that's found to be absent has the lowest score as its average, and a disagreement of 0.00 with two or more tasters. It's never marked too high against a target on the scale. One that nobody scored is never absent.
- A dish's place depends only on its own group, and a group never has two scored dishes with no chain of shared tasters between them.
- A spoke is marked exactly when its average differs from its target by more than its disagreement.
- Every dish has the same spokes in the same order, as many as there are qualities. That none is repeated is checked on every run.

The rest is only tested: reading the files, finding which qualities are absent, that those change no bias and no other spoke, the values of the biases, the gaps and the other averages and disagreements, that linked dishes do share a group, the choice of order, the shared scale, and the printing and drawing. test/reference.py compares the finished SVG with a separate fit in exact fractions, and test/large.sh runs 2,000 tasters and 2,000 dishes.
