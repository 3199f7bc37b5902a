# radar

Corrects tasting scores for harsh and generous tasters, and draws each dish against its target as a radar chart.

    stet build
    tmp/main examples/scores.csv examples/targets.csv -o tmp/charts.svg

That prints each taster's bias and each dish's numbers, and saves all the charts in one SVG file. Leave out `-o` for the report alone. The scale is 0 to 10, unless you add something like `--min 1 --max 9`.

## The two files
Both are UTF-8 CSV. The scores have a row for each tasting, and a column for each quality. A blank, `-`, `NA` or `n/a` is a missing score, and is refused as the name of a taster or a dish.

    taster,dish,salt,acid,heat
    Ana,Ramen,7,2,
    Ben,Ramen,9,4,5
    Ben,Laksa,6,5,8

The targets have a row for each dish. The row `*` is for dishes that have none, and a blank means that any level will do.

    dish,salt,acid,heat
    *,6,4,5
    Laksa,6,,7

Names and labels match whatever their case, extra spaces, curly or straight quotes and the usual invisible characters, and are shown as first typed. But `v 1` isn't `v1`, and a row signed `Average` counts as a taster.

**Any other column of numbers is taken for a quality.** A `round` column would get a spoke and shrink the biases, and a column of comments would get the file refused. Leave them out of both files with `--skip round --skip comments`.

So that no row goes missing, two things get a file refused, even in a skipped column:
- A row below the header with anything in it, and fewer cells than the header.
- A quoted cell with a line break and at least as many separators as the header has, which is what two ditto marks (`"`) make.

Scores can still pass for a comment, and then they aren't counted. That happens if they're wholly in a skipped cell of a full row or of a row above the header. It also happens if a ditto mark ends their row and closes a quote from the row above, and their row is also short or has another separator.

## Trials
To find out whether a new trial beat the old recipe, give the scores a column of labels, and name it with `--trials trial`.

    taster,dish,trial,salt,heat
    Ana,Soup,v1,7,3
    Ana,Soup,v2,4,4

Each dish and label is then a dish of its own, such as `Soup (v2)`, with the target of `Soup`. After the groups, the report has each trial against its control, which is the one that `--control v1` names, or else its dish's first in the file.

    Soup (v2) against Soup (v1)
    Better
    Quality  Control  n  Trial  n  Target  Change  Margin
    salt        7.67  3   4.98  2    5.00   -2.69    0.62  ▼ less, closer
    heat        4.00  3   4.48  2    4.00   +0.48    0.49

- The margin combines the two disagreements, and a larger change is marked. It's also *closer* or *further* if the distance from target changed by more than the margin. That isn't a significance test.
- A trial is *Better* if something is closer, nothing is further and its mean gap is smaller, and *Worse* in the reverse case. Any other with something closer or further is *Mixed*. There's no verdict without a target, or unless each of its qualities has a margin.
- Trials in different groups aren't compared. Nor is a spoke whose two sets of tasters aren't linked, unless the quality is absent from one.
- **A ranking or a verdict may rest on one shared score,** so it's best that the same people taste a trial and its control.
- Each compared pair gets a chart, after the usual ones. The trial is the thin green shape with dots, and the control is the broad tan one with squares. A purple bar joins them where the change is marked.

## A shortlist
Add `--shortlist 2`, or any whole number from 1 up, to end the report with that many of the dishes that came closest to their targets. Nothing else in the report or the charts changes.

    == Shortlist ==

    Dish              Mean gap
    Pea and ham soup      0.25
    Laksa                 0.37

- The smallest mean gap comes first, and equal ones keep the order of the file. Any dish that ties with the last is listed too, and a dish with no mean gap is left off. With `--trials`, each trial counts as a dish.
- **If several groups have mean gaps, each gets a shortlist of its own,** under its name. Shared tasters don't link them well enough to compare, so on one list a dish could win just because of who tasted it.

## Exit codes
The exit code is 1 for a mistake in a file, which is reported with its line, 2 for a wrong option, such as a `--skip` or `--trials` that names no column, a `--control` that no trial has or a `--shortlist` of 0, or a file that can't be read, and 3 if the output couldn't be written.

## Reading a chart
- The green shape is the dish, and the dashed one is its target. `n` is the number of tasters. Where nobody gave a score, the shape has a gap.
- Averages are adjusted by each taster's bias, which is a least-squares fit to the dishes that they shared.
- A quality is *absent* from a dish if it has at least one score there, and every one, repeats included, is the scale's lowest. Its average is then that score, whoever tasted it, and its disagreement is 0.00, or unknown with one taster.
- An absent quality says nothing about who is harsh. Its scores count as blank for the biases, the Shared column, which tasters are linked and every other spoke's disagreement. Its tasters still count as having scored the dish, in the Dishes column and when dishes are grouped.
- Every other spoke is corrected, even if just one score is above the lowest, or all are full marks. So a trace of heat can come out higher than anyone scored it, and full marks from generous tasters come out below the top. The report has the raw average beside it.
- The pale bar is the panel's disagreement, on each side of the average. A target beyond it is marked ▲ if the dish has too much, or ▼ if it has too little. A hollow dot has too few scores to tell.
- A guest who shares just one score with the others counts in `n` and the average, but not in the disagreement, since their bias would explain whatever they said. The biases average 0 without the guests, unless there's nobody else, so a guest doesn't move everyone's averages.
- A *visitor*, who scored just one dish or trial apart from absent qualities, is left out of the biases' average too, and counts for everything else. Several are left out only if they're fewer than the rest of those in that average. **Someone who tastes two dishes can still move every average.**
- Dishes are ranked by their mean gap from target, but only within a group. Two dishes share a group if one set of linked tasters gave all the scores that count in both, or if the same qualities count in both and each went to the same sets of linked tasters.
- A dish's scores that *count* are those for the qualities that it has a target for, or all of them if there are no such scores. Its absent qualities are then dropped, unless that leaves it none. Its other spokes may not be comparable with its rivals'.

[NOTES.md](NOTES.md) has the finer rules.

## What's proved, and what's tested
The proofs cover every run that finishes. That a run does finish, without a panic, is only tested, and so is the rounding of scores, averages and biases to the hundredth.

Two tasters are *linked* if they scored the same quality of the same dish and it isn't absent, or if a chain of such pairs joins them. Only then can their biases be compared.

**Proved about reading**
- A score is missing exactly when its cell is blank, `-`, `NA` or `n/a`. Any other is the number under its quality's heading, rounded, and is on the scale. So is every target.
- Every row counts once, for the taster, the dish and the trial that it names. A spoke's tasters are just those who gave it a score, each with the sum and the number of their scores.
- No two trials have the same name, and all the trials of a dish have the same target.
- A quality is absent exactly when it has a score and every one, repeats included, is the lowest.

These start from the cells. Refusing short rows and quotes that may hide a row, cutting out the columns that `--skip` names, splitting the text into cells, skipping empty rows, telling which spellings are one name, telling the columns of names and labels from those of qualities, and matching targets to dishes and qualities are only tested.

**Proved about the results**
- A spoke's count is its number of tasters. A quality that nobody scored has no average and no mark, and if it has a target, the dish isn't ranked.
- Every average is on the scale. An absent quality's is the lowest score, with a disagreement of 0.00 from two or more tasters, and it's never marked too high. Any other average is the mean of each taster's score less their own bias, rounded and held at the scale's ends. The biases that go to the report are those same ones, rounded.
- A spoke is marked exactly when its disagreement is known, and its average differs from its target by more than that.
- A mean gap is the mean distance from the target, to the nearest hundredth. A dish's place depends only on the mean gaps in its own group, and is better than that of any rival with a larger gap.
- A group never has two scored dishes with no chain of shared tasters between them.
- Tasters who aren't linked to the rest have the same say in any two dishes of a group. They gave none of the scores that count in either, or all of them in both, or else the same qualities count in both and they scored the same ones.
- If two dishes in a group both have a target for a quality, and it's absent from neither, all who scored it in them are linked. For a dish with no score for any quality with a target, that goes for all of its qualities.
- The report and the charts work from a list that has every dish once, in its own group, by place and with the unranked last. Groups are in the order of the file.
- Every dish has the same spokes in the same order, as many as there are qualities.

**That doesn't prove that a ranking is fair.** A link may be one shared score, and how harsh a set of linked tasters is as a whole still moves the gaps from target.

These are only tested:
- The size of a disagreement and whether it's known, unless its quality is absent. The marks, and the trials' margins and verdicts, all rest on it.
- Finding the guests and the visitors, finding every link, and which biases are shown as unknown.
- That dishes which can be compared do share a group, and that related spokes sit together.
- That an absent quality changes no other spoke and no bias.
- That a guest's single score changes no disagreement, unless its quality was absent. Nor does it change an average, if someone who isn't a guest scored the same thing.
- That if everyone else scored everything, one visitor changes no average of a dish that they didn't taste.

**Proved about trials**
- A trial's control is another trial of the same dish. The two are compared exactly when they're in one group, on the numbers that each has as a dish.
- A change is the difference between the two averages. There's none if either is missing, or between spokes whose tasters aren't linked, unless one is absent.
- A margin is the root of the sum of the squared disagreements, to the nearest hundredth. A change is marked more or less exactly when it's larger than its margin, and closer or further exactly when the distance from target changed by more than that. The verdict follows the rules under [Trials](#trials).
- Swapping a trial and its control keeps the margins, reverses the changes and marks, and swaps Better with Worse.

Which trial is the control, that every other is paired with it and in what order, and that linked spokes do get a change are only tested. So is that a trial's numbers are those of a dish that was given its own name and target row.

**Proved about the shortlist**
- Each group has its own list, and no list has dishes from two groups.
- A dish is on its group's list exactly when it has a mean gap, and fewer than N dishes in that group have a smaller one. It's there once, in order of mean gap and then of the file.
- Its row has its name, and the mean gap that it's ranked by.

Reading N, and printing each list as a table of its own under the right group's name, are only tested. So is that the rest of the report prints the same mean gap, and that asking for a shortlist changes nothing else.

**Proved about the output**
- Every chart, a pair's too, is drawn on one set of axes, on the scale that was asked for, with its spokes named in one order.
- On a dish's chart, a spoke has a dot just when it has a score, at its average.
- A spoke's label and its row in the report have its count, and have a mark just when it does. The row has its average, or a dash.
- For a pair, a spoke's label and its row have both counts, and have a mark just when its change does.

The dots, labels and rows are proved one at a time. Putting each under the right group, dish and quality is only tested, and so is all the rest of the report and the SVG. That includes the other printed numbers, such as places, biases and changes, the outlines, a pair's dots and squares, the wording of its marks and verdict, and turning a value into pixels.

**Checked on every run**, which ends in a panic if one fails
- The biases are the least-squares fit: once corrected, no taster is on average above or below those who scored the same things. Linked tasters' biases also average 0, leaving out guests and visitors as described above. The check allows each taster 0.001 for rounding on a scale of 0 to 10, which could add up along a chain of tasters.
- No spoke is repeated.

Tests on panels whose true levels are known check that, in a quality that they have targets for, a group's dishes differ by just their true levels, whoever was served them. The panel's overall harshness isn't corrected, so it still moves the gaps from target, and can change the ranking.

test/reference.py compares the report and the SVG, to the last digit, with a separate fit in exact fractions, on nine scales, and test/trials.py does the same for trials. test/large.sh runs 2,000 tasters and 2,000 dishes, with and without trials, and with a shortlist.
