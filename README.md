# radar

radar is a command for chefs who ask a panel to score their dishes for qualities such as salt, acid and heat. Some tasters are harsh and some are generous, and nobody tastes everything, so a plain average depends on who was served what. radar corrects for that, reports how close each dish came to its target, and draws each dish as a radar chart with one spoke for each quality.

## Four words that the report uses
- A taster's **bias** is how far above or below the others they tend to score. It's estimated from the scores that they share, which are those where someone else scored the same quality of the same dish. Each taster's bias is taken off their scores before they're averaged.
- The **disagreement** is how much the tasters still differ about a quality after that. A difference from the target is only marked if it's larger than the disagreement.
- A dish's **mean gap** is its average distance from its target, over the qualities that have one. The dish with the smallest mean gap ranks first.
- A **group** is a set of dishes that can be ranked against each other. Tasters are *linked* if they share a score, or if a chain of shared scores joins them, and only then can their biases be compared. So dishes that went to tasters who aren't linked are put in different groups.

## An example
You need two CSV files. The scores, in examples/small/scores.csv, have a row for each tasting and a column for each quality. Cy gave no score for the ramen's heat, and that never counts as zero.

    taster,dish,salt,acid,heat
    Ana,Ramen,6,2,3
    Ben,Ramen,9,4,6
    Cy,Ramen,8,4,
    Ana,Laksa,5,4,5
    Cy,Laksa,6,6,7
    Ben,Slaw,5,9,3
    Cy,Slaw,4,7,3

The targets, in examples/small/targets.csv, have a row for each dish. The row `*` is for the dishes that have none, and a blank means that any level will do.

    dish,salt,acid,heat
    *,6,4,5
    Laksa,6,,7

Build the program and run it from this folder.

    stet build
    tmp/main examples/small/scores.csv examples/small/targets.csv -o tmp/charts.svg

That saves all the charts in one SVG file, and prints a report that begins like this.

    Scale: 0 to 10
    Spokes: salt, acid, heat

    == Group A ==

    Taster  Dishes  Shared   Bias
    Ana          2       2  -1.49
    Ben          2       2  +1.18
    Cy           3       3  +0.31

    Laksa
    No. 1 of 3 in its group · mean gap 0.25
    Quality  Tasters   Raw  Adjusted  Target    Gap  Disagreement
    salt           2  5.50      6.09    6.00  +0.09          0.62
    acid           2  5.00      5.59       -      -          0.57
    heat           2  6.00      6.59    7.00  -0.41          0.43

    Ramen
    No. 2 of 3 in its group · mean gap 0.90
    Quality  Tasters   Raw  Adjusted  Target    Gap  Disagreement
    salt           3  7.67      7.67    6.00  +1.67          0.34  ▲ too high
    acid           3  3.33      3.33    4.00  -0.67          0.57  ▼ too low
    heat           2  4.50      4.65    5.00  -0.35          0.43

Ana is harsh, and she was one of the laksa's two tasters, so its adjusted averages are above its raw ones. The ramen's salt is 1.67 over its target, which is more than the disagreement of 0.34, so it's marked. In the table of tasters, Dishes is how many of the group's dishes each one scored, and Shared is in how many of those they shared a score.

Leave out `-o` to get the report alone. The scale is 0 to 10, unless you add something like `--min 1 --max 9`. For a larger panel with two groups, try examples/scores.csv with examples/targets.csv.

## Reading a chart
- The green shape is the dish, and the dashed one is its target.
- Each spoke's label gives its adjusted average and `n`, which is its number of tasters. Where nobody gave a score, the shape has a gap.
- The pale bar is the disagreement, on each side of the average. If the target lies beyond it, the spoke is marked ▲ for too much or ▼ for too little.
- A hollow dot means that there are too few scores to measure the disagreement, so that spoke is never marked.

## Preparing the files
Both files have to be UTF-8. A blank, `-`, `NA` or `n/a` is a missing score, and is refused as the name of a taster or a dish.

Names and labels match whatever their case, extra spaces, curly or straight quotes and the usual invisible characters, and are shown as first typed. But `v 1` isn't `v1`, and a row signed `Average` counts as a taster.

**Any other column of numbers is taken for a quality.** A `round` column would get a spoke and shrink the biases, and a column of comments would get the file refused. Leave them out of both files with `--skip round --skip comments`.

So that no row goes missing, a file is refused for either of these, even in a skipped column:
- A row below the header has something in it, but has fewer cells than the header.
- A quoted cell has a line break and at least as many separators as the header has, which is what two ditto marks (`"`) make. If its row has more cells than the header, each extra one counts as one of those separators.

**Scores can still pass for a comment, and then they aren't counted.** That happens if they're wholly in a skipped cell of a full row, as in `2;Ben;Soup;9;8,,,,`, or of a row above the header. It also happens if a ditto mark ends their row and closes a quote from the row above, and their row is also short or has another separator.

## Trials
To find out whether a new trial beat the old recipe, give the scores a column of labels, as examples/small/trials.csv does.

    taster,dish,trial,salt,acid,heat
    Ana,Laksa,v1,8,4,6
    Ben,Laksa,v1,9,6,8
    Ana,Laksa,v2,5,5,6
    Ben,Laksa,v2,7,6,7

Name that column with `--trials`.

    tmp/main examples/small/trials.csv examples/small/targets.csv --trials trial

Each dish and label is then a dish of its own, such as `Laksa (v2)`, with the target of `Laksa`. After the groups, the report compares each trial with its *control*. That's the trial whose label you give, as in `--control v1`, or else its dish's first in the file.

    == Trials ==

    Laksa (v2) against Laksa (v1)
    Better
    Quality  Control  n  Trial  n  Target  Change  Margin
    salt        8.50  2   6.00  2    6.00   -2.50    0.55  ▼ less, closer
    acid        5.00  2   5.50  2       -   +0.50    0.55
    heat        7.00  2   6.50  2    7.00   -0.50    0.55

- The *change* is the trial's adjusted average less the control's, and the *margin* combines their two disagreements. A change that's larger than its margin is marked as more or less. It's also *closer* or *further* if the distance from target changed by more than the margin.
- A trial is *Better* if something is closer, nothing is further and its mean gap is smaller, and *Worse* in the reverse case. Otherwise it's *Mixed* if anything is closer or further, and else it has *no clear gain or loss*. There's no verdict without a target, or unless each of the target's qualities has a margin.
- Trials in different groups aren't compared.
- Each compared pair gets a chart, after the usual ones. The trial is the thin green shape with dots, and the control is the broad tan one with squares. A purple bar joins them where the change is marked.

## A shortlist
Add `--shortlist` and any whole number from 1 up, to list that many of the dishes that came closest to their targets.

    tmp/main examples/small/scores.csv examples/small/targets.csv --shortlist 2

The report then ends like this.

    == Shortlist ==

    Dish   Mean gap
    Laksa      0.25
    Ramen      0.90

- The smallest mean gap comes first, and equal ones keep the order of the file. Any dish that ties with the last is listed too, and a dish with no mean gap is left off. With `--trials`, each trial counts as a dish.
- **If several groups have mean gaps, each gets a shortlist of its own,** under its name. On one list, a dish could win just because of who tasted it.

## Limits of the correction
- **A ranking or a verdict may rest on one shared score,** so it's best that the same people taste a trial and its control.
- Neither a disagreement nor a margin is a significance test.
- The panel's overall harshness isn't corrected, so it still moves the gaps from target, and can change the ranking. One newcomer who tastes a single dish is kept from shifting it where possible, but **someone who tastes two dishes can still move every average.**
- A quality is *absent* from a dish if it has at least one score there, and every one, repeats included, is the scale's lowest. It then stays at that score, and doesn't count as shared. Every other spoke is corrected, even if just one score is above the lowest, or all are full marks. So a trace of heat can come out higher than anyone scored it, and full marks from generous tasters come out below the top. The report has the raw average beside it.
- Dishes are grouped by the scores that they're ranked on, so a dish's other spokes may not be comparable with its rivals'.

## Exit codes
The exit code is 1 for a mistake in a file, which is reported with its line. It's 2 for a file that can't be read, or for a wrong option, such as a `--skip` or `--trials` that names no column, a `--control` that no trial has or a `--shortlist` of 0. It's 3 if the output couldn't be written.

## What's proved, and what's tested
A rule that's *proved* holds for every input, and `stet prove` checks that. One that's *tested* has only been tried on examples and on random panels, by `stet test --scripts`.

In short, it's proved that a missing score never counts, that each spoke has its exact number of tasters, that marks, ranks and verdicts follow from the numbers, and that dishes with no chain of shared tasters are never ranked together. The biases are checked on every run. Splitting the files into cells, working out the disagreements, and most of the printing and drawing are only tested.

The rest of this section gives the details. It speaks of *guests* and *visitors*, who are tasters with very few scores, and of the scores that *count* when dishes are grouped. [NOTES.md](NOTES.md) defines those, and has the finer rules.

The proofs cover every run that finishes. That a run does finish, without a panic, is only tested, and so is the rounding of scores, averages and biases to the hundredth.

**Proved about reading**
- A score is missing exactly when its cell is blank, `-`, `NA` or `n/a`. Any other is the number under its quality's heading, rounded, and is on the scale. So is every target.
- Every row counts once, for the taster, the dish and the trial that it names. A spoke's tasters are just those who gave it a score, each with the sum and the number of their scores.
- No two trials have the same name, and all the trials of a dish have the same target.
- A quality is absent exactly when it has a score and every one, repeats included, is the lowest.

These start from the cells. Refusing short rows and quotes that may hide a row, cutting out the columns that `--skip` names, splitting the text into cells, skipping empty rows, telling which spellings are one name, telling the columns of names and labels from those of qualities, and matching targets to dishes and qualities are only tested.

**Proved about the results**
- A spoke's count is its number of tasters. A quality that nobody scored has no average and no mark, and if it has a target, the dish isn't ranked.
- Every average is on the scale. An absent quality's is the lowest score, with a disagreement of 0.00 from two or more tasters, and it's never marked too high. Any other average is the mean of each taster's score less their own bias, rounded and held at the scale's ends. The biases that go to the report are those same ones, rounded.
- A spoke is marked exactly when its disagreement is known, and its average differs from its target by more than that.
- A mean gap is the mean distance from the target, to the nearest hundredth. A dish's place depends only on the mean gaps in its own group, and is better than that of any rival with a larger gap.
- A group never has two scored dishes with no chain of shared tasters between them.
- Tasters who aren't linked to the rest have the same say in any two dishes of a group. They gave none of the scores that count in either, or all of them in both, or else the same qualities count in both and they scored the same ones.
- If two dishes in a group both have a target for a quality, and it's absent from neither, all who scored it in them are linked. For a dish with no score for any quality with a target, that goes for all of its qualities.
- The report and the charts work from a list that has every dish once, in its own group, by place and with the unranked last. Groups are in the order of the file.
- Every dish has the same spokes in the same order, as many as there are qualities.

**That doesn't prove that a ranking is fair.** A link may be one shared score, and how harsh a set of linked tasters is as a whole still moves the gaps from target.

These are only tested:
- The size of a disagreement and whether it's known, unless its quality is absent. The marks, and the trials' margins and verdicts, all rest on it.
- Finding the guests and the visitors, finding every link, and which biases are shown as unknown.
- That dishes which can be compared do share a group, and that related spokes sit together.
- That an absent quality changes no other spoke and no bias.
- That a guest's single score changes no disagreement, unless its quality was absent. Nor does it change an average, if someone who isn't a guest scored the same thing.
- That if everyone else scored everything, one visitor changes no average of a dish that they didn't taste.

**Proved about trials**
- A trial's control is another trial of the same dish. The two are compared exactly when they're in one group, on the numbers that each has as a dish.
- A change is the difference between the two averages. There's none if either is missing, or between spokes whose tasters aren't linked, unless one is absent.
- A margin is the root of the sum of the squared disagreements, to the nearest hundredth. A change is marked more or less exactly when it's larger than its margin, and closer or further exactly when the distance from target changed by more than that. The verdict follows the rules under [Trials](#trials).
- Swapping a trial and its control keeps the margins, reverses the changes and marks, and swaps Better with Worse.

Which trial is the control, that every other is paired with it and in what order, and that linked spokes do get a change are only tested. So is that a trial's numbers are those of a dish that was given its own name and target row.

**Proved about the shortlist**
- Each group has its own list, and no list has dishes from two groups.
- A dish is on its group's list exactly when it has a mean gap, and fewer than N dishes in that group have a smaller one. It's there once, in order of mean gap and then of the file.
- Its row has its name, and the mean gap that it's ranked by.

Reading N, and printing each list as a table of its own under the right group's name, are only tested. So is that the rest of the report prints the same mean gap, and that asking for a shortlist changes nothing else.

**Proved about the output**
- Every chart, a pair's too, is drawn on one set of axes, on the scale that was asked for, with its spokes named in one order.
- On a dish's chart, a spoke has a dot just when it has a score, at its average.
- A spoke's label and its row in the report have its count, and have a mark just when it does. The row has its average, or a dash.
- For a pair, a spoke's label and its row have both counts, and have a mark just when its change does.

The dots, labels and rows are proved one at a time. Putting each under the right group, dish and quality is only tested, and so is all the rest of the report and the SVG. That includes the other printed numbers, such as places, biases and changes, the outlines, a pair's dots and squares, the wording of its marks and verdict, and turning a value into pixels.

**Checked on every run**, which ends in a panic if one fails
- The biases are the least-squares fit. Once corrected, no taster is on average above or below those who scored the same things. Linked tasters' biases also average 0, leaving out guests and visitors as NOTES.md describes. The check allows each taster 0.001 for rounding on a scale of 0 to 10, which could add up along a chain of tasters.
- No spoke is repeated.

Tests on panels whose true levels are known check that, in a quality that they have targets for, a group's dishes differ by just their true levels, whoever was served them.

test/reference.py compares the report and the SVG, to the last digit, with a separate fit in exact fractions, on nine scales, and test/trials.py does the same for trials. test/large.sh runs 2,000 tasters and 2,000 dishes, with and without trials, and with a shortlist.
