# Reviews

## 2027-01-07, at 08597cd
One bug, in a rare kind of panel, and seven things for the owner to decide. The shortlist did what NOTES.md says in every run.

### Bug: a column of zeros lets unlinked tasters decide a ranking
Both dishes are exactly on target, and Ben scores 2 higher than Ana. They meet only on heat, which is absent.

    taster,dish,salt,acid,heat      dish,salt,acid,heat
    Ana,Soup,5,,0                   Soup,5,,0
    Ben,Soup,,,0                    Stew,,5,0
    Ana,Stew,,,0
    Ben,Stew,,7,0

- **Right answer:** two groups, and neither dish ranked, as with `--skip heat`. Nothing says which taster is harsher, and by rule 4 of NOTES.md a dish doesn't lose by going to the generous one. The owner called the same kind of ranking, without the zeros, wrong in part 3 of the ticket in 16790d2.
- **What it did:** one group and no warning, though both biases are `unknown`. Soup is No. 1 (0.00) and Stew No. 2 (1.00), and `--shortlist 1` has only Soup. If Ben scores the soup's salt (7) and Ana the stew's acid (5) instead, Stew wins by as much, and Soup is left off.
- The program does follow the owner's rule that zeros count when dishes are grouped. Here that rule and rule 4 conflict.

### For the owner to decide
Each of these exits with 0. Unless a header is given, it's `taster,dish,salt,heat`, and ` / ` ends a row.

1. **With `--skip`, a mistyped row can be lost or misread without a word.** NOTES.md allows all three. Should they be refused, or pointed out?
   - Ditto marks. With `--skip comments`, `taster,dish,salt,heat,comments / Ana,Soup,5,3,fine / Ben,Soup,6,4," / Cy,Soup,9,8,"` loses Cy, and shows 2 tasters. Rule 11 says that nothing in a skipped column changes the report.
   - A row pasted in with another separator, when the first column is skipped. With `--skip round`, `round,taster,dish,salt,heat / 1,Ana,Soup,5,3 / 2;Ben;Soup;9;8` loses Ben. Without it, that row is refused.
   - A short row, when the last column is skipped. With `--skip round`, `taster,dish,salt,heat,round / Ana,Soup,5,2` gives heat a 2, even if that was the round.
2. **A visitor who tastes one dish moves every average, and can change the winner.** With the target `*,5,5`, `Ana,Soup,5,4 / Ben,Soup,5,6 / Ana,Stew,3,3 / Ben,Stew,4,4` shortlists Soup, 0.00 against 1.50. Add `Cy,Soup,9,9`, and Stew, which Cy never tasted, wins by 0.17 against 1.33 and loses both marks. Two scores of one dish are enough not to be a guest. Where a chef tasted alone, one guest's single score does the same. Should someone who shares just one dish be a guest?
3. **One stranger's zero cancels a ranking, and puts the worst dish on the shortlist.** With the target `*,5,0` and `--shortlist 1`, `Ana,Soup,5,1 / Ben,Soup,6,1 / Ana,Tart,9,0 / Ben,Tart,10,0` lists Soup (0.75). Add `Cy,Tart,,0`, which changes no average, and Tart (2.25) is a group of its own and is listed too. Should zeros for an absent quality split a group?
4. **The shortlist has N for each group,** and not N in all as the ticket says. That's the open question in NOTES.md. One list would break SPEC.md, but as it is, a dish that's alone in its group is always listed, however far off.
5. **A dish that one person tasted can lead the shortlist,** which doesn't show how thin its evidence is. With the target `*,5.5,5`, `Ana,Soup,5,5 / Ben,Soup,6,5 / Ana,Stew,7,7 / Ben,Stew,7,8 / Cy,Soup,1, / Cy,Pie,1,0.5` has Pie level with Soup at 0.00, by a bias that rests on one score.
6. **A trace can be marked too high,** as README.md warns. With the target `*,5,0`, `Ana,Soup,3,3 / Ben,Soup,3,3 / Cy,Soup,8,8 / Ana,Tart,3,0 / Ben,Tart,3,0 / Di,Tart,,0.1` turns heat scores of 0, 0 and 0.1 into 1.67, ▲ too high.
7. **Two smaller ones.** Rivals' spokes that have no target can come from unlinked tasters, and the report's rows don't say so. And Turkish `Işık` and `IŞIK` count as two tasters, though names are said to match whatever their case.

### Tried, and found sound
- The 31 given cases.
- 3,000 random panels with trials, blanks, zeros and repeats, on five scales. The counts were right, and the shortlist matched one worked out from the report, and changed nothing else in it or in the SVG. 882 had mean gaps in several groups. Shuffling the rows, doubling them, adding an absent quality and adding a skipped column changed no number, and a guest's score changed no disagreement.
- Odd values of N and odd scores. CRLF, lone CRs, a byte order mark, UTF-16, tabs, a file joined to itself, and the two files swapped. Each was read rightly or refused.
- Names with markup, control characters, accents and Hebrew. The SVG stayed well formed, and one with long names and trials looked right in a browser.
- `-o` naming an input, directly or by either kind of link, or a missing folder, and a report sent to a full disk. Each was refused with the right code.
- 20,000 dishes, 20,000 tasters, 10,000 groups, 300 qualities and a chain of 5,000 tasters. Each took under 2 seconds, with its charts.

## 2027-01-07, at a81946b
The code is the same as in the review above, and this one looks where that didn't. One bug, akin to that one and as rare, and six things for the owner to decide.

### Bug: unlinked tasters can decide a ranking with no zeros at all
Both dishes are exactly on target, and Ben scores 3 higher than Ana. They never score the same thing.

    taster,dish,salt,acid,heat,crunch      dish,salt,acid,heat,crunch
    Ana,Soup,5,5,,                         Soup,5,5,5,
    Ben,Soup,,,8,                          Stew,5,,5,5
    Ana,Stew,5,,,
    Ben,Stew,,,8,8

- **Right answer:** neither dish is ranked. Nothing says which taster is harsher, and by rule 4 of NOTES.md a dish doesn't lose by going to the generous one. If Ben also scores the soup's salt (8), which links them, the dishes tie at 1.50.
- **What it did:** one group and no warning, though both biases are `unknown`. Soup is No. 1 (1.00) and Stew No. 2 (2.00), and `--shortlist 1` has only Soup. If Ben scores the soup's acid (8) and Ana the stew's crunch (5) instead, Stew wins by as much, and Soup is left off.
- The program does follow the owner's rules for groups, which conflict with rule 4 here too. Nothing is absent, so try this input on any fix for the bug above. README.md's warning about fairness only names absent qualities.

### For the owner to decide
Each of these exits with 0. Unless others are given, the header is `taster,dish,salt,heat` and the target is `*,5,5`. ` / ` ends a row.

1. **One score of another dish can decide a trial's verdict.** With `--trials trial` and the target `Soup,5,5`, `taster,dish,trial,salt,heat / Ana,Soup,v1,7,6 / Ben,Soup,v1,7,7 / Cy,Soup,v2,7,6 / Di,Soup,v2,7,7` gives both trials the same scores, and they aren't compared. Add `Ana,Pie,,,2 / Cy,Pie,,,4`, and v2 is Better, with both changes -2.00 against a margin of 0.79. Swap those two scores, and it's Worse.
   - In 400 simulated tastings of two identical recipes, with three tasters each and three qualities, 65% were called Better or Worse when one such pair of scores linked the tasters. It was 23% when the same three tasted both.
   - The margin is the one that the ticket asked for, and README.md says that it isn't a significance test. Should a verdict that rests on so thin a link say so?
2. **`NA`, `-` and `Average` are taken for tasters, and link groups that nobody links.** `Ana,Soup,5,5 / Ben,Soup,5,4 / Cy,Stew,5,5 / Di,Stew,5,4` is two groups, each 0.25 from target. Add two unsigned cards, `NA,Soup,2,2 / NA,Stew,8,8`, and the dishes are ranked together, at 3.20 and 2.80, with every spoke marked. A spreadsheet's `Average` row under each dish links them too, and counts in `n`. A blank taster is refused. Should the other marks for a missing value be?
3. **Names that look the same can count as two.**
   - With the targets `*,3,3 / Shepherd's pie,5,5`, a row for `Shepherd’s pie`, with a phone's curly apostrophe, is another dish and gets the target of `*`. So is `Soup` with a zero-width space after it.
   - `Ben` with U+200E after it is a second taster, who is also printed as `Ben`, and `n` counts both.
   - `v 1` isn't `v1`, though labels are said to match whatever their spacing. With `--control v1`, a dish with the trials `new` and `v 1` takes `new` for its control without a word, provided that another dish has a `v1`.
4. **Two qualities with identical scores can be drawn opposite each other.** With the target `dish,salt / *,5`, `taster,dish,salt,umami,heat,acid / Ana,A,2,2,1,3 / Ana,B,4,4,6,2 / Ana,C,6,6,4,8 / Ana,D,8,8,9,7` has the spokes salt, heat, umami, acid. That's the best ring over all neighbors, but it parts the closest pair, which began side by side. Is that what SPEC.md means by sitting together?
5. **Scores for heat alone can take a mark off salt.** With the target `*,5.15,5`, `Ana,Soup,5,6 / Ben,Soup,7,6 / Ana,Stew,4,3 / Ben,Stew,4,5` marks the soup too salty. Add `Cy,Soup,,3 / Cy,Stew,,1 / Di,Soup,,9 / Di,Stew,,7`, which changes no average, nor Ana's or Ben's bias. Salt's disagreement goes from 0.82 to 0.89, and the mark is gone. The ticket in 16790d2 ruled that out only for guests.
6. **Three smaller ones.**
   - Ditto marks lose rows without `--skip` too. `Ana,Soup,5,5 / ",Stew,3,3 / ",Pie,4,4` has no Stew, and a taster called `,Stew,3,3`.
   - A dish whose only target is 0 for an absent quality can't be beaten. With the targets `*,5,5 / Tart,,0`, `Ana,Soup,5,5 / Ben,Soup,6,5 / Ana,Tart,9,0 / Ben,Tart,10,0` and `--shortlist 1` list only Tart.
   - `-o out > out` keeps the charts and loses the report. `-o /dev/stdout > out` keeps both.

### Tried, and found sound
- Spoke order, on 900 random panels with related qualities. Up to 8 qualities, it was as short a ring as a search of every order found, within rounding. In 599 of the 600 with planted families, of up to 30 qualities, each family sat together.
- Charts in a browser, with 2, 3, 7 and 24 spokes, on four scales, and with trials. No labels overlapped or were cut off. The browser had no font for the Japanese, Thai and Hindi names, so their widths weren't checked.
- 4,000 tiny, sparse panels on six scales, up to the widest. None panicked, each SVG was well formed, and each trial had the numbers that it has as a dish of its own.
- 1,500 files with a properly quoted column of awkward comments, in any position and with each separator. `--skip` gave the same report and SVG as the file without it. The same files, cut short or with bytes changed, caused no panic.
- Known biases along a chain of 4,000 tasters that hangs from a dense panel. All came back right to the hundredth.
- Input from pipes, and `-o` to a pipe, a dangling link, a private file, or an input that's read as /dev/stdin. Each worked or was refused. A refused file left the old charts alone.
- Full panels of over a million scores, such as 1,000 dishes by 20 tasters by 60 qualities. Each took a second at most, with its charts.
