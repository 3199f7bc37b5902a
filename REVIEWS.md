# Reviews

## 2027-01-07, at 08597cd
One bug, in a rare kind of panel, and seven things for the owner to decide. The shortlist did what NOTES.md says in every run.

### Bug: a column of zeros lets unlinked tasters decide a ranking
Both dishes are exactly on target, and Ben scores 2 higher than Ana. They meet only on heat, which is absent.

    taster,dish,salt,acid,heat      dish,salt,acid,heat
    Ana,Soup,5,,0                   Soup,5,,0
    Ben,Soup,,,0                    Stew,,5,0
    Ana,Stew,,,0
    Ben,Stew,,7,0

- **Right answer:** two groups, and neither dish ranked, as with `--skip heat`. Nothing says which taster is harsher, and by rule 4 of NOTES.md a dish doesn't lose by going to the generous one. The owner called the same kind of ranking, without the zeros, wrong in part 3 of the ticket in 16790d2.
- **What it did:** one group and no warning, though both biases are `unknown`. Soup is No. 1 (0.00) and Stew No. 2 (1.00), and `--shortlist 1` has only Soup. If Ben scores the soup's salt (7) and Ana the stew's acid (5) instead, Stew wins by as much, and Soup is left off.
- The program does follow the owner's rule that zeros count when dishes are grouped. Here that rule and rule 4 conflict.

### For the owner to decide
Each of these exits with 0. Unless a header is given, it's `taster,dish,salt,heat`, and ` / ` ends a row.

1. **With `--skip`, a mistyped row can be lost or misread without a word.** NOTES.md allows all three. Should they be refused, or pointed out?
   - Ditto marks. With `--skip comments`, `taster,dish,salt,heat,comments / Ana,Soup,5,3,fine / Ben,Soup,6,4," / Cy,Soup,9,8,"` loses Cy, and shows 2 tasters. Rule 11 says that nothing in a skipped column changes the report.
   - A row pasted in with another separator, when the first column is skipped. With `--skip round`, `round,taster,dish,salt,heat / 1,Ana,Soup,5,3 / 2;Ben;Soup;9;8` loses Ben. Without it, that row is refused.
   - A short row, when the last column is skipped. With `--skip round`, `taster,dish,salt,heat,round / Ana,Soup,5,2` gives heat a 2, even if that was the round.
2. **A visitor who tastes one dish moves every average, and can change the winner.** With the target `*,5,5`, `Ana,Soup,5,4 / Ben,Soup,5,6 / Ana,Stew,3,3 / Ben,Stew,4,4` shortlists Soup, 0.00 against 1.50. Add `Cy,Soup,9,9`, and Stew, which Cy never tasted, wins by 0.17 against 1.33 and loses both marks. Two scores of one dish are enough not to be a guest. Where a chef tasted alone, one guest's single score does the same. Should someone who shares just one dish be a guest?
3. **One stranger's zero cancels a ranking, and puts the worst dish on the shortlist.** With the target `*,5,0` and `--shortlist 1`, `Ana,Soup,5,1 / Ben,Soup,6,1 / Ana,Tart,9,0 / Ben,Tart,10,0` lists Soup (0.75). Add `Cy,Tart,,0`, which changes no average, and Tart (2.25) is a group of its own and is listed too. Should zeros for an absent quality split a group?
4. **The shortlist has N for each group,** and not N in all as the ticket says. That's the open question in NOTES.md. One list would break SPEC.md, but as it is, a dish that's alone in its group is always listed, however far off.
5. **A dish that one person tasted can lead the shortlist,** which doesn't show how thin its evidence is. With the target `*,5.5,5`, `Ana,Soup,5,5 / Ben,Soup,6,5 / Ana,Stew,7,7 / Ben,Stew,7,8 / Cy,Soup,1, / Cy,Pie,1,0.5` has Pie level with Soup at 0.00, by a bias that rests on one score.
6. **A trace can be marked too high,** as README.md warns. With the target `*,5,0`, `Ana,Soup,3,3 / Ben,Soup,3,3 / Cy,Soup,8,8 / Ana,Tart,3,0 / Ben,Tart,3,0 / Di,Tart,,0.1` turns heat scores of 0, 0 and 0.1 into 1.67, ▲ too high.
7. **Two smaller ones.** Rivals' spokes that have no target can come from unlinked tasters, and the report's rows don't say so. And Turkish `Işık` and `IŞIK` count as two tasters, though names are said to match whatever their case.

### Tried, and found sound
- The 31 given cases.
- 3,000 random panels with trials, blanks, zeros and repeats, on five scales. The counts were right, and the shortlist matched one worked out from the report, and changed nothing else in it or in the SVG. 882 had mean gaps in several groups. Shuffling the rows, doubling them, adding an absent quality and adding a skipped column changed no number, and a guest's score changed no disagreement.
- Odd values of N and odd scores. CRLF, lone CRs, a byte order mark, UTF-16, tabs, a file joined to itself, and the two files swapped. Each was read rightly or refused.
- Names with markup, control characters, accents and Hebrew. The SVG stayed well formed, and one with long names and trials looked right in a browser.
- `-o` naming an input, directly or by either kind of link, or a missing folder, and a report sent to a full disk. Each was refused with the right code.
- 20,000 dishes, 20,000 tasters, 10,000 groups, 300 qualities and a chain of 5,000 tasters. Each took under 2 seconds, with its charts.
