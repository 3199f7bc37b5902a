# Notes

## Open questions
- **Is a taster's bias one number, or one for each quality?** The spec speaks of a "habitual bias" in harsh and generous tasters, so it's one number. Someone who only underrates heat shows up as disagreement about heat.
- **What is "the panel's disagreement"?** It's taken to be one standard deviation of the corrected scores on a spoke, and never less than is usual for that quality, since two tasters can agree by luck. It isn't a significance test.
- **What are dishes ranked by?** The spec only says when they mustn't be. They're ranked by how close they come to their targets.

## Rules that must always hold
1. A missing score never counts as zero, in an average, in a ranking or in a picture.
2. Each spoke shows exactly how many tasters scored it.
3. Dishes with no chain of shared tasters between them are never ranked against each other.
4. A dish doesn't gain or lose by having been served to the generous or the harsh tasters.
5. A difference from the target is marked when it exceeds the panel's disagreement, and only then.
6. Every chart has the same spokes, in the same order and on the same scale.
