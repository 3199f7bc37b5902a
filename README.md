# radar

Corrects tasting scores for harsh and generous tasters, and draws each dish against its target as a radar chart.
