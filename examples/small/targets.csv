dish,salt,acid,heat
*,6,4,5
Laksa,6,,7
