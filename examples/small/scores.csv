taster,dish,salt,acid,heat
Ana,Ramen,6,2,3
Ben,Ramen,9,4,6
Cy,Ramen,8,4,
Ana,Laksa,5,4,5
Cy,Laksa,6,6,7
Ben,Slaw,5,9,3
Cy,Slaw,4,7,3
