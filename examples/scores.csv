Taster,Dish,Salt,Crunch,Acid,Richness,Heat,Freshness,Umami
Ana,Miso ramen,5,0,1,6,3,1,7
Ben,Miso ramen,8,4,4,10,5,4,10
Chloé,Miso ramen,9,2,2,8,5,3,8
Dev,Miso ramen,8,1,3,8,4,1,8
Emi,Miso ramen,8,2,3,10,5,4,9
Ana,Papaya salad,4,7,6,0,6,7,2
Dev,Papaya salad,3,8,8,2,7,8,3
Femi,Papaya salad,4,6,8,2,,7,3
Chloé,Papaya salad,4,9,8,2,7,,4
Ben,Chili crisp noodles,9,5,5,8,9,4,8
Emi,Chili crisp noodles,8,5,5,8,8,5,8
Chloé,Chili crisp noodles,6,,,6,,2,7
Ana,Green curry,4,1,2,5,4,3,3
Dev,Green curry,5,1,3,7,4,3,
Femi,Green curry,4,3,3,6,,,
Ben,Smashed cucumber,5,9,7,2,,9,4
Emi,Smashed cucumber,5,8,7,3,5,8,4
Femi,Smashed cucumber,4,8,5,2,,8,2
Ana,Smashed cucumber,3,8,4,2,2,6,1
Ben,Tom yum,,,9,4,8,8,6
Dev,Tom yum,5,,7,2,7,6,5
Emi,Tom yum,7,,8,3,8,7,7
Gus,Lemon tart,2,6,9,7,0,6,
Hana,Lemon tart,1,5,9,5,0,5,
Ivo,Lemon tart,3,7,8,6,0,6,
Gus,Miso caramel bar,6,5,2,9,0,3,5
Hana,Miso caramel bar,5,4,1,7,0,1,5
Ivo,Miso caramel bar,6,3,2,9,0,,4
