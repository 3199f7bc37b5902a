Dish,Salt,Crunch,Acid,Richness,Heat,Freshness,Umami
*,6,4,4,6,6,5,7
Miso ramen,6,2,3,8,4,4,8
Papaya salad,5,8,8,2,5,8,4
Smashed cucumber,4,8,7,2,3,8,3
Tom yum,6,3,8,3,7,7,6
Lemon tart,2,6,6,6,0,6,
Miso caramel bar,4,7,2,8,0,2,5
