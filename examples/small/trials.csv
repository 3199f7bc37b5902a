taster,dish,trial,salt,acid,heat
Ana,Laksa,v1,8,4,6
Ben,Laksa,v1,9,6,8
Ana,Laksa,v2,5,5,6
Ben,Laksa,v2,7,6,7
