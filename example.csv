row,bell,time_ms,ringer
1,1,0,Ann
1,2,250,Ben
1,3,500,Cat
1,4,750,Dan
2,1,1000,Ann
2,2,1250,Ben
2,3,1560,Cat
2,4,1750,Dan
3,1,2250,Ann
3,2,2500,Ben
3,3,2750,Cat
3,4,3000,Dan
4,1,3250,Ann
4,2,3500,Ben
4,3,3810,Cat
4,4,4000,Dan
5,1,4500,Ann
5,2,4750,Ben
5,3,5000,Cat
5,4,5250,Dan
6,1,5500,Ann
6,2,5750,Ben
6,3,6060,Cat
6,4,6250,Dan
7,1,6750,Ann
7,2,7000,Ben
7,3,7250,Cat
7,4,7500,Dan
8,1,7750,Ann
8,2,8000,Ben
8,3,8310,Cat
8,4,8500,Dan
9,1,9000,Ann
9,2,9250,Ben
9,3,9500,Cat
9,4,9750,Dan
10,1,10000,Ann
10,2,10250,Ben
10,3,10560,Cat
10,4,10750,Dan
11,1,11250,Ann
11,2,11500,Ben
11,3,11750,Cat
11,4,12000,Dan
12,1,12250,Ann
12,2,12500,Ben
12,3,12810,Cat
12,4,13000,Dan
13,1,13500,Ann
13,2,13750,Ben
13,3,14000,Cat
13,4,14250,Dan
14,1,14500,Ann
14,2,14750,Ben
14,3,15060,Cat
14,4,15250,Dan
15,1,15750,Ann
15,2,16000,Ben
15,3,16250,Cat
15,4,16500,Dan
16,1,16750,Ann
16,2,17000,Ben
16,3,17310,Cat
16,4,17500,Dan
17,1,18000,Ann
17,2,18250,Ben
17,3,18500,Cat
17,4,18750,Dan
18,1,19000,Ann
18,2,19250,Ben
18,3,19560,Cat
18,4,19750,Dan
19,1,20250,Ann
19,2,20500,Ben
19,3,20750,Cat
19,4,21000,Dan
20,1,21250,Ann
20,2,21500,Ben
20,3,21810,Cat
20,4,22000,Dan
