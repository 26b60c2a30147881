plot,block,variety,nitrogen,yield
1,I,Alba,0,41.2
2,I,Bravo,120,58.9
3,I,Bravo,0,43.0
4,I,Alba,60,49.5
5,I,Alba,120,51.1
6,I,Bravo,60,52.4
7,II,Bravo,60,55.8
8,II,Alba,120,NA
9,II,Alba,0,45.9
10,II,Bravo,0,44.7
11,II,Bravo,120,63.5
12,II,Alba,60,51.0
13,III,Alba,60,47.3
14,III,Bravo,0,
15,III,Alba,120,52.6
16,III,Bravo,120,57.2
17,III,Alba,0,39.4
18,III,Bravo,60,53.1
