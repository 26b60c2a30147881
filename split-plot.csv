block,water,seed,yield
1,dry,A,31.2
1,dry,B,34.9
1,dry,C,38.1
1,wet,A,40.3
1,wet,B,NA
1,wet,C,44.6
2,dry,A,35.8
2,dry,B,38.4
2,dry,C,43.3
2,wet,A,37.1
2,wet,B,42.9
2,wet,C,41.2
3,dry,A,NA
3,dry,B,32.7
3,dry,C,35.6
3,wet,A,41.9
3,wet,B,46.8
3,wet,C,46.1
