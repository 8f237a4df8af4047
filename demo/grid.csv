row,column,softness,region
4,31,2.3,月ヶ岳
4,32,2.2,月ヶ岳
4,38,2.2,北見崎
4,39,2.1,北見崎
4,40,1.9,北見崎
4,41,1.8,北見崎
4,42,1.9,北見崎
4,43,2.1,北見崎
5,28,2.1,月ヶ岳
5,29,1.9,月ヶ岳
5,30,1.9,月ヶ岳
5,31,1.8,月ヶ岳
5,32,1.8,月ヶ岳
5,33,1.8,北見崎
5,34,1.8,北見崎
5,35,1.9,北見崎
5,36,1.9,北見崎
5,37,1.8,北見崎
5,38,1.8,北見崎
5,39,1.7,北見崎
5,40,1.6,北見崎
5,41,1.6,北見崎
5,42,1.8,北見崎
5,43,2.0,北見崎
5,44,2.1,北見崎
5,45,2.2,北見崎
5,46,2.1,北見崎
5,47,2.1,北見崎
5,48,2.1,北見崎
5,49,2.1,北見崎
6,27,1.9,月ヶ岳
6,28,1.7,月ヶ岳
6,29,1.5,月ヶ岳
6,30,1.5,月ヶ岳
6,31,1.5,月ヶ岳
6,32,1.5,月ヶ岳
6,33,1.6,北見崎
6,34,1.6,北見崎
6,35,1.6,北見崎
6,36,1.5,北見崎
6,37,1.5,北見崎
6,38,1.4,北見崎
6,39,1.4,北見崎
6,40,1.5,北見崎
6,41,1.6,北見崎
6,42,1.7,北見崎
6,43,1.7,北見崎
6,44,1.8,北見崎
6,45,1.8,北見崎
6,46,1.7,北見崎
6,47,1.7,北見崎
6,48,1.8,北見崎
6,49,1.8,北見崎
6,50,1.9,北見崎
6,51,2.2,北見崎
7,26,1.9,月ヶ岳
7,27,1.6,月ヶ岳
7,28,1.3,月ヶ岳
7,29,1.2,月ヶ岳
7,30,1.2,月ヶ岳
7,31,1.3,月ヶ岳
7,32,1.4,月ヶ岳
7,33,1.4,北見崎
7,34,1.4,北見崎
7,35,1.3,北見崎
7,36,1.2,北見崎
7,37,1.2,北見崎
7,38,1.3,北見崎
7,39,1.4,北見崎
7,40,1.5,北見崎
7,41,1.5,北見崎
7,42,1.5,北見崎
7,43,1.4,北見崎
7,44,1.4,北見崎
7,45,1.5,北見崎
7,46,1.5,北見崎
7,47,1.5,北見崎
7,48,1.6,北見崎
7,49,1.7,北見崎
7,50,1.8,北見崎
8,24,2.2,月ヶ岳
8,25,1.8,月ヶ岳
8,26,1.5,月ヶ岳
8,27,1.3,月ヶ岳
8,28,1.1,月ヶ岳
8,29,1.0,月ヶ岳
8,30,1.1,月ヶ岳
8,31,1.2,月ヶ岳
8,32,1.3,月ヶ岳
8,33,1.3,北見崎
8,34,1.2,北見崎
8,35,1.1,北見崎
8,36,1.1,北見崎
8,37,1.1,北見崎
8,38,1.3,北見崎
8,39,1.4,北見崎
8,40,1.4,北見崎
8,41,1.4,北見崎
8,42,1.3,北見崎
8,43,1.2,北見崎
8,44,1.2,北見崎
8,45,1.3,北見崎
8,46,1.4,北見崎
8,47,1.5,北見崎
8,48,1.5,北見崎
8,49,1.7,北見崎
8,50,2.0,北見崎
9,23,2.2,月ヶ岳
9,24,1.8,月ヶ岳
9,25,1.5,月ヶ岳
9,26,1.2,月ヶ岳
9,27,1.1,月ヶ岳
9,28,1.0,月ヶ岳
9,29,0.9,月ヶ岳
9,30,1.0,月ヶ岳
9,31,1.1,月ヶ岳
9,32,1.1,月ヶ岳
9,33,1.1,北見崎
9,34,1.1,北見崎
9,35,1.0,北見崎
9,36,1.1,北見崎
9,37,1.2,北見崎
9,38,1.3,北見崎
9,39,1.4,北見崎
9,40,1.4,北見崎
9,41,1.3,北見崎
9,42,1.2,北見崎
9,43,1.2,北見崎
9,44,1.2,北見崎
9,45,1.3,北見崎
9,46,1.3,北見崎
9,47,1.5,北見崎
9,48,1.6,北見崎
9,49,2.0,北見崎
10,23,1.8,月ヶ岳
10,24,1.4,月ヶ岳
10,25,1.2,月ヶ岳
10,26,1.1,月ヶ岳
10,27,1.0,月ヶ岳
10,28,0.9,月ヶ岳
10,29,0.9,月ヶ岳
10,30,0.9,月ヶ岳
10,31,1.0,月ヶ岳
10,32,1.0,月ヶ岳
10,33,1.0,月ヶ岳
10,34,1.0,北見崎
10,35,1.1,北見崎
10,36,1.1,北見崎
10,37,1.2,北見崎
10,38,1.3,北見崎
10,39,1.3,北見崎
10,40,1.3,北見崎
10,41,1.3,北見崎
10,42,1.3,北見崎
10,43,1.2,北見崎
10,44,1.2,北見崎
10,45,1.3,北見崎
10,46,1.4,北見崎
10,47,1.7,北見崎
10,48,2.0,北見崎
11,21,2.2,月ヶ岳
11,22,1.8,月ヶ岳
11,23,1.4,月ヶ岳
11,24,1.2,月ヶ岳
11,25,1.0,月ヶ岳
11,26,1.0,月ヶ岳
11,27,1.0,月ヶ岳
11,28,0.9,月ヶ岳
11,29,0.8,月ヶ岳
11,30,0.8,月ヶ岳
11,31,0.8,月ヶ岳
11,32,0.9,月ヶ岳
11,33,1.0,月ヶ岳
11,34,1.1,月ヶ岳
11,35,1.1,北見崎
11,36,1.2,北見崎
11,37,1.2,北見崎
11,38,1.3,朝凪平野
11,39,1.4,朝凪平野
11,40,1.5,朝凪平野
11,41,1.5,朝凪平野
11,42,1.4,北見崎
11,43,1.4,北見崎
11,44,1.3,北見崎
11,45,1.4,北見崎
11,46,1.7,北見崎
11,47,2.1,北見崎
12,20,2.1,白鷺湖
12,21,1.8,白鷺湖
12,22,1.4,月ヶ岳
12,23,1.2,月ヶ岳
12,24,1.0,月ヶ岳
12,25,1.0,月ヶ岳
12,26,1.0,月ヶ岳
12,27,0.9,月ヶ岳
12,28,0.8,月ヶ岳
12,29,0.8,月ヶ岳
12,30,0.8,月ヶ岳
12,31,0.8,月ヶ岳
12,32,0.9,月ヶ岳
12,33,1.0,月ヶ岳
12,34,1.1,月ヶ岳
12,35,1.1,月ヶ岳
12,36,1.2,朝凪平野
12,37,1.2,朝凪平野
12,38,1.4,朝凪平野
12,39,1.6,朝凪平野
12,40,1.7,朝凪平野
12,41,1.7,朝凪平野
12,42,1.6,朝凪平野
12,43,1.6,朝凪平野
12,44,1.6,朝凪平野
12,45,1.8,朝凪平野
12,46,2.2,朝凪平野
13,18,2.1,白鷺湖
13,19,1.9,白鷺湖
13,20,1.6,白鷺湖
13,21,1.4,白鷺湖
13,22,1.2,白鷺湖
13,23,1.1,白鷺湖
13,24,1.0,月ヶ岳
13,25,0.9,月ヶ岳
13,26,0.9,月ヶ岳
13,27,0.8,月ヶ岳
13,28,0.8,月ヶ岳
13,29,0.8,月ヶ岳
13,30,0.8,月ヶ岳
13,31,0.8,月ヶ岳
13,32,0.9,月ヶ岳
13,33,1.0,月ヶ岳
13,34,1.0,月ヶ岳
13,35,1.1,月ヶ岳
13,36,1.2,月ヶ岳
13,37,1.4,朝凪平野
13,38,1.6,朝凪平野
13,39,1.8,朝凪平野
13,40,1.9,朝凪平野
13,41,1.9,朝凪平野
13,42,1.9,朝凪平野
13,43,1.9,朝凪平野
13,44,2.0,朝凪平野
13,45,2.3,朝凪平野
14,16,2.0,白鷺湖
14,17,1.8,白鷺湖
14,18,1.6,白鷺湖
14,19,1.5,白鷺湖
14,20,1.4,白鷺湖
14,21,1.2,白鷺湖
14,22,1.1,白鷺湖
14,23,1.0,白鷺湖
14,24,0.9,白鷺湖
14,25,0.8,月ヶ岳
14,26,0.8,月ヶ岳
14,27,0.8,月ヶ岳
14,28,0.8,月ヶ岳
14,29,0.8,月ヶ岳
14,30,0.8,月ヶ岳
14,31,0.8,月ヶ岳
14,32,0.8,月ヶ岳
14,33,0.9,月ヶ岳
14,34,1.0,月ヶ岳
14,35,1.1,月ヶ岳
14,36,1.3,月ヶ岳
14,37,1.5,朝凪平野
14,38,1.7,朝凪平野
14,39,1.9,朝凪平野
14,40,2.1,朝凪平野
14,41,2.2,朝凪平野
14,42,2.3,朝凪平野
14,43,2.3,朝凪平野
14,44,2.4,朝凪平野
15,14,2.2,白鷺湖
15,15,1.9,白鷺湖
15,16,1.6,白鷺湖
15,17,1.4,白鷺湖
15,18,1.3,白鷺湖
15,19,1.3,白鷺湖
15,20,1.3,白鷺湖
15,21,1.2,白鷺湖
15,22,1.1,白鷺湖
15,23,1.0,白鷺湖
15,24,0.8,白鷺湖
15,25,0.7,白鷺湖
15,26,0.7,月ヶ岳
15,27,0.8,月ヶ岳
15,28,0.8,月ヶ岳
15,29,0.8,月ヶ岳
15,30,0.8,月ヶ岳
15,31,0.7,月ヶ岳
15,32,0.7,月ヶ岳
15,33,0.8,月ヶ岳
15,34,1.0,月ヶ岳
15,35,1.2,月ヶ岳
15,36,1.4,月ヶ岳
15,37,1.6,朝凪平野
15,38,1.8,朝凪平野
15,39,2.0,朝凪平野
15,40,2.3,朝凪平野
15,41,2.4,朝凪平野
15,42,2.5,朝凪平野
15,43,2.5,朝凪平野
15,44,2.5,朝凪平野
16,13,2.0,白鷺湖
16,14,1.8,白鷺湖
16,15,1.6,白鷺湖
16,16,1.4,白鷺湖
16,17,1.3,白鷺湖
16,18,1.3,白鷺湖
16,19,1.4,白鷺湖
16,20,1.3,白鷺湖
16,21,1.2,白鷺湖
16,22,1.1,白鷺湖
16,23,0.9,白鷺湖
16,24,0.7,白鷺湖
16,25,0.7,白鷺湖
16,26,0.7,白鷺湖
16,27,0.8,月ヶ岳
16,28,0.8,月ヶ岳
16,29,0.8,月ヶ岳
16,30,0.7,月ヶ岳
16,31,0.7,月ヶ岳
16,32,0.7,月ヶ岳
16,33,0.9,月ヶ岳
16,34,1.1,月ヶ岳
16,35,1.3,月ヶ岳
16,36,1.5,朝凪平野
16,37,1.6,朝凪平野
16,38,1.8,朝凪平野
16,39,2.1,朝凪平野
16,40,2.3,朝凪平野
16,41,2.5,朝凪平野
16,42,2.5,朝凪平野
16,43,2.5,朝凪平野
16,44,2.5,朝凪平野
17,12,2.0,西ノ浦
17,13,1.7,白鷺湖
17,14,1.5,白鷺湖
17,15,1.4,白鷺湖
17,16,1.3,白鷺湖
17,17,1.4,白鷺湖
17,18,1.5,白鷺湖
17,19,1.6,白鷺湖
17,20,1.5,白鷺湖
17,21,1.3,白鷺湖
17,22,1.0,白鷺湖
17,23,0.9,白鷺湖
17,24,0.8,白鷺湖
17,25,0.8,白鷺湖
17,26,0.8,白鷺湖
17,27,0.8,月ヶ岳
17,28,0.8,月ヶ岳
17,29,0.8,月ヶ岳
17,30,0.8,月ヶ岳
17,31,0.8,月ヶ岳
17,32,0.8,月ヶ岳
17,33,0.9,月ヶ岳
17,34,1.1,月ヶ岳
17,35,1.2,月ヶ岳
17,36,1.4,朝凪平野
17,37,1.5,朝凪平野
17,38,1.8,朝凪平野
17,39,2.0,朝凪平野
17,40,2.2,朝凪平野
17,41,2.3,朝凪平野
17,42,2.4,朝凪平野
17,43,2.4,朝凪平野
17,44,2.6,朝凪平野
18,11,2.0,西ノ浦
18,12,1.6,西ノ浦
18,13,1.4,白鷺湖
18,14,1.3,白鷺湖
18,15,1.3,白鷺湖
18,16,1.4,白鷺湖
18,17,1.5,白鷺湖
18,18,1.7,白鷺湖
18,19,1.7,白鷺湖
18,20,1.6,白鷺湖
18,21,1.3,白鷺湖
18,22,1.1,白鷺湖
18,23,0.9,白鷺湖
18,24,0.8,白鷺湖
18,25,0.8,白鷺湖
18,26,0.8,白鷺湖
18,27,0.8,月ヶ岳
18,28,0.8,月ヶ岳
18,29,0.9,月ヶ岳
18,30,0.9,月ヶ岳
18,31,0.9,月ヶ岳
18,32,0.9,月ヶ岳
18,33,0.9,月ヶ岳
18,34,0.9,月ヶ岳
18,35,1.1,朝凪平野
18,36,1.3,朝凪平野
18,37,1.5,朝凪平野
18,38,1.7,朝凪平野
18,39,1.8,朝凪平野
18,40,2.0,朝凪平野
18,41,2.1,朝凪平野
18,42,2.3,朝凪平野
18,43,2.5,朝凪平野
19,10,2.0,西ノ浦
19,11,1.6,西ノ浦
19,12,1.4,西ノ浦
19,13,1.2,白鷺湖
19,14,1.2,白鷺湖
19,15,1.3,白鷺湖
19,16,1.4,白鷺湖
19,17,1.6,白鷺湖
19,18,1.7,白鷺湖
19,19,1.7,白鷺湖
19,20,1.6,白鷺湖
19,21,1.4,白鷺湖
19,22,1.2,白鷺湖
19,23,1.0,白鷺湖
19,24,0.8,白鷺湖
19,25,0.7,白鷺湖
19,26,0.7,青葉湾岸
19,27,0.8,青葉湾岸
19,28,0.9,青葉湾岸
19,29,1.0,月ヶ岳
19,30,1.0,月ヶ岳
19,31,1.0,月ヶ岳
19,32,0.9,月ヶ岳
19,33,0.9,青葉湾岸
19,34,0.9,青葉湾岸
19,35,1.1,朝凪平野
19,36,1.3,朝凪平野
19,37,1.5,朝凪平野
19,38,1.6,朝凪平野
19,39,1.7,朝凪平野
19,40,1.9,朝凪平野
19,41,2.1,朝凪平野
19,42,2.4,朝凪平野
20,9,2.0,西ノ浦
20,10,1.7,西ノ浦
20,11,1.4,西ノ浦
20,12,1.2,西ノ浦
20,13,1.1,白鷺湖
20,14,1.1,白鷺湖
20,15,1.2,白鷺湖
20,16,1.3,白鷺湖
20,17,1.4,白鷺湖
20,18,1.5,白鷺湖
20,19,1.6,白鷺湖
20,20,1.5,白鷺湖
20,21,1.4,白鷺湖
20,22,1.2,白鷺湖
20,23,1.0,白鷺湖
20,24,0.8,白鷺湖
20,25,0.7,青葉湾岸
20,26,0.8,青葉湾岸
20,27,0.9,青葉湾岸
20,28,1.1,青葉湾岸
20,29,1.2,青葉湾岸
20,30,1.2,青葉湾岸
20,31,1.1,青葉湾岸
20,32,1.0,青葉湾岸
20,33,1.0,青葉湾岸
20,34,1.0,青葉湾岸
20,35,1.1,青葉湾岸
20,36,1.3,朝凪平野
20,37,1.4,朝凪平野
20,38,1.5,朝凪平野
20,39,1.7,朝凪平野
20,40,1.9,朝凪平野
20,41,2.3,朝凪平野
21,8,2.0,西ノ浦
21,9,1.6,西ノ浦
21,10,1.4,西ノ浦
21,11,1.2,西ノ浦
21,12,1.1,西ノ浦
21,13,1.0,白鷺湖
21,14,1.0,白鷺湖
21,15,1.0,白鷺湖
21,16,1.1,白鷺湖
21,17,1.2,白鷺湖
21,18,1.3,白鷺湖
21,19,1.4,白鷺湖
21,20,1.3,白鷺湖
21,21,1.2,白鷺湖
21,22,1.0,白鷺湖
21,23,0.9,白鷺湖
21,24,0.8,青葉湾岸
21,25,0.8,青葉湾岸
21,26,0.9,青葉湾岸
21,27,1.0,青葉湾岸
21,28,1.2,青葉湾岸
21,29,1.3,青葉湾岸
21,30,1.4,青葉湾岸
21,31,1.4,青葉湾岸
21,32,1.3,青葉湾岸
21,33,1.3,青葉湾岸
21,34,1.2,青葉湾岸
21,35,1.2,青葉湾岸
21,36,1.3,朝凪平野
21,37,1.4,朝凪平野
21,38,1.6,朝凪平野
21,39,1.9,朝凪平野
21,40,2.2,朝凪平野
22,7,1.8,西ノ浦
22,8,1.6,西ノ浦
22,9,1.4,西ノ浦
22,10,1.2,西ノ浦
22,11,1.1,西ノ浦
22,12,1.0,西ノ浦
22,13,0.9,白鷺湖
22,14,0.8,白鷺湖
22,15,0.9,白鷺湖
22,16,0.9,白鷺湖
22,17,1.0,白鷺湖
22,18,1.1,白鷺湖
22,19,1.2,白鷺湖
22,20,1.1,白鷺湖
22,21,1.0,白鷺湖
22,22,0.9,白鷺湖
22,23,0.9,白鷺湖
22,24,0.9,青葉湾岸
22,25,0.9,青葉湾岸
22,26,1.0,青葉湾岸
22,27,1.2,青葉湾岸
22,28,1.4,青葉湾岸
22,29,1.6,青葉湾岸
22,30,1.8,青葉湾岸
22,31,1.9,青葉湾岸
22,32,1.8,青葉湾岸
22,33,1.6,青葉湾岸
22,34,1.4,青葉湾岸
22,35,1.2,青葉湾岸
22,36,1.3,青葉湾岸
22,37,1.6,朝凪平野
22,38,1.9,朝凪平野
22,39,2.2,朝凪平野
23,6,1.8,西ノ浦
23,7,1.5,西ノ浦
23,8,1.3,西ノ浦
23,9,1.2,西ノ浦
23,10,1.2,西ノ浦
23,11,1.0,西ノ浦
23,12,0.9,西ノ浦
23,13,0.8,白鷺湖
23,14,0.8,白鷺湖
23,15,0.9,白鷺湖
23,16,1.0,白鷺湖
23,17,1.0,白鷺湖
23,18,1.0,白鷺湖
23,19,0.9,白鷺湖
23,20,0.8,白鷺湖
23,21,0.8,白鷺湖
23,22,0.8,白鷺湖
23,23,0.9,青葉湾岸
23,24,1.0,青葉湾岸
23,25,1.0,青葉湾岸
23,26,1.1,青葉湾岸
23,27,1.3,青葉湾岸
23,28,1.7,青葉湾岸
23,29,2.1,青葉湾岸
23,33,2.1,青葉湾岸
23,34,1.7,青葉湾岸
23,35,1.3,青葉湾岸
23,36,1.5,青葉湾岸
23,37,1.8,青葉湾岸
23,38,2.2,朝凪平野
24,5,1.8,西ノ浦
24,6,1.5,西ノ浦
24,7,1.3,西ノ浦
24,8,1.3,西ノ浦
24,9,1.2,西ノ浦
24,10,1.1,西ノ浦
24,11,1.0,西ノ浦
24,12,0.9,西ノ浦
24,13,0.8,西ノ浦
24,14,0.9,白鷺湖
24,15,1.0,白鷺湖
24,16,1.0,白鷺湖
24,17,1.0,白鷺湖
24,18,0.9,白鷺湖
24,19,0.8,白鷺湖
24,20,0.7,白鷺湖
24,21,0.8,白鷺湖
24,22,0.8,白鷺湖
24,23,0.9,青葉湾岸
24,24,1.0,青葉湾岸
24,25,1.1,青葉湾岸
24,26,1.2,青葉湾岸
24,27,1.6,青葉湾岸
24,28,2.1,青葉湾岸
24,34,2.1,青葉湾岸
24,35,1.6,青葉湾岸
24,36,1.7,青葉湾岸
24,37,2.1,青葉湾岸
25,4,1.9,西ノ浦
25,5,1.6,西ノ浦
25,6,1.4,西ノ浦
25,7,1.3,西ノ浦
25,8,1.2,西ノ浦
25,9,1.2,西ノ浦
25,10,1.1,西ノ浦
25,11,1.0,西ノ浦
25,12,1.0,西ノ浦
25,13,1.0,西ノ浦
25,14,1.0,西ノ浦
25,15,1.0,白鷺湖
25,16,0.9,白鷺湖
25,17,0.8,白鷺湖
25,18,0.8,白鷺湖
25,19,0.8,白鷺湖
25,20,0.8,白鷺湖
25,21,0.8,白鷺湖
25,22,0.8,白鷺湖
25,23,0.9,潮見半島
25,24,1.0,青葉湾岸
25,25,1.1,青葉湾岸
25,26,1.4,青葉湾岸
25,27,1.9,青葉湾岸
25,35,1.9,青葉湾岸
25,36,2.0,青葉湾岸
26,3,2.1,西ノ浦
26,4,1.9,西ノ浦
26,5,1.7,西ノ浦
26,6,1.5,西ノ浦
26,7,1.4,西ノ浦
26,8,1.3,西ノ浦
26,9,1.2,西ノ浦
26,10,1.2,西ノ浦
26,11,1.2,西ノ浦
26,12,1.2,西ノ浦
26,13,1.1,西ノ浦
26,14,1.0,西ノ浦
26,15,0.9,西ノ浦
26,16,0.8,白鷺湖
26,17,0.8,白鷺湖
26,18,0.8,白鷺湖
26,19,0.8,白鷺湖
26,20,0.8,白鷺湖
26,21,0.8,潮見半島
26,22,0.8,潮見半島
26,23,0.9,潮見半島
26,24,1.0,潮見半島
26,25,1.2,潮見半島
26,26,1.6,青葉湾岸
26,27,2.1,青葉湾岸
26,35,2.1,青葉湾岸
27,3,2.2,西ノ浦
27,4,2.1,西ノ浦
27,5,1.9,西ノ浦
27,6,1.7,西ノ浦
27,7,1.5,西ノ浦
27,8,1.4,西ノ浦
27,9,1.4,西ノ浦
27,10,1.4,西ノ浦
27,11,1.4,西ノ浦
27,12,1.2,西ノ浦
27,13,1.0,西ノ浦
27,14,0.8,西ノ浦
27,15,0.8,西ノ浦
27,16,0.8,白鷺湖
27,17,0.9,白鷺湖
27,18,0.9,白鷺湖
27,19,0.9,白鷺湖
27,20,0.8,潮見半島
27,21,0.8,潮見半島
27,22,0.8,潮見半島
27,23,1.0,潮見半島
27,24,1.2,潮見半島
27,25,1.3,潮見半島
27,26,1.6,潮見半島
28,5,2.1,西ノ浦
28,6,1.9,西ノ浦
28,7,1.8,西ノ浦
28,8,1.7,西ノ浦
28,9,1.6,西ノ浦
28,10,1.5,西ノ浦
28,11,1.3,西ノ浦
28,12,1.1,西ノ浦
28,13,0.9,西ノ浦
28,14,0.8,西ノ浦
28,15,0.8,西ノ浦
28,16,0.9,西ノ浦
28,17,1.0,潮見半島
28,18,1.0,潮見半島
28,19,0.9,潮見半島
28,20,0.8,潮見半島
28,21,0.8,潮見半島
28,22,1.0,潮見半島
28,23,1.2,潮見半島
28,24,1.4,潮見半島
28,25,1.5,潮見半島
28,26,1.5,潮見半島
28,27,2.1,青葉湾岸
29,7,2.0,西ノ浦
29,8,1.7,西ノ浦
29,9,1.5,西ノ浦
29,10,1.3,西ノ浦
29,11,1.1,西ノ浦
29,12,1.0,西ノ浦
29,13,0.9,西ノ浦
29,14,0.9,西ノ浦
29,15,0.9,西ノ浦
29,16,1.0,潮見半島
29,17,1.0,潮見半島
29,18,1.0,潮見半島
29,19,0.9,潮見半島
29,20,0.9,潮見半島
29,21,1.0,潮見半島
29,22,1.0,潮見半島
29,23,1.1,潮見半島
29,24,1.3,潮見半島
29,25,1.5,潮見半島
29,26,1.8,潮見半島
29,27,1.9,潮見半島
30,7,1.9,西ノ浦
30,8,1.6,西ノ浦
30,9,1.3,西ノ浦
30,10,1.1,西ノ浦
30,11,1.1,西ノ浦
30,12,1.1,西ノ浦
30,13,1.1,西ノ浦
30,14,1.1,潮見半島
30,15,1.0,潮見半島
30,16,1.0,潮見半島
30,17,1.0,潮見半島
30,18,1.0,潮見半島
30,19,1.1,潮見半島
30,20,1.2,潮見半島
30,21,1.1,潮見半島
30,22,1.0,潮見半島
30,23,1.0,潮見半島
30,24,1.1,潮見半島
30,25,1.4,潮見半島
30,26,1.8,潮見半島
31,6,2.2,西ノ浦
31,7,1.7,西ノ浦
31,8,1.4,西ノ浦
31,9,1.2,西ノ浦
31,10,1.1,西ノ浦
31,11,1.2,西ノ浦
31,12,1.2,西ノ浦
31,13,1.2,潮見半島
31,14,1.2,潮見半島
31,15,1.1,潮見半島
31,16,1.0,潮見半島
31,17,1.1,潮見半島
31,18,1.2,潮見半島
31,19,1.3,潮見半島
31,20,1.2,潮見半島
31,21,1.0,潮見半島
31,22,0.8,潮見半島
31,23,0.9,潮見半島
31,24,1.1,潮見半島
31,25,1.4,潮見半島
31,26,1.8,潮見半島
32,6,2.0,西ノ浦
32,7,1.6,西ノ浦
32,8,1.3,西ノ浦
32,9,1.2,西ノ浦
32,10,1.3,西ノ浦
32,11,1.3,潮見半島
32,12,1.4,潮見半島
32,13,1.3,潮見半島
32,14,1.2,潮見半島
32,15,1.2,潮見半島
32,16,1.2,潮見半島
32,17,1.3,潮見半島
32,18,1.4,潮見半島
32,19,1.5,潮見半島
32,20,1.2,潮見半島
32,21,1.0,潮見半島
32,22,0.9,潮見半島
32,23,1.0,潮見半島
32,24,1.2,潮見半島
32,25,1.5,潮見半島
32,26,1.8,潮見半島
33,5,2.2,西ノ浦
33,6,1.8,西ノ浦
33,7,1.6,西ノ浦
33,8,1.5,西ノ浦
33,9,1.4,西ノ浦
33,10,1.5,潮見半島
33,11,1.5,潮見半島
33,12,1.5,潮見半島
33,13,1.5,潮見半島
33,14,1.4,潮見半島
33,15,1.4,潮見半島
33,16,1.4,潮見半島
33,17,1.5,潮見半島
33,18,1.7,潮見半島
33,19,1.5,潮見半島
33,20,1.2,潮見半島
33,21,1.1,潮見半島
33,22,1.0,潮見半島
33,23,1.1,潮見半島
33,24,1.2,潮見半島
33,25,1.5,潮見半島
33,26,1.8,潮見半島
34,5,2.1,西ノ浦
34,6,1.9,西ノ浦
34,7,1.8,西ノ浦
34,8,1.7,西ノ浦
34,9,1.7,潮見半島
34,10,1.7,潮見半島
34,11,1.7,潮見半島
34,12,1.7,潮見半島
34,13,1.7,潮見半島
34,14,1.7,潮見半島
34,15,1.7,潮見半島
34,16,1.7,潮見半島
34,17,1.9,潮見半島
34,18,1.9,潮見半島
34,19,1.6,潮見半島
34,20,1.4,潮見半島
34,21,1.3,潮見半島
34,22,1.2,潮見半島
34,23,1.2,潮見半島
34,24,1.3,潮見半島
34,25,1.5,潮見半島
34,26,1.9,潮見半島
35,6,2.2,西ノ浦
35,7,2.1,西ノ浦
35,8,2.1,西ノ浦
35,9,2.0,潮見半島
35,10,2.0,潮見半島
35,11,2.0,潮見半島
35,12,2.0,潮見半島
35,13,2.1,潮見半島
35,14,2.1,潮見半島
35,15,2.1,潮見半島
35,18,2.1,潮見半島
35,19,1.8,潮見半島
35,20,1.6,潮見半島
35,21,1.5,潮見半島
35,22,1.4,潮見半島
35,23,1.3,潮見半島
35,24,1.4,潮見半島
35,25,1.7,潮見半島
35,26,2.2,潮見半島
36,19,2.1,潮見半島
36,20,1.8,潮見半島
36,21,1.7,潮見半島
36,22,1.5,潮見半島
36,23,1.5,潮見半島
36,24,1.7,潮見半島
36,25,2.0,潮見半島
37,20,2.1,潮見半島
37,21,1.9,潮見半島
37,22,1.8,潮見半島
37,23,1.9,潮見半島
37,24,2.0,潮見半島
