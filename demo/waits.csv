Minutes in the waiting room
10
15
5
60
35
20
10
10
45
15
35
25
20
20
70
25
50
20
25
10
5
15
20
20
25
15
15
5
35
10
10
5
55
35
5
20
25
15
20
15
5
35
15
10
5
30
5
15
10
35
15
5
15
45
5
15
10
NA
55
40
20
10
55
15
40
40
30
15
30
5
25
35
40
50
30
55
20
25
50
10
35
5
25
40
10
10
20
15
20
10
10
20
25
15
20
20
15
15
30
15
20
15
40
20
35
30
5
25
25
20
10
15
40
25
25
35
10
30
25
15
20
55
15
15
20
20
10
30
15
25
5
25
10
10
55
10
15
10
30
20
240
5
15
30
30
50
25
30
20
45
5
15
15
5
5
10
45
10
20
10
65
15
45
10
30
25
25
45
15
25
45
55
30
25
5
20
25
10
35
30
20
45
20
15
35
15
25
20
35
15
40
20
5
35
25
15
15
5
15
10
5
10
10
30
20
15
15
10
15
30
5
10
5
10
5
15
25
10
55
30
10
10
25
15
45
5
10
25
25
15
15
10
10
35
20
15
15
15
15
35
20
15
10
25
20
10
10
20
25
15
25
15
25
20
50
30
5
25
15
20
10
15
15
0
45
5
5
45
60
20
10
30
20
30
20
10
15
15
10
5
10
25
15
35
20
25
20
25
25
30
20
15
15
10
15
30
50
15
10
0
0
480
15
15
20
15
35
15
35
20
20
15
15
5
10
35
30
15
10
50
45
20
50
25
15
5
25
10
20
15
20
10
5
35
35
10
15
25
40
15
35
55
30
25
30
5
5
40
25
20
25
25
5
15
25
25
15
30
15
15
15
45
50
30
30
40
10
10
50
25
25
0
25
15
35
15
30
10
25
15
20
20
40
10
25
15
10
30
10
15
10
20
10
15
40
15
30
40
15
30
