# This worker meant to send a request every 10 ms, but waited for each reply.
# The server stalled for 52 ms, and the test ended before the last request went out.
unit ms
schedule start=0 interval=10 count=10
slot,sent,finished
0,0,2
1,10,12.5
2,20,22
3,30,82
4,82,84
5,84,86
6,86,88.5
7,88.5,90.5
8,90.5,100
