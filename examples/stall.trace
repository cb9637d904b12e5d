# This worker meant to send a request every 10 ms, but waited for each reply.
unit ms
schedule start=0 interval=10 count=5
slot,sent,finished
0,0,2
1,10,50
2,50,52
3,52,54
4,54,56
