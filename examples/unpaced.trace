# This worker sent each request as soon as the last one finished, with no schedule.
unit us
sent,finished
0,1800
1800,3900
3900,5800
