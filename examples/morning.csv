hour,arrivals,departures
05:00,2,3
06:00,2,20
07:00,3,17
08:00,4,15
09:00,5,19
10:00,5,13
11:00,6,12
12:00,7,11
13:00,7,6
14:00,4,9
