time,kind,origin_time,latitude,longitude,depth_km,magnitude
4.0,estimate,0.5,33.95,137.60,10,5.8
6.5,estimate,0.2,33.98,137.62,20,6.6
9.0,estimate,0.0,34.05,137.70,20,7.4
13.0,estimate,0.0,34.08,137.72,30,7.9
17.5,estimate,0.0,34.05,137.70,30,7.5
60.0,end,,,,,
