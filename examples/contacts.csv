station,antenna,satellite,start,end
Kiruna,North,AQUA,2016-12-31T23:50:00,2016-12-31T23:59:60.5
Canberra,North,TERRA,1930:17,1930:617
Goldstone,South,AURA,1861919400,1861919947
Dublin,South,NOAA-19,2017-01-01T00:00:00,2017-01-01T00:10:00
Kiruna,South,METOP-B,2026-06-27T23:55:00,2026-06-28T00:05:00
