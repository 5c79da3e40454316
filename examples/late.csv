station,antenna,satellite,start,end,priority
Canberra,North,URGENT,1930:500,1930:1100,1
