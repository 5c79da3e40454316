scale utc    civil
scale jst    civil offset +09:00
scale tai    atomic epoch 1958-01-01T00:00:00 TAI
scale gps    weeks epoch 1980-01-06T00:00:00 UTC
scale cloud  smeared before 12h after 12h

station Kiruna     scale utc
station Goldstone  scale tai
station Canberra   scale gps
station Dublin     scale cloud

# Any station may book any antenna.
antenna North  turnaround 2m
antenna South  turnaround 90s
