Kiruna, in scale utc (civil)
  Start                End                                Elapsed  Antenna  Satellite  Status
  2016-12-31T23:50:00  2016-12-31T23:59:60.5              600.5 s  North    AQUA       ok
  2026-06-27T23:55:00  2026-06-28T00:05:00 (provisional)  600 s    South    METOP-B    ok

Goldstone, in scale tai (atomic epoch 1958-01-01T00:00:00 TAI)
  Start       End         Elapsed  Antenna  Satellite  Status
  1861919400  1861919947  547 s    South    AURA       ok

Canberra, in scale gps (weeks epoch 1980-01-06T00:00:00 UTC)
  Start     End       Elapsed  Antenna  Satellite  Status
  1930:138  1930:617  479 s    North    TERRA      TRIMMED
      asked for 1930:17 to 1930:617
      overlap of 0.5 s with AQUA of Kiruna, 1929:604217 to 1930:17.5

Dublin, in scale cloud (smeared before 12h after 12h)
  Start                End                  Elapsed             Antenna  Satellite  Status
  2017-01-01T00:00:01  2017-01-01T00:10:00  599.006932870... s  South    NOAA-19    TRIMMED
      asked for 2017-01-01T00:00:00 to 2017-01-01T00:10:00
      short turnaround of 89.5 s (needs 90 s) after AURA of Goldstone, 2016-12-31T23:49:23.507366812+76388/86401ns to 2016-12-31T23:58:30.501035867+55333/86401ns

5 contacts, 3 kept, 2 trimmed, 0 dropped.
Some contacts are provisional, since the leap table's expiry is 2026-06-28. A new leap second could change what they conflict with.
