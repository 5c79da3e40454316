Kiruna, in scale utc (civil)
  Start                End                                Elapsed  Antenna  Satellite  Status
  2016-12-31T23:50:00  2016-12-31T23:59:60.5              600.5 s  North    AQUA       CONFLICT
      overlap of 0.5 s with TERRA of Canberra, 2016-12-31T23:59:60 to 2017-01-01T00:09:59
  2026-06-27T23:55:00  2026-06-28T00:05:00 (provisional)  600 s    South    METOP-B    ok

Goldstone, in scale tai (atomic epoch 1958-01-01T00:00:00 TAI)
  Start       End         Elapsed  Antenna  Satellite  Status
  1861919400  1861919947  547 s    South    AURA       CONFLICT
      short turnaround of 89.5 s (needs 90 s) before NOAA-19 of Dublin, 1861920036.5 to 1861920636.506944444+4/9ns

Canberra, in scale gps (weeks epoch 1980-01-06T00:00:00 UTC)
  Start    End       Elapsed  Antenna  Satellite  Status
  1930:17  1930:617  600 s    North    TERRA      CONFLICT
      overlap of 0.5 s with AQUA of Kiruna, 1929:604217 to 1930:17.5

Dublin, in scale cloud (smeared before 12h after 12h)
  Start                End                  Elapsed             Antenna  Satellite  Status
  2017-01-01T00:00:00  2017-01-01T00:10:00  600.006944444... s  South    NOAA-19    CONFLICT
      short turnaround of 89.5 s (needs 90 s) after AURA of Goldstone, 2016-12-31T23:49:23.507366812+76388/86401ns to 2016-12-31T23:58:30.501035867+55333/86401ns

5 contacts, 1 overlap, 1 short turnaround.
Some contacts are provisional, since the leap table's expiry is 2026-06-28. A new leap second could change what they conflict with.
