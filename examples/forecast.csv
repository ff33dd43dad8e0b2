time,from_deg,wind_kt,gust_kt
2027-01-09T08:00:00+01:00,20,12,17
2027-01-09T10:00:00+01:00,45,17,24
2027-01-09T12:00:00+01:00,70,23,32
2027-01-09T14:00:00+01:00,90,34,48
2027-01-09T16:00:00+01:00,120,24,33
2027-01-09T18:00:00+01:00,160,20,28
2027-01-09T20:00:00+01:00,190,14,
