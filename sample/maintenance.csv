router,start,end
10.0.0.1,2027-01-06T00:00:00-03:00,2027-01-06T01:10:00-03:00
