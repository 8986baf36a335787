# The morning's washes. The one on T2-rear is cut short.
2027-01-04T04:00:00Z wash T1-front start full
2027-01-04T04:00:00Z wash T1-rear start full
2027-01-04T04:00:00Z wash T2-front start full
2027-01-04T04:00:00Z wash T2-rear start full
2027-01-04T04:00:00Z wash P1 start full
2027-01-04T04:00:00Z wash H1 start full
2027-01-04T04:00:00Z wash H2 start full
2027-01-04T04:20:00Z wash T2-rear abort
2027-01-04T04:45:00Z wash T1-front end
2027-01-04T04:45:00Z wash T1-rear end
2027-01-04T04:45:00Z wash T2-front end
2027-01-04T04:45:00Z wash P1 end
2027-01-04T04:45:00Z wash H1 end
2027-01-04T04:45:00Z wash H2 end

# Two farms share the pump P1.
2027-01-04T06:00:00Z load Walsh-104 milk 9000 into T1-front via P1 H1
2027-01-04T06:40:00Z load Byrne-221 milk 7500 into T1-rear via P1
2027-01-04T06:50:00Z seal T1-rear 40211
2027-01-04T07:00:00Z load Whey-17 whey 12000 into T2-front via H2
2027-01-04T08:00:00Z deliver 8980 from T1-front to Mallow via H1
2027-01-04T08:10:00Z discard 20 from T1-front
2027-01-04T08:30:00Z check T1-rear 40211
2027-01-04T09:00:00Z deliver 12000 from T2-front to Ballineen via H2
2027-01-04T09:15:00Z wash T2-front start caustic
2027-01-04T09:35:00Z wash T2-front end

# The first farm's sample fails, hours after its milk was delivered.
2027-01-04T11:00:00Z lab Walsh-104 failed
