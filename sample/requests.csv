agent,date,time,kind,amount
Market Gate,2027-01-04,07:40,withdrawal,3000
Market Gate,2027-01-04,08:15,withdrawal,4000
Market Gate,2027-01-04,09:05,withdrawal,5000
Market Gate,2027-01-04,11:30,withdrawal,6000
Market Gate,2027-01-04,17:45,deposit,18000
School Road,2027-01-04,07:30,deposit,18000
School Road,2027-01-04,10:10,withdrawal,3000
School Road,2027-01-04,12:20,withdrawal,4000
School Road,2027-01-04,15:00,withdrawal,5000
School Road,2027-01-04,16:35,withdrawal,6000
Bus Stage,2027-01-04,06:10,withdrawal,2500
Bus Stage,2027-01-04,06:50,withdrawal,7000
Bus Stage,2027-01-04,18:20,withdrawal,4000
Cattle Yard,2027-01-04,10:00,withdrawal,18000
Hill Village,2027-01-04,13:00,withdrawal,1500
Market Gate,2027-01-05,08:00,withdrawal,2000
Market Gate,2027-01-05,08:45,withdrawal,9000
Market Gate,2027-01-05,12:10,deposit,1500
Market Gate,2027-01-05,14:25,withdrawal,8000
Bus Stage,2027-01-05,06:30,withdrawal,5000
Bus Stage,2027-01-05,19:00,deposit,2000
Hill Village,2027-01-05,11:15,withdrawal,400
