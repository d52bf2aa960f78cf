name,date,hours,job
Bob Okafor,2027-05-08,7.5,ash pit
Bob Okafor,2027-05-15,9,boiler washout
Di Patel,2027-05-15,8,cleaning
Gus Reid,2027-05-22,3,cleaning
Hana Novak,2027-05-22,10,tube sweeping
Tom Ash,2027-05-08,6,cleaning
Tom Ash,2027-05-29,6,lighting up
