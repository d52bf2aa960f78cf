name,date
Ann Lee,2027-06-05
Ann Lee,2027-06-06
Ann Lee,2027-06-12
Bob Okafor,2027-06-05
Bob Okafor,2027-06-06
Bob Okafor,2027-06-12
Cyril Webb,2027-06-05
Di Patel,2027-06-05
Di Patel,2027-06-06
Ed Marsh,2027-06-05
Ed Marsh,2027-06-06
Ed Marsh,2027-06-12
Fay Quinn,2027-06-05
Fay Quinn,2027-06-06
Gus Reid,2027-06-05
Gus Reid,2027-06-06
Gus Reid,2027-06-12
Hana Novak,2027-06-05
Hana Novak,2027-06-06
Tom Ash,2027-06-05
Tom Ash,2027-06-06
Tom Ash,2027-06-12
