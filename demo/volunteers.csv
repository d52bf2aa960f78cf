name
Ann Lee
Bob Okafor
Cyril Webb
Di Patel
Ed Marsh
Fay Quinn
Gus Reid
Hana Novak
Ivor Price
Tom Ash
