Draft roster, 2027-06-01 to 2027-06-30

CREWS
Date            Turn    Engine  Seat             Name        Why
Sat 2027-06-05  Branch  Jinty   driver           Bob Okafor  8 h of shed credit
                                fireman          Fay Quinn   to stay qualified
Sat 2027-06-05  Diner   Manor   driver           Cyril Webb  to stay qualified
                                fireman          Hana Novak  8 h of shed credit
Sun 2027-06-06  Branch  Jinty   driver           Di Patel    8 h of shed credit
                                fireman          Ed Marsh    spare seat
                                trainee fireman  Tom Ash     8 h of shed credit
Sat 2027-06-12  Branch  Jinty   driver           Bob Okafor  8 h of shed credit
                                fireman          Ed Marsh    spare seat
                                trainee fireman  Tom Ash     training

TURNS WITHOUT A CREW
Date            Turn   Engine
Sat 2027-06-12  Diner  Manor

RESERVES
Date            Turn    Engine  Seat     Ask
Sat 2027-06-05  Branch  Jinty   driver   Ann Lee, Di Patel
                                fireman  Gus Reid, Di Patel, Ed Marsh
Sat 2027-06-05  Diner   Manor   driver   Ann Lee
                                fireman  nobody
Sun 2027-06-06  Branch  Jinty   driver   Bob Okafor, Ann Lee
                                fireman  Gus Reid (without the trainee), Fay Quinn (without the trainee)
Sat 2027-06-12  Branch  Jinty   driver   Ann Lee
                                fireman  Gus Reid (without the trainee)
Sat 2027-06-12  Diner   Manor   driver   Ann Lee
                                fireman  nobody

STILL AT RISK
Name        Engine  Grade   Valid until  Why
Ivor Price  Jinty   driver  2027-06-30   not available for a turn that would count

TO RENEW ONCE THE TURN IS WORKED
Name        Engine  Grade    Valid until  Turn
Cyril Webb  Manor   driver   2027-06-19   Diner, Sat 2027-06-05
Fay Quinn   Jinty   fireman  2027-07-10   Branch, Sat 2027-06-05

TRAINING
Name     Engine  Grade    Turns awarded
Tom Ash  Jinty   fireman  2 of 6

SHED CREDIT IN HOURS
Name        Spent here  Left
Bob Okafor       16.00  0.50
Di Patel          8.00  0.00
Gus Reid          0.00  3.00
Hana Novak        8.00  2.00
Tom Ash           8.00  4.00
