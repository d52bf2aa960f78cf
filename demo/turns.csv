date,turn,engine
2027-06-05,Branch,Jinty
2027-06-05,Diner,Manor
2027-06-06,Branch,Jinty
2027-06-12,Branch,Jinty
2027-06-12,Diner,Manor
