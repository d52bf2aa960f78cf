name,engine,grade,from,until,instructor
Ann Lee,Jinty,driver,2019-04-01,2028-03-31,yes
Ann Lee,Manor,driver,2021-04-01,2028-03-31,yes
Bob Okafor,Jinty,driver,2022-05-01,2028-04-30,
Bob Okafor,Manor,driver,2023-05-01,2028-04-30,
Cyril Webb,Manor,driver,2015-06-20,2027-06-19,
Di Patel,Jinty,driver,2026-09-01,2027-12-31,
Di Patel,Jinty,fireman,2020-09-01,2027-12-31,
Ed Marsh,Jinty,fireman,2018-03-01,2028-02-29,yes
Fay Quinn,Jinty,fireman,2024-07-11,2027-07-10,
Fay Quinn,Manor,fireman,2025-07-11,2028-07-10,
Gus Reid,Jinty,fireman,2025-10-01,2027-09-30,
Hana Novak,Manor,fireman,2024-01-01,2027-12-31,
Ivor Price,Jinty,driver,2012-07-01,2027-06-30,
