trip,day,line,stop,time,boarding
1,2027-01-08,55N,Rautatientori,23:55,yes
1,2027-01-08,55N,Kumpula,24:08,no
1,2027-01-08,55N,Koskela,24:13,no
2,2027-01-09,55,Rautatientori,08:00,yes
2,2027-01-09,55,Kumpula,08:13,yes
2,2027-01-09,55,Koskela,08:18,no
3,2027-01-09,7,Hakaniemi,08:30,yes
3,2027-01-09,7,Pasila,08:45,no
4,2027-01-10,55,Rautatientori,09:00,yes
4,2027-01-10,55,Kumpula,09:13,yes
4,2027-01-10,55,Koskela,09:18,no
5,2027-01-11,55,Kumpula,06:36,yes
5,2027-01-11,55,Koskela,06:41,no
6,2027-01-11,55,Rautatientori,07:00,yes
6,2027-01-11,55,Kumpula,07:13,yes
6,2027-01-11,55,Koskela,07:18,no
