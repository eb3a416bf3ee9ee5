trip,day,line,stop,time,boarding
1,friday,55,Rautatientori,07:00,yes
1,friday,55,Hakaniemi,07:04,yes
1,friday,55,Sörnäinen,07:07,yes
1,friday,55,Kumpula,07:13,yes
1,friday,55,Koskela,07:18,no
2,friday,55,Rautatientori,07:15,yes
2,friday,55,Hakaniemi,07:19,yes
2,friday,55,Sörnäinen,07:22,yes
2,friday,55,Kumpula,07:28,yes
2,friday,55,Koskela,07:33,no
3,friday,55,Rautatientori,07:30,yes
3,friday,55,Hakaniemi,07:34,yes
3,friday,55,Sörnäinen,07:37,yes
3,friday,55,Kumpula,07:43,yes
3,friday,55,Koskela,07:48,no
4,friday,55,Rautatientori,07:45,yes
4,friday,55,Hakaniemi,07:49,yes
4,friday,55,Sörnäinen,07:52,yes
4,friday,55,Kumpula,07:58,yes
4,friday,55,Koskela,08:03,no
5,friday,55,Sörnäinen,06:30,yes
5,friday,55,Kumpula,06:36,yes
5,friday,55,Koskela,06:41,no
6,friday,55N,Rautatientori,23:55,yes
6,friday,55N,Hakaniemi,23:59,yes
6,friday,55N,Sörnäinen,24:02,yes
6,friday,55N,Kumpula,24:08,no
6,friday,55N,Koskela,24:13,no
7,friday,55N,Rautatientori,24:25,yes
7,friday,55N,Hakaniemi,24:29,yes
7,friday,55N,Sörnäinen,24:32,yes
7,friday,55N,Kumpula,24:38,no
7,friday,55N,Koskela,24:43,no
8,friday,55N,Rautatientori,24:55,yes
8,friday,55N,Hakaniemi,24:59,yes
8,friday,55N,Sörnäinen,25:02,yes
8,friday,55N,Kumpula,25:08,no
8,friday,55N,Koskela,25:13,no
