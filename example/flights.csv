flight,from,to,days,departs,arrives,fare,first,last,except
N101,YFB,YLC,Mon Wed Fri,09:00,09:45,310,2027-08-01,2028-07-31,2027-12-24..2027-12-26 2028-01-01
N101,YLC,YFB,Mon Wed Fri,10:10,10:55,310,2027-08-01,2028-07-31,2027-12-24..2027-12-26 2028-01-01
N111,YFB,YTE,Mon-Fri,08:30,09:50,590,2027-08-01,2028-07-31,2027-12-24..2027-12-26 2028-01-01
N111,YTE,YFB,Mon-Fri,10:20,11:40,590,2027-08-01,2028-07-31,2027-12-24..2027-12-26 2028-01-01
N115,YFB,YTE,Fri Sun,15:00,16:20,640,2027-08-01,2028-07-31,2027-12-24..2027-12-26 2028-01-01
N115,YTE,YFB,Fri Sun,16:50,18:10,640,2027-08-01,2028-07-31,2027-12-24..2027-12-26 2028-01-01
N121,YFB,YXP,Mon-Sat,08:00,09:05,420,2027-08-01,2028-07-31,2027-12-24..2027-12-26 2028-01-01
N121,YXP,YFB,Mon-Sat,09:35,10:40,420,2027-08-01,2028-07-31,2027-12-24..2027-12-26 2028-01-01
N125,YFB,YXP,Tue Thu Sun,14:30,15:35,460,2027-08-01,2028-07-31,2027-12-24..2027-12-26 2028-01-01
N125,YXP,YVM,Tue Thu Sun,16:05,16:45,290,2027-08-01,2028-07-31,2027-12-24..2027-12-26 2028-01-01
N125,YVM,YFB,Tue Thu Sun,17:15,18:45,680,2027-08-01,2028-07-31,2027-12-24..2027-12-26 2028-01-01
N131,YFB,YVM,Mon Thu,09:15,10:45,680,2027-08-01,2028-07-31,2027-12-24..2027-12-26 2028-01-01
N131,YVM,YCY,Mon Thu,11:15,12:25,430,2027-08-01,2028-07-31,2027-12-24..2027-12-26 2028-01-01
N131,YCY,YFB,Mon Thu,12:55,15:05,940,2027-08-01,2028-07-31,2027-12-24..2027-12-26 2028-01-01
N141,YFB,YCY,Wed Fri Sun,11:30,13:40,940,2027-08-01,2028-07-31,2027-12-24..2027-12-26 2028-01-01
N141,YCY,YIO,Wed Fri Sun,14:10,15:25,450,2027-08-01,2028-07-31,2027-12-24..2027-12-26 2028-01-01
N141,YIO,YFB,Wed Fri Sun,16:00,18:55,1180,2027-08-01,2028-07-31,2027-12-24..2027-12-26 2028-01-01
N151,YFB,YGT,Mon Wed Fri,12:00,14:20,990,2027-08-01,2028-07-31,2027-12-24..2027-12-26 2028-01-01
N151,YGT,YUX,Mon Wed Fri,14:50,15:15,160,2027-08-01,2028-07-31,2027-12-24..2027-12-26 2028-01-01
N151,YUX,YFB,Mon Wed Fri,16:05,18:15,960,2027-08-01,2028-07-31,2027-12-24..2027-12-26 2028-01-01
N155,YFB,YUX,Tue Sun,12:30,14:40,960,2027-08-01,2028-07-31,2027-12-24..2027-12-26 2028-01-01
N155,YUX,YGT,Tue Sun,15:10,15:35,160,2027-08-01,2028-07-31,2027-12-24..2027-12-26 2028-01-01
N155,YGT,YFB,Tue Sun,16:15,18:35,990,2027-08-01,2028-07-31,2027-12-24..2027-12-26 2028-01-01
N161,YFB,YAB,Tue Thu Sat,07:45,10:55,1320,2027-08-01,2028-07-31,2027-12-24..2027-12-26 2028-01-01
N161,YAB,YRB,Tue Thu Sat,11:25,11:35,480,2027-08-01,2028-07-31,2027-12-24..2027-12-26 2028-01-01
N161,YRB,YAB,Tue Thu Sat,12:10,14:20,480,2027-08-01,2028-07-31,2027-12-24..2027-12-26 2028-01-01
N161,YAB,YFB,Tue Thu Sat,16:00,19:10,1320,2027-08-01,2028-07-31,2027-12-24..2027-12-26 2028-01-01
N171,YRB,YGZ,Tue Thu,13:00,15:30,560,2027-08-01,2028-07-31,2027-12-24..2027-12-26 2028-01-01
N171,YGZ,YRB,Tue Thu,16:10,16:40,560,2027-08-01,2028-07-31,2027-12-24..2027-12-26 2028-01-01
