place,first,last,percent,note
*,2027-12-01,2028-02-29,12,Blizzards
Pangnirtung,2027-09-15,2027-11-15,25,Wind
Qikiqtarjuaq,2027-08-01,2027-10-31,20,Fog
Clyde River,2028-01-01,2028-03-15,22,Blizzards
Resolute,2027-08-01,2027-10-15,25,Fog
Grise Fiord,2027-11-01,2028-02-15,35,Darkness and wind
