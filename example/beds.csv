place,lodging,beds,rate,first,last
Kimmirut,Co-op hotel,2,295,2027-08-01,2028-06-30
Kinngait,Guest house,1,180,2027-08-01,2028-06-30
Kinngait,Hotel,2,320,2027-08-01,2028-06-30
Pangnirtung,Lodge,2,310,2027-08-01,2028-06-30
Qikiqtarjuaq,Co-op hotel,1,300,2027-10-01,2028-06-30
Clyde River,Co-op hotel,1,305,2027-08-01,2028-06-30
Pond Inlet,Hotel,2,330,2027-08-01,2028-06-30
Igloolik,Staff apartment,1,90,2027-08-01,2027-12-17
Igloolik,Inn,1,315,2027-08-01,2028-06-30
Sanirajak,Co-op hotel,1,290,2027-08-01,2028-06-30
Arctic Bay,Inn,1,325,2027-08-01,2028-06-30
Resolute,Hotel,3,350,2027-08-01,2028-06-30
Grise Fiord,Lodge,1,340,2027-08-01,2028-06-30
