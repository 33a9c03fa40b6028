place,service,days,visits
Kimmirut,speech,4,2
Kimmirut,reading,6,3
Kinngait,speech,9,3
Kinngait,reading,12,3
Pangnirtung,speech,9,3
Pangnirtung,reading,12,3
Qikiqtarjuaq,speech,4,2
Qikiqtarjuaq,reading,6,2
Clyde River,speech,6,2
Clyde River,reading,9,3
Pond Inlet,speech,9,3
Pond Inlet,reading,12,3
Igloolik,speech,9,3
Igloolik,reading,12,3
Sanirajak,speech,6,3
Sanirajak,reading,6,3
Arctic Bay,speech,6,2
Arctic Bay,reading,8,2
Resolute,speech,2,2
Resolute,reading,4,2
Grise Fiord,speech,2,1
Grise Fiord,reading,4,2
