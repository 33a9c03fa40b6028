code,name
YFB,Iqaluit
YLC,Kimmirut
YTE,Kinngait
YXP,Pangnirtung
YVM,Qikiqtarjuaq
YCY,Clyde River
YIO,Pond Inlet
YGT,Igloolik
YUX,Sanirajak
YAB,Arctic Bay
YRB,Resolute
YGZ,Grise Fiord
