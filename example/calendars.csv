place,kind,first,last,note
*,term,2027-08-23,2027-12-17,
*,term,2028-01-05,2028-06-02,
*,closed,2027-09-06,2027-09-06,Labour Day
*,closed,2027-09-30,2027-09-30,Truth and Reconciliation
*,closed,2027-10-11,2027-10-11,Thanksgiving
*,closed,2027-11-11,2027-11-11,Remembrance Day
*,closed,2028-02-14,2028-02-18,Professional development
*,closed,2028-04-14,2028-04-21,Easter and spring break
Kimmirut,keep-free,2028-05-01,2028-05-12,Spring camp
Pangnirtung,keep-free,2028-04-24,2028-05-12,Spring camp
Igloolik,keep-free,2028-01-12,2028-01-16,Return of the sun
Pond Inlet,keep-free,2027-10-18,2027-10-22,Regional meetings
Arctic Bay,keep-free,2028-03-27,2028-04-02,Dog team race
Grise Fiord,closed,2027-08-23,2027-09-03,Repairs
