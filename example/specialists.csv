name,service,home,longest_tour,rest_days,allowance
Leah,speech,Iqaluit,16,4,165
Marc,reading,Iqaluit,14,4,165
Siasi,reading,Iqaluit,12,6,165
