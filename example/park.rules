race "Park 5K" on 2027-05-16

category "Overall" for everyone places 2 clock gun
category "Masters" for everyone aged 40+ places 1 clock chip

precedence "Overall" over "Masters"
one award among "Overall", "Masters"
