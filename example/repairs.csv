id,microscope,time,lamp,lens,filter,detector
R1,north,2027-01-06 14:00,,40x,,
