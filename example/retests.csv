id,microscope,time,lamp,lens,filter,detector,result
T4,north,2027-01-06 09:00,led,40x,rfp,pmt,fail
T5,north,2027-01-06 09:30,led,20x,gfp,camera,pass
T6,north,2027-01-06 10:00,arc,20x,rfp,pmt,pass
