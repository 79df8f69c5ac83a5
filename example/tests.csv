id,microscope,time,lamp,lens,filter,detector,result
T1,north,2027-01-04 08:00,led,40x,gfp,camera,pass
T2,north,2027-01-04 08:00,arc,20x,rfp,pmt,pass
T3,north,2027-01-06 08:00,led,40x,gfp,camera,fail
