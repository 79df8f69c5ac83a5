id,microscope,owner,start,end,lamp,lens,filter,detector,pictures
S1,north,Ana,2027-01-05 09:00,2027-01-05 11:00,led,40x,gfp,camera,fin-1.tif;fin-2.tif
S2,north,Ben,2027-01-05 13:00,2027-01-05 14:00,led,20x,gfp;rfp,camera,eye.tif
