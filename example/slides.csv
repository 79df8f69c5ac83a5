id,microscope,time,lamp,lens,filter,detector,slide,result
T7,north,2027-01-07 08:00,led,20x,gfp,camera,beads,fail
T8,north,2027-01-07 08:10,led,20x,gfp,camera,grid,pass
