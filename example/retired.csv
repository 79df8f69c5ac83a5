id,microscope,time,lamp,lens,filter,detector,slide,retire
R2,,2027-01-07 09:00,,,,,beads,yes
