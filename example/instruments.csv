name,east,north,depth
ridge,2600,1400,1150
canyon,-3100,2200,2300
vent,400,-4300,1800
shelf,-900,-600,350
