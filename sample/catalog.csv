id,ra,dec,mag,steady
ref-1,359.99,10,10.0,yes
ref-2,0.01,10,11.0,yes
ref-3,0,10.02,12.0,yes
ref-4,0.02,9.98,12.5,yes
mira,0,10,13.0,no
twin-a,0.03,10.0300,11.5,yes
twin-b,0.03,10.0305,12.2,yes
north-1,0,89.999,9.0,yes
north-2,180,89.9985,9.5,no
south,123,-90,8.0,no
