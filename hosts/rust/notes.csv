# Made-up flowering notes, to show the format. Days are days of the year.
# Honey and pollen are the grams that one colony could gather on the peak day.
# keeper,plant,first,peak,last,honey,pollen
Akello,Albizia,50,80,110,450,150
Mugisha,Albizia,58,84,112,400,130
Akello,Coffee (first rains),75,105,135,600,120
Mugisha,Coffee (first rains),80,110,138,700,140
Nansubuga,Coffee (first rains),78,108,130,650,100
Nansubuga,Maize (first rains),115,135,160,0,250
Mugisha,Eucalyptus,100,135,170,750,100
Akello,Eucalyptus,104,139,174,650,100
Akello,Calliandra,230,275,325,450,120
Nansubuga,Calliandra,236,281,331,500,140
Mugisha,Coffee (second rains),265,295,320,550,120
Nansubuga,Maize (second rains),285,305,330,0,220
Akello,Vernonia,295,325,5,400,90
Mugisha,Vernonia,301,329,361,450,110
Nansubuga,Banana,1,120,365,40,25
Akello,Black-jack,180,300,179,35,35
