kind,name,x,y,capacity,newts
pond,Mill Pond,200,300,44,18
pond,Horse Pond,480,180,28,10
pond,Old Marl Pit,420,620,32,12
pond,Church Pool,1150,520,40,16
pond,Glebe Pond,1400,330,24,8
pond,Dew Pond,1480,800,20,0
pond,Quarry Flash,2150,1250,36,14
pond,Keeper's Pool,1900,1600,24,6
pond,Bomb Hole,700,1500,16,4
pond,Moat,150,1250,28,8
site,Long Meadow,360,380,32,
site,Orchard Corner,30,480,32,
site,Stepping Stone,800,520,32,
site,Vicarage Field,1300,540,32,
site,Ox Pasture,1050,200,40,
site,Rushy Bottom,1800,1020,32,
site,Quarry Edge,2060,1420,32,
site,Beacon Hill,1300,1700,48,
site,North Ride,420,1380,32,
site,Alder Carr,280,930,40,
site,Railway Cutting,2400,250,56,
site,Farm Gate,620,330,20,
