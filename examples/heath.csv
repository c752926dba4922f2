kind,name,x,y,capacity,newts,dries
pond,Sandy Flash,200,300,130,54,20
pond,Cattle Pond,480,180,84,30,10
pond,Peat Cutting,420,620,96,36,10
pond,Birch Pool,900,520,120,48,5
pond,Tank Trap,1100,330,72,24,20
site,Wide Scrape,360,380,120,,20
site,Clay Pit,620,420,30,,
site,Gravel Hole,700,250,60,,5
site,Far Spring,2400,900,30,,
