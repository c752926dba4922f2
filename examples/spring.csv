kind,name,x,y,capacity,newts,dries
pond,Mill Pond,0,0,10,6,20
site,Far Spring,2000,0,8,,
