item,group,season
tortilla,Alimentos,
frijol,Alimentos,
huevo,Alimentos,
jitomate,Frutas y verduras,
limón,Frutas y verduras,
plátano,Frutas y verduras,
mango,Frutas y verduras,3 4 5 6 7 8
detergente,Hogar,
gas LP,Hogar,
veladora,Hogar,
