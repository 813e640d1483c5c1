feature,house,rate
area,1850,85
baths,2,6000
garage,2,9000
