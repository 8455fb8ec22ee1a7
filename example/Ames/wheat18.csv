Date,Plot,Variety,Grain yield,Moisture %
2018-07-30,1,Apollo,5.61,12.8
2018-07-30,2,Brock,5.14,13.0
2018-07-31,3,Cadenza,6.02,13.3
