Date,Plot,Cultivar,Yld,Moisture %
2011-08-02,1,Apollo,5480,13.1
2011-08-02,2,Brock,5020,12.6
2011-08-03,3,Cadenza,5890,13.4
