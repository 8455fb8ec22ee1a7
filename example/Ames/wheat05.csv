Winter wheat trial
Station: Ames

Date,Plot,Cultivar,Yld
2005-07-28,1,Apollo,5210
2005-07-28,2,Brock,4870
2005-07-29,3,Cadenza,5630
