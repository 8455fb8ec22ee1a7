# Typed from the field book
plot;date;cultivar;yld
1;01.08.2007;Brock;4990
2;01.08.2007;Apollo;5340
3;02.08.2007;Cadenza;5510
