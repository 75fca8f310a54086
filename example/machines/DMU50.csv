T;Bezeichnung;Typ;Durchmesser;Winkel;Steigung;Schneidenlänge;Zähne;Schneidstoff;Halter;Aufnahme;A-Maß;Ausspannlänge;Längenkorrektur;Kühlung
1;Messerkopf D50;Planfräser;50;45;;6;5;HM;Aufsteckdorn 22;SK40;35;40;75,112;Luft
3;Bohrer 6,8;Spiralbohrer;6,8;118;;69;2;HSS;ER32;SK40;70;78;148,204;Emulsion
4;Gewindebohrer M8;Gewindebohrer;8;;1,25;20;3;HSS-E;ER32;SK40;70;55;125,031;Emulsion
12;Schaftfräser D10;Schaftfräser;10;;;22;4;VHM;ER32;SK40;70;35;105,123;Emulsion
13;Schaftfräser D10 Schlichten;Schaftfräser;10;;;22;4;VHM;ER32;SK40;70;35;104,987;Emulsion
