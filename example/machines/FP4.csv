T;Name;Typ;D;Winkel;LCUTS;Schneiden;Schneidstoff;Halter;Aufnahme;Halterlänge;Auskraglänge;L;DL;Platz
5;SF 10 VHM;Schaftfraeser;9,998;;22,5;4;VHM;ER 32;SK 40;70;36;106,410;-0,02;Schrank 2
8;Reibahle 10H7;Reibahle;10;;38;6;HSS;ER 32;SK 40;70;85;155,300;;
12;Kernloch M8;Bohrer;6,8;118;69;2;HSS;ER 32;SK 40;70;79,5;149,655;;Schrank 1
