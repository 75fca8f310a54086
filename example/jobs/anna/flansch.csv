Schritt;Arbeitsgang;Maschine;Werkzeug;Drehzahl;Bemerkung
10;Planfräsen;DMU50;T1;1200;
20;Kontur schruppen;DMU50;T12;4500;
30;Tasche schruppen;DMU50;T12;4500;
40;Kontur schlichten;DMU50;T13;6000;
50;Kernloch bohren;DMU50;T3;1100;
60;Gewinde schneiden;DMU50;T4;300;
70;Entgraten;Werkbank;;;
