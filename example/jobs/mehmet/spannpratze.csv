Schritt;Arbeitsgang;Maschine;Werkzeug;Drehzahl;Bemerkung
10;Langloch fräsen;FP4;5;2500;
20;Kernloch bohren;FP4;12;1000;T12 vorher prüfen
30;Absatz fräsen;Hermle;7;4500;
40;Rille fräsen;Hermle;12;8000;
