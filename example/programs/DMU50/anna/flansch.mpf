N10 T="TASTER" M6
N20 T=12 D1 M6 ; Kontur schruppen
N30 S4500 M3
N40 T=13 D1 M6 ; Kontur schlichten
N50 S6000 M3
N60 M30
