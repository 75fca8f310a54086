%
O100 (SPANNPRATZE)
N10 T05 M6
N20 G43 H05 Z50.
N30 G41 D05 X10.
N40 T12 M6 (T12 VORHER PRUEFEN)
N50 G43 H12 Z50.
N60 M30
%
