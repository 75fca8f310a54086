0 BEGIN PGM SPANNPRATZE MM
1 TOOL CALL 7 Z S4500
2 TOOL DEF 12
3 * - Rille
4 TOOL CALL 12 Z S8000
5 END PGM SPANNPRATZE MM
