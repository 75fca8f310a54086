fn hazards_in(control: Control, program: Str) -> List<Hazard> {
  find(control, control.separate(program).0).map(((_, hazard)) => hazard)
}

test hazards_in {
  :fanuc, "1 TOOL CALL Z S3000"                      => [:tool_command]
  :fanuc, "1 TOOL CALL 1\n2 TOOL DEF 2"              => [:tool_command]
  :fanuc, "TOOLCALL12"                               => [:tool_command]
  :fanuc, "(TOOL CALL 1)\n<TOOLDEF1>\nTOOL\nCALL"    => []
  :siemens, "(TOOL CALL 1)"                          => [:tool_command]
  :siemens, "5TOOLDEF7"                              => [:tool_command]
  :siemens, `MSG("TOOL CALL 1")`                     => []
  :siemens, "TOOLCALL\nTOOLDEF1\nTOOLCALL (1)"       => []
  :siemens, "TOOLDEFAULT=1\nN10 TOOLCALL"            => []
  :siemens, "MY_TOOL CALL\nAB5TOOL DEF\nTOOL CALLS"  => []
  :heidenhain, "\u{feff}N10 T1\nN20 M30"             => [:g_code]
  :heidenhain, "2 CYCL DEF 32.1 T0.05\n3 T12"        => []
  :heidenhain, "TOOL CALL 1\nTCH PROBE 1\nN\n1 L\nG" => []
  :fanuc, "G10 G10\nL2\rG10"                         => [:g10, :g10]
  :fanuc, "$TC_DP3[12,1]=112 G"                      => []
  :siemens, "G10 $TC_DP $TC_DP3["                    => []
  :siemens, "IF$TC_DP3[12,1]>0"                      => [:tool_variable]
  :siemens, "$TC_DP3[$TC_DP1[1,1],1]"                => [:tool_variable]
}
