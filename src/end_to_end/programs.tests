// How NC programs are remapped and reported, and which are refused.
import server/scenarios { read_file, run_command }
import ../main {
  Folder, Summary, drill_moved, headings, refused, report, rows_of, steps, two_twelves,
  with_workshop,
}

const flansch = """
  0 BEGIN PGM FLANSCH MM
  1 * - TOOL CALL 99 entfällt
  2 TOOL CALL 1 Z S1200
  3 TOOL DEF 12
  4 TOOL CALL 12 Z S1000 ; T12 prüfen
  5 TOOL CALL Z S3000
  6 TOOL CALL "TASTER" Z
  7 TOOL CALL 0 Z
  8 END PGM FLANSCH MM

  """

test "each Heidenhain program gets the new numbers of its own machine" with scenarios {
  platte = "0 BEGIN PGM PLATTE MM\n1 TOOL CALL 12 Z S2000\n2 END PGM PLATTE MM\n"
  files: List<(Text, Text)> = [
    ("programs/A/anna/FLANSCH.H", flansch),
    ("programs/B/platte.h", platte),
  ]
  with_workshop(Folder { ..two_twelves, files }, () => {
    expect run_command("w out")
      == Summary { ..drill_moved, remapped: "1 of 2 programs, 2 of 4 tool numbers" }.printed()
    expect read_file("out/programs/A/anna/FLANSCH.H") == flansch.replace(" 12", " 2")
    expect read_file("out/programs/B/platte.h") == platte
    expect read_file("w/programs/A/anna/FLANSCH.H") == flansch
  })
}

test "a Fanuc program's T, H and D are remapped" with scenarios {
  program = "%\r\nO100 (T99 ALT)\r\nN10T12M6\r\nN20 G43 H12 Z50. (VORWAHL; BOHRER) T01\r\n"
    + "N30 g41 d 12 X10.\r\nN40 IF[#1GT12]GOTO60\r\nN50 G49 H0 ; T98\r\nN60 M30\r\n%\r\n"
  with_workshop(Folder { ..two_twelves, files: [("programs/a/o100.nc", program)] }, () => {
    expect run_command("w out")
      == Summary { ..drill_moved, remapped: "1 of 1 program, 3 of 4 tool numbers" }.printed()
    expect read_file("out/programs/a/o100.nc")
      == program.replace("T12M6", "T2M6").replace("H12", "H2").replace("d 12", "d 2")
  })
}

const welle = """
  DEF REAL POS_T12=5
  N10 T=12 D1
  N20 MSG("T99 (alt)") ; T98
  N30 CYCLE81(10,0,2,-20)
  N40 T12 D2 M6
  N50 T="TASTER"
  N60 M30

  """

test "Siemens programs are remapped, and other files aren't written" with scenarios {
  files: List<(Text, Text)> = [
    ("programs/A/welle.mpf", welle),
    ("programs/A/unter.spf", "T1 D1 M6\nM17\n"),
    ("programs/A/notiz.txt", "T99\n"),
    ("programs/A/.alt.mpf", "T99\n"),
  ]

  with_workshop(Folder { ..two_twelves, files }, () => {
    expect run_command("w out")
      == Summary {
        ..drill_moved,
        remapped: "1 of 2 programs, 2 of 3 tool numbers",
        skipped: "1 file",
      }.printed()

    expect read_file("out/programs/A/welle.mpf")
      == welle.replace("T=12", "T=2").replace(" T12", " T2")
    expect read_file("out/programs/A/unter.spf") == "T1 D1 M6\nM17\n"
    expect read_file("out/programs/A/notiz.txt") is none
    expect read_file("out/programs/A/.alt.mpf") is none
  })
}

test "two numbers can swap, in a workshop that has no jobs/" with scenarios {
  calls = "1 TOOL CALL 1 Z S1200\n2 TOOL CALL 2 Z S1000\n"
  (five, six) = ("Bohrer 5;Bohrer;5;ER32;55", "Bohrer 6;Bohrer;6;ER32;85")
  folder = Folder {
    lists: ["{headings}\n1;{five};125\n2;{six};155\n"],
    files: [
      ("machines/FP4-2.csv", "{headings}\n1;{six};156\n2;{five};126\n"),
      ("programs/A/1.h", calls),
      ("programs/A/2.h", calls),
      ("programs/fp42/o1.nc", "T1 M6\nG43 H1 Z50.\nT2 M6\nG43 H2 Z50.\n"),
    ],
  }

  with_workshop(folder, () => {
    expect run_command("w out")
      == Summary {
        read: "2 lists, 0 job sheets",
        library: "2 cutters, 1 holder, 2 assemblies",
        renumbered: "2 of 4 tools, 0 of 0 job steps",
        remapped: "1 of 3 programs, 4 of 8 tool numbers",
      }.printed()

    expect read_file("out/programs/fp42/o1.nc") == "T2 M6\nG43 H2 Z50.\nT1 M6\nG43 H1 Z50.\n"
    expect rows_of("out/corrections/FP4-2.csv")
      == ["1;2;Bohrer 5;55;126;;", "2;1;Bohrer 6;85;156;;"]
  })
}

test "the names in a program stay as they are" with scenarios {
  siemens = "%_N_AUFGABE3T1_MPF\nN10T12M6\nN20 R1=$TC_DP6[$P_TOOLNO,1]\nN30 BOHR5T12\n"
    + "N40BOHR5T20\nN50 M30 ; TOOL CALL 12, $TC_DP3[12,1]\n"
  fanuc = "<FLANSCH-D12>\nG10 L2 P1 X0.\nG10L20P1X0.\nT1 M6 (G10 L10 P1)\nG43 H1 Z5.\n"
    + "G10.6 Z50.\nM98 <D12BOHR>\n"
  heidenhain = "1 TOOL CALL 1 Z S1000\n2 CYCL DEF 32.1 T0.05\n"
  files: List<(Text, Text)> = [
    ("programs/A/p.mpf", siemens),
    ("programs/A/p.nc", fanuc),
    ("programs/A/p.h", heidenhain),
  ]
  with_workshop(Folder { ..two_twelves, files }, () => {
    expect run_command("w out")
      == Summary { ..drill_moved, remapped: "1 of 3 programs, 1 of 4 tool numbers" }.printed()
    expect read_file("out/programs/A/p.mpf") == siemens.replace("N10T12M6", "N10T2M6")
    expect read_file("out/programs/A/p.nc") == fanuc
    expect read_file("out/programs/A/p.h") == heidenhain
  })
}

test "code that only resembles a tool command or a correction is accepted" with scenarios {
  siemens = "TOOLCALL\nN10 TOOLDEF1\nÄ5T12\nT=12 M6\n"
  fanuc = "G010 L02 P1 X0.\nT12 M6\n"
  heidenhain = "1 TOOL CALL Z S3000\n2 TOOLCALL 1 Z\n"
  files: List<(Text, Text)> = [
    ("programs/A/p.mpf", siemens),
    ("programs/A/p.nc", fanuc),
    ("programs/A/p.h", heidenhain),
  ]

  with_workshop(Folder { ..two_twelves, sheet: steps("B;12\n".repeat(3)), files }, () => {
    expect run_command("w out")
      == Summary {
        ..drill_moved,
        renumbered: "1 of 3 tools, 0 of 3 job steps",
        remapped: "2 of 3 programs, 2 of 3 tool numbers",
      }.printed()

    expect read_file("out/programs/A/p.mpf") == siemens.replace("T=12", "T=2")
    expect read_file("out/programs/A/p.nc") == fanuc.replace("T12", "T2")
    expect read_file("out/programs/A/p.h") == heidenhain
  })
}

test "the summary has its line for programs whenever there's a folder programs/" with scenarios {
  (name, counts) = each(
    ("programs/.old/A/1.nc", "0 of 0 programs, 0 of 0 tool numbers"),
    ("programs/A/1.nc", "0 of 1 program, 0 of 1 tool number"),
  )

  with_workshop(Folder { ..two_twelves, files: [(name, "T01 H0")] }, () => {
    expect run_command("w out") == Summary { ..drill_moved, remapped: counts }.printed()
  })
}

test "the report gives the names, comments and files in programs/ that weren't changed"
    with scenarios {
  files: List<(Text, Text)> = [
    ("jobs/2.xlsx", ""),
    ("programs/A/anna/FLANSCH.H", flansch),
    ("programs/A/welle.mpf", "; T1 T99\nT=\"FRÄSER\"\nMSG(\"Werkzeug 12\")"),
    ("programs/B/1.nc", "T12 (T12)"),
    ("programs/Maho/1.i", "T12"),
    ("programs/liste.csv", "T12"),
  ]

  with_workshop(Folder { ..two_twelves, files }, () => {
    expect run_command("w out").stdout.ends_with("Skipped:    3 files\n")
    expect report().cut_text("\njobs/2.xlsx\n\n").1 == """
      Tools that programs call by name, which stay as they are
      --------------------------------------------------------
      programs/A/anna/FLANSCH.H, line 7: "TASTER"
      programs/A/welle.mpf, line 2: "FRÄSER"

      Comments that may still name an old number
      ------------------------------------------
      programs/A/anna/FLANSCH.H, line 5: A T12 is now T2
      programs/A/welle.mpf, line 3: A T12 is now T2

      Files in programs/ that were skipped, and weren't remapped
      ----------------------------------------------------------
      programs/Maho/1.i
      programs/liste.csv

      """
  })
}

test "without programs/, the report says nothing of programs" with scenarios {
  with_workshop(two_twelves, () => {
    expect run_command("w out").exit_code == 0
    expect not report().contains("program") and not report().contains("Comments")
  })
}

test "a program with another control's ending is refused" with scenarios {
  (file, program, message) = each(
    (
      "programs/A/platte.nc",
      "0 BEGIN PGM PLATTE MM\n1 TOOL CALL 12 Z S1000\n2 END PGM PLATTE MM\n",
      "TOOL CALL and TOOL DEF are remapped only in a .h file",
    ),
    (
      "programs/A/iso.h",
      "%ISO G71\nN10 T12 G17\nN20 M30\n",
      "this is G-code, whose tools aren't remapped in a .h file",
    ),
  )

  with_workshop(Folder { ..two_twelves, files: [(file, program)] }, () => {
    expect run_command("w out") == refused("{file}: line 2: {message}")
    expect read_file("out/{file}") is none
  })
}

test "a program that sets a correction by its tool's number is refused" with scenarios {
  files: List<(Text, Text)> = [
    ("programs/A/laenge.nc", "G10 L10 P12 R112.\nT12 M6\nG43 H12 Z5.\n"),
    ("programs/A/laenge.mpf", "$TC_DP3[12,1]=112\nT12 D1 M6\n"),
  ]

  with_workshop(Folder { ..two_twelves, files }, () => {
    expect run_command("w out") == refused("""
      programs/A/laenge.mpf: line 1: the tool number in a $TC_DP variable isn't remapped
      programs/A/laenge.nc: line 1: G10 without L2 or L20 may set a correction by an old tool number
      """)
    expect read_file("out/report.txt") is none
  })
}
