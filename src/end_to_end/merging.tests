// Which tools merge, by their sizes and by their words.
import server/scenarios { run_command }
import ../main { Folder, Summary, headings, report, rows_of, shared_drill, steps, with_workshop }

table Tighter | option: Str {
  diameter    | "--diameter-tolerance 0.0009"
  length      | "--length-tolerance 0.4"
  reach       | "--reach-tolerance 0.9"
  angle       | "--angle-tolerance 0.4"
}

test "any tighter tolerance keeps the drills apart" with scenarios {
  option = each(Tighter.all).option
  with_workshop(shared_drill, () => {
    expect run_command("w out {option}").exit_code == 0
    expect rows_of("out/library/assemblies.csv").size == 3
  })
}

test "a tool doesn't merge with one that only its neighbour is close to" with scenarios {
  row = "SF10;Schaftfräser;10;ER32"
  lists: List<Text> = [
    "{headings}\n1;{row};30;100\n",
    "{headings}\n2;{row};32;102\n",
    "{headings}\n3;{row};34;104\n",
  ]

  with_workshop(Folder { lists, sheet: steps("A;1\nB;2\nB;2\nC;3\n") }, () => {
    expect run_command("w out")
      == Summary {
        read: "3 lists, 1 job sheet",
        library: "1 cutter, 1 holder, 2 assemblies",
        renumbered: "1 of 3 tools, 1 of 4 job steps",
      }.printed()

    expect rows_of("out/jobs/1.csv") == ["A;2", "B;2", "B;2", "C;3"]
  })
}

test "of two like tools on one machine, the namesake merges with another machine's" with scenarios {
  row = "SF10;Schaftfräser;10;ER32;35"
  lists: List<Text> = ["{headings}\n5;{row};105\n6;{row};106\n", "{headings}\n6;{row};206\n"]
  with_workshop(Folder { lists, sheet: steps("A;5\nA;6\nB;6\n") }, () => {
    expect run_command("w out")
      == Summary {
        read: "2 lists, 1 job sheet",
        library: "1 cutter, 1 holder, 2 assemblies",
        renumbered: "0 of 3 tools, 0 of 3 job steps",
      }.printed()
  })
}

test "T-slot cutters of two widths are two cutters" with scenarios {
  list = "{headings};Breite\n1;T-Nut;T-Nutenfräser;20;ER32;40;"
  folder = Folder {
    lists: [list + "110,1;6\n", list + "110,2;8\n"],
    sheet: steps("A;1\nA;1\nB;1\n"),
  }

  with_workshop(folder, () => {
    expect run_command("w out")
      == Summary {
        read: "2 lists, 1 job sheet",
        library: "2 cutters, 1 holder, 2 assemblies",
        renumbered: "1 of 2 tools, 1 of 3 job steps",
      }.printed()

    expect rows_of("out/library/cutters.csv")
      == ["C1;T-Nutenfräser;20;;;;;;;;6;T-Nut", "C2;T-Nutenfräser;20;;;;;;;;8;T-Nut"]
    expect rows_of("out/jobs/1.csv") == ["A;1", "A;1", "B;2"]
  })
}

test "widths merge within the diameter's tolerance, and never with a blank" with scenarios {
  row = "1;Scheibe;Scheibenfräser;80;Dorn 27;40;110"
  lists: List<Text> = [
    "{headings};Breite\n{row};6\n",
    "{headings};width\n{row};6.005\n",
    "{headings};Schneidenbreite\n{row};6,0101\n",
    "{headings};Breite\n{row};\n",
  ]

  with_workshop(Folder { lists, sheet: steps("A;1\nB;1\nC;1\n") }, () => {
    expect run_command("w out")
      == Summary {
        read: "4 lists, 1 job sheet",
        library: "3 cutters, 1 holder, 3 assemblies",
        renumbered: "2 of 4 tools, 1 of 3 job steps",
      }.printed()

    expect report().contains("\nB T1 (now T1): width 6,005, library 6\n")
    expect not report().contains(" = ")  // No width is a setting that had no place.
  })
}

test "end mills merge, whatever their descriptions, with 0 for sizes that they don't need"
    with scenarios {
  lists: List<Text> = [
    "{headings};Steigung;Winkel;R2;Platz\n1;SF 10;Schaftfräser;10;ER32;35;105;0;0;0;3\n",
    "{headings};Steigung;Winkel;R2;Platz\n2;Schlichter;end mill;10;ER32;36;106;0;0;0;7\n",
  ]

  with_workshop(Folder { lists, sheet: steps("A;1\nA;1\nB;2\n") }, () => {
    expect run_command("w out")
      == Summary {
        read: "2 lists, 1 job sheet",
        library: "1 cutter, 1 holder, 1 assembly",
        renumbered: "1 of 2 tools, 1 of 3 job steps",
      }.printed()
  })
}

test "drills may share a cutter under two descriptions, and the report gives both" with scenarios {
  lists: List<Text> = [
    "{headings}\n1;Bohrer 5;Bohrer;5;ER32;60;130\n",
    "{headings}\n2;Linksbohrer 5;Bohrer;5;Bohrfutter;60;131\n",
  ]

  with_workshop(Folder { lists, sheet: steps("A;1\nB;2\n") }, () => {
    expect run_command("w out")
      == Summary {
        read: "2 lists, 1 job sheet",
        library: "1 cutter, 2 holders, 2 assemblies",
        renumbered: "0 of 2 tools, 0 of 2 job steps",
      }.printed()

    expect report().contains("""
      Conflicts: different descriptions for one cutter
      ------------------------------------------------
      C1 (Bohrer Ø5) is shared by T1, T2:
        "Bohrer 5" (A T1)
        "Linksbohrer 5" (B T2)
      """)
  })
}

test "cutters of other kinds stay apart if their descriptions differ" with scenarios {
  lists: List<Text> = [
    """
      {headings}
      1;M8;Gewindefräser;6;ER32;40;110
      2;R3;Radienfräser;10;ER32;40;111
      3;Fase 60;Senker;10;ER32;40;112
      """,
    """
      {headings}
      1;M8x1;Gewindefräser;6;ER32;40;113
      2;R5;Radienfräser;10;ER32;40;114
      3;Fase 90;Senker;10;ER32;40;115
      """,
  ]

  with_workshop(Folder { lists, sheet: steps("A;1\nA;2\nA;3\n") }, () => {
    expect run_command("w out")
      == Summary {
        read: "2 lists, 1 job sheet",
        library: "6 cutters, 1 holder, 6 assemblies",
        renumbered: "3 of 6 tools, 0 of 3 job steps",
      }.printed()

    expect report().contains("""
      Tools that only their descriptions keep apart
      ---------------------------------------------
      A T1 "M8" (now T1) and B T1 "M8x1" (now T4)
      A T2 "R3" (now T2) and B T2 "R5" (now T5)
      A T3 "Fase 60" (now T3) and B T3 "Fase 90" (now T6)
      If a pair is one tool, make its descriptions agree and unite the lists again.
      """)
  })
}

test "a description's spelling doesn't keep cutters apart, but a blank one does" with scenarios {
  lists: List<Text> = [
    "{headings}\n1;Radienfräser R3;Radienfräser;10;ER32;40;110\n",
    "{headings}\n2;RADIENFRAESER R 3;Radienfraeser;10;ER32;41;111\n",
    "{headings}\n3;;Radienfräser;10;ER32;40;112\n",
  ]

  with_workshop(Folder { lists, sheet: steps("A;1\nA;1\nB;2\nC;3\n") }, () => {
    expect run_command("w out")
      == Summary {
        read: "3 lists, 1 job sheet",
        library: "2 cutters, 1 holder, 2 assemblies",
        renumbered: "1 of 3 tools, 1 of 4 job steps",
      }.printed()
  })
}

test "a left-hand tap isn't the right-hand one" with scenarios {
  lists: List<Text> = [
    "{headings};Steigung\n1;M8;Gewindebohrer;8;ER32;55;125;1,25\n",
    "{headings};Steigung\n1;M8 LH;Gewindebohrer;8;ER32;55;126;1,25\n",
    "{headings};Steigung\n1;m 8;tap;8;ER32;56;127;1,25\n",
  ]

  with_workshop(Folder { lists, sheet: steps("A;1\nA;1\nB;1\n") }, () => {
    expect run_command("w out")
      == Summary {
        read: "3 lists, 1 job sheet",
        library: "2 cutters, 1 holder, 2 assemblies",
        renumbered: "1 of 3 tools, 1 of 3 job steps",
      }.printed()

    expect rows_of("out/jobs/1.csv") == ["A;1", "A;1", "B;2"]
    expect report().contains("\nA T1 \"M8\" (now T1) and B T1 \"M8 LH\" (now T2)\n")
  })
}

test "reamers of two fits are two cutters, each with its description" with scenarios {
  lists: List<Text> = [
    "{headings}\n2;Reibahle 10H7;Reibahle;10;ER32;85;155\n",
    "{headings}\n2;Reibahle 10F8;Reibahle;10;Weldon 10;85;156\n",
    "{headings}\n5;REIBAHLE 10 H7;reamer;10;ER 32;85;157\n",
  ]

  with_workshop(Folder { lists, sheet: steps("A;2\nA;2\nB;2\nC;5\n") }, () => {
    expect run_command("w out")
      == Summary {
        read: "3 lists, 1 job sheet",
        library: "2 cutters, 2 holders, 2 assemblies",
        renumbered: "2 of 3 tools, 2 of 4 job steps",
      }.printed()

    expect rows_of("out/library/cutters.csv")
      == ["C1;Reibahle;10;;;;;;;;;Reibahle 10H7", "C2;Reibahle;10;;;;;;;;;Reibahle 10F8"]
  })
}

test "a radius of 1_5 isn't one of 15" with scenarios {
  lists: List<Text> = [
    "{headings}\n3;R1_5;Radienfräser;10;ER32;40;110\n",
    "{headings}\n3;R15;Radienfräser;10;ER32;40;111\n",
    "{headings}\n3;r 1 - 5;Radienfräser;10;ER 32;40;112\n",
  ]

  with_workshop(Folder { lists, sheet: steps("A;3\nB;3\nC;3\n") }, () => {
    expect run_command("w out")
      == Summary {
        read: "3 lists, 1 job sheet",
        library: "2 cutters, 1 holder, 2 assemblies",
        renumbered: "1 of 3 tools, 1 of 3 job steps",
      }.printed()

    expect rows_of("out/jobs/1.csv") == ["A;3", "B;1", "C;3"]
  })
}

test "a break between digits counts in a holder, but not in a machine's name" with scenarios {
  list = "{headings}\n1;Bohrer 3;Bohrer;3;Schrumpf "
  folder = Folder {
    sheet: steps("FP42;1\nfp 4 2;1\nB;1\n"),
    files: [
      ("machines/FP4-2.csv", list + "3_5;40;110\n"),
      ("machines/B.csv", list + "35;40;111\n"),
    ],
  }

  with_workshop(folder, () => {
    expect run_command("w out")
      == Summary {
        read: "2 lists, 1 job sheet",
        library: "1 cutter, 2 holders, 2 assemblies",
        renumbered: "1 of 2 tools, 1 of 3 job steps",
      }.printed()
  })
}
