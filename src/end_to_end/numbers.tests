// Which assembly keeps an old number.
import server/scenarios { read_file, run_command, write_file }
import ../main {
  Folder, Summary, drill_moved, headings, job, rows_of, shared_drill, steps, two_twelves,
  with_angles, with_workshop,
}

test "the steps of all the job sheets together decide who keeps a number" with scenarios {
  with_workshop(shared_drill, () => {
    write_file("w/machines/B.CSV", with_angles + "12;Reibahle;10;;38;ER32;85;155\n")
    write_file("w/jobs/ben/2.csv", "machine,tool\nB,12\n")
    write_file("w/jobs/cem.csv", "machine,tool\nB,12\nA,-\nA,\n")
    expect run_command("w out").exit_code == 0
    expect read_file("out/jobs/anna/1.csv") == job.replace("A;T12", "A;T1")
  })
}

test "a program counts as one step for each tool, however often it has its number" with scenarios {
  call = "1 TOOL CALL 12 Z S1000\n"
  files: List<(Text, Text)> = [
    ("programs/A/1.h", call),
    ("programs/A/2.h", call),
    ("programs/A/3.h", call),
    ("programs/B/o1.nc", "T12 M6\nG43 H12 Z50.\nG41 D12 X0.\nG42 D12 X9.\n"),
  ]

  with_workshop(Folder { ..two_twelves, sheet: steps("B;12\n"), files }, () => {
    expect run_command("w out")
      == Summary {
        ..drill_moved,
        renumbered: "1 of 3 tools, 1 of 1 job step",
        remapped: "1 of 4 programs, 4 of 7 tool numbers",
      }.printed()

    expect rows_of("out/jobs/1.csv") == ["B;2"]
    expect read_file("out/programs/B/o1.nc") == "T2 M6\nG43 H2 Z50.\nG41 D2 X0.\nG42 D2 X9.\n"
  })
}

test "comments and names don't count towards keeping a number" with scenarios {
  (used, mentioned) = each(("A", "B"), ("B", "A"))
  names = ["programs/{used}/1.nc", "programs/{mentioned}/2.nc", "programs/{mentioned}/3.mpf"]
  files: List<(Text, Text)> = [(names[0], "H12"), (names[1], "(T12)"), (names[2], `T="12" ; T12`)]
  with_workshop(Folder { lists: two_twelves.lists, files }, () => {
    expect run_command("w out").exit_code == 0
    expect read_file("out/{names[0]}") == "H12"
  })
}

test "a tie for one number doesn't cost another that could be kept" with scenarios {
  lists: List<Text> = [
    "{headings}\n12;;Bohrer;5;ER32;40;110\n",
    "{headings}\n12;;Schaftfräser;10;ER32;40;111\n5;;Bohrer;5;ER32;40;112\n",
  ]

  with_workshop(Folder { lists, sheet: steps("A;12\nA;12\nB;12\nB;12\nB;5\n") }, () => {
    expect run_command("w out").exit_code == 0
    expect rows_of("out/jobs/1.csv") == ["A;5", "A;5", "B;12", "B;12", "B;5"]
  })
}
