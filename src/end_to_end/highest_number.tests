// Fitting the library into a short tool table, by --highest-number.
import server/scenarios { CommandResult, read_file, run_command }
import ../main {
  Folder, Summary, drills, four_drills, report, rows_of, shared_drill, steps, with_workshop,
}

test "a tool above the highest number moves, with its steps and corrections" with scenarios {
  folder = Folder {
    lists: [drills([(1, 5), (32, 6), (33, 7)])],
    sheet: steps("A;33\nA;33\nA;32\n"),
  }

  with_workshop(folder, () => {
    expect run_command("w out --highest-number 32")
      == Summary {
        read: "1 list, 1 job sheet",
        library: "3 cutters, 1 holder, 3 assemblies",
        renumbered: "1 of 3 tools, 2 of 3 job steps",
      }.printed()

    expect rows_of("out/jobs/1.csv") == ["A;2", "A;2", "A;32"]
    expect rows_of("out/corrections/A.csv")
      == ["1;1;Bohrer 5;55;125;;", "2;33;Bohrer 7;55;127;;", "32;32;Bohrer 6;55;126;;"]
  })
}

test "programs follow a tool that was above the highest number" with scenarios {
  program = "%\nO100\nT101 M6\nG43 H101 Z50.\nT1 M6\nM30\n%\n"
  folder = Folder {
    lists: [drills([(1, 5), (101, 6)])],
    files: [
      ("programs/A/a.nc", program),
      ("programs/A/b.h", "0 BEGIN PGM B MM\n1 TOOL CALL 1 Z S1000\n2 END PGM B MM\n"),
    ],
  }

  with_workshop(folder, () => {
    expect run_command("w out --highest-number 99")
      == Summary {
        read: "1 list, 0 job sheets",
        library: "2 cutters, 1 holder, 2 assemblies",
        renumbered: "1 of 2 tools, 0 of 0 job steps",
        remapped: "1 of 2 programs, 2 of 4 tool numbers",
      }.printed()

    expect read_file("out/programs/A/a.nc") == program.replace("101", "2")
  })
}

test "an assembly keeps a little-used number if its other one is too high" with scenarios {
  lists: List<Text> = [drills([(101, 5)]), drills([(5, 5)])]
  with_workshop(Folder { lists, sheet: steps("A;101\n".repeat(3) + "B;5\n") }, () => {
    expect run_command("w out --highest-number 32")
      == Summary {
        read: "2 lists, 1 job sheet",
        library: "1 cutter, 1 holder, 1 assembly",
        renumbered: "1 of 2 tools, 3 of 4 job steps",
      }.printed()

    expect rows_of("out/jobs/1.csv") == ["A;5", "A;5", "A;5", "B;5"]
  })
}

test "the use of a number that's too high doesn't help to win another" with scenarios {
  (fives, counts, rows) = each(
    ("B;5\nB;5\nA;5\n", "5 of 7", "A;5 A;5 A;5 A;5 B;5 B;5 A;1"),
    ("B;5\nA;5\nA;5\nA;5\n", "5 of 8", "A;1 A;1 A;1 A;1 B;1 A;5 A;5 A;5"),
  )

  lists: List<Text> = [drills([(5, 6), (101, 5)]), drills([(5, 5)])]
  with_workshop(Folder { lists, sheet: steps("A;101\n".repeat(4) + fives) }, () => {
    expect run_command("w out --highest-number 32")
      == Summary {
        read: "2 lists, 1 job sheet",
        library: "2 cutters, 1 holder, 2 assemblies",
        renumbered: "2 of 3 tools, {counts} job steps",
      }.printed()

    expect rows_of("out/jobs/1.csv").join(" ") == rows
  })
}

test "a library may fill the whole table" with scenarios {
  with_workshop(four_drills, () => {
    expect run_command("w out --highest-number 4")
      == Summary {
        read: "2 lists, 1 job sheet",
        library: "4 cutters, 1 holder, 4 assemblies",
        renumbered: "2 of 4 tools, 2 of 4 job steps",
      }.printed()

    expect rows_of("out/jobs/1.csv") == ["A;1", "A;1", "B;3", "B;4"]
  })
}

fn too_few(message: Str) -> CommandResult {
  CommandResult { exit_code: 1, stderr: "unite-tools: {message}, so nothing was written\n" }
}

test "a library that's too large for the table is refused" with scenarios {
  with_workshop(four_drills, () => {
    expect run_command("w out --highest-number 3")
      == too_few("the library's 4 assemblies don't fit within --highest-number 3")
    expect read_file("out/report.txt") is none
  })
}

test "a library is refused if only another tool's old number is left for an assembly"
    with scenarios {
  folder = Folder { lists: [drills([(1, 5), (101, 6)]), drills([(2, 5)])], sheet: steps("A;1\n") }
  with_workshop(folder, () => {
    expect run_command("w out --highest-number 2") == too_few(
      "the library's 2 assemblies don't fit within --highest-number 2, "
        + "where 1 old number that no assembly keeps can't go to another tool"
    )
  })
}

test "the report gives the highest number, and lists a tool that moved as renumbered"
    with scenarios {
  with_workshop(four_drills, () => {
    expect run_command("w out --highest-number 32").exit_code == 0
    expect report().contains("""
      Highest tool number
      -------------------
      T32

      Renumbered tools
      ----------------
      B T1 (Bohrer Ø7, ER32, reach 55) is now T3
      B T40 (Bohrer Ø8, ER32, reach 55) is now T4
      """)
  })
}

test "a highest number that's kept anyway only adds its section to the report" with scenarios {
  with_workshop(shared_drill, () => {
    expect run_command("w out --highest-number 12") == run_command("w plain")
    expect read_file("out/jobs/anna/1.csv") == read_file("plain/jobs/anna/1.csv")
    expect report().replace("Highest tool number\n-------------------\nT12\n\n", "")
      == read_file("plain/report.txt")
  })
}
