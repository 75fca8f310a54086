// Which of a workshop's files are read or skipped, and how their mistakes are listed.
import server/scenarios { read_file, run_command, write_file }
import ../main {
  Folder, Summary, drill_moved, drills, list_a, refused, report, shared_drill, steps, two_twelves,
  with_angles, with_workshop,
}

test "a workshop needs a list" with scenarios {
  with_workshop(shared_drill, () => {
    write_file("v/machines/A.xlsx", "")
    expect run_command("v out") == refused("machines: there's no .csv file in it")
  })
}

test "without the folder programs/, jobs/ is still needed" with scenarios {
  folder = Folder { lists: two_twelves.lists, files: [(each("notes", "programs"), "")] }
  with_workshop(folder, () => {
    outcome = run_command("w out")
    expect outcome.exit_code == 2 and outcome.stderr.contains("w/jobs")
  })
}

test "the report states the tolerances, and names the files that were skipped" with scenarios {
  with_workshop(shared_drill, () => {
    write_file("w/jobs/ben.xlsx", "")
    write_file("w/jobs/.old/ben.csv", "")
    write_file("w/machines/._A.csv", "")
    expect run_command("w out --angle-tolerance 1")
      == Summary {
        read: "2 lists, 1 job sheet",
        library: "2 cutters, 1 holder, 2 assemblies",
        renumbered: "1 of 3 tools, 1 of 3 job steps",
        skipped: "1 file",
      }.printed()

    expect report().contains("\njobs/ben.xlsx\n")
    expect report()
      .contains("0,005 mm\nCutting and holder lengths: 0,5 mm\nReach: 2 mm\nAngles: 1°")
  })
}

test "files may differ in their separators, and the skipped ones of all folders are counted"
    with scenarios {
  sheet = "machine,tool,note\nA,T012,bohren\nWerkbank,-,entgraten\nB,12,\nB,t 12,\n"
  with_empty_pocket = two_twelves.lists[0] + "2;;;;;;\n"
  folder = Folder {
    lists: [with_empty_pocket.replace(";", "\t"), two_twelves.lists[1]],
    files: [
      ("jobs/anna/1.csv", sheet),
      ("jobs/ben.xlsx", "x"),
      ("jobs/.alt.csv", "x"),
      ("programs/A/O1001", "T12 M6\n"),
    ],
  }

  with_workshop(folder, () => {
    expect run_command("w out")
      == Summary {
        ..drill_moved,
        renumbered: "1 of 3 tools, 1 of 3 job steps",
        remapped: "0 of 0 programs, 0 of 0 tool numbers",
        skipped: "2 files",
      }.printed()

    expect read_file("out/jobs/anna/1.csv") == sheet.replace("T012", "T2")
  })
}

test "a list without a name, or in another format, is refused" with scenarios {
  with_workshop(shared_drill, () => {
    write_file("w/machines/-.csv", list_a)
    write_file("w/machines/C.csv", "T\u{0};\u{0}")
    expect run_command("w out") == refused("""
      machines/-.csv: a list has to be named after its machine
      machines/C.csv: it isn't CSV in UTF-8 or Windows-1252
      """)
  })
}

test "mistakes in all the lists are named, and nothing is written" with scenarios {
  with_workshop(shared_drill, () => {
    write_file("w/machines/C.csv", with_angles + "1;Bohrer;;;;ER32;80;150\n")
    write_file("w/machines/D.csv", with_angles + "1;Bohrer\n")
    write_file("w/machines/old/a.csv", list_a)
    expect run_command("w out") == refused("""
      machines/C.csv: row 2: D has to be a number above 0, but is ""
      machines/D.csv: a row has a different number of cells than the header, on line 2
      machines/old/a.csv: A already has a list
      """)
    expect read_file("out/jobs/anna/1.csv") is none
  })
}

test "the mistakes of all the job sheets and programs are listed together" with scenarios {
  files: List<(Text, Text)> = [
    ("programs/A.h", ""),
    ("programs/A/a.h", "1 TOOL CALL Q5 Z S1000\n"),
    ("programs/A/summe.mpf", "T=12+1\n"),
    ("programs/B/o7.nc", "T12 M6\nG43 H12 Z50.\nG41 D1 X0.\n"),
    ("programs/Maho/A/platte.h", ""),
    ("programs/Maho/platte.h", "1 TOOL CALL 12 Z S1000\n"),
  ]

  with_workshop(Folder { ..two_twelves, sheet: steps("B;1\n"), files }, () => {
    expect run_command("w out") == refused("""
      jobs/1.csv: row 2: T1 isn't in the list of B
      programs/A.h: a program has to be in its machine's folder, programs/MACHINE/
      programs/A/a.h: line 1: the tool after TOOL CALL isn't a plain whole number or a quoted name
      programs/A/summe.mpf: line 1: the tool after T isn't a plain whole number or a quoted name
      programs/B/o7.nc: line 3: D1 isn't in the list of B
      programs/Maho/A/platte.h: there's no list for the machine "Maho"
      programs/Maho/platte.h: there's no list for the machine "Maho"
      """)
    expect read_file("out/report.txt") is none
  })
}

test "mistakes in the files come before a table that's too short" with scenarios {
  with_workshop(Folder { lists: [drills([(1, 5), (2, 6)])], sheet: steps("A;3\n") }, () => {
    expect run_command("w out --highest-number 1")
      == refused("jobs/1.csv: row 2: T3 isn't in the list of A")
  })
}
