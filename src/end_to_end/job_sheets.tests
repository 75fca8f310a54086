// How job sheets are remapped, and which are refused.
import server/scenarios { read_file, run_command, write_file }
import ../main {
  Folder, Summary, drill_moved, refused, report, rows_of, shared_drill, steps, two_twelves,
  with_workshop,
}

test "a sheet's tools are under Werkzeug-Nr., and its depth t stays" with scenarios {
  sheet = "Maschine;Werkzeug-Nr.;t\nA;1;12\nA;12;1\nA;12;1\n"
  folder = Folder {
    ..two_twelves,
    sheet: steps("B;12\n".repeat(3)),
    files: [("jobs/a.csv", sheet)],
  }

  with_workshop(folder, () => {
    expect run_command("w out")
      == Summary {
        ..drill_moved,
        read: "2 lists, 2 job sheets",
        renumbered: "1 of 3 tools, 2 of 6 job steps",
      }.printed()

    expect rows_of("out/jobs/a.csv") == ["A;1;12", "A;2;1", "A;2;1"]
  })
}

test "Nr heads a list's tools, but a sheet's Nr, T [mm] and T2 stay" with scenarios {
  list = "Nr;Typ;D;l;Halter;Ausspannlänge;L\n1;Schaftfräser;10;22;ER32;35;101\n"
    + "12;Bohrer;5;40;ER32;50;112\n"
  sheet = "Nr;Maschine;Werkzeug;T [mm];T2\n10;A;1;12;12\n20;A;12;1;1\n30;B;12;5;\n40;B;12;5;\n"
  with_workshop(Folder { lists: [list, two_twelves.lists[1]], sheet }, () => {
    expect run_command("w out")
      == Summary { ..drill_moved, renumbered: "1 of 3 tools, 1 of 4 job steps" }.printed()
    expect read_file("out/jobs/1.csv") == sheet.replace("A;12", "A;2")
  })
}

test "an empty second tool column is accepted, and Werkzeug 12 in a remark is pointed out"
    with scenarios {
  sheet = """
    Maschine;Werkzeug;Werkzeug 2;t2;Werkzeugdurchmesser;Bemerkung
    A;1;;12;5;danach Werkzeug 12
    A;12;-;1;6;
    B;12;;12;20;
    B;12;;;20;
    """

  with_workshop(Folder { ..two_twelves, sheet }, () => {
    expect run_command("w out")
      == Summary {
        read: "2 lists, 1 job sheet",
        library: "3 cutters, 1 holder, 3 assemblies",
        renumbered: "1 of 3 tools, 1 of 4 job steps",
      }.printed()

    expect read_file("out/jobs/1.csv") == sheet.replace("A;12", "A;2")
    expect report().contains("-\njobs/1.csv, row 2: A T12 is now T2\n\n")
  })
}

test "a step with a second tool is refused" with scenarios {
  sheet = "Maschine;Werkzeug;Werkzeug 2\nA;1;12\nB;12;\nB;12;\n"
  with_workshop(Folder { ..two_twelves, sheet }, () => {
    expect run_command("w out") == refused(
      `jobs/1.csv: a step has one tool, so leave "Werkzeug 2" blank and give each tool a row of its own`
    )
    expect read_file("out/jobs/1.csv") is none
  })
}

test "one step with an unknown tool stops the whole run" with scenarios {
  with_workshop(shared_drill, () => {
    write_file("w/jobs/ben.csv", "machine,tool\nB,3\n")
    expect run_command("w out") == refused("jobs/ben.csv: row 2: T3 isn't in the list of B")
    expect read_file("out/jobs/anna/1.csv") is none
  })
}

test "a blank row counts when a mistake's row is named" with scenarios {
  with_workshop(Folder { ..two_twelves, sheet: steps("A;1\n\nB;1\n") }, () => {
    expect run_command("w out") == refused("jobs/1.csv: row 4: T1 isn't in the list of B")
  })
}
