// Which column of a machine's list is read, and which sizes are refused.
import server/scenarios { run_command }
import ../main { Folder, Summary, headings, refused, steps, two_twelves, with_workshop }

test "widths are compared under a heading that has a unit or a line break" with scenarios {
  heading = each("Breite in mm", "\"Breite\n(mm)\"", "\"Schneiden-\nbreite\"")
  list = "{headings};{heading}\n1;T-Nut;T-Nutenfräser;20;ER32;40;110;"
  folder = Folder { lists: [list + "6\n", list + "8\n"], sheet: steps("A;1\nA;1\nB;1\n") }
  with_workshop(folder, () => {
    expect run_command("w out")
      == Summary {
        read: "2 lists, 1 job sheet",
        library: "2 cutters, 1 holder, 2 assemblies",
        renumbered: "1 of 2 tools, 1 of 3 job steps",
      }.printed()
  })
}

test "a list isn't read by its running numbers" with scenarios {
  list = "Nr.;Werkzeug-Nr.;Typ;D;Halter;Ausspannlänge;L\n1;2;Bohrer;5;ER32;50;102\n"
    + "2;1;Schaftfräser;10;ER32;35;101\n"
  with_workshop(Folder { ..two_twelves, lists: [list, two_twelves.lists[1]] }, () => {
    expect run_command("w out")
      == refused(`machines/A.csv: the headings "Nr." and "Werkzeug-Nr." mean the same`)
  })
}

test "a catalogue's shank d isn't the diameter" with scenarios {
  list = "T;Typ;DC;d;Halter;Ausspannlänge;L\n1;Schaftfräser;3;6;ER32;35;103\n"
    + "2;Schaftfräser;5;6;ER32;35;105\n"
  with_workshop(Folder { ..two_twelves, lists: [list, two_twelves.lists[1]] }, () => {
    expect run_command("w out") == refused(
      `machines/A.csv: no column has the heading "diameter" or "Durchmesser" or "D" or "Ø"`
    )
  })
}

test "a catalogue's cutting length l isn't the length correction" with scenarios {
  list = "T;Typ;D;l;Halter;Ausspannlänge;Längenkorr.\n1;Bohrer;5;52;ER32;60;130,2\n"
  with_workshop(Folder { ..two_twelves, lists: [list, two_twelves.lists[1]] }, () => {
    expect run_command("w out") == refused(
      `machines/A.csv: no column has the heading "length correction" or "Längenkorrektur" or "L"`
    )
  })
}

test "a bad width is refused" with scenarios {
  list = "{headings};Breite\n1;T-Nut;T-Nutenfräser;20;ER32;40;110;-6\n"
  with_workshop(Folder { lists: [list], sheet: steps("A;1\n") }, () => {
    expect run_command("w out") == refused(
      `machines/A.csv: row 2: Breite has to be a number that isn't negative, but is "-6"`
    )
  })
}

test "taps with a pitch of 0 are refused, as they are with none" with scenarios {
  pitch = each("0", "")
  lists: List<Text> = [
    "{headings};Steigung\n1;M8;Gewindebohrer;8;ER32;55;125;{pitch}\n",
    "{headings};Steigung\n1;M8x1;Gewindebohrer;8;ER32;55;126;{pitch}\n",
  ]

  with_workshop(Folder { lists, sheet: steps("A;1\nB;1\n") }, () => {
    expect run_command("w out") == refused("""
      machines/A.csv: row 2: this Gewindebohrer needs its pitch
      machines/B.csv: row 2: this Gewindebohrer needs its pitch
      """)
  })
}

test "a chamfer mill with an angle of 0 is refused" with scenarios {
  list = "{headings};Winkel\n1;Fase;Fasenfräser;10;ER32;35;105;0,000\n"
  with_workshop(Folder { lists: [list], sheet: steps("A;1\n") }, () => {
    expect run_command("w out")
      == refused("machines/A.csv: row 2: this Fasenfräser needs its angle")
  })
}
