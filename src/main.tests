// What the tests in end_to_end/ share. They run the real main on a simulated machine.
import server/scenarios { CommandResult, read_file, write_file }

// The files of a workshop, whose folder is w.
pub data Folder {
  lists: List<Text> = [],          // Those of the machines A, B, C and D.
  sheet: Text? = none,             // This is jobs/1.csv.
  files: List<(Text, Text)> = [],  // Any others, by their paths in w.
}

pub fn with_workshop(folder: Folder, scene: fn()) {
  scenarios.run(main, autostart: false, () => {
    for at, list in folder.lists { write_file("w/machines/{"ABCD"[at..at + 1]}.csv", list) }
    if folder.sheet is some(sheet) { write_file("w/jobs/1.csv", sheet) }
    for (name, contents) in folder.files { write_file("w/{name}", contents) }
    scene()
  })
}

pub const headings = "T;Bezeichnung;Typ;D;Halter;Ausspannlänge;L"
pub const with_angles = "T;Typ;D;Winkel;Schneidenlänge;Halter;Ausspannlänge;L\n"

// A list of drills, from each one's number and diameter.
pub fn drills(rows: [(Int, Int)]) -> Text {
  "{headings}\n"
    + rows
      .map(((number, size)) => "{number};Bohrer {size};Bohrer;{size};ER32;55;12{size}\n")
      .join("")
}

// A job sheet, from rows such as A;12.
pub fn steps(rows: Str) -> Text { "Maschine;Werkzeug\n{rows}" }

pub const list_a =
  with_angles + "12;Schaftfräser;10;;22;ER32;35;105\n3;Bohrer;8,5;118;60;ER32;80;150\n"

const list_b = with_angles + "12;Drill;8.501;118.5;60.5;ER 32;81;151\n"
pub const job = "Schritt;Maschine;Werkzeug\nfräsen;A;T12\nschlichten;A;T12\nbohren;B;T12\n"

// A's T3 and B's T12 are one drill, though each of their sizes differs a little.
pub const shared_drill = Folder {
  files: [("machines/A.csv", list_a), ("machines/B.CSV", list_b), ("jobs/anna/1.csv", job)],
}

// A's T12 is a drill, and B's an end mill. With this sheet, B keeps its T12, and A's becomes T2.
pub const two_twelves = Folder {
  lists: [
    "{headings}\n1;SF10;Schaftfräser;10;ER32;35;101\n12;Bo5;Bohrer;5;ER32;50;112\n",
    "{headings}\n12;SF20;Schaftfräser;20;ER32;40;212\n",
  ],
  sheet: steps("B;12\nB;12\n"),
}

pub const four_drills = Folder {
  lists: [drills([(1, 5), (2, 6)]), drills([(1, 7), (40, 8)])],
  sheet: steps("A;1\nA;1\nB;1\nB;40\n"),
}

// The lines that a run prints, each without its label.
pub data Summary {
  read: Text,
  library: Text,
  renumbered: Text,
  remapped: Text? = none,
  skipped: Text = "0 files",
}

pub fn Summary.printed(self) -> CommandResult {
  programs = @remapped.map(counts => "Remapped:   {counts}\n") else ""
  CommandResult {
    stdout: "Read:       {@read}\nLibrary:    {@library}\nRenumbered: {@renumbered}\n"
      + "{programs}Skipped:    {@skipped}\n",
  }
}

// The summary of `two_twelves` as it stands.
pub const drill_moved = Summary {
  read: "2 lists, 1 job sheet",
  library: "3 cutters, 1 holder, 3 assemblies",
  renumbered: "1 of 3 tools, 0 of 2 job steps",
}

fn text_of(file: Str) -> Text { read_file(file) else panic("it's missing") }
pub fn rows_of(file: Str) -> List<Text> { text_of(file).lines()[1..].map(line => copy line) }
pub fn report() -> Text { text_of("out/report.txt") }

pub fn refused(messages: Str) -> CommandResult {
  CommandResult { exit_code: 1, stderr: "{messages}\nunite-tools: nothing was written\n" }
}
