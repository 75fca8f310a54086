import random
import ./encodings { Encoding }
import ./problems { Problems }

const german = "T;Bezeichnung;Typ;Durchmesser;Eckenradius;Winkel;Steigung;Schaftdurchmesser;Zähne;"
  + "Schneidstoff;Schneidenlänge;Breite;Halter;Aufnahme;Halterdurchmesser;A-Maß;Ausspannlänge;"
  + "L;DL;DR;IKZ;Platz;"

const english = "number;description;kind;diameter;corner radius;angle;pitch;shank diameter;flutes;"
  + "material;cutting length;width;holder;taper;holder diameter;holder length;reach;"
  + "length correction;length wear;radius correction;IKZ;Platz;"

test "every column reaches its own field, and the others are kept as settings" {
  row = "T12;GF M10;Gewindefräser;8,2;0.1;60;1,5;10;3;VHM;22;4;ER32;SK40;50;70;35;105,1234;-0,02;0,01;ja;;alt"
  expect parse("DMU", "{each(german, english)}\n{row}\n") == [
    Tool {
      id: ToolId { machine: "DMU", number: 12 },
      description: "GF M10",
      cutter: Cutter {
        kind: Term("Gewindefräser"),
        diameter: 8.2,
        corner_radius: 0.1,
        angle: 60,
        pitch: 1.5,
        shank_diameter: 10,
        flutes: 3,
        material: Term("VHM"),
        cutting_length: 22,
        width: 4,
        description: Phrase("GF M10"),
      },
      holder: Holder { kind: Term("ER32"), taper: Term("SK40"), diameter: 50, length: 70 },
      reach: 35,
      corrections: Corrections { length: 105.1234, length_wear: -0.02, radius: 0.01 },
      other_settings: [
        Setting { heading: "IKZ", value: "ja" },
        Setting { heading: "column 23", value: "alt" },
      ],
    },
  ]
}

const short = "T;Typ;D;Halter;reach;L;flutes;angle\n"

test "tools are sorted, empty pockets are skipped, and a tool needn't have been measured" {
  listed = parse("A", "{short}9;Bohrer;5;ER16;40;;;\n3;;;;;;;\n2;Bohrer;6;ER16;40;99;;\n")
  expect listed.map(tool => tool.id.number) == [2, 9] and listed[1].corrections.length is none
}

expect parse("A", "T;Typ;D;Halter;reach;Längenkorr\n") fails Problem {
  message: `no column has the heading "length correction" or "Längenkorrektur" or "L"`,
  ..,
}

test "every bad row is reported" {
  rows = """
    1;Bohrer;5;ER16;40;;;
    T01;Bohrer;6;ER16;40;;;
    0;Bohrer;5;ER16;40;;;
    4;-;5;ER16;40;;;
    5;Bohrer;0;ER16;40;;;
    6;Bohrer;5;ER16;;;;
    7;Bohrer;5;ER16;40;1,00001;;
    8;Bohrer;5;ER16;40;;2,5;
    9;Bohrer;5;ER16;40;;;-118
    """

  _ = parse("A", short + rows) catch Problems(bad) {
    expect bad.found == [
      Problem { place: :row(3), message: "T1 is already in row 2" },
      Problem { place: :row(4), message: `T has to be a tool number from 1, but is "0"` },
      Problem { place: :row(5), message: `Typ has to be a name, but is "-"` },
      Problem { place: :row(6), message: `D has to be a number above 0, but is "0"` },
      Problem { place: :row(7), message: `reach has to be a number above 0, but is ""` },
      Problem {
        place: :row(8),
        message: `L has to be a number with up to 4 decimal places, but is "1,00001"`,
      },
      Problem { place: :row(9), message: `flutes has to be a whole number, but is "2,5"` },
      Problem {
        place: :row(10),
        message: `angle has to be a number that isn't negative, but is "-118"`,
      },
    ]

    return
  }

  panic("the list was accepted")
}

test "a cutter whose diameter doesn't give its size needs the dimension that does" {
  (kind, needed) = each(
    ("tap", "pitch"),
    ("Maschinengewindebohrer", "pitch"),
    ("Fasenfräser", "angle"),
    ("countersink", "angle"),
    ("NC-Anbohrer", "angle"),
    ("bull nose end mill", "corner radius"),
  )

  list = "T;Typ;D;Halter;reach;L;{needed}\n1;{kind};8;ER32;50;120;"
  expect parse("A", list + "1").size == 1
  expect parse("A", list) fails Problems { found: [Problem { place: some(:row(2)), .. }] }
}

test "a tool is refused just if the size that its kind needs is blank or 0" {
  (kind, needed) = each(
    ("Gewindebohrer", "pitch"),
    ("Maschinengewindebohrer", "pitch"),
    ("Gewindeformer", "pitch"),
    ("chamfer mill", "angle"),
    ("Kegelsenker", "angle"),
    ("spot drill", "angle"),
    ("Torusfräser", "corner radius"),
    ("Bohrer", ""),
    ("T-Nutenfräser", ""),
  )

  sizes: List<Str> = ["pitch", "angle", "corner radius", "width"]
  (unknown, nothing) = (each(sizes), each("", "0", "0,000", "-0.0"))
  cells = sizes.map(size => if size == unknown { nothing } else { "0,0001" })
  list = "T;Typ;D;Halter;reach;L;{sizes.join(";")}\n1;{kind};8;ER32;50;120;{cells.join(";")}"
  if unknown == needed {
    expect parse("A", list) fails Problems { found: [Problem { place: some(:row(2)), .. }] }
  } else {
    expect parse("A", list).size == 1
  }
}

expect parse("A", "{short}1;tap;8;ER32;50;120;;") fails Problems {
  found: [Problem { message: "this tap needs its pitch", .. }],
}

// What a spreadsheet or a word processor may put between the parts of a word.
const gaps = [
  "",
  " ",
  "\t",
  "\n",
  "\r\n",
  "-\n",
  "_",
  "\u{a0}",
  "\u{202f}",
  "\u{ad}",
  "\u{2010}",
  "\u{2011}",
]

const unit_styles = ["", " (U)", "[U]", " U", " in U", " (in U)", " / U", "\n(U)"]

test "a list reads the same however its headings are laid out" (seed: Int) {
  var rng = random.new(seed)
  plain = each(german, english).split(';').list()[..Column.all.size]
  laid_out = List.filled_by(plain.size, at => {
    units: List<Str> = match Column.all[at] {
      :number | :description | :kind | :flutes | :material | :holder | :taper => []
      :angle => ["°", "Grad"]
      else => ["mm", "MM"]
    }

    words = plain[at].char_list().map(letter => "{letter}{gaps[rng.below(gaps.size)]}").join("")
    style = unit_styles[rng.below(unit_styles.size)]
    "\"{words}{rng.choice(units).map(unit => style.replace("U", unit)) else ""}\""
  })

  row = "12;GF;Gewindefräser;8;1;60;2;10;3;VHM;22;4;ER32;SK40;50;70;35;105;5;6"
  expect parse("A", "{laid_out.join(";")}\n{row}") == parse("A", "{plain.join(";")}\n{row}")
}

test "a list in UTF-8 that has been added to in Windows-1252 is refused" {
  list = concat(["T;Typ;D;Halter;reach;L;Schneidenlänge;Name\n1;Bohrer;5;ER16;40;;30;", [0xd8]])
  expect parse("A", list) fails Problem {
    message: `the heading "SchneidenlÃ¤nge" is garbled by a mix of UTF-8 and Windows-1252`,
    ..,
  }
}

test "whatever its encodings, a list is read with all of its columns, or is refused" {
  column = each(Column.all)
  name = each(column.headings.spellings)
  names = Column.all.map(other => if other == column { name } else { other.headings.spellings[0] })
  row = "\n12;Ø8;Bohrer;8;1;60;2;10;3;VHM;22;4;ER32;SK40;50;70;35;105;5;6"
  (above, below) = (each(Encoding.all), each(Encoding.all))
  list = above.encode(names.join(";")) + below.encode(row)
  if above is :utf8 and below is :windows_1252 and not name.is_ascii() {
    expect parse("A", list) fails Problem { .. }
  } else {
    expect parse("A", list) is [tool] and tool.other_settings.is_empty()
  }
}

test "any heading may be in small letters, but a lone t, d or l is an unknown one" {
  column = each(Column.all)
  name = each(column.headings.spellings)
  unit = if column is :number { "" } else { each(unit_styles).replace("U", each("mm", "GRAD")) }
  small = "{name.lower_ascii()}{each("", ".")}{unit}"
  [as_given, in_small] = ["{name}{unit}", small].map(heading => {
    Column.all
      .map(other => "\"{if other == column { heading } else { other.headings.spellings[0] }}\"")
      .join(";")
  }) else panic("there are two")

  row = "\n12;Ø8;Bohrer;8;1;60;2;10;3;VHM;22;4;ER32;SK40;50;70;35;105;5;6"
  [tool] = parse("A", as_given + row) else panic("there's one tool")
  if name is "T" | "D" | "L" {
    expect parse("A", in_small + row) fails Problem { .. }
    expect parse("A", "{as_given};\"{small}\"{row};7")
      == [Tool { ..tool, other_settings: [Setting { heading: small, value: "7" }] }]
  } else {
    expect parse("A", in_small + row) == [tool]
  }
}
