# unite-tools

In a training workshop, tool 12 often means a different cutter on every milling machine. This command
combines the machines' tool lists into one numbered library, in which a number means the same tool
everywhere. It writes new copies of the apprentices' job sheets and NC programs with those numbers,
and a report for the instructor. It never changes the workshop's own files.

It's proved that each tool number that it finds still means a tool of the same kind and size, with at
least the same reach, and that measured corrections stay with their own machine. Reading the files
and finding the numbers in them is mostly only tested. [How sure it is](#how-sure-it-is) has the
details.

## The workshop folder

Put the workshop's files into one folder, as example/ has them:

    example/
      machines/     one tool list for each machine, which is named after it
        DMU50.csv
        FP4.csv
        Hermle.csv
      jobs/         the job sheets, in any subfolders
        anna/flansch.csv
        mehmet/spannpratze.csv
      programs/     the NC programs, if there are any, in a folder for each machine
        DMU50/anna/flansch.mpf
        FP4/mehmet/spannpratze.nc
        Hermle/mehmet/spannpratze.h

Lists and job sheets are CSV files, as a spreadsheet saves them. A list has a row for each tool, with
its number, kind, diameter, holder, reach and length correction. A job sheet has a row for each step,
with its machine and its tool.

## An example

From this project's folder, build the command, and then give it the workshop and a new folder for the
result:

    stet build -o tmp/unite-tools
    tmp/unite-tools example tmp/united

The second command prints this summary:

    Read:       3 lists, 2 job sheets
    Library:    6 cutters, 3 holders, 8 assemblies
    Renumbered: 3 of 11 tools, 3 of 10 job steps
    Remapped:   2 of 3 programs, 7 of 10 tool numbers
    Skipped:    0 files

An assembly is a cutter in a holder, at a certain reach, and it's what gets a number. Here the three
machines' 11 tools turn out to be 8 assemblies. All three had a different T12. The DMU50's is used
most and keeps that number, and tmp/united/report.txt says which tools have moved:

    FP4 T5 (Schaftfraeser Ø9,998, ER 32, reach 36) is now T12
    FP4 T12 (Bohrer Ø6,8, ER 32, reach 79,5) is now T3
    Hermle T12 (ball end mill Ø6, Weldon 6, reach 25) is now T2

## What to do with the result

1. Read report.txt. Check that tools which merged under different descriptions really are the same.
   If they aren't, or if one tool was kept apart from its twin, mend the lists and run the command
   again, into a new folder.
2. Look through the workshop for the cases under [Limits](#limits), since most give no warning.
3. Enter each machine's new numbers and corrections into its control, from corrections/NAME.csv.
   library/ says how each assembly is to be set up. Where the report says that a tool differs from
   its assembly, measure it again when you set it up that way.
4. In the new jobs/ and programs/, mend the remarks and comments that the report points out. Remap by
   hand any files that it says were skipped.
5. Replace the old job sheets and programs with the new ones, at the same time as the machine's tool
   table. An old number may now mean another tool, as T12 does on the FP4.

The rest of this page is for reference.

## The command line

    unite-tools WORKSHOP OUT [OPTIONS]

Four options set the tolerances within which tools count as the same. They take a decimal comma or
point, as in `--reach-tolerance 0,5`.

| Option | Default | Applies to |
|-|-|-|
| `--diameter-tolerance` | 0.005 mm | the diameters of cutters, shanks and holders, widths, and corner radii |
| `--length-tolerance` | 0.5 mm | cutting lengths and holder lengths |
| `--reach-tolerance` | 2 mm | how far a cutter sticks out of its holder |
| `--angle-tolerance` | 0.5° | point and chamfer angles |

**`--highest-number N`** is for a control whose tool table ends at N, which is a whole number of at
least 1. It holds for the whole workshop: every assembly gets a number from 1 to N, and the job
sheets, programs and corrections follow. An old number above N is given up, and its use counts for
nothing. The others are settled by their use as usual, and the same tools merge. An assembly that's
left over takes the lowest number that no list had, as it does without this option.

If there's no such number up to N, nothing is written. That can happen with N assemblies or fewer,
since an old number that no assembly keeps never goes to another tool. The message then says how many
of those there are.

The command exits with 1 for mistakes in the workshop's files, which it lists, or else for a library
that doesn't fit within `--highest-number`. It exits with 2 for a wrong command line or a file that
can't be read, and with 3 if the result couldn't be saved. If only the summary can't be printed, the
result is saved, and it exits with 101, or with 141 for a closed pipe.

## What it reads

Lists and job sheets are CSV with a row of headings, in UTF-8 or Windows-1252, with semicolons,
commas or tabs. Sizes are in millimetres and degrees, with a decimal comma or point.

The headings T, D and L must be capitals. A lone small t, d or l, with or without a unit, is an unknown
heading, since it's often a depth, a shank or a cutting length. In the others, case doesn't matter.

**WORKSHOP/machines/NAME.csv** is the list of the machine NAME. The columns in bold are required.

| Heading | Or |
|-|-|
| **T** | number, tool, T-Nr, Nr, Werkzeug, Werkzeugnummer, Werkzeug-Nr. |
| description | name, Bezeichnung |
| **kind** | type, Typ, Art |
| **diameter** | Durchmesser, D, Ø |
| corner radius | Eckenradius, Eckradius, R2 |
| angle | Winkel, Spitzenwinkel |
| pitch | Steigung |
| shank diameter | Schaftdurchmesser |
| flutes | Schneiden, Zähne |
| material | Schneidstoff |
| cutting length | Schneidenlänge, LCUTS |
| width | Breite, Schneidenbreite |
| **holder** | Halter |
| taper | Aufnahme, Kegel |
| holder diameter | Halterdurchmesser |
| holder length | Halterlänge, A-Maß |
| **reach** | Ausspannlänge, Auskraglänge |
| **length correction** (blank if not measured) | Längenkorrektur, L |
| length wear | Längenverschleiß, DL |
| radius correction | Radiuskorrektur, DR |

A tap needs a pitch, a chamfer mill, countersink or spot drill an angle, and a bull nose end mill a
corner radius. A blank or a 0 there is refused.

**WORKSHOP/jobs/** holds the job sheets, in any subfolders. Each has a column **machine** (or
Maschine), a column **tool** (or T, T-Nr, Werkzeug, Werkzeugnummer, Werkzeug-Nr.), and any others.
A step whose tool is blank or a dash is left alone, and an unknown machine or tool stops the run.

A step has one tool. A sheet is refused if it has more than a blank or a dash under a heading such
as "Werkzeug 2", which is Werkzeug, Werkzeugnummer, Werkzeug-Nr., T-Nr or tool and then a number.
Give each tool a row of its own.

**WORKSHOP/programs/MACHINE/** holds that machine's NC programs, in any subfolders. programs/ is
optional, and with it jobs/ may be missing. Files with other endings than these are skipped.

| Ending | Control | Tool numbers | Also a comment |
|-|-|-|-|
| .h | Heidenhain | `TOOL CALL 12`, `TOOL DEF 12` | a block that begins with `*` |
| .nc | Fanuc style | `T12`, `H12`, `D12` | text in parentheses |
| .mpf, .spf | Siemens | `T12`, `T=12` | |

In all three, a semicolon starts a comment, and text in double quotes counts as one. No comment
outlasts its line. Case and extra spaces don't matter. Words may run together, as in `N10T12M6`, but
a T, H or D that touches a letter or underscore is no tool word. The number 0 stays, and so does a
tool that's called by name.

A name stays as it is, and holds no tool word. In Siemens code, a name starts at an underscore or at
two letters in a row, and takes in all the letters, digits and underscores that follow, as `BOHR5T12`
does. In a .nc file, it's letters, digits and `_ - + .` between `<` and `>`, as in `M98 <D12BOHR>`.

A program is refused if it isn't under the folder of a machine that has a list, if a tool number
isn't in that list, or if it gives a tool by anything but a plain whole number or a name, as in
`TOOL CALL Q5` or `T=12+1`. It's also refused for any of these outside its comments, since they would
keep an old tool number:

- `TOOL CALL` or `TOOL DEF` in a .nc, .mpf or .spf file.
- A line of a .h file that begins with N, G or T and then a digit.
- A .nc block that has G10, unless it also has L2 or L20, which set a work offset. G100 and G10.6 are
  other codes.
- A Siemens `$TC_DP` variable whose first index begins with a digit, as in `$TC_DP3[12,1]`.
  `$TC_DP6[$P_TOOLNO,1]` is accepted.

## Which tools merge

Tools of different machines can become one assembly if every pair of them is within the tolerances.
Their kind, material, flutes, pitch, kind of holder and taper have to be the same. Two tools of one
machine never merge, since each has its own corrections, but they may share a cutter or a holder.

Eight standard kinds are compared by their columns alone: end mill, ball end mill, bull nose end
mill, face mill, chamfer mill, drill, spot drill and countersink, under the German and English words
in src/terms.stet. Taps, reamers and cutters of any other kind, such as a Gewindefräser or a Senker,
also need the same description. A blank matches only a blank.

In the words of cutters and holders, case, spaces, hyphens, underscores and ä/ae don't matter, so
"ER 32" is "ER32". But between two digits, any number of spaces, hyphens and underscores is one
break: "R1_5", "R1 5" and "r 1 - 5" are the same, and "R15" is another.

## What it writes

OUT has to be a new or empty folder. What the command writes is in English, and its tables have
semicolons and decimal commas, for a German spreadsheet. In them, a description that a spreadsheet
could run, such as `=A1` or a lone `-`, gets a `'` before that sign. Don't enter that mark into a
control.

- **library/** has cutters.csv, holders.csv and assemblies.csv. A cutter has a description only if
  its kind is outside the eight.
- **corrections/NAME.csv** has each machine's new and old numbers, with its measured corrections.
  The descriptions are those of its own list, even if blank, and not the library's.
- **jobs/** has the job sheets with their new numbers.
- **programs/** has the programs with their new numbers. A changed number loses its leading zeros,
  and every other byte stays, including the comments.
- **report.txt** lists the renumbered tools, conflicting numbers and descriptions, and the settings
  that had no place. It also names the tools that differ from their assembly: measure those again
  when you set them up as the library says. Where only their descriptions keep two tools of different
  machines apart, it names both, so that you can make the descriptions agree if they are one tool.
  Where assemblies share a cutter under different descriptions, it names the cutter, and gives each
  description with its tools. For programs, it gives the file and line of each tool that's called by
  name and each renumbered tool in a comment, and names the files that weren't remapped. It
  gives any `--highest-number`, and the tools that had to move are among the renumbered ones.

## Limits

Unless it says otherwise, each of these ends with exit 0.

**Different tools can merge, or a size can be wrong.**

- For the eight standard kinds, a hand or a size that only the description gives isn't compared. So
  "Bohrer 5" and "Linksbohrer 5" may become one cutter, and one machine's "Schruppen" may be paired
  with another's "Schlichten". The report gives both descriptions.
- Two taps with no description merge if their columns agree, and so do reamers and other kinds. That
  includes "M8" and "M8 LH" under an unknown heading, such as Benennung.
- A space beside a comma is no break, so "6, 8" is "6,8", even if it means a step drill of 6 and 8.
- Unknown columns aren't compared. The report lists their values as settings.
- A list that's cut short inside its last cell is accepted, so a correction of 105 may be read as 10.

**An old number can stay in a job sheet.**

- A tool number isn't remapped under any other heading, such as H, "2. Werkzeug", "Werkzeug #2" or
  "Wkz 2", or in a heading.
- Two ditto marks (`"`) that were typed in a text editor read as one quoted cell. The steps after the
  first mark, up to the second, keep their old numbers.
- The report points out T12, Werkzeug 12 or tool 12 in a cell, but nothing in a heading. It misses a
  bare 12, "H12 D12", "Werkzeug: 12", "Werkzeug Nr. 12", "Werkzeugnummer 12" and "T-Nr. 12".
- It also misses a remark with a line break or a no-break space before the number, and a program's
  comment with such a space. And it misses a remark if its row names no machine, and the sheet names
  the tool's machine only in steps without a tool.

**An old number can stay in a program, or another number can change.**

- A semicolon starts a comment in a .nc line too. So in `T12 M6; G43 H12 Z5.;` the T changes, and the
  H doesn't.
- H and D in a .nc file are taken to be tool numbers. One that means something else, as in
  `M98 P100 H12`, is renumbered too, or refused if the list has no such tool.
- Parentheses don't nest in a .nc file, so a comment ends at its first `)`. The D10 in
  `(FRAESER (VHM) D10)` is a tool number, and is renumbered, or refused if the list has no T10.
- A wrong ending is noticed only by `TOOL CALL` or `TOOL DEF` outside a .h file, or a line of G-code
  in one. Other mix-ups aren't noticed, so a Fanuc program in a .mpf file keeps its H and D numbers.
- Other ways to set corrections than G10 and a numbered `$TC_DP` variable aren't noticed, such as
  `#2012=112.` or `$TC_DP3[R1,1]=112`. They go on setting those of the old number.
- A tool number in a cycle's parameter or any other system variable isn't seen, and stays as it is.

**The wrong files can be read.**

- Where case matters in file names, a folder spelled Programs/ is left out, and so is Jobs/ beside
  programs/. Their files don't count as skipped.
- An archived list, such as machines/alt/A 2019.csv, becomes a machine and takes up numbers. Another
  machine's archived program below programs/A/ gets A's numbers.
- If a list's file name is in Windows-1252, an umlaut in its machine's name is garbled, and a step on
  that machine is refused.

**The result can mislead, or be open to the wrong people.**

- The report's reason for keeping equivalent tools apart can be false. Their cutters or holders may
  just have been grouped with those of other tools. A stricter tolerance can then merge them.
- The result doesn't keep the permissions or the group of a prepared OUT, or the permissions of a
  private sheet. So anyone who can reach OUT may be able to read an exam's solution.

**Some sound workshops are refused.**

- A job sheet in which two columns have exactly the same heading, such as Soll, ends with exit 1.
- A link to a folder ends with exit 2 if it's named like a sheet or a program, as jobs/y.csv is.
- A tab or another control character in a sheet's name ends with exit 3.

## How sure it is

The proofs start from the tools and the job sheets' cells once they're read, and from the programs'
bytes. They end at the files that are handed over to be saved. A claim in src/main.stet ties them
together for every run.

Several rules compare words, such as kinds, descriptions and the names of machines. Apart from the
rule on digits below, that comparison is only tested. So no proof says that "M8 LH" differs from "M8".

**Proved** of the library:

- A tool's new number means an assembly of the same kind, within tolerance, and with at least the
  same reach, cutting length and holder length.
- Every pair of merged tools is within tolerance, and no two of them are on one machine. Every pair
  of cutters or of holders that share an entry is within tolerance too.
- "Within tolerance" means that no size differs by more than its option allows, and that kind,
  material, flutes, pitch, kind of holder and taper are the same. A blank size matches only a blank.
  The options' default values are only tested.
- Every tool that was read is in just one assembly, unaltered, and none is invented. No two
  assemblies have the same number.
- The most-used numbers are kept. A tool's number changes only if its assembly keeps another old
  number that it uses at least as much, or the number stays with another assembly that uses it at
  least as much, or it's above `--highest-number`. Each job step is one use, and so is each program
  that has the number. In a tie, the number that more lists give counts as more used.
- An assembly gets either a number that it had on some machine, or one that no listed tool had. So
  on any one machine, an old number can still come to mean another tool.
- Where the lists and the library are within `--highest-number` anyway, the library isn't refused,
  and has the same assemblies under the same numbers.
- Two taps, two reamers, or two cutters of any other kind outside the eight share an entry only if
  their descriptions are the same.
- Two words of a cutter or a holder count as the same only if they have the same runs of digits in
  the same order. So "R1_5" is never "R15".

**Proved** of what's read:

- No two tools have the same machine and number.
- Each row of a job sheet is taken to call for the listed tool that its machine and tool cells name,
  or for none if its tool cell is blank or a dash. Otherwise the sheet is refused.
- No accepted sheet has more than a blank or a dash in a numbered tool column. Which headings count
  as one is only tested.
- No tap, chamfer mill, countersink, spot drill or bull nose end mill is accepted with a blank or a 0
  for the size that it needs.

**Proved** of the programs:

- Each program that was read is in the result under its own path. Each tool number that was found in
  it, other than 0, is now the new number of the tool that it meant on its folder's machine. No other
  byte has changed.
- A program and a job sheet that named the same tool get the same number for it.
- In Fanuc code, each T, H or D that touches no letter or underscore and isn't in a name is taken for
  a listed tool, a 0 or a tool's name, or else the program is refused. So is each such T in Siemens
  code.
- No name in Fanuc or Siemens code is changed.

The rest of finding the tool numbers is only tested: telling code from comments, telling a number
from a name, finding `TOOL CALL` and `TOOL DEF`, and taking nothing else for a tool, such as a speed
or a Siemens D1.

**Proved** of the cells of the new job sheets and tables of corrections:

- Each job sheet that was read is in the result. Each of its steps has the new number of the tool
  that it called for, and no other cell has changed.
- Each machine has a table of corrections, with one row for each of its tools and no others. The row
  has the tool's new and old numbers, and its own description, reach and corrections, unchanged. So
  a program's new number has the corrections that its old one had on that machine.

**Checked on every run,** and it's proved that nothing is saved if a check fails:

- Each job sheet and table of corrections is read back from its CSV. If it doesn't hold those cells,
  the program stops with 101. Reading them back is only tested. It takes off the `'` that keeps a
  description such as `=A1` or `-` from running as a spreadsheet's formula.
- No assembly has a number above `--highest-number`. Job steps and programs are proved to get only
  the assemblies' numbers.

**Enforced as it runs:** it can change no file but those of OUT, and of a hidden folder beside it in
which OUT is put together.

**Only tested:**

- The rest of reading: that no file or row is missed, splitting them into cells, which heading means
  which column, reading numbers, and that sound files are accepted.
- Which ending means which control, which folder is a program's machine, and that every tool that
  isn't a plain number or a name is refused.
- That a program is refused for the signs of another control's code, for G10 and for `$TC_DP`.
- Which words name the eight kinds, taps and reamers, and that related kinds such as a
  Maschinengewindebohrer need their sizes too.
- That equivalent tools do merge, that ties are settled in the best way, and that a
  new number is the lowest one.
- That `--highest-number` merges the same tools, that a number above it gives no advantage, and that
  a library is refused only if the numbers run out.
- Writing the three tables in library/, and the report, with its settings that had no place.
- That a job sheet keeps its quotes, spaces, blank lines and line endings. A cell whose number
  changes loses its spaces and leading zeros.
- That it doesn't crash, and that saving puts these files in OUT, whole or not at all, even after a
  kill or a power cut.

The tests in src/end_to_end/ run the whole command on a simulated machine, with a file for each topic.
src/results.tests checks the rules on the files of generated workshops. test/large.py does so for
10,000 tools, 50,000 job steps and a million lines of programs, which take about a second to unite.
src/programs.tests remaps generated programs for each control.
