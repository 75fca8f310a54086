# Reviews

## 2027-01-08, at 3dec0ec

### What was tried
- 3,000 generated workshops, each with and without `--highest-number`, against a separate model that
  tries every numbering. The numbers, refusals and corrections agreed, and so did every byte of the
  job sheets and programs.
- Odd headings, numbers, quotes, encodings and file names, code that resembles a tool word, links, a
  list cut short, one workshop inside another, the result as input, and four runs into one OUT.
- 10,000 tools that are all alike, all different or all tied, 125,000 steps, 10,000 programs, and a
  program of 96 MB. None took over 3 s.

The cases below use this workshop, unless they give their own lists. A's drill T12 becomes T2, and
T12 comes to mean B's Ø20 end mill.

    machines/A.csv   T;Bezeichnung;Typ;D;Halter;Ausspannlänge;L
                     1;SF10;Schaftfräser;10;ER32;35;101
                     12;Bo5;Bohrer;5;ER32;50;112
    machines/B.csv   T;Bezeichnung;Typ;D;Halter;Ausspannlänge;L
                     12;SF20;Schaftfräser;20;ER32;40;212
    jobs/b.csv       Maschine;Werkzeug
                     B;12
                     B;12

### Bugs, worst first
Only the first writes a wrong file. The others are small.

1. **A depth is renumbered, and the tool isn't.** jobs/a.csv has `Maschine;Werkzeug-Nr.;t`, where t is
   the depth, and the rows `A;1;12` and `A;12;1`.
   - Right: refuse the sheet, as it does `Maschine;Werkzeug;t`, or write `A;1;12` and `A;2;1`.
     README.md's headings allow taking t for T, but NOTES.md's rules 1 and 6 rule out the result.
   - Seen: exit 0, with `A;1;2` and `A;12;1`. A depth of 12 mm is now 2, the drilling step calls for
     the end mill, and the report doesn't name the sheet. Every depth has to be a listed number.
   - Likewise, a list headed `Nr.;Werkzeug-Nr.;…`, with the rows `1;2;…` and `2;1;…`, is read by its
     running numbers, so T1 and T2 get each other's corrections. There the report does give
     Werkzeug-Nr. as a setting that had no place.
2. **A stale remark isn't pointed out.** A step on A has the remark "danach Werkzeug 12", with a
   no-break space or a line break before the 12.
   - Right: the report says "A T12 is now T2" for that row, as README.md promises, and as it does
     with a plain space.
   - Seen: exit 0, and no such line. `(WERKZEUG 12)` with a no-break space in a program is missed too.
3. **A sound job sheet is refused.** It has `Maschine;Werkzeug;Soll;Ist;Soll;Ist` and `A;12;5;5;20;20`.
   - Right: `A;2;5;5;20;20`, since README.md allows any other columns. `Soll;Ist;soll;ist` is accepted.
   - Seen: exit 1, "two columns have the same name, on line 1".
4. **A control character in a sheet's name stops the save.** The name has a tab, or U+0084, which is
   a DOS ä that was read as Latin-1.
   - Right: the sheet is written under its own path, as one whose name isn't UTF-8 is.
   - Seen: exit 3, nothing written, and a message about "the TreeOptions' allow_control_chars".
5. **A link to a folder isn't skipped if it's named jobs/y.csv or programs/A/y.nc.**
   - Right: it's skipped and named in the report, as NOTES.md says.
   - Seen: exit 2, "it's a folder".

### For the owner to decide
**`--highest-number` refuses libraries that would fit.** Both ways are deliberate, and in NOTES.md.

- A has 16 tools as T1 to T16, and a T101. B has the same 16 as T17 to T32. With N = 32, the 17
  assemblies are refused though 16 numbers end up unused. Once the lists between them use every
  number up to N, no tool can get a new one, and that's likely in the workshop that the ticket
  describes. Should those numbers be given out as a last resort?
- A T1 and B T2 are one drill, and B T1 is another. N = 2 fits, until a job step calls for A T1. Then
  it's refused. Should a more-used number be given up to make the library fit?

**These end with exit 0 and no warning.** Should they be refused, or pointed out?

- A program that sets its own corrections. In `G10 L10 P12 R112.` or `$TC_DP3[12,1]=112` the 12 stays,
  while T12 and H12 become 2. So the drill's length goes to the end mill. `Q438=+12` stays too.
  README.md's limits name cycles and system variables, but not G10.
- H and D that aren't tools: `M98 P100 H12` becomes `M98 P100 H2`, and `(FRAESER (VHM) D12)` gets D2.
  In `T12 M6; G43 H12 Z5.;` the T changes and the H, which counts as a comment, doesn't.
- A program whose ending belongs to another language: `N10 T12 G17` in a .h file, or `TOOL CALL 12`
  in a .nc file, keeps its 12.
- A 12 under "Wkz 2", "Werkzeug Nr. 2", "T2" or "Schwesterwerkzeug" stays.
- A folder spelled Programs/, or Jobs/ beside programs/, is left out where case matters in file
  names. The summary says "Skipped: 0 files".
- An archived list, machines/alt/A 2019.csv, becomes a machine and takes up numbers. An archived
  program of B, programs/A/alt/programs/B/p.nc, gets A's numbers.
- Ditto marks typed in a text editor, as in the rows `A;1;"` and `A;12;"`, read as one quoted cell.
  So the second step keeps its 12.
- A list that's cut short inside its last cell is accepted, with a length correction such as 10.

**The limits on merging hold as README.md gives them,** and the report shows each: "Bohrer 5" merges
with "Linksbohrer 5", "6, 8" with "6,8", and end mills that differ only in an unknown column, Radius.

### What's called proved
In a scratch copy, every claim was still proved with these four slips: S, H and D counted as tool
words in a Siemens program, `T=12` counted as a name, the letters l and h were dropped from
descriptions, and the default reach tolerance was 20 mm. README.md now says plainly that those jobs
are only tested.

## 2027-01-08, second review, at 7cafd29

### What was tried
This review looked where the first didn't. The code is the same, so the bugs above still stand.

- The three tables in library/ and the report's sections on tools, against a separate model, for
  3,000 generated workshops with every column and varied tolerances. Only bug 2 showed. Another order
  of rows or columns, separator or encoding changed no byte of the result.
- 20,000 copies of the example with a few damaged bytes. Each ended with exit 0 or 1.
- The largest and smallest numbers, ragged rows, names and messages in programs, and tools that are
  called by name.
- Saving: a kill, a write that fails, links as OUT and as programs/, and a prepared empty OUT. The
  result was always whole or absent.
- 16,384 columns, a million empty rows, 300,000 mistakes, and 50,000 remarks on 100 machines. None
  took over 4 s.

The cases use the first review's workshop, where A T12 becomes T2, unless they give their own lists.

### Bugs, worst first
Only the first could harm a workpiece.

1. **A subprogram's name is renumbered, so another subprogram runs.** programs/A/ has BOHR5T12.spf
   and BOHR5T2.spf, which drill 12 and 2 mm deep, and p.mpf with the block `N30 BOHR5T12`.
   - Right: the call stays, or the program is refused. README.md's rule on words that run together
     allows this reading, but NOTES.md's rule 14 says that a program changes only in its tool numbers.
   - Seen: exit 0, with `N30 BOHR5T2`, and nothing in the report. The files keep their names.
   - Likewise `M98 <D12BOHR>` in a .nc file becomes `M98 <D2BOHR>`. And sound programs are refused for
     a name: `BOHR5T20` where there's no T20, or a first line `%_N_AUFGABE3T1_MPF` or `<FLANSCH-D12>`.
2. **The report gives a false reason for keeping two equivalent tools apart.** With an empty jobs/:

       machines/A.csv   T;Bezeichnung;Typ;D;Halter;Ausspannlänge;L;Halterlänge
                        1;SF10;Schaftfräser;10;ER32;35;101;70
                        2;Bo5;Bohrer;5;ER32;50;102;69,5
       machines/B.csv   T;Bezeichnung;Typ;D;Halter;Ausspannlänge;L;Halterlänge
                        1;SF10;Schaftfräser;10;ER32;35;201;70,1

   - Right: A T1 and B T1 merge, since they're on different machines and 0.1 mm apart. NOTES.md allows
     keeping them apart, but then the report has to give the real reason, which is the drill's holder.
   - Seen: B T1 becomes T3, and the report says of the pair, "Merging these would join two tools of one
     machine, or a pair that's out of tolerance." Neither is so for the tools under T1 and T3. 163 of
     the 3,000 generated workshops had such a line.
   - `--highest-number 2` refuses this workshop, yet accepts it with the stricter
     `--length-tolerance 0,1`. The report's reason would send the owner the other way.
3. **An empty OUT that was prepared for a group is closed to that group.** Make OUT with
   `mkdir -m 2770`, and give it another group, such as the apprentices', with `chgrp`.
   - Right: README.md allows an empty folder, and whoever could open it before still can.
   - Seen: exit 0, and OUT has the mode 750 and the caller's own group.
4. **A machine's name is garbled if its list's file name is in Windows-1252,** as machines/Fräse.csv
   is with the byte E4.
   - Right: the machine is Fräse, or the list is refused for its name.
   - Seen: exit 0, and assemblies.csv has U+10FEE4 for the ä. A step on Fräse, in a Windows-1252 sheet,
     is refused with "there's no list for the machine "Fräse"".

### For the owner to decide
**A machine's corrections can stand under the names of its other tools.** The table has the library's
descriptions, and not the machine's own, while a program that calls a tool by name keeps the old name.
Should the table give the old name too, as it gives the old number?

- Under the heading Name, A has T1 FR1 (Ø10) and T2 FR2 (Ø20). B has the same end mills as T1 FR1
  (Ø20, length 131) and T2 FR2 (Ø10, length 106). corrections/B.csv then says `1;2;FR1;35;106;;`, and B's
  `T="FR1"` stays. Whoever enters that table with its names gets Ø10 for Ø20, and 25 mm less reach.
  The report lists the conflicts and the call, but doesn't say that the name has changed its meaning.
- A has two like end mills as T1 Schruppen and T2 Schlichten, and B as T3 Schlichten and T4 Schruppen.
  They're paired crosswise, so B's finishing cutter is now called Schruppen. Should the same
  description decide such a pairing?

**A catalogue's small d and l are read as D and L,** much as t is in the first review's bug 1. Both
cases end with exit 0, and the report shows the real column only as a setting that had no place.

- With `DC` for the cutting diameter and `d` for the shank, end mills of Ø3 and Ø5 with 6 mm shanks
  become one tool of Ø6.
- With `l` for a cutting length of 52 and `Längenkorr.` for 130,2, the length correction is written
  as 52.

**Taps with no description at all count as having the same one.** With the descriptions under an
unknown heading, such as Benennung, "M8" merges with "M8 LH". Two Gewindefräser of one diameter with
blank descriptions and no pitch merge too, with no warning. Should those kinds need a description?

**These end with exit 0 and no warning.**

- A step's corrections, as 12 under the heading H or as "H12 D12" in a cell, stay while its tool
  becomes 2. In a .nc program they change, so the sheet and the program then disagree.
- A 12 under "2. Werkzeug", "Werkzeug 2:" or "Werkzeug #2" stays.
- The remarks "Werkzeug: 12", "Werkzeug Nr. 12", "Werkzeugnummer 12" and "T-Nr. 12" aren't pointed out.
  Nor is `;;T12 vermessen` if the sheet names A only in steps without a tool.
- A private sheet, such as an exam's solution with the mode 600 in a folder of 700, is written as 644
  in a folder of 755, under the usual umask. So anyone who can reach a new OUT can read it.
