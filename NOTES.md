# Notes

## Open questions
None.

## Rules that always hold
1. Every job step, and every tool number in a program, still calls for a tool of the same kind and
   size, with at least the same reach. "The same size" includes the width, and means within the
   tolerances. Tolerances of 0 make it exact.
2. Each tool keeps its own measured corrections and description, unchanged, under its new number in
   its own machine's table.
3. Tools merge only when every pair in the group is within tolerance, and so do cutters and holders.
4. Two taps, two reamers, or two cutters of any other kind outside README.md's eight share a library
   entry only if their descriptions are the same.
5. When cutters or holders are compared by their words, digits that form different numbers never
   count as the same.
6. A number means one assembly in the whole workshop, and every tool has just one. So a program and a
   job sheet that named the same tool still do.
7. A tool's number changes only if its assembly keeps one that's used at least as much, or that
   number stays with another assembly that uses it at least as much, or it's above
   `--highest-number`. No old number comes to mean an assembly that never had it.
8. With `--highest-number N`, no assembly, job step or program gets a tool number above N. Where the
   lists and the library already stay within N, the option changes no number.
9. A job sheet or a program changes only in its tool numbers, and never in a name.
10. A setting that has no place in the library is in the report.
11. No tool is accepted with a blank or a 0 for a size that its kind needs.
12. No accepted job sheet has a tool in a second, numbered tool column.
13. The workshop's own files are never changed, and the result appears whole or not at all.

## Other rules

### Files and the command line
- No control's own tool table is read.
- Files in machines/ and jobs/ that don't end in .csv are skipped and named in the report. So are
  those in programs/ with no control's ending, even outside a machine's folder. Hidden ones are
  ignored.
- A link to a folder is skipped and named too, and a link to a .csv file or a program outside
  WORKSHOP is refused.
- A CSV file whose lines end in a CR alone is refused. In a program, LF, CR LF and CR each end a line.
- The mistakes in job sheets and programs are listed together, once the lists are sound.
- OUT can't be `.` or inside machines/, jobs/ or programs/, even one that isn't there yet, and the
  folder that holds it has to exist.
- Tool numbers start at 1, and none can be 2^63 or more. Such a `--highest-number` is a wrong command
  line.

### Headings
- Case, spaces, line breaks, hyphens, underscores and ä/ae don't matter in machine names and headings,
  even between digits: "FP4-2" is "FP42". README.md's T, D and L are the one exception.
- A heading may give the unit mm, ° or Grad, as in "Breite (mm)", "Breite [mm]", "Breite/mm",
  "Breite mm" or "Breite in mm". Any other unit makes the column unknown. A heading with a unit, such
  as "T [mm]", is never that of the tool numbers.
- Two headings that mean the same column, such as Breite and Schneidenbreite, are refused.
- A list with a heading that's garbled by a mix of encodings, such as "ZÃ¤hne", is refused.
- A numbered tool column is spelled as freely as any heading, as in "t-nr. 2", and "Werkzeug 1" is
  one too. "Werkzeug (2)" and "Werkzeug 2 (mm)" are other headings.

### Cells
- A list's row that has only a number is an empty pocket, and is ignored.
- Diameter and reach have to be above 0. More than four decimal places are refused.
- A kind whose name contains the German word for one that needs a size needs it too, as
  Maschinengewindebohrer does, or by chance Titanbohrer. A Gewindeformer needs a pitch. Where a kind
  doesn't need a size, 0 is accepted there, and doesn't match a blank.
- Common German and English words for a kind of cutter are synonyms (src/terms.stet), but they don't
  make two descriptions the same. A description of only hyphens or underscores is a blank.
- In a part's words, a line break is a space. A break isn't a comma, and a comma isn't a point:
  "R1_5", "R1,5" and "R1.5" all differ.
- A dash in a job sheet is one - or –.

### Merging and numbering
- Job steps and programs don't decide which tools merge, only which numbers they get afterwards. A
  program is one use of a number however often it has it, and its comments don't count.
- Parts are grouped first, by kind and size, and tools merge only if both their parts did. Tools that
  share a number merge before others. So the library isn't always the smallest possible.
- A library part is the longest real part of its group, with that part's sizes and spelling. An
  assembly has the longest reach of its tools, and the description that most lists give.
- A tie for a number is settled so that as many as possible of the most-used numbers are kept, then
  of the next most used, and so on.
- A more-used number isn't given up to make the library fit within `--highest-number`.

### Programs
- A program in UTF-16 is refused, since its tools wouldn't be seen. Zero bytes as padding are kept.
- An umlaut is a letter, so a T that touches one is no tool word. Since no address is an umlaut, one
  is enough to start a Siemens name, as in `Ä5T12`.
- A tool's number or name isn't plain if a digit, one of `. + - * / = < > [ #`, or an operator such
  as MOD comes next, even after spaces, or if an underscore or a decimal comma touches it. So `T1 2`,
  `T=12 MOD 5` and `T12_A` are refused. So are a tool word T, H or D with no tool, and `T=12` in a
  .nc file.
- A `TOOL CALL` has no tool if nothing follows it, or an axis, a speed, a feed, DL or DR does.
  `TOOLCALL` counts only at the start of a block, since elsewhere it may be a program's name.
- A program with another control's ending is one mistake, and is named with the first line that shows
  it. A `TOOL CALL` with no tool shows it too, and in a .h file so does ` n 10`, with its spaces.
- In Siemens code, `TOOLCALL` and `TOOLDEF1` are names. They show a wrong ending only beside a bare
  number, as in `5 TOOLDEF1` or `TOOLCALL 12`.
- G10, L2 and L20 go by their values, so `G010`, `G 10` and `G10.0` are G10. They don't count inside a
  name. A block is one line.
- A `$TC_DP` variable is any whose name begins so, such as `$TC_DPC1`, whether it's set or read.

### The report
- It says that only descriptions keep two tools apart by looking at that pair alone. It does so even
  if one of them has merged with another tool of the other's machine.
- A shared cutter's descriptions are those of all its tools, without the blanks. Spellings that
  count as the same get one line, in the spelling of the first tool by machine and number.
- It points out T12, t 12, T-12, T=12, Werkzeug 12 or tool 12 in a remark, in capitals or not, if that
  tool was renumbered on a machine that the row names, or, in a row without a tool, on any that the
  sheet uses. The end of a word, as in Spannwerkzeug 12, doesn't count.
- In a comment, it points out the same, and also `TOOL CALL 12` and `TOOL DEF 12`. It doesn't point
  out H12 or D12, which is usually a diameter there.
