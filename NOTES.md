# Notes

## Open questions
None.

## Rules that always hold
1. Every job step still calls for a tool of the same kind and size, with at least the same reach.
2. A measured length correction stays with its own tool on its own machine, unchanged.
3. Tools merge only when every pair in the group is within tolerance, and so do cutters and holders.
4. A number means one assembly in the whole workshop, and every tool has just one.
5. A tool's number changes only if its assembly keeps one that's used at least as much, or that
   number stays with another assembly that uses it at least as much, or it's above
   `--highest-number`. No old number comes to mean an assembly that never had it.
6. Nothing is lost silently: a job sheet changes only in its tool numbers, and a setting that has no
   place in the library is in the report.
7. The workshop's own files are never changed, and the result appears whole or not at all.
8. No job step gets a cutter whose width is out of tolerance of the one that it called for.
9. No tool is accepted with a blank or a 0 for a size that its kind needs.
10. Two taps, two reamers, or two cutters of any other kind outside README.md's eight share a
    library entry only if their descriptions are the same.
11. When cutters or holders are compared by their words, digits that form different numbers never
    count as the same.
12. No accepted job sheet has a tool in a second, numbered tool column.
13. Every tool number in a program still means a tool of the same kind and size, with at least the
    same reach, and the same measured corrections on that machine.
14. A program changes only in its tool numbers.
15. A program and a job sheet that named the same tool still do.
16. With `--highest-number N`, no assembly, job step or program gets a tool number above N.
17. Where the lists and the library already stay within N, that option changes no number.
18. No name in a program is changed.
19. In a machine's table of corrections, each tool has the description and corrections that it had on
    that machine.

## Other rules
- "The same size" means within the tolerances. Tolerances of 0 make it exact.
- The output's words are English. Its tables have semicolons and decimal commas, for a German
  spreadsheet. No control's own tool table is read.
- Job steps and programs don't decide which tools merge, only which numbers they get afterwards. A
  program counts as one step for each tool whose number it has outside its comments, however often.
- Two tools of one machine never merge, since each has its own corrections. They may share parts.
- Parts are grouped first, by kind and size, and tools merge only if both their parts did. Tools that
  share a number merge before others. So the library isn't always the smallest possible.
- A library part is the longest real part of its group, with that part's sizes and spelling. An
  assembly has the longest reach of its tools, and the description that most lists give.
- In the tables that are written, a description that a spreadsheet could run, such as `=A1` or a lone
  `-`, gets a `'` before that sign. It isn't part of the description.
- A blank matches only a blank. A description of only hyphens or underscores is a blank, and
  synonyms such as tap and Gewindebohrer don't make two descriptions the same.
- The report says that only descriptions keep two tools apart by looking at that pair alone. It does
  so even if one of them has merged with another tool of the other's machine.
- A shared cutter's descriptions are those of all its tools, without the blanks. Spellings that
  count as the same get one line in the report, in the spelling of the first tool by machine and
  number.
- A tap needs a pitch, a chamfer mill, countersink or spot drill an angle, and a bull nose end mill a
  corner radius. So does a kind whose name contains the German word, as Maschinengewindebohrer does,
  or by chance Titanbohrer, and a Gewindeformer needs a pitch.
- Where a kind doesn't need a size, 0 is accepted there, and doesn't match a blank.
- Diameter and reach have to be above 0. More than four decimal places are refused.
- Case, spaces, hyphens, underscores and ä/ae don't matter in machine names and headings, even
  between digits: "FP4-2" is "FP42". Only the headings T, D and L need their case.
- In a part's words, a break isn't a comma, and a comma isn't a point: "R1_5", "R1,5" and "R1.5" all
  differ.
- Common German and English words for a kind of cutter are synonyms (src/terms.stet), and any other
  kind is accepted.
- A line break counts as a space, and a heading may give the unit mm, ° or Grad, as in "Breite (mm)",
  "Breite [mm]", "Breite/mm", "Breite mm" or "Breite in mm". Any other unit makes the column unknown.
- A heading with a unit, such as "T [mm]", is never that of the tool numbers.
- Two headings that mean the same column, such as Breite and Schneidenbreite, are refused.
- A tie for a number is settled so that as many as possible of the most-used numbers are kept, then
  of the next most used, and so on.
- An assembly that can keep none of its numbers gets the lowest that no listed tool had.
- With `--highest-number N`, the old numbers up to N are settled as if those above it weren't there.
  An old number that no assembly keeps isn't free, and a more-used number isn't given up to make the
  library fit.
- No tool number can be 2^63 or more, so such an N is a wrong command line.
- Tool numbers start at 1. A list's row that has only a number is an empty pocket, and is ignored.
- A job step whose tool is blank or a dash is left alone. An unknown machine or tool stops the run.
  A dash in a job sheet is one - or –.
- A numbered tool column is spelled as freely as any heading, as in "t-nr. 2", and "Werkzeug 1" is
  one too. "Werkzeug (2)" and "Werkzeug 2 (mm)" are other headings.
- T12, t 12, T-12 or T=12 in a remark isn't changed, and nor is Werkzeug 12 or tool 12, in capitals
  or not. The report points it out if it was renumbered on a machine that its row names, or, in a
  row without a tool, on any that the sheet uses. The end of a word, as in Spannwerkzeug 12, doesn't
  count.
- A list with a heading that's garbled by a mix of encodings, such as "ZÃ¤hne", is refused.
- A CSV file whose lines end in a CR alone is refused. In a program, LF, CR LF and CR each end a line.
- A program in UTF-16 is refused, since its tools wouldn't be seen. Zero bytes as padding are kept.
- An umlaut is a letter, so a T that touches one is no tool word. Since no address is an umlaut, one
  is enough to start a Siemens name, as in `Ä5T12`.
- A tool's number or name isn't plain if a digit, one of `. + - * / = < > [ #`, or an operator such
  as MOD comes next, even after spaces, or if an underscore or a decimal comma touches it. So `T1 2`,
  `T=12 MOD 5` and `T12_A` are refused. So are a tool word T, H or D with no tool, and `T=12` in a
  .nc file.
- A `TOOL CALL` has no tool if nothing follows it, or an axis, a speed, a feed, DL or DR does.
  `TOOLCALL` counts only at the start of a block, since elsewhere it may be a program's name.
- A program with another control's ending is one mistake, and is named with the first line that shows
  it. A `TOOL CALL` with no tool shows it too, and in a .h file so does ` n 10`, with its spaces.
- In Siemens code, `TOOLCALL` and `TOOLDEF1` are names. They show a wrong ending only beside a bare
  number, as in `5 TOOLDEF1` or `TOOLCALL 12`.
- G10, L2 and L20 go by their values, so `G010`, `G 10` and `G10.0` are G10. They don't count inside a
  name. A block is one line.
- A `$TC_DP` variable is any whose name begins so, such as `$TC_DPC1`, whether it's set or read.
- In a comment, the report points out what it does in a remark, and also `TOOL CALL 12` and
  `TOOL DEF 12`. It doesn't point out H12 or D12, which is usually a diameter there.
- The mistakes in job sheets and programs are listed together, once the lists are sound.
- Files that don't end in .csv, or in programs/ in a control's ending, are skipped and named in the
  report, even outside a machine's folder. Hidden ones are ignored. A link to a folder is skipped and
  named too, and a link to a .csv file or a program outside WORKSHOP is refused.
- OUT can't be `.` or inside machines/, jobs/ or programs/, even one that isn't there yet, and the
  folder that holds it has to exist.
