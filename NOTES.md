# Notes

## Open questions
- **What do the workshop's files look like?** SPEC.md doesn't say. The program reads CSV as a German
  spreadsheet saves it, with German or English headings. It reads no control's own tool table, and
  remaps no NC program.
- **Which tolerances?** SPEC.md calls them "stated" and gives none. They're options with cautious
  defaults, and the report states the ones that were used.
- **Is "the same size" exact?** It's taken to mean within those tolerances, or nothing could merge
  but identical tools. Tolerances of 0 make it exact.
- **What makes a number "most-used"?** The job steps that call for it, and then the machines that
  list it.

## Rules that always hold
1. Every job step still calls for a tool of the same kind and size, with at least the same reach.
2. A measured length correction stays with its own tool on its own machine, unchanged.
3. Tools merge only when every pair in the group is within tolerance.
4. A number means one assembly in the whole workshop, and every tool has one.
5. A tool loses its number only to one that's used at least as much.
6. Nothing is lost silently: a job sheet changes only in its tool numbers, and a setting that has no
   place in the library is in the report.
7. The workshop's own files are never changed, and the result appears whole or not at all.
