// The files that a run makes, and how they're saved.
import file_trees
import system
import ./job_sheets { JobSheet }
import ./library { Library }
import ./reports
import ./tables
import ./terms
import ./tools { Tool, ToolId, ToolNumber }
import ./workshops { Workshop }

pub data File { name: Text, contents: List<u8> }

// Every job sheet is there, and each of its steps calls for an assembly that can do the work of the
// tool that it called for before. Nothing else in it has changed.
pub spec fn serve_every_job(made: [File], workshop: Workshop, library: Library) -> Bool {
  opaque
  every job in workshop.jobs {
    any file in made {
      file.name == job.file
        and serves_every_step(file.contents, job.sheet, library)
        and job.sheet.has_other_cells_in(file.contents)
    }
  }
}

spec fn serves_every_step(file: [u8], sheet: JobSheet, library: Library) -> Bool {
  every at, called in sheet.row_tools {
    if called is some(id) {
      sheet.number_in(file, at) is some(number) and library.serves(number, id)
    }
  }
}

// Every program is there, and each of its tool numbers means an assembly that can do the work of
// the tool that it meant before. No other byte of it has changed.
pub spec fn serve_every_program(made: [File], workshop: Workshop, library: Library) -> Bool {
  opaque
  any numbers: Map<ToolId, ToolNumber> {
    (every id, number in numbers { library.serves(number, id) })
      and every one in workshop.programs {
        any file in made {
          file.name == one.file and one.program.is_remapped_in(file.contents, numbers)
        }
      }
  }
}

// Every machine has its own table, with the corrections of its own tools.
pub spec fn keep_every_correction(made: [File], workshop: Workshop, library: Library) -> Bool {
  opaque
  every _, machine in workshop.machines {
    any file in made {
      file.name == "corrections/{machine.name}.csv"
        and tables.has_corrections_of(file.contents, library, machine.name)
    }
  }
}

// A job sheet and a program may spell a machine differently, and still get one number for its tool.
pub proof fn same_tool_has_same_number(
  workshop: Workshop,
  library: Library,
  in_sheet: (ToolId, ToolNumber),
  in_program: (ToolId, ToolNumber),
) {
  require every (id, number) in [in_sheet, in_program] {
    job_sheets.is_listed(id, workshop.machines) and library.serves(number, id)
  }

  require terms.fold(in_sheet.0.machine) == terms.fold(in_program.0.machine)
  require in_sheet.0.number == in_program.0.number
  claim in_sheet.1 == in_program.1
}

// Under a tool's new number, its machine's table has that tool's description and what was measured
// for it, and no other's.
pub proof fn new_number_has_same_corrections(
  library: Library,
  tool: Tool,
  number: ToolNumber,
  corrections: [u8],
) {
  require library.assemblies.any(assembly => assembly.tools.has(tool))
  require library.serves(number, tool.id)
  require tables.has_corrections_of(corrections, library, tool.id.machine)
  claim tables.measured_in(corrections) is some(rows)
    and rows.any(row => row.number == number)
    and rows.all(row => row.number != number or row.corrections == tool.corrections)
    and rows.all(row => row.number != number or row.description == tool.description)
}

pub fn files(workshop: Workshop, library: Library) -> List<File> {
  claim serve_every_job(result, workshop, library)
  claim serve_every_program(result, workshop, library)
  claim keep_every_correction(result, workshop, library)

  made: List<File> = [
    text_file("report.txt", reports.write(workshop, library)),
    text_file("library/cutters.csv", tables.cutters(library)),
    text_file("library/holders.csv", tables.holders(library)),
    text_file("library/assemblies.csv", tables.assemblies(library)),
  ]

  made
    + correction_files(workshop, library)
    + job_files(workshop, library)
    + program_files(workshop, library)
}

fn correction_files(workshop: Workshop, library: Library) -> List<File> {
  claim keep_every_correction(result, workshop, library)

  workshop.machines.map((_, machine) => {
    text_file("corrections/{machine.name}.csv", tables.corrections(library, machine.name))
  })
}

fn job_files(workshop: Workshop, library: Library) -> List<File> {
  claim serve_every_job(result, workshop, library)

  new_numbers = library.new_numbers()
  workshop.jobs.map(job => File { name: job.file, contents: job.sheet.remapped(new_numbers) })
}

fn program_files(workshop: Workshop, library: Library) -> List<File> {
  claim serve_every_program(result, workshop, library)

  new_numbers = library.new_numbers()
  workshop.programs.map(one => File { name: one.file, contents: one.program.remapped(new_numbers) })
}

fn text_file(name: Str, take text: Text) -> File { File { name, contents: text.into_bytes() } }

// The folder appears whole or not at all, so job sheets never lie beside another run's library.
// It fails if there's already anything in the folder.
pub fn save(folder: Path, made: [File]) {
  options = system.TreeOptions {
    max_total_bytes: Size.largest(),
    mode: 0o666,
    allow_empty_target: true,
  }

  file_trees.save_tree_with(folder, options, (edit tree) => {
    for file in made { tree.add_file(file.name, add => add(file.contents)) }
  })
}
