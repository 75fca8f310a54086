// The files that a run makes, and how they're saved.
import file_trees
import system
import ./library { Library }
import ./reports
import ./tables
import ./workshops { Workshop }

pub data File { name: Text, contents: List<u8> }

pub fn files(workshop: Workshop, library: Library) -> List<File> {
  var made: List<File> = [
    text_file("report.txt", reports.write(workshop, library)),
    text_file("library/cutters.csv", tables.cutters(library)),
    text_file("library/holders.csv", tables.holders(library)),
    text_file("library/assemblies.csv", tables.assemblies(library)),
  ]

  for _, machine in workshop.machines {
    made.push(
      text_file("corrections/{machine.name}.csv", tables.corrections(library, machine.name))
    )
  }

  new_numbers = library.new_numbers()
  for job in workshop.jobs {
    made.push(File { name: job.file, contents: job.sheet.remapped(new_numbers) })
  }

  made
}

fn text_file(name: Str, take text: Text) -> File { File { name, contents: text.into_bytes() } }

// The folder appears whole or not at all, so job sheets never lie beside another run's library.
// It fails if there's already anything in the folder.
pub fn save(folder: Path, made: [File]) {
  options = system.TreeOptions {
    max_total_bytes: Size.largest(),
    mode: 0o666,
    allow_empty_target: true,
  }

  file_trees.save_tree_with(folder, options, (edit tree) => {
    for file in made { tree.add_file(file.name, add => add(file.contents)) }
  })
}
