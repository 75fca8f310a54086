// Reads the workshop's folder, which has a list in machines/ for each machine, job sheets
// anywhere below jobs/, and NC programs anywhere below programs/MACHINE/.
import io
import ./job_sheets { JobSheet, Machines }
import ./library { Library, UseCounts }
import ./nc/controls { Control }
import ./problems { Problem, Problems }
import ./programs { Program }
import ./terms
import ./tool_lists { Machine }
import ./tools { Tool, ToolId }

// Files are named from the workshop's folder, as in jobs/anna/flansch.csv.
pub data Job { file: Text, sheet: JobSheet }
pub data ProgramFile { file: Text, program: Program }

pub type Workshop {
  pub readonly machines: Machines = Map(),
  pub readonly jobs: List<Job> = [],
  pub readonly skipped_in_machines_and_jobs: List<Text> = [],
  pub readonly has_programs_folder: Bool = false,
  pub readonly programs: List<ProgramFile> = [],
  pub readonly skipped_in_programs: List<Text> = [],
}
  // No two machines have one name.
  claim job_sheets.are_keyed_by_name(@machines)
  // Every job step calls for a tool that's in its machine's list.
  claim every job in @jobs, tool in job.sheet.row_tools {
    if tool is some(id) { job_sheets.is_listed(id, @machines) }
  }
  // So does every tool number of a program, whose machine is that of its folder.
  claim every one in @programs, call in one.program.calls {
    job_sheets.is_listed(call.tool, @machines)
      and machine_folder(one.file) is some(name)
      and terms.fold(name) == terms.fold(call.tool.machine)
  }

pub fn Workshop.new() -> Workshop { Workshop {} }

// Each message starts with the name of a file.
pub data Mistakes { messages: List<Text> }

pub fn Workshop.tools(self) -> List<Tool> {
  claim tools.have_distinct_ids(result)
  claim every tool: Tool {
    result.has(tool) == any _, machine in @machines { machine.tools.has(tool) }
  }

  var listed = List<Tool>()
  for _, machine in @machines {
    // The ids stay distinct, since all the tools so far are those of other machines.
    invariant tools.have_distinct_ids(listed)
    invariant every tool in listed {
      any key, done in @machines { not _rest.has(key) and tool.id.machine == done.name }
    }

    listed.extend(machine.tools)
  }

  listed
}

// The library has every tool of every list, unaltered, and no others.
pub spec fn Workshop.is_united_in(self, library: Library) -> Bool {
  opaque
  (every _, machine in @machines, tool in machine.tools {
    library.assemblies.any(assembly => assembly.tools.has(tool))
  })
    and every assembly in library.assemblies, tool in assembly.tools {
      any _, machine in @machines { machine.tools.has(tool) }
    }
}

// For each tool, `counts` has the number of rows that call for it in all of the job sheets, plus
// the number of programs that do.
pub spec fn Workshop.is_counted_in(self, counts: UseCounts) -> Bool {
  every id: ToolId {
    (counts.get(id) else 0) == steps_for(id, @jobs) + programs_for(id, @programs)
  }
}

spec fn steps_for(id: ToolId, jobs: [Job]) -> Int {
  jobs.sum(job => job.sheet.row_tools.count(tool => tool == id))
}

spec fn programs_for(id: ToolId, files: [ProgramFile]) -> Int {
  files.count(one => one.program.calls_for(id))
}

pub fn Workshop.use_counts(self) -> UseCounts {
  claim @is_counted_in(result)

  var counts = @step_counts()
  for done, one in @programs {
    // The earlier programs are counted, and in the inner loop this one's earlier tools too.
    invariant every id: ToolId {
      (counts.get(id) else 0) == steps_for(id, @jobs) + programs_for(id, @programs[..done])
    }

    spec before = counts
    called = one.program.tools()
    for tool in called {
      invariant every id: ToolId {
        (counts.get(id) else 0)
          == (before.get(id) else 0) + if called.has(id) and not _rest.has(id) { 1 } else { 0 }
      }

      counts.get_or_insert(tool, 0) += 1
    }
  }

  counts
}

// The uses in the job sheets alone.
pub fn Workshop.step_counts(self) -> UseCounts {
  claim every id: ToolId { (result.get(id) else 0) == steps_for(id, @jobs) }

  var counts: UseCounts = Map()
  for done, job in @jobs {
    // The earlier sheets are counted, and in the inner loop this one's earlier rows too.
    invariant every id: ToolId { (counts.get(id) else 0) == steps_for(id, @jobs[..done]) }

    for row, tool in job.sheet.row_tools {
      invariant every id: ToolId {
        (counts.get(id) else 0)
          == steps_for(id, @jobs[..done])
            + job.sheet.row_tools[..row].count(earlier => earlier == id)
      }

      if tool is some(id) { counts.get_or_insert(id, 0) += 1 }
    }
  }

  counts
}

// The job sheets and programs wait until the lists are sound, or one bad row would be blamed on all
// of them.
pub fn load(folder: Path) -> Workshop {
  var workshop = Workshop(), messages = List<Text>()
  var skipped =
    read_each(folder, :machines, edit messages, (file, bytes) => { workshop.add_list(file, bytes) })

  if not messages.is_empty() { fail Mistakes { messages } }
  if workshop.machines.is_empty() {
    fail Mistakes { messages: ["machines: there's no .csv file in it"] }
  }

  workshop.has_programs_folder = has_subfolder(folder, :programs)
  if not workshop.has_programs_folder or has_subfolder(folder, :jobs) {
    skipped += read_each(folder, :jobs, edit messages, (file, bytes) => {
      workshop.add_job(file, bytes)
    })
  }

  if workshop.has_programs_folder {
    workshop.skipped_in_programs = read_each(folder, :programs, edit messages, (file, bytes) => {
      workshop.add_program(file, bytes)
    })
  }

  if not messages.is_empty() { fail Mistakes { messages } }
  workshop.skipped_in_machines_and_jobs = skipped
  workshop
}

pub fn Workshop.add_list(edit self, file: Str, bytes: [u8]) {
  // A list that's accepted is kept, and displaces none.
  claim if succeeds { @machines.size == old @machines.size + 1 }
  claim every key, machine in old @machines { @machines.get(key) == machine }

  (name, _) = base_name(file).cut_last('.')
  key = terms.fold(name)
  if key.is_empty() {
    fail Problem { message: "a list has to be named after its machine" }
  }

  if @machines.get(key) is some(other) {
    fail Problem { message: "{other.name} already has a list" }
  }

  @machines[key] = Machine.read(name, bytes)
}

pub fn Workshop.add_job(edit self, file: Str, bytes: [u8]) {
  // A sheet that's accepted is kept, and displaces none.
  claim if succeeds {
    @jobs.last() is some(job) and job.file == file and @jobs == old @jobs + [job]
  }

  @jobs.push(Job { file, sheet: job_sheets.parse(bytes, @machines) })
}

pub fn Workshop.add_program(edit self, file: Str, bytes: [u8]) {
  // A program that's accepted is kept, and displaces none.
  claim if succeeds {
    @programs.last() is some(one)
      and one.file == file
      and one.program.bytes == bytes
      and @programs == old @programs + [one]
  }

  control = Control.of_file(file) else panic("a file with another ending is skipped")
  name = machine_folder(file)
    else fail Problem { message: "a program has to be in its machine's folder, programs/MACHINE/" }
  machine = @machines.get(terms.fold(name))
    else fail Problem { message: "there's no list for the machine \"{name}\"" }
  @programs.push(ProgramFile { file, program: programs.parse(control, bytes, machine) })
}

fn machine_folder(file: Str) -> Str? {
  (name, below) = (try file.strip_prefix("programs/")).cut('/')
  if below is none { none } else { name }
}

type Subfolder = machines | jobs | programs

fn Subfolder.reads(self, file: Str) -> Bool {
  match self {
    :machines | :jobs => file.lower_ascii().ends_with(".csv")
    :programs => Control.of_file(file) is not none
  }
}

// A broken link counts, so that reading it fails and its files aren't silently left out.
fn has_subfolder(folder: Path, subfolder: Subfolder) -> Bool {
  path: Path = "{folder}/{subfolder.name}"
  io.exists(path) and io.stat(path)?.kind != :file
}

// Passes `add` every file of the subfolder's kind, and returns the names of the other files there.
// The mistakes that it finds are added to `messages`.
fn read_each(
  folder: Path,
  subfolder: Subfolder,
  edit messages: List<Text>,
  add: fn(Str, [u8]) fails Problem | Problems,
) -> List<Text> {
  var skipped = List<Text>()
  for entry in io.walk("{folder}/{subfolder.name}", below => not is_hidden(below)) {
    file = "{subfolder.name}/{entry.name}"
    if entry.stat.kind is :folder or is_hidden(file) { continue }
    if not subfolder.reads(file) or entry.stat.kind is not :file | :link {
      skipped.push(file)
      continue
    }

    bytes = io.read(folder.inside(file) else panic("a walk stays inside its folder"))
    add(file, bytes) catch e {
      match e {
        Problem(problem) => messages.push(problem.describe(file))
        Problems(bad) => messages += bad.found.map(problem => problem.describe(file))
      }
    }
  }

  skipped
}

fn base_name(file: Str) -> Str { file.cut_last('/').1 else file }
fn is_hidden(file: Str) -> Bool { base_name(file).starts_with(".") }
