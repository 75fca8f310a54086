// The operands and options, and the command lines that are refused.
import server/scenarios { CommandResult, read_file, run_command, write_file }
import ../main {
  Folder, Summary, four_drills, headings, job, report, shared_drill, steps, with_workshop,
}

test "a wrong command line changes nothing" with scenarios {
  arguments = each(
    "w",
    "missing out",
    "w w",
    "w w/jobs/new",
    "w w/machines/new",
    "w out --reach-tolerance=-1",
  )
  with_workshop(shared_drill, () => {
    expect run_command(arguments).exit_code == 2
    expect read_file("w/jobs/anna/1.csv") == job
  })
}

test "OUT can't be inside programs/" with scenarios {
  with_workshop(shared_drill, () => {
    write_file("w/programs/A/1.h", "")
    expect run_command("w w/programs/A/new")
      == CommandResult { exit_code: 2, stderr: "unite-tools: OUT can't be inside programs/\n" }
  })
}

test "a tolerance may have a decimal comma" with scenarios {
  list = "{headings}\n1;SF 10;Schaftfräser;10;ER32;"
  lists: List<Text> = [list + "35;105\n", list + "35,5;106\n", list + "36,1;107\n"]
  sheet = steps("A;1\nB;1\nC;1\n")
  with_workshop(Folder { lists, sheet }, () => {
    expect run_command("w out --reach-tolerance 0,5")
      == Summary {
        read: "3 lists, 1 job sheet",
        library: "1 cutter, 1 holder, 2 assemblies",
        renumbered: "1 of 3 tools, 1 of 3 job steps",
      }.printed()
  })
}

test "each tolerance is taken as the report prints it, and with a point" with scenarios {
  (option, line) = each(
    ("--diameter-tolerance", "corner radii: "),
    ("--length-tolerance", "holder lengths: "),
    ("--reach-tolerance", "Reach: "),
    ("--angle-tolerance", "Angles: "),
  )

  (printed, mark) = (each("0,0001", "12,75"), each(",", "."))
  with_workshop(shared_drill, () => {
    expect run_command("w out {option} {printed.replace(",", mark)}").exit_code == 0
    expect report().contains("{line}{printed}")
  })
}

test "a tolerance that's negative, too fine or not one number is refused" with scenarios {
  value = each("-0,5", "0,00001", "1.000,5", ",")
  complaint = "has to be a number with at most 4 decimal places, and must be at least 0"
  with_workshop(shared_drill, () => {
    expect run_command("w out --reach-tolerance={value}") == CommandResult {
      exit_code: 2,
      stderr: "unite-tools: --reach-tolerance {complaint} (see --help)\n",
    }
  })
}

test "the highest number has to be a whole number of at least 1" with scenarios {
  highest = each("0", "-4", "4.0", "4,5", "T32", "1e3", "0x20", "")
  with_workshop(four_drills, () => {
    outcome = run_command("w out --highest-number {highest}")
    expect outcome.exit_code == 2 and outcome.stdout.is_empty()
    expect outcome.stderr.contains("--highest-number") and read_file("out/report.txt") is none
  })
}
