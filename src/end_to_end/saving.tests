// What a run leaves in OUT, and what it leaves alone.
import server/scenarios {
  CommandResult, check_all_or_nothing, check_concurrent, read_file, run_command, write_file,
}
import ../main { Folder, headings, job, list_a, rows_of, shared_drill, steps, with_workshop }

test "the lists are united, the sheets remapped, and the workshop's files left alone"
    with scenarios {
  with_workshop(shared_drill, () => {
    expect run_command("w out").exit_code == 0
    expect read_file("out/jobs/anna/1.csv") == job.replace("B;T12", "B;T3")
    expect rows_of("out/library/assemblies.csv")
      == [`"3";"";"C1";"H1";"81";"A T3, B T12"`, "12;;C2;H1;35;A T12"]
    expect rows_of("out/library/cutters.csv").size == 2
      and rows_of("out/library/holders.csv").size == 1
    expect rows_of("out/corrections/A.csv") == ["3;3;;80;150;;", "12;12;;35;105;;"]
    expect rows_of("out/corrections/B.csv") == ["3;12;;81;151;;"]
    expect read_file("w/machines/A.csv") == list_a and read_file("w/jobs/anna/1.csv") == job
  })
}

test "a machine's corrections stand under its own descriptions" with scenarios {
  own = each("FR2", "")
  a = "{headings}\n1;FR1;Schaftfräser;10;ER32;35;101\n2;FR2;Schaftfräser;20;ER32;60;126\n"
  b = "{headings}\n1;FR1;Schaftfräser;20;ER32;60;131\n2;{own};Schaftfräser;10;ER32;35;106\n"
  with_workshop(Folder { lists: [a, b], sheet: steps("A;1\nA;2\n") }, () => {
    expect run_command("w out").exit_code == 0
    expect rows_of("out/corrections/A.csv") == ["1;1;FR1;35;101;;", "2;2;FR2;60;126;;"]
    expect rows_of("out/corrections/B.csv") == ["1;2;{own};35;106;;", "2;1;FR1;60;131;;"]
    expect rows_of("out/library/assemblies.csv")
      == [`"1";"FR1";"C1";"H1";"35";"A T1, B T2"`, `"2";"FR2";"C2";"H1";"60";"A T2, B T1"`]
  })
}

test "an earlier result isn't replaced" with scenarios {
  with_workshop(shared_drill, () => {
    write_file("out/notes.txt", "mine")
    expect run_command("w out") == CommandResult {
      exit_code: 2,
      stderr: "unite-tools: out is already there, so name a new folder\n",
    }

    expect read_file("out/notes.txt") == "mine"
  })
}

test "whatever fails, the result is whole or isn't there" with scenarios {
  with_workshop(shared_drill, () => check_all_or_nothing("w out"))
}

test "two runs at once don't mix their results" with scenarios {
  with_workshop(shared_drill, () => {
    check_concurrent("w out", "w out --reach-tolerance 0", busy: ["busy"])
  })
}
