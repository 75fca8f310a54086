#!/usr/bin/env python3
"""Unites a workshop far larger than a real one, and checks the rules on the files that come out."""
import csv
import os
import random
import re
import subprocess
from collections import Counter, defaultdict
from decimal import Decimal
from itertools import combinations
from pathlib import Path

MACHINES = [f"M{n}" for n in range(20)]
TOOLS_PER_MACHINE, SHEETS, STEPS_PER_SHEET = 500, 500, 100
PROGRAMS, CALLS_PER_PROGRAM, MOVES_PER_CALL = 500, 20, 100
TOLERANCES = {
    "diameter": Decimal("0.005"),
    "width": Decimal("0.005"),
    "cutting length": Decimal("0.5"),
    "holder length": Decimal("0.5"),
    "reach": Decimal(2),
}
STANDARD_KINDS = ["Schaftfräser", "Bohrer"]
KINDS = [*STANDARD_KINDS, "Reibahle", "Radienfräser"]
LENGTHS = ["cutting length", "holder length", "reach"]
rng = random.Random(12)


def write_csv(path, rows):
    Path(path).parent.mkdir(parents=True, exist_ok=True)
    with open(path, "w", encoding="cp1252", newline="") as file:
        writer = csv.writer(file, delimiter=";")
        writer.writerow(rows[0])
        writer.writerows([str(cell).replace(".", ",") for cell in row.values()] for row in rows)


def read_csv(path, encoding="utf-8-sig"):
    with open(path, encoding=encoding, newline="") as file:
        return list(csv.DictReader(file, delimiter=";"))


def number(cell):
    return Decimal(cell.replace(",", "."))


def random_tool():
    """Each size comes from a chain whose neighbours are within tolerance, and whose ends aren't."""
    return {
        "kind": rng.choice(KINDS),
        "description": rng.choice(["R3", "R5", ""]),
        "holder": rng.choice(["ER32", "Weldon"]),
        "diameter": rng.randint(3, 20) + Decimal("0.004") * rng.randrange(3),
        "width": 6 + Decimal("0.004") * rng.randrange(3),
        "cutting length": 20 + Decimal("0.4") * rng.randrange(3),
        "holder length": 70 + Decimal("0.5") * rng.randrange(3),
        "reach": Decimal(rng.randint(30, 36)),
        "length correction": Decimal(rng.randrange(900_000, 1_500_000)) / 10_000,
    }


def read_library():
    cutters = {row["cutter"]: row for row in read_csv("out/library/cutters.csv")}
    holders = {row["holder"]: row for row in read_csv("out/library/holders.csv")}
    library = {}
    for row in read_csv("out/library/assemblies.csv"):
        assert int(row["T"]) not in library, f"T{row['T']} means two assemblies"
        cutter, holder = cutters[row["cutter"]], holders[row["holder"]]
        library[int(row["T"])] = {
            "kind": cutter["kind"],
            "description": cutter["description"],
            "holder": holder["kind"],
            "diameter": number(cutter["diameter"]),
            "width": number(cutter["width"]),
            "cutting length": number(cutter["cutting length"]),
            "holder length": number(holder["length"]),
            "reach": number(row["reach"]),
        }
    return library


def are_equivalent(a, b):
    if a["kind"] not in STANDARD_KINDS and a["description"] != b["description"]:
        return False
    return (a["kind"], a["holder"]) == (b["kind"], b["holder"]) and all(
        abs(a[size] - b[size]) <= tolerance for size, tolerance in TOLERANCES.items()
    )


# {t} is a tool number, and {old} a number that has to stay.
TOOL_CHANGES = {
    "h": "{old} TOOL CALL {t} Z S{old} ; T{old} fräsen\n7 * TOOL DEF {old}\n8 TOOL DEF {t}\n",
    "nc": "N{old}T{t}M6 (T{old}; fräsen) G43H{t}\r\nIF[#1GT{old}]GOTO9\r\ng41 d {t}\r\n"
    "G10 L2 P1 X{old}.\r\nM98 <D{old}BOHR>\r\n",
    "mpf": 'T={t} D{old} H{old} MSG("T{old} fräsen")\nPOS_T{old}=1 T{t}\nBOHR5T{old}\n',
}


def program_bytes(ending, called, number_of):
    moves = "X+123.456 Y-78.901 Z-2.345 F1200\n" * MOVES_PER_CALL
    changes = (TOOL_CHANGES[ending].format(t=number_of(tool), old=tool[1]) for tool in called)
    return "".join(change + moves for change in changes).encode("cp1252")


old_numbers = range(1, TOOLS_PER_MACHINE + 1)
tools = {(machine, old): random_tool() for machine in MACHINES for old in old_numbers}
jobs = [rng.choices(list(tools), k=STEPS_PER_SHEET) for _ in range(SHEETS)]
for machine in MACHINES:
    write_csv(f"in/machines/{machine}.csv", [{"T": old, **tools[machine, old]} for old in old_numbers])
for n, steps in enumerate(jobs):
    write_csv(f"in/jobs/{n}.csv", [{"Maschine": m, "T": old, "Text": "fräsen"} for m, old in steps])

programs = []
for n in range(PROGRAMS):
    machine, ending = rng.choice(MACHINES), rng.choice(list(TOOL_CHANGES))
    called = [(machine, old) for old in rng.choices(old_numbers, k=CALLS_PER_PROGRAM)]
    name = f"programs/{machine.lower()}/{n}.{ending}"
    programs.append((name, ending, called))
    Path("in", name).parent.mkdir(parents=True, exist_ok=True)
    Path("in", name).write_bytes(program_bytes(ending, called, lambda tool: tool[1]))

subprocess.run([os.environ["PROGRAM"], "in", "out"], check=True)
library = read_library()

# Every tool is still on its machine, with its own description and correction, and a number of its own.
new_number = {}
for machine in MACHINES:
    rows = read_csv(f"out/corrections/{machine}.csv")
    assert sorted(int(row["old T"]) for row in rows) == list(old_numbers), machine
    assert len({row["T"] for row in rows}) == len(rows), machine
    for row in rows:
        tool = machine, int(row["old T"])
        assert number(row["length correction"]) == tools[tool]["length correction"], tool
        assert row["description"] == tools[tool]["description"], tool
        new_number[tool] = int(row["T"])

# Every step calls for the same kind and size, with at least the same reach.
for n, steps in enumerate(jobs):
    rows = read_csv(f"out/jobs/{n}.csv", "cp1252")
    assert len(rows) == len(steps), n
    for tool, row in zip(steps, rows):
        assert row == {"Maschine": tool[0], "T": str(new_number[tool]), "Text": "fräsen"}, row
        before, after = tools[tool], library[int(row["T"])]
        assert are_equivalent(before, after), tool
        assert all(after[size] >= before[size] for size in LENGTHS), tool

# Every program has the numbers that its machine's corrections have, and no other change.
for name, ending, called in programs:
    assert Path("out", name).read_bytes() == program_bytes(ending, called, new_number.get), name
    for tool in called:
        before, after = tools[tool], library[new_number[tool]]
        assert are_equivalent(before, after), tool
        assert all(after[size] >= before[size] for size in LENGTHS), tool

# Tools do merge, and every pair that did is within tolerance.
groups = defaultdict(list)
for tool, new in new_number.items():
    groups[new].append(tools[tool])
assert groups.keys() == library.keys()
for kind in KINDS:
    sizes = [len(group) for group in groups.values() if group[0]["kind"] == kind]
    share = 1 / 2 if kind in STANDARD_KINDS else 2 / 3  # Three descriptions part the others.
    assert len(sizes) < sum(sizes) * share, kind
for new, group in groups.items():
    assert all(are_equivalent(a, b) for a, b in combinations(group, 2)), new

# The report names each tool that only a description keeps from one of another machine.
def only_descriptions_differ(a, b):
    return (
        a[0] != b[0]
        and tools[a]["description"] != tools[b]["description"]
        and are_equivalent(tools[a], {**tools[b], "description": tools[a]["description"]})
    )


report = Path("out/report.txt").read_text(encoding="utf-8")
lines = re.findall(r'^(\w+) T(\d+) ".*\) and (\w+) T(\d+) "', report, re.MULTILINE)
pairs = [((m, int(t)), (n, int(u))) for m, t, n, u in lines]
assert pairs and all(only_descriptions_differ(a, b) for a, b in pairs)
others = {tool for tool in tools if tools[tool]["kind"] not in STANDARD_KINDS}
named = {tool for pair in pairs for tool in pair}
assert named <= others and len(pairs) < len(named)
assert not any(only_descriptions_differ(a, b) for a in others - named for b in others)

# A tool's number changes only for one that's used at least as much, or to a rival that is.
calls = Counter((new_number[tool], tool[1]) for steps in jobs for tool in steps)
calls.update((new_number[tool], tool[1]) for _, _, called in programs for tool in set(called))
lists = Counter((new, old) for (_, old), new in new_number.items())
usage = defaultdict(lambda: (0, 0), {wish: (calls[wish], lists[wish]) for wish in lists})
for new, old in lists:
    assert max(usage[new, new], usage[old, old]) >= usage[new, old], (old, new)


def run_up_to(highest, workshop, out):
    command = [os.environ["PROGRAM"], workshop, out, "--highest-number", str(highest)]
    return subprocess.run(command).returncode


# With all their old numbers too high, the same tools move into a table that has just room for them.
shift = len(library)
for machine in MACHINES:
    rows = [{"T": old + shift, **tools[machine, old]} for old in old_numbers]
    write_csv(f"high/machines/{machine}.csv", rows)
for n, steps in enumerate(jobs):
    write_csv(f"high/jobs/{n}.csv", [{"Maschine": m, "T": old + shift} for m, old in steps])
for name, ending, called in programs:
    Path("high", name).parent.mkdir(parents=True, exist_ok=True)
    Path("high", name).write_bytes(program_bytes(ending, called, lambda tool: tool[1] + shift))

assert run_up_to(len(library) - 1, "high", "low") == 1 and not Path("low").exists()
assert run_up_to(len(library), "high", "low") == 0
low_number = {
    (machine, int(row["old T"]) - shift): int(row["T"])
    for machine in MACHINES
    for row in read_csv(f"low/corrections/{machine}.csv")
}
assert set(low_number.values()) == set(range(1, len(library) + 1))
assert len({(new_number[tool], low_number[tool]) for tool in tools}) == len(library)
for n, steps in enumerate(jobs):
    written = [int(row["T"]) for row in read_csv(f"low/jobs/{n}.csv", "cp1252")]
    assert written == [low_number[tool] for tool in steps], n
for name, ending, called in programs:
    assert Path("low", name).read_bytes() == program_bytes(ending, called, low_number.get), name
