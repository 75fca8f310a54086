import ./samples { end_mill }

fn cutter(diameter: Dimension, cutting_length: Dimension) -> Cutter {
  end_mill("A", 1, diameter, cutting_length: cutting_length).cutter
}

fn holder(length: Dimension) -> Holder { end_mill("A", 1, holder_length: length).holder }

test "equivalent cutters share the entry of the longest" {
  catalog =
    collect([cutter(10, 22), cutter(6, 13), cutter(9.998, 22.5), cutter(10, 22)], Tolerances {})
  expect catalog.entries == [cutter(6, 13), cutter(9.998, 22.5)]
  expect catalog.entry_of[cutter(10, 22)] == 1 and catalog.entry_of[cutter(6, 13)] == 0
}

test "holders that are only linked by a third stay apart" {
  catalog = collect([holder(70.5), holder(71), holder(70)], Tolerances {})
  expect catalog.entries == [holder(70.5), holder(71)] and catalog.entry_of[holder(70)] == 0
}

expect collect(List<Holder>(), Tolerances {}).entries.is_empty()
