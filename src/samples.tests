// Tools for the tests of several modules.
import ./measures { Dimension }
import ./terms { Term }
import ./tools { Cutter, Holder, Tool, ToolId, ToolNumber }

pub fn end_mill(
  machine: Str,
  number: ToolNumber,
  diameter: Dimension = 10,
  reach: Dimension = 35,
  cutting_length: Dimension = 22,
  holder_length: Dimension = 70,
) -> Tool {
  Tool {
    id: ToolId { machine, number },
    cutter: Cutter { kind: Term("Schaftfräser"), diameter, cutting_length },
    holder: Holder { kind: Term("ER32"), length: holder_length },
    reach,
  }
}
