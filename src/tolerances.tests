import ./samples { end_mill }
import ./terms { Term }

const stated = Tolerances { diameter: 0.01, length: 0.5, reach: 2, angle: 1 }

table Field       | tolerance: Dimension {
  diameter        | 0.01
  corner_radius   | 0.01
  angle           | 1
  pitch           | 0
  shank_diameter  | 0.01
  cutting_length  | 0.5
  width           | 0.01
  holder_diameter | 0.01
  holder_length   | 0.5
  reach           | 2
}

fn tool_with(field: Field, value: Dimension) -> Tool {
  var tool = end_mill("A", 1)
  match field {
    :diameter => tool.cutter.diameter = value
    :corner_radius => tool.cutter.corner_radius = value
    :angle => tool.cutter.angle = value
    :pitch => tool.cutter.pitch = value
    :shank_diameter => tool.cutter.shank_diameter = value
    :cutting_length => tool.cutter.cutting_length = value
    :width => tool.cutter.width = value
    :holder_diameter => tool.holder.diameter = value
    :holder_length => tool.holder.length = value
    :reach => tool.reach = value
  }

  tool
}

test "each dimension may differ by its own tolerance, and no more" {
  field = each(Field.all)
  expect stated.tools_match(tool_with(field, 8), tool_with(field, field.tolerance + 8))
  expect not stated.tools_match(tool_with(field, 8), tool_with(field, field.tolerance + 8.0001))
}

test "a blank doesn't match a number, even 0" {
  expect not stated.tools_match(end_mill("A", 1), tool_with(:corner_radius, 0))
}

test "kind, material, flutes, holder and taper have to be the same" {
  var other = end_mill("B", 2)
  expect stated.tools_match(end_mill("A", 1), other)
  match each(0..5) {
    0 => other.cutter.kind = Term("Bohrer")
    1 => other.cutter.material = Term("HSS")
    2 => other.cutter.flutes = 3
    3 => other.holder.kind = Term("Weldon")
    else => other.holder.taper = Term("HSK63")
  }

  expect not stated.tools_match(end_mill("A", 1), other)
}
