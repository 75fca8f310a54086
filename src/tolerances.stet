// When two parts, or two tools, are equivalent.
import ./measures { Dimension }
import ./tools { Cutter, Holder, Tool }

pub data Tolerances {
  diameter: Dimension = 0.005,  // Reamers come in steps of 0.01 mm, and have to stay apart.
  length: Dimension = 0.5,
  reach: Dimension = 2,
  angle: Dimension = 0.5,
}

// A blank could stand for anything, so it matches only another blank.
fn is_within(a: Dimension?, b: Dimension?, tolerance: Dimension) -> Bool {
  claim if a is some(x) and b is some(y) {
    result == (x - y <= tolerance and y - x <= tolerance)
  } else {
    result == (a is none and b is none)
  }

  if a is some(x) and b is some(y) { max(x, y) - min(x, y) <= tolerance } else { a == b }
}

pub fn Tolerances.cutters_match(self, a: Cutter, b: Cutter) -> Bool {
  // Nobody is handed another kind of cutter, another size or another thread, and nothing else keeps
  // two cutters apart. This is README.md's table of tolerances.
  claim result
    == (a.kind.key == b.kind.key
      and a.material.key == b.material.key
      and a.description.key == b.description.key
      and a.flutes == b.flutes
      and a.pitch == b.pitch
      and -@diameter <= a.diameter - b.diameter <= @diameter
      and is_within(a.shank_diameter, b.shank_diameter, @diameter)
      and is_within(a.width, b.width, @diameter)
      and is_within(a.corner_radius, b.corner_radius, @diameter)
      and is_within(a.cutting_length, b.cutting_length, @length)
      and is_within(a.angle, b.angle, @angle))

  // Nothing that a cutter has is overlooked: with no tolerance, only spellings can differ.
  claim if result and @diameter == 0 and @length == 0 and @angle == 0 {
    Cutter { ..a, kind: b.kind, material: b.material, description: b.description } == b
      and a.material.key == b.material.key
      and a.description.key == b.description.key
  }

  is_within(a.diameter, b.diameter, @diameter)
    and a.kind.key == b.kind.key
    and is_within(a.corner_radius, b.corner_radius, @diameter)
    and is_within(a.angle, b.angle, @angle)
    and a.pitch == b.pitch
    and is_within(a.shank_diameter, b.shank_diameter, @diameter)
    and a.flutes == b.flutes
    and a.material.key == b.material.key
    and is_within(a.cutting_length, b.cutting_length, @length)
    and is_within(a.width, b.width, @diameter)
    and a.description.key == b.description.key
}

pub fn Tolerances.holders_match(self, a: Holder, b: Holder) -> Bool {
  claim result
    == (a.kind.key == b.kind.key
      and a.taper.key == b.taper.key
      and is_within(a.diameter, b.diameter, @diameter)
      and is_within(a.length, b.length, @length))

  // Nothing that a holder has is overlooked: with no tolerance, only spellings can differ.
  claim if result and @diameter == 0 and @length == 0 {
    Holder { ..a, kind: b.kind, taper: b.taper } == b
  }

  is_within(a.length, b.length, @length)
    and is_within(a.diameter, b.diameter, @diameter)
    and a.kind.key == b.kind.key
    and a.taper.key == b.taper.key
}

pub fn Tolerances.tools_match(self, a: Tool, b: Tool) -> Bool {
  claim result
    == (@cutters_match(a.cutter, b.cutter)
      and @holders_match(a.holder, b.holder)
      and -@reach <= a.reach - b.reach <= @reach)

  is_within(a.reach, b.reach, @reach)
    and @cutters_match(a.cutter, b.cutter)
    and @holders_match(a.holder, b.holder)
}

claim every tolerances: Tolerances, a: Tool, b: Tool {
  tolerances.tools_match(a, a) and tolerances.tools_match(a, b) == tolerances.tools_match(b, a)
}

// Unless someone asks for it, a reamer is never taken for the one that's 0.01 mm larger.
claim every a: Cutter, b: Cutter {
  if Tolerances {}.cutters_match(a, b) { a.diameter - b.diameter < 0.01 }
}
