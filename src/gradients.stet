// The slope of the line, as far as it's known. "Meter m" is the track from m to m + 1.
import ./measures { Position, Slope }

pub data Gradient { from: Position, to: Position, slope: Slope } where from < to

pub type Gradients { pub readonly sections: List<Gradient> }
  // The sections are in order, and no meter has two slopes.
  claim every i in 0..@sections.size {
    every j in i + 1..@sections.size { @sections[i].to <= @sections[j].from }
  }

pub data Overlap {}

pub fn Gradients.new() -> Gradients { Gradients { sections: [] } }

// Adds a section, which has to lie beyond all the others.
pub fn Gradients.push(edit self, section: Gradient) {
  claim succeeds == every earlier in old @sections { earlier.to <= section.from }
  claim @sections == if succeeds { old @sections + [section] } else { old @sections }

  if @sections.last() is some(last) and section.from < last.to { fail Overlap {} }
  @sections.push(section)
}

pub fn Gradients.slope_at(self, meter: Int) -> Slope? {
  claim (result is not none) == @is_given(meter)
  claim if result is some(slope) { slope.units == @rise_in(meter) }

  section = try @sections.get(@sections.partition_point(each => each.to <= meter))
  if section.from <= meter { section.slope } else { none }
}

pub spec fn Gradients.is_given(self, meter: Int) -> Bool {
  any section in @sections { section.from <= meter < section.to }
}

// How much the line rises over this meter, in millionths of a meter. It means nothing in a gap.
pub spec fn Gradients.rise_in(self, meter: Int) -> Int {
  @sections.first_where(section => section.from <= meter < section.to)?.slope.units else 0
}

// `from` is none if nothing is known before `to`.
pub data Gap { from: Int?, to: Int }

// The nearest stretch before this position that has no gradient.
pub fn Gradients.gap_before(self, position: Int) -> Gap {
  claim result.to <= position and every meter in result.to..position { @is_given(meter) }
  claim if result.from is some(from) {
    from < result.to
      and @is_given(from - 1)
      and every meter in from..result.to { not @is_given(meter) }
  } else {
    every section in @sections { section.from >= result.to }
  }

  var to = position
  before = @sections[..@sections.partition_point(each => each.from < position)]
  for section in reverse before {
    if section.to < to { return Gap { from: section.to, to } }
    to = section.from
  }

  Gap { from: none, to }
}
