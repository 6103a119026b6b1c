// A felled trunk, as it was measured in the forest. Every field is a plain Int, even a defect's
// kind, so that a slip is a failure that C can report, and doesn't stop the call.

import ./units { max_diameter_mm, max_length_cm }

// Positions are in centimeters from the butt, which is the end that stood on the stump.
pub data Trunk {
  length_cm: Int,
  // These go in order, from one at the butt to one at the tip.
  diameters: List<Diameter>,
  // These may be in any order, and may overlap.
  defects: List<Defect>,
}

// A diameter under bark. Between two of them, the trunk tapers evenly.
pub data Diameter { at_cm: Int, mm: Int }

// A defect in the wood between two positions. The size of a knot is its diameter in millimeters,
// that of rot is a percentage of the trunk's diameter, and that of bend is in millimeters per
// meter. A knot that's thicker than its stretch is long also spoils the wood on both sides of it.
pub data Defect {
  // The number of a DefectKind.
  kind: Int,
  from_cm: Int,
  to_cm: Int,
  size: Int,
}

pub table DefectKind | max_size: Int {
  knot               | max_diameter_mm
  rot                | 100
  bend               | 1000
}

// Every kind of defect. Exporting these is what gives C a name for each one's number.
export const defect_kinds: [DefectKind; 3] = [:knot, :rot, :bend]

pub fn Defect.known_kind(self) -> DefectKind? {
  claim every kind: DefectKind { (result == kind) == (@kind == Int(kind)) }

  try defect_kinds.get(@kind)
}

// The wood between two positions holds some of the defect. Whatever stretch a knot is given, it
// also reaches half its diameter each way from the middle of that stretch.
pub spec fn Defect.reaches_into(self, from_cm: Int, to_cm: Int) -> Bool {
  // The knot's middle is in half millimeters, so its radius is `size` of those.
  middle = 10 * (@from_cm + @to_cm)
  max(from_cm, @from_cm) < min(to_cm, @to_cm)
    or (@known_kind() == :knot
      and max(20 * from_cm, middle - @size) < min(20 * to_cm, middle + @size))
}

// A case that holds a number gives the index of the diameter or the defect that's wrong. For
// `diameter_jumps`, it's that diameter or the one before it.
pub type BadTrunk =
  | length_out_of_range
  | butt_not_measured
  | tip_not_measured
  | diameter_out_of_order(Size)
  | diameter_out_of_range(Size)
  | defect_misplaced(Size)
  | defect_out_of_range(Size)
  | defect_of_unknown_kind(Size)
  | diameter_jumps(Size)

BadTrunk is Shown {
  fn text(self) -> Text {
    match self {
      :length_out_of_range => "the trunk's length must be from 1 to {max_length_cm} cm"
      :butt_not_measured => "the first diameter must be at the butt, at 0 cm"
      :tip_not_measured => "the last diameter must be at the tip, at the trunk's length"
      :diameter_out_of_order(i) => "diameter {i + 1} must be further up than the one before it"
      :diameter_out_of_range(i) => "diameter {i + 1} must be from 0 to {max_diameter_mm} mm"
      :defect_misplaced(i) => "defect {i + 1} must cover at least 1 cm, and lie within the trunk"
      :defect_out_of_range(i) => "defect {i + 1} has an impossible size"
      :defect_of_unknown_kind(i) => "defect {i + 1} must be a knot, rot or bend"
      :diameter_jumps(i) =>
        "diameter {i + 1} is more than twice diameter {i}, so one of them must be wrong"
    }
  }
}

// Every measurement is there, in its place and in range. That's all that a Profile needs, but a
// trunk is only planned if it also `never_jumps`.
pub spec fn Trunk.is_well_formed(self) -> Bool {
  1 <= @length_cm <= max_length_cm
    and @diameters.size >= 2
    and @diameters[0].at_cm == 0
    and @diameters[@diameters.size - 1].at_cm == @length_cm
    and every i in 1..@diameters.size { @diameters[i - 1].at_cm < @diameters[i].at_cm }
    and every diameter in @diameters { 0 <= diameter.mm <= max_diameter_mm }
    and every defect in @defects {
      0 <= defect.from_cm < defect.to_cm <= @length_cm
        and defect.known_kind() is some(kind)
        and 0 <= defect.size <= kind.max_size
    }
}

// The diameter at this index is more than twice the one just before it.
pub spec fn Trunk.jumps_at(self, i: Int) -> Bool {
  0 < i < @diameters.size and @diameters[i].mm > 2 * @diameters[i - 1].mm
}

pub spec fn Trunk.never_jumps(self) -> Bool {
  every i in 0..@diameters.size { not @jumps_at(i) }
}

// The measurement that `bad` names is wrong in the way that it says.
pub spec fn Trunk.has_mistake(self, bad: BadTrunk) -> Bool {
  match bad {
    :length_out_of_range => not 1 <= @length_cm <= max_length_cm
    :butt_not_measured => @diameters.size == 0 or @diameters[0].at_cm != 0
    :tip_not_measured => @diameters.size == 0 or @diameters[@diameters.size - 1].at_cm != @length_cm
    :diameter_out_of_order(i) =>
      0 < i < @diameters.size and @diameters[i].at_cm <= @diameters[i - 1].at_cm
    :diameter_out_of_range(i) =>
      i < @diameters.size and not 0 <= @diameters[i].mm <= max_diameter_mm
    :defect_misplaced(i) =>
      @defects.get(i) is some(defect) and not 0 <= defect.from_cm < defect.to_cm <= @length_cm
    :defect_out_of_range(i) => @defects.get(i) is some(defect)
      and defect.known_kind() is some(kind)
      and not 0 <= defect.size <= kind.max_size
    :defect_of_unknown_kind(i) => @defects.get(i) is some(defect) and defect.known_kind() is none
    :diameter_jumps(i) => @jumps_at(i) and every j in 0..i { not @jumps_at(j) }
  }
}

// The diameter at a position in millimeters, rounded down and rounded up.
pub spec fn Trunk.diameter_at(self, at_cm: Int) -> (Int, Int) {
  opaque
  i = @diameters.find_where(diameter => diameter.at_cm >= at_cm) else return (0, 0)
  above = @diameters[i]
  if i == 0 { return (above.mm, above.mm) }

  below = @diameters[i - 1]
  (rise, run) = ((above.mm - below.mm) * (at_cm - below.at_cm), above.at_cm - below.at_cm)
  (below.mm + rise.floor_div(run), below.mm + rise.ceil_div(run))
}

// Fails at the first measurement that's missing, misplaced or out of range. A trunk that passes may
// still be refused by `check_for_jumps`, which is separate because the quotas are checked between.
pub fn Trunk.check_form(self) fails BadTrunk {
  claim succeeds == @is_well_formed()
  claim if fails bad { @has_mistake(bad) }

  if not 1 <= @length_cm <= max_length_cm { fail :length_out_of_range }
  if @diameters.first()?.at_cm != 0 { fail :butt_not_measured }

  for i, diameter in @diameters {
    if i > 0 and diameter.at_cm <= @diameters[i - 1].at_cm { fail :diameter_out_of_order(i) }
    if not 0 <= diameter.mm <= max_diameter_mm { fail :diameter_out_of_range(i) }
  }

  if @diameters.last()?.at_cm != @length_cm { fail :tip_not_measured }

  for i, defect in @defects {
    if not 0 <= defect.from_cm < defect.to_cm <= @length_cm { fail :defect_misplaced(i) }
    kind = defect.known_kind() else fail :defect_of_unknown_kind(i)
    if not 0 <= defect.size <= kind.max_size { fail :defect_out_of_range(i) }
  }
}

// Fails at the first diameter that's more than twice the one before it. No tree swells like that,
// so one of the two was typed wrongly or missed.
pub fn Trunk.check_for_jumps(self) fails BadTrunk {
  proved require @is_well_formed()
  claim succeeds == @never_jumps()
  claim if fails bad { bad is :diameter_jumps(_) and @has_mistake(bad) }

  for i in 1..@diameters.size {
    if @diameters[i].mm > 2 * @diameters[i - 1].mm { fail :diameter_jumps(i) }
  }
}
