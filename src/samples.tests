// Builds the values that several modules' tests need.

import ./trunk { Defect, DefectKind, Diameter, Trunk }

// Returns a trunk that tapers evenly.
pub fn cone(length_cm: Int, butt_mm: Int, tip_mm: Int, defects: [Defect] = []) -> Trunk {
  Trunk { ..measured(length_cm, [(0, butt_mm), (length_cm, tip_mm)]), defects }
}

// Returns a trunk without defects, from pairs of a position and a diameter.
pub fn measured(length_cm: Int, diameters: [(Int, Int)]) -> Trunk {
  Trunk {
    length_cm,
    diameters: diameters.map(((at_cm, mm)) => Diameter { at_cm, mm }),
    defects: [],
  }
}

pub fn defect(kind: DefectKind, from_cm: Int, to_cm: Int, size: Int) -> Defect {
  Defect { kind, from_cm, to_cm, size }
}
