// Works out what a trunk is like at each centimeter, so that the search needn't look through its
// measurements again.

import ./trunk { Defect, DefectKind, Diameter, Trunk }
import ./units { DiameterMm, LengthCm, max_diameter_mm, max_length_cm }

pub type Profile {
  pub readonly trunk: ProofOnly<Trunk>,
  pub readonly length_cm: LengthCm,
  // There's one of these for each position, including both ends.
  pub readonly thicknesses: List<Thickness>,
  // The item at x is about the wood between x and x + 1.
  pub readonly flaws: List<Flaws>,
} where thicknesses.size == length_cm + 1 and flaws.size == length_cm
  claim @length_cm == @trunk.length_cm
  claim are_thicknesses_of(@thicknesses, @trunk)
  claim are_flaws_of(@flaws, @trunk.defects)

pub spec fn are_thicknesses_of(along: [Thickness], trunk: Trunk) -> Bool {
  every at_cm, here in along {
    here.down_mm == trunk.diameter_at(at_cm).0 and here.up_mm == trunk.diameter_at(at_cm).1
  }
}

pub spec fn are_flaws_of(along: [Flaws], defects: [Defect]) -> Bool {
  every at_cm, here in along {
    every limits: Flaws {
      here.are_within(limits) == is_sound_at(defects, at_cm, limits)
    }
  }
}

// No defect that's over its limit covers the centimeter that begins at `at_cm`.
pub spec fn is_sound_at(defects: [Defect], at_cm: Int, limits: Flaws) -> Bool {
  every defect in defects {
    if defect.reaches_into(at_cm, at_cm + 1) { limits.allow(defect) }
  }
}

// A diameter that's rounded each way, so that neither limit can be passed by part of a millimeter.
pub data Thickness { down_mm: DiameterMm, up_mm: DiameterMm }

pub fn Thickness.is_between(self, thinnest_mm: Int, thickest_mm: Int) -> Bool {
  thinnest_mm <= @down_mm and @up_mm <= thickest_mm
}

// A size for each kind of defect: the worst in some wood, or the worst that a buyer takes.
pub data Flaws { knot_mm: Size, rot_percent: Size, bend_mm_per_m: Size }

pub spec fn Flaws.allow(self, defect: Defect) -> Bool {
  defect.known_kind() is some(kind) and defect.size <= @size_of(kind)
}

spec fn Flaws.size_of(self, kind: DefectKind) -> Int {
  match kind {
    :knot => @knot_mm
    :rot => @rot_percent
    :bend => @bend_mm_per_m
  }
}

pub fn Flaws.are_within(self, limits: Flaws) -> Bool {
  @knot_mm <= limits.knot_mm
    and @rot_percent <= limits.rot_percent
    and @bend_mm_per_m <= limits.bend_mm_per_m
}

fn Flaws.include(edit self, kind: DefectKind, size: Int) {
  proved require size <= kind.max_size

  match kind {
    :knot => @knot_mm = max(@knot_mm, size)
    :rot => @rot_percent = max(@rot_percent, size)
    :bend => @bend_mm_per_m = max(@bend_mm_per_m, size)
  }
}

pub fn Profile.of(trunk: Trunk) -> Profile {
  proved require trunk.is_well_formed()
  claim result.trunk == trunk

  Profile {
    trunk: proof_only(trunk),
    length_cm: trunk.length_cm,
    thicknesses: thicknesses_along(trunk),
    flaws: flaws_along(trunk),
  }
}

fn thicknesses_along(trunk: Trunk) -> List<Thickness> {
  proved require trunk.is_well_formed()
  claim result.size == trunk.length_cm + 1 and are_thicknesses_of(result, trunk)

  butt_mm = trunk.diameters[0].mm
  var along: List<Thickness> = [Thickness { down_mm: butt_mm, up_mm: butt_mm }]
  for i in 1..trunk.diameters.size {
    invariant along.size == trunk.diameters[i - 1].at_cm + 1 and are_thicknesses_of(along, trunk)

    (below, above) = (trunk.diameters[i - 1], trunk.diameters[i])
    for at_cm in below.at_cm + 1..above.at_cm + 1 {
      proof diameter_between(trunk, i, at_cm)
      along.push(interpolate(below, above, at_cm))
    }
  }

  along
}

fn interpolate(below: Diameter, above: Diameter, at_cm: Int) -> Thickness {
  proved require 0 <= below.at_cm < at_cm <= above.at_cm <= max_length_cm
  proved require 0 <= below.mm <= max_diameter_mm and 0 <= above.mm <= max_diameter_mm
  spec rise = (above.mm - below.mm) * (at_cm - below.at_cm)
  claim result.down_mm == below.mm + rise.floor_div(above.at_cm - below.at_cm)
  claim result.up_mm == below.mm + rise.ceil_div(above.at_cm - below.at_cm)

  weighted = below.mm * (above.at_cm - at_cm) + above.mm * (at_cm - below.at_cm)
  span = above.at_cm - below.at_cm
  Thickness { down_mm: weighted / span, up_mm: weighted.ceil_div(span) }
}

fn flaws_along(trunk: Trunk) -> List<Flaws> {
  proved require trunk.is_well_formed()
  claim result.size == trunk.length_cm and are_flaws_of(result, trunk.defects)

  var along = List.filled(trunk.length_cm, Flaws { knot_mm: 0, rot_percent: 0, bend_mm_per_m: 0 })
  for defect in trunk.defects {
    kind = defect.known_kind() else panic("the trunk was checked")
    growth = growth_cm(defect)
    for at_cm in max(defect.from_cm - growth, 0)..min(defect.to_cm + growth, trunk.length_cm) {
      along[at_cm].include(kind, defect.size)
    }
  }

  along
}

// How far a defect's stretch grows at each end. For a knot, that's the fewest whole centimeters
// that make the stretch as long as its diameter.
fn growth_cm(defect: Defect) -> Int {
  proved require 0 <= defect.from_cm < defect.to_cm <= max_length_cm and defect.size >= 0

  if defect.known_kind() != :knot { return 0 }
  missing_mm = max(defect.size - 10 * (defect.to_cm - defect.from_cm), 0)
  missing_mm.ceil_div(2 * 10)
}

proof fn diameter_between(trunk: Trunk, i: Int, at_cm: Int) {
  require trunk.is_well_formed(), 1 <= i < trunk.diameters.size

  spec below = trunk.diameters[i - 1]
  spec above = trunk.diameters[i]

  require below.at_cm < at_cm <= above.at_cm

  spec rise = (above.mm - below.mm) * (at_cm - below.at_cm)
  claim 0 <= below.at_cm and above.at_cm <= trunk.length_cm
  claim trunk.diameter_at(at_cm).0 == below.mm + rise.floor_div(above.at_cm - below.at_cm)
  claim trunk.diameter_at(at_cm).1 == below.mm + rise.ceil_div(above.at_cm - below.at_cm)

  prove every j in 0..i { trunk.diameters[j].at_cm <= below.at_cm }
}
