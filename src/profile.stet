// Works out what a trunk is like at each centimeter, so that the search needn't look through its
// measurements again.

import ./trunk { BadTrunk, Defect, DefectKind, Diameter, Trunk }
import ./units { DiameterMm, LengthCm }

pub data Profile {
  length_cm: LengthCm,
  // There's one of these for each position, including both ends.
  thicknesses: List<Thickness>,
  // The item at x is about the wood between x and x + 1.
  flaws: List<Flaws>,
} where thicknesses.size == length_cm + 1 and flaws.size == length_cm

// A diameter that's rounded each way, so that neither limit can be passed by part of a millimeter.
pub data Thickness { down_mm: DiameterMm, up_mm: DiameterMm }

pub fn Thickness.is_between(self, thinnest_mm: Int, thickest_mm: Int) -> Bool {
  thinnest_mm <= @down_mm and @up_mm <= thickest_mm
}

// A size for each kind of defect: the worst in some wood, or the worst that a buyer takes.
pub data Flaws { knot_mm: Int, rot_percent: Int, bend_mm_per_m: Int }

pub fn Flaws.are_within(self, limits: Flaws) -> Bool {
  @knot_mm <= limits.knot_mm
    and @rot_percent <= limits.rot_percent
    and @bend_mm_per_m <= limits.bend_mm_per_m
}

fn Flaws.include(edit self, defect: Defect) {
  match defect.kind {
    :knot => @knot_mm = max(@knot_mm, defect.size)
    :rot => @rot_percent = max(@rot_percent, defect.size)
    :bend => @bend_mm_per_m = max(@bend_mm_per_m, defect.size)
  }
}

pub fn Profile.of(trunk: Trunk) -> Profile fails BadTrunk {
  trunk.check()
  Profile {
    length_cm: trunk.length_cm,
    thicknesses: thicknesses_along(trunk),
    flaws: flaws_along(trunk),
  }
}

fn thicknesses_along(trunk: Trunk) -> List<Thickness> {
  butt_mm = trunk.diameters[0].mm
  var along: List<Thickness> = [Thickness { down_mm: butt_mm, up_mm: butt_mm }]
  for i in 1..trunk.diameters.size {
    (below, above) = (trunk.diameters[i - 1], trunk.diameters[i])
    for at_cm in below.at_cm + 1..above.at_cm + 1 { along.push(interpolate(below, above, at_cm)) }
  }

  along
}

fn interpolate(below: Diameter, above: Diameter, at_cm: Int) -> Thickness {
  weighted = below.mm * (above.at_cm - at_cm) + above.mm * (at_cm - below.at_cm)
  span = above.at_cm - below.at_cm
  Thickness { down_mm: weighted / span, up_mm: weighted.ceil_div(span) }
}

fn flaws_along(trunk: Trunk) -> List<Flaws> {
  var along = List.filled(trunk.length_cm, Flaws { knot_mm: 0, rot_percent: 0, bend_mm_per_m: 0 })
  for defect in trunk.defects {
    for at_cm in defect.from_cm..defect.to_cm { along[at_cm].include(defect) }
  }

  along
}
