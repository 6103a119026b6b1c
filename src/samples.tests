// Builds the values that several modules' tests need.

import ./catalog { Catalog }
import ./grade { Grade, Limits, Log, Price, Row }
import ./profile { Flaws }
import ./quota { Quota, QuotaUnit }
import ./trunk { Defect, DefectKind, Diameter, Trunk }
import ./units { LengthCm }

// Returns a trunk that tapers evenly.
pub fn cone(length_cm: Int, butt_mm: Int, tip_mm: Int, defects: [Defect] = []) -> Trunk {
  Trunk { ..measured(length_cm, [(0, butt_mm), (length_cm, tip_mm)]), defects }
}

// Returns a trunk without defects, from pairs of a position and a diameter.
pub fn measured(length_cm: Int, diameters: [(Int, Int)]) -> Trunk {
  Trunk {
    length_cm,
    diameters: diameters.map(((at_cm, mm)) => Diameter { at_cm, mm }),
    defects: [],
  }
}

pub fn defect(kind: DefectKind, from_cm: Int, to_cm: Int, size: Int) -> Defect {
  Defect { kind: Int(kind), from_cm, to_cm, size }
}

// These take a small defect of each kind, in a log that's from 10 to 60 cm thick.
pub const usual_limits = Limits {
  thinnest_mm: 100,
  thickest_mm: 600,
  flaws: Flaws { knot_mm: 40, rot_percent: 10, bend_mm_per_m: 15 },
}

// Returns a grade with the usual limits, from pairs of a length and its price for any thickness.
pub fn flat_grade(mill: Size, rows: [(Int, Int)]) -> Grade {
  Grade {
    mill,
    name: "B",
    limits: usual_limits,
    allowance_cm: 0,
    rows: rows.map(((length_cm, cents)) => Row {
      length_cm,
      prices: [Price { thinnest_cm: 0, thickest_cm: 2000, cents }],
    }),
  }
}

pub fn log_between(from_cm: LengthCm, to_cm: LengthCm) -> Log {
  Log {
    from_cm,
    to_cm,
    mill: 0,
    grade: 0,
    sold_length_cm: to_cm - from_cm,
    middle_cm: 30,
    liters: 1,
    price_cents: 1000,
    value_cents: 1,
  }
}

pub fn in_liters(amount: Int, mill: Int, grade: Int? = none, sold_length_cm: Int? = none) -> Quota {
  Quota { mill, grade, sold_length_cm, unit: Int(QuotaUnit.liters), amount }
}

pub fn in_logs(amount: Int, mill: Int, grade: Int? = none, sold_length_cm: Int? = none) -> Quota {
  Quota { mill, grade, sold_length_cm, unit: Int(QuotaUnit.logs), amount }
}

const two_mills: List<Text> = ["Huber", "Moser"]

// Returns a catalog for grades that belong to mills 0 and 1.
pub fn catalog_of(grades: [Grade]) -> Catalog { Catalog { mill_names: two_mills, grades } }
