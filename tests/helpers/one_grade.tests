// A market with one mill and one grade, for the cases whose answers can be worked out by hand.

import ../../bucking { Market, Plan }
import ../../src/trunk { Trunk }
import ./plans { plan_for }

// At 300 mm, its one log takes 410 cm of a trunk, and fetches 2830 cents.
pub const strict_list = """
  mill Huber
  grade B
  thinnest 14 cm
  thickest any
  knots 40 mm
  rot 0 %
  bend any
  allowance 10 cm
  middle 15+
  length 400 cm 100

  """

// Returns a list whose grade has no limits, no allowance, and this one row for any thickness.
pub fn open_list(row: Str) -> Text {
  """
    mill Moser
    grade D
    thinnest 0 cm
    thickest any
    knots any
    rot any
    bend any
    allowance 0 cm
    middle 0+
    {row}

    """
}

pub fn market_of(list: Str) -> Market {
  var market = Market.new()
  _ = market.add_price_list(list)
  market
}

// Plans a trunk whose only buyer has this list.
pub fn plan_by(list: Str, trunk: Trunk) -> Plan {
  plan_for(trunk, buyers: [0], market: market_of(list))
}
