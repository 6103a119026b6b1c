// The demo's three price lists and its first trunk, which the forester's cases use.

import ../../bucking { Market }
import ../../src/samples { defect, measured }
import ../../src/trunk { Trunk }

pub const huber_list: [u8] = embed "../../demo/price_lists/huber.txt"
const gruber_list: [u8] = embed "../../demo/price_lists/gruber.txt"
const moser_list: [u8] = embed "../../demo/price_lists/moser.txt"

pub const huber = 0
pub const gruber = 1
pub const moser = 2
pub const demo_mills = [huber, gruber, moser]

pub const fichte_b = 0
pub const fichte_c = 1
pub const fichte_a = 2
pub const palette = 3
pub const industrieholz = 4

pub fn demo_market() -> Market {
  var market = Market.new()
  for list in [huber_list, gruber_list, moser_list] { _ = market.add_price_list(list) }
  market
}

pub fn first_trunk() -> Trunk {
  Trunk {
    ..measured(2400, [(0, 560), (130, 500), (1000, 400), (1800, 260), (2400, 110)]),
    defects: [defect(:knot, 700, 1600, 30), defect(:knot, 1600, 2400, 55)],
  }
}
