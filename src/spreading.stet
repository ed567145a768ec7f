// Divides numbered items among bins, in order and as evenly as can be. The first bins take the
// extra ones. This puts processes on machines and in memory groups, and threads in groups.

// An item's bin, and its position among that bin's items.
pub data Spot { bin: Size, position: Size }

pub fn size_of(items: Size, bins: Size, bin: Size) -> Size {
  require bin < bins
  claim items / bins <= result <= items.ceil_div(bins)

  items / bins + if bin < items % bins { 1 } else { 0 }
}

pub spec fn first_in(items: Int, bins: Int, bin: Int) -> Int {
  if bins < 1 { 0 } else { bin * (items / bins) + min(bin, items % bins) }
}

pub fn spot_of(items: Size, bins: Size, item: Size) -> Spot {
  require item < items, bins >= 1
  claim result.bin < bins and result.position < size_of(items, bins, result.bin)

  // The spot determines the item, so no two items have the same one.
  claim item == first_in(items, bins, result.bin) + result.position

  small = items / bins
  large_bins = items % bins
  in_large_bins = large_bins * (small + 1)
  if item < in_large_bins {
    return Spot { bin: item / (small + 1), position: item % (small + 1) }
  }

  rest = item - in_large_bins
  Spot { bin: large_bins + rest / small, position: rest % small }
}

test "the spots fill each bin in turn" {
  items = each(1..12)
  bins = each(1..6)
  var expected = List<Spot>()
  for bin in 0..bins {
    for position in 0..size_of(items, bins, bin) { expected.push(Spot { bin, position }) }
  }

  expect List.filled_by(items, item => spot_of(items, bins, item)) == expected
}

expect List.filled_by(4, bin => size_of(50, 4, bin)) == [13, 13, 12, 12]
