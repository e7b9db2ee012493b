// Why a counting sort moves each item to a place of its own. None of this is built.

import ./bands { Band, band_count }

// How many items are in earlier bands.
pub spec fn below(bands: [Band], band: Int) -> Int {
  claim 0 <= result <= bands.size

  bands.count(other => other < band)
}

// How many of the first `count` items are in this band.
pub spec fn seen(bands: [Band], count: Int, band: Int) -> Int {
  require 0 <= count <= bands.size
  decreases count
  claim 0 <= result <= count

  if count == 0 { 0 } else { seen(bands, count - 1, band) + Int(bands[count - 1] == band) }
}

// Where item `i` goes.
pub spec fn place(bands: [Band], i: Int) -> Int {
  require 0 <= i < bands.size

  below(bands, bands[i]) + seen(bands, i, bands[i])
}

// Which item goes to `at`.
pub spec fn origin(bands: [Band], at: Int) -> Int {
  opaque

  range_list(0, bands.size).find_where(i => 0 <= i < bands.size and place(bands, i) == at) else 0
}

pub proof fn sorts_by_band(bands: [Band]) {
  claim below(bands, 0) == 0 and below(bands, band_count) == bands.size
  claim every band in 0..band_count { below(bands, band) <= below(bands, band + 1) }

  claim every i in 0..bands.size {
    0 <= place(bands, i) < bands.size and origin(bands, place(bands, i)) == i
  } by {
    comes_back(bands, i)
  }

  claim every at in 0..bands.size {
    0 <= origin(bands, at) < bands.size and place(bands, origin(bands, at)) == at
  } by {
    is_taken(bands, at)
  }

  claim every band in 0..band_count {
    every at in below(bands, band)..below(bands, band + 1) {
      bands.get(origin(bands, at)) is some(found) and found == band
    }
  } by {
    in_no_other_band(bands, origin(bands, at), band)
  }
}

proof fn seen_grows(bands: [Band], i: Int) {
  require 0 <= i < bands.size
  claim every n in i + 1..bands.size + 1 { seen(bands, i, bands[i]) < seen(bands, n, bands[i]) }
}

proof fn in_its_band(bands: [Band], i: Int) {
  require 0 <= i < bands.size
  claim below(bands, bands[i]) <= place(bands, i) < below(bands, bands[i] + 1)

  seen_grows(bands, i)
}

proof fn in_no_other_band(bands: [Band], i: Int, band: Int) {
  require 0 <= i < bands.size
  claim if below(bands, band) <= place(bands, i) < below(bands, band + 1) { bands[i] == band }

  in_its_band(bands, i)
}

proof fn places_differ(bands: [Band], i: Int, j: Int) {
  require 0 <= i < bands.size, 0 <= j < bands.size
  claim i == j or place(bands, i) != place(bands, j)

  in_its_band(bands, j)
  in_no_other_band(bands, i, bands[j])
}

proof fn comes_back(bands: [Band], i: Int) {
  require 0 <= i < bands.size
  claim 0 <= place(bands, i) < bands.size and origin(bands, place(bands, i)) == i

  in_its_band(bands, i)
  prove every j in 0..bands.size { i == j or place(bands, i) != place(bands, j) } by {
    places_differ(bands, i, j)
  }

  prove range_list(0, bands.size)[i] == i
}

proof fn is_taken(bands: [Band], at: Int) {
  require 0 <= at < bands.size
  claim 0 <= origin(bands, at) < bands.size and place(bands, origin(bands, at)) == at

  prove every i in 0..bands.size {
    0 <= place(bands, i) < bands.size and origin(bands, place(bands, i)) == i
  } by {
    comes_back(bands, i)
  }

  pigeonhole_in_range(
    range_list(0, bands.size),
    i => if 0 <= i < bands.size { place(bands, i) } else { 0 },
    0,
    bands.size,
  )
}
