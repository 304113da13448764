// A legend that keeps the rules. Nothing is proved about the search that proposes its boundaries,
// so they're checked here, and the claims say that no Legend can skip the check.
//
// Figures and boundaries are whole numbers of one unit, such as cents, so they compare exactly.

pub type BandCount = Int where it >= 1

// How many regions a band may have. The defaults rule nothing out.
pub data SizeRange { min_regions: Int = 1, max_regions: Int = Int.max_value() }

// Says whether checks of size can be skipped. They can be with --min-regions 1, although that
// counts as a limit for Limits.is_any_given.
pub fn SizeRange.allows_any_size(self) -> Bool { self == (SizeRange {}) }

// What the editor asks for. `figures` has each region's printed figure, or none if it's missing.
pub data Brief {
  figures: List<Int?>,
  band_count: BandCount,
  required: List<Int>,
  size_range: SizeRange = SizeRange {},
}

pub fn Brief.known_figures(self) -> List<Int> { @figures.filter_map(figure => figure) }

pub fn Brief.known_count(self) -> Size { @figures.count(figure => figure is not none) }

// What a band's label says, as in "800 to under 1,000". The two outer bands have an open end.
pub data Band { from: Int?, below: Int? }

pub spec fn admits(band: Band, figure: Int) -> Bool {
  not (band.from is some(from) and figure < from)
    and not (band.below is some(below) and figure >= below)
}

pub fn Band.holds(self, figure: Int) -> Bool {
  claim result == admits(self, figure)

  (@from is none or @from is some(from) and from <= figure)
    and (@below is none or @below is some(below) and figure < below)
}

pub type Legend {
  pub readonly brief: Brief,
  pub readonly boundaries: List<Int>,
  pub readonly bands: List<Band>,    // lowest first
  pub readonly band_of: List<Int?>,  // each region's position in `bands`
}
  claim @bands.size == @brief.band_count and @band_of.size == @brief.figures.size
  claim keeps_rules(@brief, @boundaries)

  // The labels leave no gap, even where there's no figure, and the outer ones are open.
  claim every at, band in @bands {
    band.from == @boundaries.get(at - 1) and band.below == @boundaries.get(at)
  }

  // A region has a band if its value is known, even as zero, and never if it's missing.
  claim every region, figure in @brief.figures { (figure is none) == (@band_of[region] is none) }
  claim every band in @band_of {
    if band is some(at) { 0 <= at < @bands.size }
  }

  // A region's figure fits its own band's label, and no other band's.
  claim every region, figure in @brief.figures {
    every at, band in @bands {
      if figure is some(known) { admits(band, known) == (@band_of[region] == at) }
    }
  }

  // No band is empty.
  claim every at in 0..@bands.size { @band_of.has(at) }

  // No color has fewer regions than the minimum.
  claim every at in 0..@bands.size {
    @band_of.count(band => band == at) >= @brief.size_range.min_regions
  }

  // Regions with different figures never share a color that has more than the maximum.
  claim every a, a_band in @band_of {
    every b, b_band in @band_of {
      if a_band == b_band and @brief.figures[a] != @brief.figures[b] {
        @band_of.count(band => band == a_band) <= @brief.size_range.max_regions
      }
    }
  }

  // At each required boundary, one band ends and the next begins.
  claim every boundary in @brief.required {
    any at in 1..@bands.size {
      @bands[at - 1].below == boundary and @bands[at].from == boundary
    }
  }

  // The colors can't mislead by their order. A figure that's no higher than another never has a
  // higher band, so equal figures share one.
  claim every a, a_figure in @brief.figures {
    every b, b_figure in @brief.figures {
      if a_figure is some(low) and b_figure is some(high) and low <= high {
        @band_of[a] is some(low_band) and @band_of[b] is some(high_band) and low_band <= high_band
      }
    }
  }

pub spec fn band_at(boundaries: [Int], band: Int) -> Band {
  Band { from: boundaries.get(band - 1), below: boundaries.get(band) }
}

pub spec fn is_between(boundaries: [Int], band: Int, figure: Int) -> Bool {
  admits(band_at(boundaries, band), figure)
}

spec fn leaves_no_band_empty(figures: [Int?], boundaries: [Int]) -> Bool {
  every band in 0..boundaries.size + 1 {
    any figure in figures {
      figure is some(known) and is_between(boundaries, band, known)
    }
  }
}

spec fn is_in_order(boundaries: [Int]) -> Bool {
  every j in 0..boundaries.size {
    every i in 0..j { boundaries[i] <= boundaries[j] }
  }
}

// These are the rules that apply with or without limits.
pub spec fn keeps_basic_rules(brief: Brief, boundaries: [Int]) -> Bool {
  boundaries.size == brief.band_count - 1
    and is_in_order(boundaries)
    and brief.required.all(boundary => boundaries.has(boundary))
    and leaves_no_band_empty(brief.figures, boundaries)
}

pub spec fn Brief.has_one_figure_in(self, band: Band) -> Bool {
  every a in @figures {
    every b in @figures {
      if a is some(one) and b is some(other) and admits(band, one) and admits(band, other) {
        one == other
      }
    }
  }
}

pub spec fn Brief.is_within(self, sizes: SizeRange, band: Band) -> Bool {
  @count_in(band) >= sizes.min_regions
    and (@count_in(band) <= sizes.max_regions or @has_one_figure_in(band))
}

// The boundaries would keep the rules if the brief had this size range in place of its own.
pub spec fn keeps_rules_with(brief: Brief, sizes: SizeRange, boundaries: [Int]) -> Bool {
  keeps_basic_rules(brief, boundaries)
    and every band in 0..boundaries.size + 1 { brief.is_within(sizes, band_at(boundaries, band)) }
}

pub spec fn keeps_rules(brief: Brief, boundaries: [Int]) -> Bool {
  keeps_rules_with(brief, brief.size_range, boundaries)
}

fn Brief.allows(self, band: Band) -> Bool {
  claim result == @is_within(@size_range, band)

  inside = @figures.filter(figure => figure is some(known) and band.holds(known))
  inside.size >= @size_range.min_regions
    and (inside.size <= @size_range.max_regions or inside.all(figure => figure == inside[0]))
}

// Returns none if these boundaries would break a rule.
pub fn Legend.checked(brief: Brief, boundaries: [Int]) -> Legend? {
  claim if result is some(legend) { legend.brief == brief and legend.boundaries == boundaries }
  claim (result is not none) == keeps_rules(brief, boundaries)

  if boundaries.size != brief.band_count - 1 or not boundaries.is_sorted() { return none }
  if not brief.required.all(boundary => boundaries.has(boundary)) { return none }

  band_of = brief.figures.map(figure => figure.map(known => position_among(boundaries, known)))
  for at in 0..brief.band_count {
    if not band_of.has(at) {
      prove every region, figure in brief.figures {
        band_of[region] != at and not (figure is some(known) and is_between(boundaries, at, known))
      }

      return none
    }
  }

  prove every band in 0..boundaries.size + 1 {
    any figure in brief.figures {
      figure is some(known) and is_between(boundaries, band, known)
    }
  } by {
    if band_of.find(band) is some(region) {
      prove brief.figures[region] is some(known) and is_between(boundaries, band, known)
    }
  }

  prove keeps_basic_rules(brief, boundaries)

  // This takes a pass over the regions for each band, so it's left out if any size will do.
  bands = bands_between(boundaries)
  if not brief.size_range.allows_any_size() and not bands.all(band => brief.allows(band)) {
    return none
  }

  prove every at, own in bands {
    band_of.count(band => band == at) == brief.count_in(own)
      and brief.is_within(brief.size_range, own)
  }

  prove every a, a_band in band_of {
    every b, b_band in band_of {
      if a_band == b_band and brief.figures[a] != brief.figures[b] {
        band_of.count(band => band == a_band) <= brief.size_range.max_regions
      }
    }
  } by {
    if a_band is some(at) {
      prove brief.figures[a] is some(known) and admits(bands[at], known)
      prove brief.figures[b] is some(known) and admits(bands[at], known)
      prove not brief.has_one_figure_in(bands[at])
      prove band_of.count(band => band == at) <= brief.size_range.max_regions
    }
  }

  Legend { brief, boundaries, bands, band_of }
}

// A figure that's on a boundary goes in the band above it.
fn position_among(boundaries: [Int], figure: Int) -> Int {
  boundaries.partition_point(boundary => boundary <= figure)
}

pub fn bands_between(boundaries: [Int]) -> List<Band> {
  List.filled_by(boundaries.size + 1, at => Band {
    from: boundaries.get(at - 1),
    below: boundaries.get(at),
  })
}

// Returns how many regions a band has.
pub fn Legend.size_of(self, band: Int) -> Int {
  require 0 <= band < @bands.size
  claim result == @brief.count_in(@bands[band]) and result > 0

  @band_of.count(each => each == band)
}

pub spec fn Brief.count_in(self, band: Band) -> Int {
  @figures.count(figure => figure is some(known) and admits(band, known))
}
