// These tests call the real Python, and compare it with a model that tries every legend.
import random

fn proposals(
  figures: [Int],
  band_count: Int,
  required: [Int] = [],
  min_regions: Int = 1,
  max_regions: Int = Int.max_value(),
) -> List<Proposal> {
  :ok(found) = Search.propose(figures, band_count, required, min_regions, max_regions)
    else panic("Python answers")
  found
}

fn boundary_between(low: Int, high: Int) -> Int { proposals([low, high], 2)[0].boundaries[0] }

test "a boundary is the roundest number in its gap" {
  expect boundary_between(870, 1420) == 1000
  expect boundary_between(1000, 1620) == 1500
  expect boundary_between(1201, 1260) == 1250
  expect boundary_between(1236, 1237) == 1237
  expect boundary_between(-1260, -1201) == -1250
  expect boundary_between(-7, 900) == 0
}

test "of equally round numbers, the one nearest the middle is chosen" {
  expect boundary_between(1010, 1490) == 1200
  expect boundary_between(1150, 1490) == 1300
}

test "the styles trade tight groups for round numbers" {
  var figures = List<Int>()
  for figure in 610..=1791 { figures.push(figure) }
  found = proposals(figures, 3)
  expect found.map(proposal => proposal.styles) == [[:balanced], [:tightest], [:roundest]]
  expect found[0].boundaries == [1000, 1400]
  expect found[1].boundaries == [1004, 1398] and found[1].fit == 888
  expect found[2].boundaries == [1000, 1500]
}

// The model has at most 12 figures, so this is a multiple of every band's size.
const common_size = 27_720

// Returns the spread times `common_size`, by summing over the pairs in each band.
fn spread(figures: [Int], boundaries: [Int]) -> Int {
  var total = 0
  for _, band in figures.group_by(figure => boundaries.count(boundary => boundary <= figure)) {
    total += band.sum(a => band.sum(b => (a - b) * (a - b))) * common_size / (2 * band.size)
  }

  total
}

fn grouping(figures: [Int], boundaries: [Int]) -> List<Int> {
  figures.map(figure => boundaries.count(boundary => boundary <= figure))
}

fn roughness(boundary: Int) -> Int {
  var rest = boundary.abs()
  while rest > 0 and rest % 10 == 0 { rest /= 10 }
  if rest < 10 { 0 } else { 2 * ("{rest}".size - 1) - Int(rest % 10 == 5) }
}

// Returns a legend for each way to group the figures that keeps the required boundaries.
fn every_legend(figures: [Int], band_count: Int, required: [Int]) -> List<List<Int>> {
  distinct = Set.of(figures).keys().sorted()
  var legends: List<List<Int>> = [[]]
  for at in 1..distinct.size {
    gap = List.filled_by(distinct[at] - distinct[at - 1], step => distinct[at] - step)
    boundary = gap.min_by(each => (not required.has(each), roughness(each))) else panic("a gap")
    legends.append(legends.map(legend => legend + [boundary]))
  }

  legends.filter(legend => legend.size == band_count - 1 and required.all(r => legend.has(r)))
}

table Style.tenths(self) -> Int {
  :tightest => 0
  :balanced => 1
  :roundest => 5
}

// Returns the cost, scaled to a whole number.
fn cost(figures: [Int], boundaries: [Int], least_spread: Int, style: Style) -> Int {
  10 * max(boundaries.size, 1) * spread(figures, boundaries)
    + style.tenths() * least_spread * boundaries.sum(boundary => roughness(boundary))
}

// Returns figures, a number of bands and required boundaries, for which a legend exists.
fn draw_request(edit rng: random.Rng, size: Int) -> (List<Int>, Int, List<Int>) {
  width = [6, 40, 400][rng.below(3)]
  lowest = [-20, 0, 980][rng.below(3)]
  figures = List.filled_by(size, _ => lowest + rng.below(width))

  // Any legend's boundaries can be required, wherever they are in their gaps.
  distinct = Set.of(figures).keys().sorted()
  var required = List<Int>()
  for at in 1..distinct.size {
    if rng.below(6) == 0 {
      required.push(distinct[at] - rng.below(distinct[at] - distinct[at - 1]))
    }
  }

  (figures, required.size + 1 + rng.below(distinct.size - required.size), required)
}

test "each style's legend costs the least, and runners-up are the next best" (seed: u64) {
  var rng = random.new(seed)
  size = 1 + rng.below(12)
  (figures, band_count, required) = draw_request(edit rng, size)
  legends = every_legend(figures, band_count, required)
  check_best(proposals(figures, band_count, required), legends, figures, required)
}

fn keeps_limits(figures: [Int], boundaries: [Int], least: Int, most: Int) -> Bool {
  figures
    .group_by(figure => boundaries.count(boundary => boundary <= figure))
    .all((_, band) => band.size >= least and (band.size <= most or band.min() == band.max()))
}

test "only the legends that keep the limits compete, whatever the limits are" (seed: u64) {
  var rng = random.new(seed)
  (figures, band_count, required) = draw_request(edit rng, 12)
  unlimited = every_legend(figures, band_count, required)
  for least in 1..=12 / band_count {
    for most in 1..=13 - band_count {
      legends = unlimited.filter(legend => keeps_limits(figures, legend, least, most))
      if legends.is_empty() { continue }
      found = proposals(figures, band_count, required, least, most)
      expect found.all(proposal => keeps_limits(figures, proposal.boundaries, least, most))
      check_best(found, legends, figures, required)
    }
  }
}

// Checks that what was found is the best of these legends.
fn check_best(found: [Proposal], legends: [List<Int>], figures: [Int], required: [Int]) {
  least_spread = legends.map(legend => spread(figures, legend)).min() else panic("one exists")
  for style in Style.all {
    [best] = found.filter(proposal => proposal.styles.has(style)) else panic("one has each style")
    expect cost(figures, best.boundaries, least_spread, style)
      == legends.map(legend => cost(figures, legend, least_spread, style)).min()
  }

  groupings = found.map(proposal => grouping(figures, proposal.boundaries))
  expect found.size == min(legends.size, 3) and Set.of(groupings).size == found.size
  for at, proposal in found {
    if not proposal.styles.is_empty() { continue }
    rest = legends.filter(legend => not groupings[..at].has(grouping(figures, legend)))
    expect cost(figures, proposal.boundaries, least_spread, :balanced)
      == rest.map(legend => cost(figures, legend, least_spread, :balanced)).min()
  }

  whole = spread(figures, [])
  for proposal in found {
    expect proposal.boundaries.size == legends[0].size
    expect required.all(boundary => proposal.boundaries.has(boundary))
    explained = whole - spread(figures, proposal.boundaries)
    expect proposal.fit == if whole == 0 { 1000 } else { 1000 * explained / whole }
  }
}
