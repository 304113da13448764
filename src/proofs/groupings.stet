// A boundary's cut is the number of distinct figures below it. No band is empty, so a legend's cuts
// all differ, and the proofs here count them.
part of groupings

spec fn cut(figures: [Int], boundary: Int) -> Int {
  claim 0 <= result <= figures.size
  claim if is_rising(figures) {
    every at, figure in figures { (figure < boundary) == (at < result) }
  }

  figures.find_where(figure => figure >= boundary) else figures.size
}

// Each band has a figure, so its upper cut is above its lower one.
proof fn band_has_figure(outline: Outline, boundaries: [Int], band: Int) {
  require keeps_basic_rules(outline.brief, boundaries), 0 <= band <= boundaries.size
  claim any figure in outline.figures { is_between(boundaries, band, figure) }
}

proof fn cuts_rise(outline: Outline, boundaries: [Int]) {
  require keeps_basic_rules(outline.brief, boundaries)
  claim every i in 0..boundaries.size {
    0 < cut(outline.figures, boundaries[i]) < outline.figures.size
  }

  claim every j in 0..boundaries.size {
    every i in 0..j {
      cut(outline.figures, boundaries[i]) < cut(outline.figures, boundaries[j])
    }
  } by {
    band_has_figure(outline, boundaries, j)
  }
}

proof fn band_count_fits(outline: Outline, boundaries: [Int]) {
  require keeps_rules(outline.brief, boundaries)
  claim outline.required.size < outline.brief.band_count <= outline.figures.size

  cuts_rise(outline, boundaries)
  pigeonhole(outline.required, boundary => boundary, boundaries)
  pigeonhole_in_range(
    boundaries,
    boundary => cut(outline.figures, boundary),
    1,
    outline.figures.size,
  )
}

// The range between two required boundaries contains the band that starts at the lower one.
proof fn required_band_has_figure(outline: Outline, boundaries: [Int], at: Int) {
  require keeps_rules(outline.brief, boundaries), 0 <= at <= outline.required.size
  claim any figure in outline.figures { is_between(outline.required, at, figure) }

  prove every boundary in outline.required { boundaries.has(boundary) }

  if at == 0 {
    band_has_figure(outline, boundaries, 0)
  } else if boundaries.find(outline.required[at - 1]) is some(start) {
    band_has_figure(outline, boundaries, start + 1)
  }
}

// The cut where a band starts, or where the last one ends.
spec fn cut_before(outline: Outline, boundaries: [Int], band: Int) -> Int {
  if band <= 0 { return 0 }
  if band > boundaries.size {
    outline.figures.size
  } else {
    cut(outline.figures, boundaries[band - 1])
  }
}

spec fn cuts(outline: Outline, boundaries: [Int]) -> [Int] {
  range_list(0, boundaries.size + 2).map(band => cut_before(outline, boundaries, band))
}

proof fn cuts_decide_grouping(outline: Outline, a: Legend, b: Legend) {
  require a.brief == outline.brief, b.brief == outline.brief
  require cuts(outline, a.boundaries) == cuts(outline, b.boundaries)
  claim a.band_of == b.band_of

  prove every region, figure in outline.brief.figures {
    a.band_of[region] == b.band_of[region]
  } by {
    if figure is some(known) and a.band_of[region] is some(at) {
      prove cuts(outline, a.boundaries)[at] == cuts(outline, b.boundaries)[at]
      prove cuts(outline, a.boundaries)[at + 1] == cuts(outline, b.boundaries)[at + 1]
      prove admits(a.bands[at], known)
      prove admits(b.bands[at], known)
    }
  }
}

// In the sorted figures, those that are below a number come first.
proof fn counts_lower_figures(brief: Brief, known: [Int], below: Int?, count: Int) {
  spec lower = Band { from: none, below }

  require is_permutation(known, brief.figures.filter_map(figure => figure))
  require 0 <= count <= known.size,
    every at, figure in known { admits(lower, figure) == (at < count) }

  claim count == brief.count_in(lower)

  prove known[..count].count(figure => admits(lower, figure)) == count
  prove brief.figures.filter_map(figure => figure).count(figure => admits(lower, figure)) == count
  skips_missing(brief.figures, lower)
}

proof fn skips_missing(figures: [Int?], band: Band) {
  claim figures.filter_map(figure => figure).count(figure => admits(band, figure))
    == figures.count(figure => figure is some(known) and admits(band, known))

  if figures.size > 0 { skips_missing(figures[..figures.size - 1], band) }
}

proof fn counts_add_up(brief: Brief, low: Band, high: Band, both: Band) {
  require every figure in brief.figures {
    if figure is some(known) {
      Int(admits(low, known)) + Int(admits(high, known)) == Int(admits(both, known))
    }
  }

  claim brief.count_in(low) + brief.count_in(high) == brief.count_in(both)
}

spec fn crosses_no_wall(outline: Outline, start: Int, end: Int) -> Bool {
  require 0 <= start < end <= outline.figures.size

  every boundary in outline.required {
    not outline.figures[start] < boundary <= outline.figures[end - 1]
  }
}

// A band may go from one cut to the other.
spec fn may_span(outline: Outline, sizes: SizeRange, start: Int, end: Int) -> Bool {
  if not 0 <= start < end <= outline.figures.size { return false }
  size = outline.below[end] - outline.below[start]
  size >= sizes.min_regions
    and (size <= sizes.max_regions or end == start + 1)
    and crosses_no_wall(outline, start, end)
}

spec fn covers_starts(outline: Outline, sizes: SizeRange, end: Int, range: Starts) -> Bool {
  0 <= range.first <= range.stop <= end and every start in 0..end {
    if may_span(outline, sizes, start, end) { range.first <= start < range.stop }
  }
}

proof fn band_may_span(outline: Outline, sizes: SizeRange, boundaries: [Int], band: Int) {
  require keeps_rules_with(outline.brief, sizes, boundaries), 0 <= band <= boundaries.size

  spec start = cut_before(outline, boundaries, band)
  spec end = cut_before(outline, boundaries, band + 1)
  claim may_span(outline, sizes, start, end)

  figures = outline.figures
  own = band_at(boundaries, band)

  // The band has just the figures between its cuts, so its size is the difference of two counts.
  prove every at, figure in figures { admits(own, figure) == (start <= at < end) }
  counts_add_up(outline.brief, Band { from: none, below: figures.get(start) }, own, Band {
    from: none,
    below: figures.get(end),
  })

  prove outline.brief.figures.has(figures[start]) and outline.brief.figures.has(figures[end - 1])
  prove every boundary in outline.required { boundaries.has(boundary) }
}

spec fn covers_bands(outline: Outline, sizes: SizeRange, starts: [Starts]) -> Bool {
  starts.size == outline.below.size
    and every end, range in starts { covers_starts(outline, sizes, end, range) }
}

proof fn cuts_are_path(outline: Outline, sizes: SizeRange, starts: [Starts], boundaries: [Int]) {
  require covers_bands(outline, sizes, starts), keeps_rules_with(outline.brief, sizes, boundaries)
  claim is_path(starts, outline.brief.band_count, cuts(outline, boundaries))

  path = cuts(outline, boundaries)
  prove every at in 1..path.size {
    starts[path[at]].first <= path[at - 1] < starts[path[at]].stop
  } by {
    band_may_span(outline, sizes, boundaries, at - 1)
  }
}

// The count covers any three legends that keep the size range, as often as their cuts differ.
spec fn is_never_too_low(outline: Outline, sizes: SizeRange, count: Int) -> Bool {
  every a: List<Int> {
    every b: List<Int> {
      every c: List<Int> { counts_these(outline, sizes, count, a, b, c) }
    }
  }
}

spec fn counts_these(
  outline: Outline,
  sizes: SizeRange,
  count: Int,
  a: [Int],
  b: [Int],
  c: [Int],
) -> Bool {
  (x, y, z) = (cuts(outline, a), cuts(outline, b), cuts(outline, c))
  not all_keep(outline.brief, sizes, a, b, c) or count >= 1 + Int(x != y) + Int(x != z and y != z)
}

spec fn all_keep(brief: Brief, sizes: SizeRange, a: [Int], b: [Int], c: [Int]) -> Bool {
  keeps_rules_with(brief, sizes, a)
    and keeps_rules_with(brief, sizes, b)
    and keeps_rules_with(brief, sizes, c)
}

proof fn paths_count_groupings(outline: Outline, sizes: SizeRange, starts: [Starts]) {
  require covers_bands(outline, sizes, starts), are_ranges(starts)

  spec steps = outline.brief.band_count
  spec count = ways_to(starts, steps)[starts.size - 1]
  claim is_never_too_low(outline, sizes, count)
  claim if count <= 0 { is_impossible_with(outline.brief, sizes) }

  prove every a: List<Int> {
    every b: List<Int> {
      every c: List<Int> { counts_these(outline, sizes, count, a, b, c) }
    }
  } by {
    if all_keep(outline.brief, sizes, a, b, c) {
      // Each legend's cuts are a path.
      cuts_are_path(outline, sizes, starts, a)
      cuts_are_path(outline, sizes, starts, b)
      cuts_are_path(outline, sizes, starts, c)
      none_is_missed(starts, steps, cuts(outline, a), cuts(outline, b), cuts(outline, c))
    }
  }
}

// `a` and `b` are the same if there's only one grouping.
proof fn no_other_grouping(outline: Outline, a: Legend, b: Legend, other: Legend, count: Int) {
  require a.brief == outline.brief, b.brief == outline.brief, other.brief == outline.brief
  require is_never_too_low(outline, outline.brief.size_range, count),
    count == 1 + Int(a.band_of != b.band_of)
  claim a.band_of == other.band_of or b.band_of == other.band_of

  prove counts_these(
    outline, outline.brief.size_range, count, a.boundaries, b.boundaries, other.boundaries,
  )

  (x, y, z) =
    (cuts(outline, a.boundaries), cuts(outline, b.boundaries), cuts(outline, other.boundaries))
  if x == y { cuts_decide_grouping(outline, a, b) }
  if x == z { cuts_decide_grouping(outline, a, other) }
  if y == z { cuts_decide_grouping(outline, b, other) }
}
