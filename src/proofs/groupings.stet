// A boundary's cut is the number of distinct figures below it. No band is empty, so a legend's cuts
// all differ, and the proofs here count them.
part of groupings

spec fn cut(figures: [Int], boundary: Int) -> Int {
  claim 0 <= result <= figures.size
  claim if is_rising(figures) {
    every at, figure in figures { (figure < boundary) == (at < result) }
  }

  figures.find_where(figure => figure >= boundary) else figures.size
}

// Each band has a figure, so its upper cut is above its lower one.
proof fn band_has_figure(outline: Outline, boundaries: [Int], band: Int) {
  require keeps_rules(outline.brief, boundaries), 0 <= band <= boundaries.size
  claim any figure in outline.figures { is_between(boundaries, band, figure) }
}

proof fn cuts_rise(outline: Outline, boundaries: [Int]) {
  require keeps_rules(outline.brief, boundaries)
  claim every i in 0..boundaries.size {
    0 < cut(outline.figures, boundaries[i]) < outline.figures.size
  }

  claim every j in 0..boundaries.size {
    every i in 0..j {
      cut(outline.figures, boundaries[i]) < cut(outline.figures, boundaries[j])
    }
  } by {
    band_has_figure(outline, boundaries, j)
  }
}

proof fn band_count_fits(outline: Outline, boundaries: [Int]) {
  require keeps_rules(outline.brief, boundaries)
  claim outline.required.size < outline.brief.band_count <= outline.figures.size

  cuts_rise(outline, boundaries)
  pigeonhole(outline.required, boundary => boundary, boundaries)
  pigeonhole_in_range(
    boundaries,
    boundary => cut(outline.figures, boundary),
    1,
    outline.figures.size,
  )
}

// The range between two required boundaries contains the band that starts at the lower one.
proof fn required_band_has_figure(outline: Outline, boundaries: [Int], at: Int) {
  require keeps_rules(outline.brief, boundaries), 0 <= at <= outline.required.size
  claim any figure in outline.figures { is_between(outline.required, at, figure) }

  prove every boundary in outline.required { boundaries.has(boundary) }

  if at == 0 {
    band_has_figure(outline, boundaries, 0)
  } else if boundaries.find(outline.required[at - 1]) is some(start) {
    band_has_figure(outline, boundaries, start + 1)
  }
}

spec fn cuts(outline: Outline, boundaries: [Int]) -> [Int] {
  boundaries.map(boundary => cut(outline.figures, boundary))
}

spec fn includes(all: [Int], subset: [Int]) -> Bool {
  every number in subset { all.has(number) }
}

spec fn are_gaps(outline: Outline, cuts: [Int]) -> Bool {
  is_rising(cuts) and every each in cuts { 0 < each < outline.figures.size }
}

proof fn cuts_include_required(outline: Outline, legend: Legend) {
  require legend.brief == outline.brief
  claim are_gaps(outline, cuts(outline, legend.boundaries))
  claim includes(cuts(outline, legend.boundaries), cuts(outline, outline.required))
  claim are_gaps(outline, cuts(outline, outline.required))

  prove includes(legend.boundaries, outline.required)

  cuts_rise(outline, legend.boundaries)
}

proof fn cuts_decide_grouping(outline: Outline, a: Legend, b: Legend) {
  require a.brief == outline.brief, b.brief == outline.brief
  require cuts(outline, a.boundaries) == cuts(outline, b.boundaries)
  claim a.band_of == b.band_of

  prove every region, figure in outline.brief.figures {
    a.band_of[region] == b.band_of[region]
  } by {
    if figure is some(known) and a.band_of[region] is some(at) {
      prove admits(a.bands[at], known)
      prove admits(b.bands[at], known)
    }
  }
}

proof fn subset_is_all(all: [Int], subset: [Int]) {
  require is_rising(all), is_rising(subset), includes(all, subset), all.size == subset.size
  claim all == subset

  pigeonhole(subset, number => number, all)
  same_members_sorted(all, subset, (a, b) => a < b)
}

proof fn one_grouping(outline: Outline, a: Legend, b: Legend) {
  require a.brief == outline.brief, b.brief == outline.brief
  require outline.brief.band_count == outline.required.size + 1
    or outline.brief.band_count == outline.figures.size
  claim a.band_of == b.band_of

  cuts_include_required(outline, a)
  cuts_include_required(outline, b)
  if outline.brief.band_count == outline.figures.size {
    pigeonhole_in_range(cuts(outline, a.boundaries), number => number, 1, outline.figures.size)
    subset_is_all(cuts(outline, a.boundaries), cuts(outline, b.boundaries))
  } else {
    subset_is_all(cuts(outline, a.boundaries), cuts(outline, outline.required))
    subset_is_all(cuts(outline, b.boundaries), cuts(outline, outline.required))
  }

  cuts_decide_grouping(outline, a, b)
}

spec fn has_one_more(all: [Int], subset: [Int]) -> Bool {
  is_rising(all) and is_rising(subset) and includes(all, subset) and all.size == subset.size + 1
}

spec fn added(all: [Int], subset: [Int]) -> Int {
  all.first_where(number => not subset.has(number)) else 0
}

proof fn adds_just_one(all: [Int], subset: [Int]) {
  require has_one_more(all, subset)
  claim all.has(added(all, subset)) and not subset.has(added(all, subset))
  claim every number in all { subset.has(number) or number == added(all, subset) }

  if includes(subset, all) { pigeonhole(all, number => number, subset) }
  pigeonhole(subset + [added(all, subset)], number => number, all)
}

// Each legend adds one cut to the required ones, and there's no room for three different ones.
proof fn two_groupings(outline: Outline, a: Legend, b: Legend, c: Legend) {
  require a.brief == outline.brief, b.brief == outline.brief, c.brief == outline.brief
  require outline.brief.band_count == outline.required.size + 2
  require outline.figures.size == outline.required.size + 3
  claim a.band_of == b.band_of or a.band_of == c.band_of or b.band_of == c.band_of

  cuts_include_required(outline, a)
  free_cut_decides(outline, a, b)
  free_cut_decides(outline, b, c)
  free_cut_decides(outline, c, a)
  if a.band_of != b.band_of and a.band_of != c.band_of and b.band_of != c.band_of {
    free = [free_cut(outline, a), free_cut(outline, b), free_cut(outline, c)]
    both_need_room(cuts(outline, outline.required), free, outline.figures.size)
  }
}

proof fn both_need_room(first: [Int], second: [Int], end: Int) {
  require end >= 1, first.all_distinct(number => number), second.all_distinct(number => number)
  require every number in first { 0 < number < end }
  require every number in second { 0 < number < end and not first.has(number) }
  claim first.size + second.size < end

  pigeonhole_in_range(first + second, number => number, 1, end)
}

spec fn free_cut(outline: Outline, legend: Legend) -> Int {
  added(cuts(outline, legend.boundaries), cuts(outline, outline.required))
}

proof fn free_cut_decides(outline: Outline, a: Legend, b: Legend) {
  require a.brief == outline.brief, b.brief == outline.brief
  require outline.brief.band_count == outline.required.size + 2
  claim 0 < free_cut(outline, a) < outline.figures.size
  claim not cuts(outline, outline.required).has(free_cut(outline, a))
  claim if free_cut(outline, a) == free_cut(outline, b) { a.band_of == b.band_of }

  cuts_include_required(outline, a)
  cuts_include_required(outline, b)
  adds_just_one(cuts(outline, a.boundaries), cuts(outline, outline.required))
  adds_just_one(cuts(outline, b.boundaries), cuts(outline, outline.required))
  if free_cut(outline, a) == free_cut(outline, b) {
    subset_is_all(cuts(outline, a.boundaries), cuts(outline, b.boundaries))
    cuts_decide_grouping(outline, a, b)
  }
}
