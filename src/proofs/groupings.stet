// A boundary's cut is the number of distinct figures below it. No band is empty, so a legend's cuts
// all differ, and the proofs here count them.
part of groupings

spec fn cut(figures: [Int], boundary: Int) -> Int {
  claim 0 <= result <= figures.size
  claim if is_rising(figures) {
    every at, figure in figures { (figure < boundary) == (at < result) }
  }

  figures.find_where(figure => figure >= boundary) else figures.size
}

// Each band has a figure, so its upper cut is above its lower one.
proof fn band_has_figure(outline: Outline, boundaries: [Int], band: Int) {
  require keeps_rules(outline.brief, boundaries), 0 <= band <= boundaries.size
  claim any figure in outline.figures { is_between(boundaries, band, figure) }
}

proof fn cuts_rise(outline: Outline, boundaries: [Int]) {
  require keeps_rules(outline.brief, boundaries)
  claim every i in 0..boundaries.size {
    0 < cut(outline.figures, boundaries[i]) < outline.figures.size
  }

  claim every j in 0..boundaries.size {
    every i in 0..j {
      cut(outline.figures, boundaries[i]) < cut(outline.figures, boundaries[j])
    }
  } by {
    band_has_figure(outline, boundaries, j)
  }
}

proof fn band_count_fits(outline: Outline, boundaries: [Int]) {
  require keeps_rules(outline.brief, boundaries)
  claim outline.required.size < outline.brief.band_count <= outline.figures.size

  cuts_rise(outline, boundaries)
  pigeonhole(outline.required, boundary => boundary, boundaries)
  pigeonhole_in_range(
    boundaries,
    boundary => cut(outline.figures, boundary),
    1,
    outline.figures.size,
  )
}

// The range between two required boundaries contains the band that starts at the lower one.
proof fn required_band_has_figure(outline: Outline, boundaries: [Int], at: Int) {
  require keeps_rules(outline.brief, boundaries), 0 <= at <= outline.required.size
  claim any figure in outline.figures { is_between(outline.required, at, figure) }

  prove every boundary in outline.required { boundaries.has(boundary) }

  if at == 0 {
    band_has_figure(outline, boundaries, 0)
  } else if boundaries.find(outline.required[at - 1]) is some(start) {
    band_has_figure(outline, boundaries, start + 1)
  }
}

spec fn cuts(outline: Outline, boundaries: [Int]) -> [Int] {
  boundaries.map(boundary => cut(outline.figures, boundary))
}

spec fn includes(all: [Int], subset: [Int]) -> Bool {
  every number in subset { all.has(number) }
}

spec fn are_gaps(outline: Outline, cuts: [Int]) -> Bool {
  is_rising(cuts) and every each in cuts { 0 < each < outline.figures.size }
}

proof fn cuts_include_required(outline: Outline, legend: Legend) {
  require legend.brief == outline.brief
  claim are_gaps(outline, cuts(outline, legend.boundaries))
  claim includes(cuts(outline, legend.boundaries), cuts(outline, outline.required))
  claim are_gaps(outline, cuts(outline, outline.required))

  prove includes(legend.boundaries, outline.required)

  cuts_rise(outline, legend.boundaries)
}

proof fn cuts_decide_grouping(outline: Outline, a: Legend, b: Legend) {
  require a.brief == outline.brief, b.brief == outline.brief
  require cuts(outline, a.boundaries) == cuts(outline, b.boundaries)
  claim a.band_of == b.band_of

  prove every region, figure in outline.brief.figures {
    a.band_of[region] == b.band_of[region]
  } by {
    if figure is some(known) and a.band_of[region] is some(at) {
      prove admits(a.bands[at], known)
      prove admits(b.bands[at], known)
    }
  }
}
