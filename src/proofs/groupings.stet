// A boundary's cut is the number of distinct figures below it. No band is empty, so a legend's cuts
// all differ, and the proofs here count them.
part of groupings

spec fn cut(figures: [Int], boundary: Int) -> Int {
  claim 0 <= result <= figures.size
  claim if is_rising(figures) {
    every at, figure in figures { (figure < boundary) == (at < result) }
  }

  figures.find_where(figure => figure >= boundary) else figures.size
}

// Each band has a figure, so its upper cut is above its lower one.
proof fn band_has_figure(outline: Outline, boundaries: [Int], band: Int) {
  require keeps_rules(outline.brief, boundaries), 0 <= band <= boundaries.size
  claim any figure in outline.figures { is_between(boundaries, band, figure) }
}

proof fn cuts_rise(outline: Outline, boundaries: [Int]) {
  require keeps_rules(outline.brief, boundaries)
  claim every i in 0..boundaries.size {
    0 < cut(outline.figures, boundaries[i]) < outline.figures.size
  } by {
    band_has_figure(outline, boundaries, i)
    band_has_figure(outline, boundaries, i + 1)
  }

  claim every j in 0..boundaries.size {
    every i in 0..j {
      cut(outline.figures, boundaries[i]) < cut(outline.figures, boundaries[j])
    }
  } by {
    band_has_figure(outline, boundaries, j)
  }
}

proof fn band_count_fits(outline: Outline, boundaries: [Int]) {
  require keeps_rules(outline.brief, boundaries)
  claim outline.required.size < outline.brief.band_count <= outline.figures.size

  band_has_figure(outline, boundaries, 0)
  cuts_rise(outline, boundaries)
  pigeonhole(outline.required, boundary => boundary, boundaries)
  pigeonhole_in_range(
    boundaries,
    boundary => cut(outline.figures, boundary),
    1,
    outline.figures.size,
  )
}

// The range between two required boundaries contains the band that starts at the lower one.
proof fn required_band_has_figure(outline: Outline, boundaries: [Int], at: Int) {
  require keeps_rules(outline.brief, boundaries), 0 <= at <= outline.required.size
  claim any figure in outline.figures { is_between(outline.required, at, figure) }

  prove every boundary in outline.required { boundaries.has(boundary) }

  if at == 0 {
    band_has_figure(outline, boundaries, 0)
  } else if boundaries.find(outline.required[at - 1]) is some(start) {
    band_has_figure(outline, boundaries, start + 1)
  }
}
