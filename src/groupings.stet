// Works out whether a brief can be met, and in how many ways, by counting and with no search.
part proofs/groupings

import ./legend { Band, Brief, Legend, admits, bands_between, is_between, keeps_rules }

// Why no legend can keep the rules.
pub type Obstacle =
  | no_figures
  | too_many_required(bands_needed: Int)
  | nothing_in(Band)  // The required boundaries alone leave this range with no figure.
  | too_few_figures(distinct: Int)

pub spec fn is_impossible(brief: Brief) -> Bool {
  every boundaries: List<Int> { not keeps_rules(brief, boundaries) }
}

// A brief's figures and required boundaries, each in order and with no repeats.
type Outline { brief: read Brief, figures: List<Int>, required: List<Int> }
  claim is_rising(@figures) and is_rising(@required)
  claim every figure in @figures { @brief.figures.has(figure) }
  claim every figure in @brief.figures {
    if figure is some(known) { @figures.has(known) }
  }
  claim every boundary in @required { @brief.required.has(boundary) }
  claim every boundary in @brief.required { @required.has(boundary) }

fn Outline.new(brief: Brief) -> Outline {
  claim result.brief == brief

  Outline { brief, figures: distinct(brief.known_figures()), required: distinct(brief.required) }
}

spec fn is_rising(numbers: [Int]) -> Bool {
  every j in 0..numbers.size {
    every i in 0..j { numbers[i] < numbers[j] }
  }
}

fn distinct(numbers: [Int]) -> List<Int> {
  claim is_rising(result)
  claim every number in result { numbers.has(number) }
  claim every number in numbers { result.has(number) }

  var rising = numbers.sorted()
  rising.dedup()
  rising
}

// Returns none if the brief can be met.
pub fn find_obstacle(brief: Brief) -> Obstacle? {
  // A request is refused only if no boundaries at all would keep the rules.
  claim if result is not none { is_impossible(brief) }

  outline = Outline(brief)
  figures = outline.figures
  required = outline.required
  prove every boundaries: List<Int> {
    if keeps_rules(brief, boundaries) { required.size < brief.band_count <= figures.size }
  } by {
    band_count_fits(outline, boundaries)
  }

  if figures.is_empty() { return :no_figures }

  for at, band in bands_between(required) {
    if not figures.any(figure => band.holds(figure)) {
      prove every boundaries: List<Int> {
        if keeps_rules(brief, boundaries) {
          any figure in figures { is_between(required, at, figure) }
        }
      } by {
        required_band_has_figure(outline, boundaries, at)
      }

      return :nothing_in(band)
    }
  }

  if required.size >= brief.band_count { return :too_many_required(required.size + 1) }
  if figures.size < brief.band_count { return :too_few_figures(figures.size) }
  none
}

pub const legends_wanted = 3

pub spec fn all_differ(legends: [Legend]) -> Bool { legends.all_distinct(legend => legend.band_of) }

// Any legend for this brief groups the regions as one of these does.
pub spec fn is_every_grouping(brief: Brief, legends: [Legend]) -> Bool {
  every other: Legend {
    if other.brief == brief {
      any legend in legends { legend.band_of == other.band_of }
    }
  }
}

// Returns true if there are three legends that each group the regions differently, or as many as
// there can be.
pub fn is_full_choice(brief: Brief, legends: [Legend]) -> Bool {
  proved require every legend in legends { legend.brief == brief }
  claim if result {
    1 <= legends.size <= legends_wanted
      and all_differ(legends)
      and (legends.size == legends_wanted or is_every_grouping(brief, legends))
  }

  for at, legend in legends {
    if legends[..at].any(earlier => earlier.band_of == legend.band_of) { return false }
  }

  // A grouping puts each free boundary in a free gap. There are at least as many ways to do that as
  // there are gaps, unless it has to fill none or all of them.
  outline = Outline(brief)
  free_boundaries = brief.band_count - 1 - outline.required.size
  free_gaps = outline.figures.size - 1 - outline.required.size
  if free_boundaries == 0 or free_boundaries == free_gaps {
    [only] = legends else return false
    prove every other: Legend {
      if other.brief == brief { only.band_of == other.band_of }
    } by {
      one_grouping(outline, only, other)
    }

    return true
  }

  if free_boundaries == 1 and free_gaps == 2 {
    [a, b] = legends else return false
    prove every other: Legend {
      if other.brief == brief { a.band_of == other.band_of or b.band_of == other.band_of }
    } by {
      two_groupings(outline, a, b, other)
    }

    return true
  }

  legends.size == legends_wanted
}
