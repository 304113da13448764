// Works out whether a brief can be met, by counting and with no search.
part proofs/groupings

import ./legend { Band, Brief, admits, bands_between, is_between, keeps_rules }

// Why no legend can keep the rules.
pub type Obstacle =
  | no_figures
  | too_many_required(bands_needed: Int)
  | nothing_in(Band)  // The required boundaries alone leave this range with no figure.
  | too_few_figures(distinct: Int)

pub spec fn is_impossible(brief: Brief) -> Bool {
  every boundaries: List<Int> { not keeps_rules(brief, boundaries) }
}

// A brief's figures and required boundaries, each in order and with no repeats.
type Outline { brief: read Brief, figures: List<Int>, required: List<Int> }
  claim is_rising(@figures) and is_rising(@required)
  claim every figure in @figures { @brief.figures.has(figure) }
  claim every figure in @brief.figures {
    if figure is some(known) { @figures.has(known) }
  }
  claim every boundary in @required { @brief.required.has(boundary) }
  claim every boundary in @brief.required { @required.has(boundary) }

fn Outline.new(brief: Brief) -> Outline {
  claim result.brief == brief

  Outline { brief, figures: distinct(brief.known_figures()), required: distinct(brief.required) }
}

spec fn is_rising(numbers: [Int]) -> Bool {
  every j in 0..numbers.size {
    every i in 0..j { numbers[i] < numbers[j] }
  }
}

fn distinct(numbers: [Int]) -> List<Int> {
  claim is_rising(result)
  claim every number in result { numbers.has(number) }
  claim every number in numbers { result.has(number) }

  var rising = numbers.sorted()
  rising.dedup()
  rising
}

// Returns none if the brief can be met.
pub fn find_obstacle(brief: Brief) -> Obstacle? {
  // A request is refused only if no boundaries at all would keep the rules.
  claim if result is not none { is_impossible(brief) }

  outline = Outline(brief)
  figures = outline.figures
  required = outline.required
  prove every boundaries: List<Int> {
    if keeps_rules(brief, boundaries) { required.size < brief.band_count <= figures.size }
  } by {
    band_count_fits(outline, boundaries)
  }

  if figures.is_empty() { return :no_figures }

  for at, band in bands_between(required) {
    if not figures.any(figure => band.holds(figure)) {
      prove every boundaries: List<Int> {
        if keeps_rules(brief, boundaries) {
          any figure in figures { is_between(required, at, figure) }
        }
      } by {
        required_band_has_figure(outline, boundaries, at)
      }

      return :nothing_in(band)
    }
  }

  if required.size >= brief.band_count { return :too_many_required(required.size + 1) }
  if figures.size < brief.band_count { return :too_few_figures(figures.size) }
  none
}
