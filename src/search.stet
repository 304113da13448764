// Proposes boundaries. search.py answers the port, by dynamic programming with `fractions`.

// search.py has its own copy, LEGENDS_OFFERED. If they differ, is_full_choice refuses its answers.
pub const legends_wanted = 3

// How much a legend gives up in tight groups to get round numbers.
pub type Style = balanced | tightest | roundest

pub type PerMille = Int where 0 <= it <= 1000

pub data Proposal {
  boundaries: List<Int>,
  styles: List<Style>,  // those for which it's the best, or none for a runner-up
  fit: PerMille,        // the share of the figures' variance that lies between bands, rounded down
}

pub port Search {
  // Returns three legends that each group the figures differently, or as many as there are, with
  // the balanced one first. The caller makes sure that one exists. Only legends that keep the
  // limits count, and a band whose figures are all equal may pass `max_regions`.
  propose(
    figures: [Int],
    band_count: Int,
    required: [Int],
    min_regions: Int,
    max_regions: Int,
  ) readonly within forever -> List<Proposal>
}
