// These tests compare the counting with a model that tries every grouping.
import random

// Each band has how many regions share each of its figures.
type Grouping = List<List<Int>>

fn every_grouping(brief: Brief) -> List<Grouping> {
  runs = brief.known_figures().sorted().chunks_by(figure => figure).map(run => (run[0], run.size))
  var found = List<Grouping>()
  for bits in 0..1 << (runs.size - 1) {
    var bands: Grouping = [[runs[0].1]], placed = 0
    for at in 1..runs.size {
      if (bits >> (at - 1)) % 2 == 1 {
        bands.push([])
        placed += Int(brief.required.any(boundary => runs[at - 1].0 < boundary <= runs[at].0))
      }

      bands[bands.size - 1].push(runs[at].1)
    }

    if bands.size == brief.band_count and placed == Set.of(brief.required).size {
      found.push(bands)
    }
  }

  found
}

fn ways(groupings: [Grouping], least: Int, most: Int) -> Int {
  groupings.count(
    bands => bands.all(band => band.sum() >= least and (band.sum() <= most or band.size == 1))
  )
}

// Figures are often shared, and a required boundary is on a figure, between two or past them all.
fn draw_brief(edit rng: random.Rng) -> Brief {
  var figures: List<Int?> = [none]
  for _ in 0..1 + rng.below(10) {
    figure = 2 * rng.below(12) - 8
    figures.grow_by([1, 1, 1, 2, 3, 6][rng.below(6)], figure)
  }

  rng.shuffle(edit figures)
  required = List.filled_by([0, 0, 1, 1, 2][rng.below(5)], _ => rng.below(20) - 6)
  Brief { figures, band_count: max(required.size + rng.below(5), 1), required }
}

test "any limits get the right count of groupings, or the right reason and advice" (seed: u64) {
  var rng = random.new(seed)
  unlimited = draw_brief(edit rng)
  groupings = every_grouping(unlimited)
  all_limits = List.filled_by(unlimited.figures.size, at => at + 1) + [Int.max_value()]
  for least in all_limits {
    for most in all_limits {
      brief = Brief { ..unlimited, size_range: SizeRange { min_regions: least, max_regions: most } }
      obstacle = find_obstacle(brief)
      if groupings.is_empty() {
        expect obstacle is not none and obstacle == find_obstacle(unlimited)
        continue
      }

      expect Outline(brief).count_groupings(brief.size_range)
        == min(ways(groupings, least, most), 3)
      if ways(groupings, least, most) > 0 {
        expect obstacle is none
      } else if ways(groupings, least, Int.max_value()) == 0 {
        largest = all_limits.last_where(limit => ways(groupings, limit, Int.max_value()) > 0)
        expect obstacle is some(:minimum_too_high(advice)) and advice == largest
      } else {
        smallest = all_limits.first_where(limit => ways(groupings, least, limit) > 0)
        expect obstacle is some(:maximum_too_low(advice)) and advice == smallest
      }
    }
  }
}
