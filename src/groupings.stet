// Works out whether a brief can be met, and in how many ways, by counting and with no search.
part proofs/groupings

import ./legend {
  Band, Brief, Legend, SizeRange, admits, band_at, bands_between, is_between, keeps_basic_rules,
  keeps_rules, keeps_rules_with,
}
import ./paths { Starts, are_ranges, count_paths, is_path, none_is_missed, ways_to }
import ./search { legends_wanted }

// Why no legend can keep the rules.
pub type Obstacle =
  | no_figures
  | too_many_required(bands_needed: Int)
  | nothing_in(Band)  // The required boundaries alone leave this range with no figure.
  | too_few_figures(distinct: Int)
  | minimum_too_high(largest: Int)  // the largest that could be kept with no maximum
  | maximum_too_low(smallest: Int)  // the smallest that can be kept along with the minimum

pub spec fn is_impossible(brief: Brief) -> Bool {
  every boundaries: List<Int> { not keeps_rules(brief, boundaries) }
}

// No legend would keep the rules if the brief had this size range in place of its own.
pub spec fn is_impossible_with(brief: Brief, sizes: SizeRange) -> Bool {
  every boundaries: List<Int> { not keeps_rules_with(brief, sizes, boundaries) }
}

pub spec fn rules_out_minimums_above(brief: Brief, largest: Int) -> Bool {
  every sizes: SizeRange {
    if sizes.min_regions > largest { is_impossible_with(brief, sizes) }
  }
}

pub spec fn rules_out_maximums_below(brief: Brief, smallest: Int) -> Bool {
  every sizes: SizeRange {
    if sizes.min_regions == brief.size_range.min_regions and sizes.max_regions < smallest {
      is_impossible_with(brief, sizes)
    }
  }
}

// A brief's figures and required boundaries, each in order and with no repeats.
//
// A cut is a place where a band can start or end. Cut i comes before `figures[i]`, and the last
// comes after them all. `below` has the number of regions below each cut.
type Outline { brief: read Brief, figures: List<Int>, required: List<Int>, below: List<Int> }
  claim is_rising(@figures) and is_rising(@required)
  claim every figure in @figures { @brief.figures.has(figure) }
  claim every figure in @brief.figures {
    if figure is some(known) { @figures.has(known) }
  }
  claim every boundary in @required { @brief.required.has(boundary) }
  claim every boundary in @brief.required { @required.has(boundary) }
  claim @below.size == @figures.size + 1 and @below.is_sorted()
  claim every at, count in @below {
    count == @brief.count_in(Band { from: none, below: @figures.get(at) })
  }

fn Outline.new(brief: Brief) -> Outline {
  claim result.brief == brief

  known = brief.known_figures().sorted()
  figures = distinct(known)
  below = figures.map(figure => known.partition_point(each => each < figure)) + [known.size]
  prove every at, count in below {
    count == brief.count_in(Band { from: none, below: figures.get(at) })
  } by {
    counts_lower_figures(brief, known, figures.get(at), count)
  }

  Outline { brief, figures, required: distinct(brief.required), below }
}

spec fn is_rising(numbers: [Int]) -> Bool {
  every j in 0..numbers.size {
    every i in 0..j { numbers[i] < numbers[j] }
  }
}

fn distinct(numbers: [Int]) -> List<Int> {
  claim is_rising(result)
  claim every number in result { numbers.has(number) }
  claim every number in numbers { result.has(number) }

  var rising = numbers.sorted()
  rising.dedup()
  rising
}

// Returns the cuts at which a band may start, if it ends at the cut `end`.
fn Outline.starts_for(self, sizes: SizeRange, end: Int) -> Starts {
  require 0 <= end <= @figures.size
  claim covers_starts(self, sizes, end, result)

  if end == 0 { return Starts { first: 0, stop: 0 } }

  // A band of one figure may pass the maximum.
  small_enough = @below[..end - 1].partition_point(count => @below[end] - count > sizes.max_regions)
  stop = @below[..end].partition_point(count => @below[end] - count >= sizes.min_regions)
  Starts { first: min(max(small_enough, @wall_before(end)), stop), stop }
}

// No band may cross a required boundary. Returns the last cut before `end` that has one, or else 0.
fn Outline.wall_before(self, end: Int) -> Int {
  require 0 < end <= @figures.size
  claim every start in 0..end {
    if crosses_no_wall(self, start, end) { result <= start }
  }

  passed = @required.partition_point(boundary => boundary <= @figures[end - 1])
  if passed == 0 {
    0
  } else {
    @figures.partition_point(figure => figure < @required[passed - 1])
  }
}

// Counts the groupings that keep this size range, up to legends_wanted. It's exact if the brief
// can be met without limits, and is never too low.
fn Outline.count_groupings(self, sizes: SizeRange) -> Int {
  claim if result <= 0 { is_impossible_with(@brief, sizes) }
  claim is_never_too_low(self, sizes, result)

  starts = List.filled_by(@below.size, end => @starts_for(sizes, end))
  proof paths_count_groupings(self, sizes, starts)
  count_paths(starts, @brief.band_count)
}

// Returns none if the brief can be met.
pub fn find_obstacle(brief: Brief) -> Obstacle? {
  // A request is refused only if no boundaries at all would keep the rules.
  claim if result is not none { is_impossible(brief) }

  // The advice never gives up more of a limit than it has to.
  claim if result is some(:minimum_too_high(largest)) { rules_out_minimums_above(brief, largest) }
  claim if result is some(:maximum_too_low(smallest)) { rules_out_maximums_below(brief, smallest) }

  outline = Outline(brief)
  figures = outline.figures
  required = outline.required
  prove every boundaries: List<Int> {
    if keeps_rules(brief, boundaries) { required.size < brief.band_count <= figures.size }
  } by {
    band_count_fits(outline, boundaries)
  }

  if figures.is_empty() { return :no_figures }

  for at, band in bands_between(required) {
    if not figures.any(figure => band.holds(figure)) {
      prove every boundaries: List<Int> {
        if keeps_rules(brief, boundaries) {
          any figure in figures { is_between(required, at, figure) }
        }
      } by {
        required_band_has_figure(outline, boundaries, at)
      }

      return :nothing_in(band)
    }
  }

  if required.size >= brief.band_count { return :too_many_required(required.size + 1) }
  if figures.size < brief.band_count { return :too_few_figures(figures.size) }

  sizes = brief.size_range
  if sizes.allows_any_size() or outline.can_keep(sizes) { return none }
  if not outline.can_keep(SizeRange { min_regions: sizes.min_regions }) {
    return :minimum_too_high(outline.largest_minimum())
  }

  :maximum_too_low(outline.smallest_maximum())
}

fn Outline.can_keep(self, sizes: SizeRange) -> Bool {
  claim result or is_impossible_with(@brief, sizes)

  @count_groupings(sizes) > 0
}

// The brief's own minimum can't be kept, and a minimum of 1 can.
fn Outline.largest_minimum(self) -> Int {
  proved require is_impossible_with(@brief, SizeRange {
    min_regions: @brief.size_range.min_regions,
  })

  claim rules_out_minimums_above(@brief, result)

  var kept = 1, broken = @brief.size_range.min_regions
  while broken - kept > 1 {
    middle = kept + (broken - kept) / 2
    if @can_keep(SizeRange { min_regions: middle }) { kept = middle } else { broken = middle }
  }

  kept
}

// The brief's own maximum can't be kept, and a maximum of all the regions can.
fn Outline.smallest_maximum(self) -> Int {
  proved require is_impossible_with(@brief, @brief.size_range)
  claim rules_out_maximums_below(@brief, result)

  var broken = @brief.size_range.max_regions, kept = @below[@figures.size]
  while kept - broken > 1 {
    middle = broken + (kept - broken) / 2
    if @can_keep(SizeRange { ..@brief.size_range, max_regions: middle }) {
      kept = middle
    } else {
      broken = middle
    }
  }

  kept
}

pub spec fn all_differ(legends: [Legend]) -> Bool { legends.all_distinct(legend => legend.band_of) }

// Any legend for this brief groups the regions as one of these does.
pub spec fn is_every_grouping(brief: Brief, legends: [Legend]) -> Bool {
  every other: Legend {
    if other.brief == brief {
      any legend in legends { legend.band_of == other.band_of }
    }
  }
}

// Returns true if the legends each group the regions differently, and there are as many as are
// wanted or as many as there can be.
pub fn is_full_choice(brief: Brief, legends: [Legend]) -> Bool {
  proved require every legend in legends { legend.brief == brief }
  claim if result {
    1 <= legends.size <= legends_wanted
      and all_differ(legends)
      and (legends.size == legends_wanted or is_every_grouping(brief, legends))
  }

  for at, legend in legends {
    if legends[..at].any(earlier => earlier.band_of == legend.band_of) { return false }
  }

  if legends.size == legends_wanted { return true }
  if not 1 <= legends.size < legends_wanted { return false }

  // Counting only stops at legends_wanted, so a lower count leaves no grouping out.
  outline = Outline(brief)
  if legends.size != outline.count_groupings(brief.size_range) { return false }

  // There are at most two legends here. If legends_wanted is raised, this proof has to grow.
  prove every other: Legend {
    if other.brief == brief {
      legends[0].band_of == other.band_of or legends[legends.size - 1].band_of == other.band_of
    }
  } by {
    no_other_grouping(outline, legends[0], legends[legends.size - 1], other, legends.size)
  }

  true
}
