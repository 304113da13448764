// Joins the regions to their figures and to the legends on offer.
import ./amounts { equals_chain }
import ./culprit { find_culprit }
import ./groupings { Obstacle, is_impossible }
import ./legend { BandCount, Brief }
import ./limit { Limits }
import ./offer { Offer }
import ./reading { as_read, spells }
import ./regions { Region }
import ./scale { Precision, Scale, TooManyDigits }
import ./typed { TypedNumber, as_typed }

pub type Atlas {
  pub readonly regions: List<Region>,
  pub readonly required: List<TypedNumber>,  // as the editor gave them
  pub readonly limits: Limits,
  pub readonly scale: Scale,
  pub readonly offer: Offer,
}
  claim @offer.brief.figures.size == @regions.size

  // Just the regions whose values are missing have no figure, and so no band.
  claim every at, region in @regions {
    (region.value is none) == (@offer.brief.figures[at] is none)
  }

  // Each figure is its own region's value, rounded.
  claim @scale.are_figures_of(@offer.brief.figures, @regions.map(region => region.value))

  // The required boundaries are the editor's, and none is dropped, moved or added.
  claim @scale.are_exactly(@offer.brief.required, @required.map(typed => typed.number))

  // Whichever legend she chooses, each is one of its boundaries.
  claim every typed in @required {
    every choice in @offer.choices {
      any boundary in choice.legend.boundaries {
        @scale.amount(boundary).equals(typed.number.amount())
      }
    }
  }

  // The limits are the editor's, and a share is of the regions that have a value.
  claim @limits.are_counted_by(@offer.brief.size_range, @offer.brief.known_count())

// Whichever legend she chooses, no band is outside her limits as she typed them, with no rounding.
pub proof fn keeps_typed_limits(map: Atlas, choice: Int, at: Int) {
  require 0 <= choice < map.offer.choices.size, 0 <= at < map.offer.brief.band_count

  spec brief = map.offer.brief
  spec band = map.offer.choices[choice].legend.bands[at]
  claim if map.limits.minimum is some(limit) {
    not limit.is_more_than(brief.count_in(band), brief.known_count())
  }

  claim if map.limits.maximum is some(limit) and not brief.has_one_figure_in(band) {
    not limit.is_less_than(brief.count_in(band), brief.known_count())
  }

  prove band == legend.band_at(map.offer.choices[choice].legend.boundaries, at)
  prove brief.is_within(brief.size_range, band)
  prove 0 < brief.count_in(band) <= brief.figures.size
}

// No legend can keep the rules. A band in `obstacle` is counted in the units of `scale`.
pub data Impossible { obstacle: Obstacle, scale: Scale, required: List<TypedNumber> }

pub fn Atlas.new(
  regions: [Region],
  precision: Precision,
  band_count: BandCount,
  required: [TypedNumber],
  limits: Limits,
) -> Atlas {
  claim if succeeds {
    result.regions == regions
      and result.scale.step == precision.exponent
      and result.offer.brief.band_count == band_count
      and result.required == required
      and result.limits == limits
  }

  // It's called impossible only if no boundaries would keep the rules for just what she asked.
  spec asked = required.map(typed => typed.number)
  claim if fails Impossible(_) {
    any Offer.new(brief) failed _ {
      is_impossible(brief)
        and brief.band_count == band_count
        and Scale(precision, asked)
          .are_figures_of(brief.figures, regions.map(region => region.value))
        and Scale(precision, asked).are_exactly(brief.required, asked)
        and limits.are_counted_by(brief.size_range, brief.known_count())
    }
  }

  boundaries = required.map(typed => typed.number)
  scale = Scale(precision, boundaries)
  (figures, required_units) = (
    scale.figures(regions.map(region => region.value)),
    scale.exactly(boundaries),
  ) catch TooManyDigits(long) {
    fail find_culprit(long, precision, required)
  }

  offer = Offer(Brief {
    figures,
    band_count,
    required: required_units,
    size_range: limits.as_size_range(figures.count(figure => figure is not none)),
  }) catch Obstacle(obstacle) {
    fail Impossible { obstacle, scale, required }
  }

  Atlas { regions, required, limits, scale, offer }
}

// Returns the region's printed figure, which is empty if its value is missing.
pub fn Atlas.figure_text(self, region: Int) -> Text {
  require 0 <= region < @regions.size
  claim @is_figure_text(result, region)

  figure = @offer.brief.figures[region] else return ""
  text = @scale.figure_text(figure)
  prove @is_figure_text(text, region) by {
    if as_read(text) is some(seen) and @regions[region].value is some(value) {
      equals_chain(seen, @scale.amount(figure), value.amount().rounded(@scale.step))
    }
  }

  text
}

// The text reads as the region's own value, rounded, which is the figure that decided its bands.
pub spec fn Atlas.is_figure_text(self, text: [u8], region: Int) -> Bool {
  require 0 <= region < @regions.size

  value = @regions[region].value else return text == ""
  spells(text, value.amount().rounded(@scale.step))
    and @offer.brief.figures[region] is some(figure)
    and spells(text, @scale.amount(figure))
}

// Returns the regions with the lowest and the highest figure.
pub fn Atlas.extreme_regions(self) -> (Int, Int) {
  // Each has a figure, no region's is beyond theirs, and no region before either shares its figure.
  spec figures = @offer.brief.figures
  claim 0 <= result.0 < figures.size and 0 <= result.1 < figures.size
  claim figures[result.0] is some(low)
    and figures[result.1] is some(high)
    and every at, figure in figures {
      if figure is some(own) {
        low <= own <= high and (at >= result.0 or own > low) and (at >= result.1 or own < high)
      }
    }

  known = @offer.brief.known_figures()
  lowest = @offer.brief.figures.find(known.min()) else panic("no band is empty")
  highest = @offer.brief.figures.find(known.max()) else panic("no band is empty")
  (lowest, highest)
}

pub data Crowd { figure: Int, regions: Int }

// Returns the figures that more regions share than the maximum, lowest first.
pub fn Atlas.crowds(self) -> List<Crowd> {
  @offer.brief.known_figures()
    .sorted()
    .chunks_by(figure => figure)
    .map(run => Crowd { figure: run[0], regions: run.size })
    .filter(crowd => crowd.regions > @offer.brief.size_range.max_regions)
}

// A required boundary usually means something, such as "above average". This returns those that
// have the region's value on one side and its printed figure on the other, lowest first.
pub fn Atlas.rounded_across(self, region: Int) -> List<TypedNumber> {
  value = @regions[region].value else return []
  figure = @offer.brief.figures[region] else panic("a known value has a figure")
  crossed = @offer.brief.required.filter(
    boundary => value.is_below(@scale.number(boundary)) != (figure < boundary)
  )
  Set.of(crossed)
    .keys()
    .sorted()
    .map(boundary => as_typed(@required, @scale.number(boundary)) else panic("it's required"))
}
