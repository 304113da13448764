// The legends that an editor chooses from, or the reason that there can't be any.
import ./fit { fit_of }
import ./groupings { Obstacle, find_obstacle, is_full_choice, is_impossible }
import ./legend { Brief, Legend }
import ./search { PerMille, Search, Style }

pub data Choice { legend: Legend, styles: List<Style>, fit: PerMille }

pub type Offer { pub readonly brief: Brief, pub readonly choices: List<Choice> }
  claim 1 <= @choices.size <= 3
  claim every choice in @choices { choice.legend.brief == @brief }
  claim every choice in @choices { choice.fit == fit_of(choice.legend) }
  claim has_sound_styles(@choices)

  // No two legends group the regions alike.
  claim @choices.all_distinct(choice => choice.legend.band_of)

  // Fewer than three are offered only if there's no other way to group the regions.
  claim every other: Legend {
    if @choices.size < 3 and other.brief == @brief {
      any choice in @choices { choice.legend.band_of == other.band_of }
    }
  }

// Each style names one legend, the balanced one is first, and none fits better than the tightest.
// Whether each is the best of its style would take another search to tell.
fn has_sound_styles(choices: [Choice]) -> Bool {
  styles = choices.flat_map(choice => choice.styles)
  Style.all.all(style => styles.count(each => each == style) == 1)
    and choices.first() is some(first)
    and first.styles.has(:balanced)
    and choices.first_where(choice => choice.styles.has(:tightest)) is some(tightest)
    and choices.all(choice => choice.fit <= tightest.fit)
}

// What the search proposed would break one of the claims of a Legend or an Offer.
pub data WrongAnswer {}

pub fn Offer.new(brief: Brief) -> Offer {
  claim if succeeds { result.brief == brief }
  claim if fails Obstacle(_) { is_impossible(brief) }

  if find_obstacle(brief) is some(obstacle) { fail obstacle }
  :ok(proposals) = Search.propose(
    brief.known_figures(),
    brief.band_count,
    brief.required,
    brief.size_range.min_regions,
    brief.size_range.max_regions,
  ) else fail NoAnswer {}

  var choices = List<Choice>()
  for proposal in proposals {
    checked = Legend.checked(brief, proposal.boundaries) else fail WrongAnswer {}
    if proposal.fit != fit_of(checked) { fail WrongAnswer {} }
    choices.push(Choice { legend: checked, styles: proposal.styles, fit: proposal.fit })
  }

  if not is_full_choice(brief, choices.map(choice => choice.legend)) { fail WrongAnswer {} }
  if not has_sound_styles(choices) { fail WrongAnswer {} }
  Offer { brief, choices }
}

// Two of the legends give the region different colors.
pub spec fn Offer.depends_on_choice(self, region: Int) -> Bool {
  0 <= region < @brief.figures.size and any a in @choices {
    any b in @choices { a.legend.band_of[region] != b.legend.band_of[region] }
  }
}

pub fn Offer.is_contested(self, region: Int) -> Bool {
  require 0 <= region < @brief.figures.size
  claim result == @depends_on_choice(region)

  first = @choices[0].legend.band_of[region]
  @choices.any(choice => choice.legend.band_of[region] != first)
}
