// The legends that an editor chooses from, or the reason that there can't be any.
import ./legend { Band, Brief, Legend, bands_between }
import ./search { PerMille, Search, Style }

// Why no legend can keep the rules.
pub type Obstacle =
  | no_figures
  | too_many_required(bands_needed: Int)
  | nothing_in(Band)  // The required boundaries alone leave this range with no figure.
  | too_few_figures(distinct: Int)

// Returns none if the brief can be met.
fn find_obstacle(brief: Brief) -> Obstacle? {
  distinct = Set.of(brief.known_figures()).keys()
  required = Set.of(brief.required).keys().sorted()
  if distinct.is_empty() { return :no_figures }

  for band in bands_between(required) {
    if not distinct.any(figure => band.holds(figure)) { return :nothing_in(band) }
  }

  if required.size >= brief.band_count { return :too_many_required(required.size + 1) }
  if distinct.size < brief.band_count { return :too_few_figures(distinct.size) }
  none
}

pub data Choice { legend: Legend, styles: List<Style>, fit: PerMille }

pub type Offer { pub readonly brief: Brief, pub readonly choices: List<Choice> }
  claim @choices.size >= 1
  claim every choice in @choices { choice.legend.brief == @brief }

// The search proposed nothing, or a legend that breaks a rule.
pub data WrongAnswer {}

pub fn Offer.new(brief: Brief) -> Offer {
  claim if succeeds { result.brief == brief }

  if find_obstacle(brief) is some(obstacle) { fail obstacle }
  :ok(proposals) = Search.propose(brief.known_figures(), brief.band_count, brief.required)
    else fail NoAnswer {}

  var choices = List<Choice>()
  for proposal in proposals {
    checked = Legend.checked(brief, proposal.boundaries) else fail WrongAnswer {}
    choices.push(Choice { legend: checked, styles: proposal.styles, fit: proposal.fit })
  }

  if choices.is_empty() { fail WrongAnswer {} }
  Offer { brief, choices }
}

// Returns true if the region's color depends on which legend is chosen.
pub fn Offer.is_contested(self, region: Int) -> Bool {
  require 0 <= region < @brief.figures.size
  claim result == any a in @choices {
    any b in @choices { a.legend.band_of[region] != b.legend.band_of[region] }
  }

  first = @choices[0].legend.band_of[region]
  @choices.any(choice => choice.legend.band_of[region] != first)
}
