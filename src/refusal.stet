// Gives each way that a run can fail its exit code and its message. The other modules only report
// facts, except that file_problem.stet words what's wrong with a file.
import io
import ./atlas { Impossible }
import ./culprit { Culprit }
import ./file_problem { Problem }
import ./labels { half_open_label }

pub type Refusal =
  | impossible(Impossible)
  | unreadable_file(io.Error)
  | bad_file(Problem)
  | too_many_digits(Culprit)
  | wrong_rounding
  | wrong_search
  | no_answer
  | crashed
  | lost_output(io.Error)

pub fn Refusal.exit_code(self) -> u8 {
  match self {
    :impossible(_) => 1
    :unreadable_file(_) | :bad_file(_) | :too_many_digits(_) => 2
    :wrong_rounding | :wrong_search | :no_answer | :crashed | :lost_output(_) => 3
  }
}

pub fn Refusal.message(self) -> Text {
  match self {
    :impossible(why) => "no legend is possible: {explain_impossible(why)}"
    :unreadable_file(error) => "{error}"
    :bad_file(problem) => "{problem}"
    :too_many_digits(:long_number(number, unit)) =>
      "{number} has more than 18 digits when it's counted in steps of {unit}"
    :too_many_digits(:fine_boundary(boundary)) => "the required boundary {boundary} takes a figure or boundary past 18 digits. Give it with fewer places"
    :wrong_rounding => "the rounding was wrong, so nothing is offered"
    :wrong_search => "the search broke a rule, so nothing is offered"
    :no_answer => "Python didn't answer"
    :crashed => "the run broke down, so nothing is offered"
    :lost_output(error) => "the output is incomplete: {error}"
  }
}

fn explain_impossible(why: Impossible) -> Text {
  match why.obstacle {
    :no_figures => "no region has a value"
    :too_many_required(needed) => "the required boundaries need at least {needed} bands"
    :nothing_in(band) => {
      // This band's boundaries are all required, so they keep their typed places.
      label = half_open_label(band, why.scale, why.required, min_places: 0)
      "no printed figure is in \"{label}\", so a required boundary leaves a band empty"
    }
    :too_few_figures(distinct) => "the printed figures can fill only {distinct.with_noun("band")}, since equal ones share a band"
    :minimum_too_high(largest) =>
      "the minimum number of regions in a band can't be kept. Try --min-regions {largest}"
    :maximum_too_low(smallest) =>
      "the maximum number of regions in a band can't be kept. Try --max-regions {smallest}"
  }
}
