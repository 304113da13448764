// Works out a legend's fit from its own bands, to check the one that Python gives.
import big { Integer }
import ./legend { Legend }

data Fraction { top: Integer, bottom: Integer }

fn Fraction.plus(self, other: Fraction) -> Fraction {
  Fraction {
    top: @top.mul(other.bottom).add(other.top.mul(@bottom)),
    bottom: @bottom.mul(other.bottom),
  }
}

// Running totals for some figures. The square of one may have 36 digits.
data Totals { count: Int, sum: Integer, sum_of_squares: Integer }

fn Totals.new() -> Totals {
  Totals { count: 0, sum: Integer.from_int(0), sum_of_squares: Integer.from_int(0) }
}

fn Totals.add(edit self, figure: Int) {
  @count += 1
  @sum = @sum.add_int(figure)
  @sum_of_squares = @sum_of_squares.add(Integer.from_int(figure).mul_int(figure))
}

// Returns the sum of each figure's squared distance from their mean.
fn Totals.spread(self) -> Fraction {
  Fraction {
    top: @sum_of_squares.mul_int(@count).sub(@sum.mul(@sum)),
    bottom: Integer.from_int(@count),
  }
}

// Returns how many thousandths of a single band's spread the legend removes, rounded down.
pub fn fit_of(legend: Legend) -> Int {
  var all = Totals(), bands = List.filled_by(legend.bands.size, _ => Totals())
  for region, figure in legend.brief.figures {
    known = figure else continue
    all.add(known)
    bands[legend.band_of[region] else panic("a known figure has a band")].add(known)
  }

  whole = all.spread()
  if whole.top.is_zero() { return 1000 }

  var left = bands[0].spread()
  for band in bands[1..] { left = left.plus(band.spread()) }

  before = whole.top.mul(left.bottom)
  after = left.top.mul(whole.bottom)
  fit = before.sub(after).mul_int(1000).div_rounded(before, :down) else panic("no band is empty")
  fit.to_int() else panic("it's at most 1000")
}
