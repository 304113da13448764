import ./legend { Band, SizeRange }
import ./search { Proposal }

fn brief(band_count: Int, required: List<Int> = []) -> Brief {
  Brief { figures: [10, 20, none, 20, 30], band_count, required }
}

// Either way to cut the brief's figures in two removes two thirds of their spread.
fn proposing(boundaries: List<Int>, styles: List<Style> = []) -> Proposal {
  Proposal { boundaries, styles, fit: 666 }
}

test "each obstacle is named" {
  expect Offer(Brief { figures: [none], band_count: 1, required: [] }) fails Obstacle.no_figures
  expect Offer(brief(4)) fails Obstacle.too_few_figures(3)
  expect Offer(brief(2, [15, 25])) fails Obstacle.too_many_required(3)
  expect Offer(brief(2, [10])) fails Obstacle.nothing_in(Band { from: none, below: 10 })
  expect Offer(brief(2, [31])) fails Obstacle.nothing_in(Band { from: 31, below: none })
  expect Offer(brief(3, [20, 11])) fails Obstacle.nothing_in(Band { from: 11, below: 20 })
}

test "a boundary that's required twice counts once" {
  expect Offer(brief(2, [17, 17])).choices[0].legend.bands[1].from == 17
}

// Returns the numbers from 0 to 4 whose bits are set.
fn members(bits: Int) -> List<Int> { [0, 1, 2, 3, 4].filter(at => (bits >> at) % 2 == 1) }

test "a small brief gets three groupings or all there are, and is refused if there's none" {
  for figure_bits in 0..32 {
    for required_bits in 0..32 {
      for band_count in 1..=6 {
        figures: List<Int?> = members(figure_bits).map(figure => some(figure))
        small = Brief { figures, band_count, required: members(required_bits) }
        possible = List
          .filled_by(32, bits => members(bits))
          .filter_map(boundaries => Legend.checked(small, boundaries))
        ways = Set.of(possible.map(legend => legend.band_of)).size
        if ways > 0 {
          expect Offer(small).choices.size == min(ways, 3)
        } else {
          expect Offer(small) fails Obstacle(_)
        }
      }
    }
  }
}

test "a wrong answer from Python is never offered" {
  Search.propose.answer_next(:ok([proposing([15], Style.all), proposing([25])]))
  expect Offer(brief(2, [15])) fails WrongAnswer {}

  Search.propose.answer_next(:ok([]))
  expect Offer(brief(each(1, 2, 3))) fails WrongAnswer {}
}

test "legends that group the regions alike aren't offered" {
  Search.propose.answer_next(:ok([proposing([15], Style.all), proposing([each(15, 20)])]))
  expect Offer(brief(2)) fails WrongAnswer {}
}

// Has the next search give Python's real answer to this brief, after `spoil` has changed it.
fn answer_wrongly(asked: Brief, spoil: fn(edit List<Proposal>)) {
  :ok(found) = Search.propose(
    asked.known_figures(),
    asked.band_count,
    asked.required,
    asked.size_range.min_regions,
    asked.size_range.max_regions,
  ) else panic("Python answers")
  var proposals = found
  spoil(edit proposals)
  Search.propose.answer_next(:ok(proposals))
}

test "Python can't leave out a legend, whether two, three or four exist" {
  figures: List<Int?> = [10, 20, 30, 40, 50]
  asked = Brief { figures: figures[..each(3, 4, 5)], band_count: 2, required: [] }
  left_out = each(1, 2)
  answer_wrongly(asked, (edit found) => found.truncate(found.size - left_out))
  expect Offer(asked) fails WrongAnswer {}
}

fn six_figures(sizes: SizeRange) -> Brief {
  Brief { figures: [1, 2, 3, 4, 5, 60], band_count: 2, required: [], size_range: sizes }
}

test "limits can leave fewer than three legends" {
  expect Offer(six_figures(SizeRange { min_regions: 3 })).choices.size == 1
  expect Offer(six_figures(SizeRange { max_regions: 3 })).choices.size == 1
  expect Offer(six_figures(SizeRange { max_regions: 4 })).choices.size == 3
}

test "Python can't ignore the limits" {
  answer_wrongly(six_figures(SizeRange {}), (edit _found) => {})
  sizes = each(SizeRange { min_regions: 2 }, SizeRange { max_regions: 4 })
  expect Offer(six_figures(sizes)) fails WrongAnswer {}
}

test "Python can't leave out a legend that keeps the limits" {
  asked = six_figures(SizeRange { max_regions: 4 })
  kept = each(0, 1, 2)
  answer_wrongly(asked, (edit found) => found.truncate(kept))
  expect Offer(asked) fails WrongAnswer {}
}

test "a fit that isn't the legend's own is never offered" {
  (at, fit) = (each(0, 1), each(0, 665, 667, 1000))
  answer_wrongly(brief(2), (edit found) => found[at].fit = fit)
  expect Offer(brief(2)) fails WrongAnswer {}
}

test "styles can't be dropped, repeated or put on a legend that plainly isn't theirs" {
  wrong: List<(List<Style>, List<Style>)> = [
    ([:balanced, :tightest], []),
    ([:balanced, :tightest, :roundest], [:roundest]),
    ([:tightest, :roundest], [:balanced]),
    ([:balanced, :roundest], [:tightest]),
  ]
  (first, second) = wrong[each(0..4)]
  uneven = Brief { figures: [10, 20, 90], band_count: 2, required: [] }
  answer_wrongly(uneven, (edit found) => {
    found[0].styles = first
    found[1].styles = second
  })

  expect Offer(uneven) fails WrongAnswer {}
}

test "the regions between two legends' boundaries are contested" {
  Search.propose.answer_next(:ok([proposing([15], Style.all), proposing([25])]))
  offer = Offer(brief(2))
  expect [0, 1, 2, 3, 4].filter(region => offer.is_contested(region)) == [1, 3]
}
