"""The Python side of search.stet.

The distinct figures are put in order, and a legend is a set of cuts between them. Cut i comes
before figure i. Every number in that gap groups the figures in the same way, so each cut has just
one boundary worth trying: a required one, or else the roundest.

A legend's spread is the sum of each figure's squared distance from its band's mean. Its cost is
its spread, plus a price for each point of its boundaries' roughness.
"""
from bisect import bisect_left, bisect_right
from collections import Counter
from fractions import Fraction
from heapq import heappop, heappush
from itertools import accumulate, pairwise

from stet import Proposal, Style

LEGENDS_OFFERED = 3

# What a point of roughness on every boundary costs, as a share of the least possible spread.
BALANCED_WEIGHT = Fraction(1, 10)
ROUNDEST_WEIGHT = Fraction(1, 2)


def roundest_between(low, high):
    """Returns the roundest number above low and up to high, and of those the nearest the middle."""
    for zeros in reversed(range(len(str(max(abs(low), abs(high)))) + 1)):
        for step in (5 * 10**zeros, 10**zeros):
            first, last = low // step + 1, high // step
            if first <= last:
                middle = round(Fraction(low + high, 2 * step))
                return min(max(middle, first), last) * step
    raise ValueError("low has to be below high")


def roughness(boundary):
    """Counts 2 for each significant digit after the first, but 1 if that's a final 5."""
    extra_digits = str(abs(boundary)).rstrip("0")[1:]
    return 2 * len(extra_digits) - extra_digits.endswith("5")


class Groupings:
    """The ways to cut some figures into a number of bands, keeping the required boundaries and limits."""

    def __init__(self, figures, band_count, required, min_regions, max_regions):
        tally = sorted(Counter(figures).items())
        distinct = [figure for figure, _ in tally]
        self.band_count = band_count
        self.size = len(distinct)
        self.counts = [0, *accumulate(count for _, count in tally)]
        self.sums = [0, *accumulate(figure * count for figure, count in tally)]
        self.sum_of_squares = sum(figure * figure for figure in figures)

        required_at = {bisect_left(distinct, boundary): boundary for boundary in required}
        roundest_at = {cut: roundest_between(*gap) for cut, gap in enumerate(pairwise(distinct), 1)}
        self.required_cuts = set(required_at)
        self.boundary_at = roundest_at | required_at
        self.roughness_at = {cut: roughness(boundary) for cut, boundary in self.boundary_at.items()}

        # For each end, the limits let a band start from first_start up to, but not at, stop_start.
        # A band of one figure may pass the maximum.
        self.stop_start = [bisect_right(self.counts, count - min_regions) for count in self.counts]
        self.first_start = [
            min(bisect_left(self.counts, count - max_regions), end - 1)
            for end, count in enumerate(self.counts)
        ]

    def spread(self, cuts):
        return self.sum_of_squares - sum(
            Fraction((self.sums[end] - self.sums[start]) ** 2, self.counts[end] - self.counts[start])
            for start, end in pairwise([0, *cuts, self.size])
        )

    def cost(self, cuts, price):
        return self.spread(cuts) + price * sum(self.roughness_at[cut] for cut in cuts)

    def cheapest(self, price, kept=(), banned=()):
        """Returns the cuts of the cheapest legend with every kept cut and no banned one, or None."""
        # After each pass, `costs` has the least cost of that many bands for each place where they
        # can end. It leaves out sum_of_squares, which is the same for every legend.
        costs = {0: Fraction(0)}
        starts_by_band = []
        walls = [0, *sorted(self.required_cuts.union(kept)), self.size]
        for bands_left in reversed(range(self.band_count)):
            # The bands that are left need a figure each, and the last band takes all the rest.
            last_end = self.size - bands_left
            first_end = 1 if bands_left else self.size
            new_costs, start_of = {}, {}
            for low, high in pairwise(walls):  # No band may cross a wall.
                starts = [cut for cut in range(low, high) if cut in costs and cut not in banned]
                if not starts:
                    continue
                ends = range(max(starts[0] + 1, first_end), min(high, last_end) + 1)
                for end, start, cost in self.best_starts(costs, starts, ends):
                    start_of[end] = start
                    new_costs[end] = cost + price * self.roughness_at[end] if bands_left else cost
            costs = new_costs
            starts_by_band.append(start_of)

        if self.size not in costs:
            return None
        cuts = [self.size]
        for start_of in reversed(starts_by_band[1:]):
            cuts.append(start_of[cuts[-1]])
        return tuple(reversed(cuts[1:]))

    def best_starts(self, costs, starts, ends):
        """Yields each end that a band can have, with that band's best start and the cost so far.

        A later end never has an earlier best start, so solving the middle end splits the starts
        between the two halves. That takes n log n steps, where trying every pair would take n².
        It holds within the limits too, since a later end never has an earlier first or last start.
        """
        counts, sums = self.counts, self.sums
        first_start, stop_start = self.first_start, self.stop_start
        options = [(*costs[start].as_integer_ratio(), counts[start], sums[start]) for start in starts]
        pending = [(ends, 0, len(starts))]
        while pending:
            some_ends, first, stop = pending.pop()
            if not some_ends:
                continue
            middle = len(some_ends) // 2
            end = some_ends[middle]
            low = bisect_left(starts, first_start[end], first, stop)
            high = bisect_left(starts, stop_start[end], first, stop)
            if low >= high:  # No band can end here, but the limits still split the starts.
                pending.append((some_ends[:middle], first, high))
                pending.append((some_ends[middle + 1 :], low, stop))
                continue

            # A band adds -total²/count. Reducing each candidate to a Fraction would take most of
            # the run's time, so they're compared by cross-multiplying, starting from infinity.
            best, best_top, best_bottom = None, 1, 0
            count_to_end, sum_to_end = counts[end], sums[end]
            for at in range(low, high):
                top, bottom, count_before, sum_before = options[at]
                count, total = count_to_end - count_before, sum_to_end - sum_before
                top, bottom = top * count - total * total * bottom, bottom * count
                if top * best_bottom < best_top * bottom:
                    best, best_top, best_bottom = at, top, bottom

            yield end, starts[best], Fraction(best_top, best_bottom)
            pending.append((some_ends[:middle], first, best + 1))
            pending.append((some_ends[middle + 1 :], best, stop))

    def runners_up(self, winner, price):
        """Yields the cuts of every legend but the cheapest, which is `winner`, in order of cost.

        This is Lawler's method. The legends that differ from one that's been found are divided up
        by the first of its cuts that they lack, and each part's cheapest waits in a heap.
        """
        waiting = []
        cuts, kept, banned = winner, (), ()
        while True:
            for cut in cuts:
                if cut in self.required_cuts or cut in kept:
                    continue
                rival = self.cheapest(price, kept, (*banned, cut))
                if rival is not None:
                    heappush(waiting, (self.cost(rival, price), rival, kept, (*banned, cut)))
                kept = (*kept, cut)
            if not waiting:
                return
            _, cuts, kept, banned = heappop(waiting)
            yield cuts

    def proposal(self, cuts, styles):
        whole = self.spread(())
        fit = 1 - self.spread(cuts) / whole if whole else 1
        return Proposal([self.boundary_at[cut] for cut in cuts], styles, int(1000 * fit))


def propose(
    figures: list[int], band_count: int, required: list[int], min_regions: int, max_regions: int
) -> list[Proposal]:
    groupings = Groupings(figures, band_count, required, min_regions, max_regions)
    tightest = groupings.cheapest(price=0)
    full_price = groupings.spread(tightest) / max(band_count - 1, 1)
    balanced = groupings.cheapest(full_price * BALANCED_WEIGHT)
    roundest = groupings.cheapest(full_price * ROUNDEST_WEIGHT)

    # If they tie, the balanced legend is at least as round.
    if groupings.spread(balanced) == groupings.spread(tightest):
        tightest = balanced

    styles_of = {}
    for style, cuts in [(Style.balanced, balanced), (Style.tightest, tightest), (Style.roundest, roundest)]:
        styles_of.setdefault(cuts, []).append(style)

    # Where the styles agree, the next best balanced legends make up the number.
    runners_up = groupings.runners_up(balanced, full_price * BALANCED_WEIGHT)
    while len(styles_of) < LEGENDS_OFFERED and (cuts := next(runners_up, None)) is not None:
        styles_of.setdefault(cuts, [])
    return [groupings.proposal(cuts, styles) for cuts, styles in styles_of.items()]
