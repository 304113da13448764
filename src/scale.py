"""The Python side of scale.stet."""
from decimal import MAX_EMAX, MAX_PREC, MIN_EMIN, ROUND_HALF_UP, Decimal, localcontext

TOO_MANY_UNITS = 10**18


def count_units(numbers: list[str], step: int, unit: int) -> list[int | None]:
    # The default context keeps only 28 digits, and would round a long number twice.
    with localcontext(prec=MAX_PREC, Emax=MAX_EMAX, Emin=MIN_EMIN, rounding=ROUND_HALF_UP):
        step_size = Decimal(1).scaleb(step)
        counts = (Decimal(number).quantize(step_size).scaleb(-unit) for number in numbers)
        return [int(count) if abs(count) < TOO_MANY_UNITS else None for count in counts]
