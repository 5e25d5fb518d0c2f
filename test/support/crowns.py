"""Works out a film's crown and its ruler's marks in exact fractions."""
import math
from fractions import Fraction


def power_at_most(number):
    """Returns the largest power of ten that's at most that positive number."""
    guess = Fraction(10) ** (len(str(number.numerator)) - len(str(number.denominator)))
    return guess if guess <= number else guess / 10


def crown_due(crown_option, values):
    if crown_option != "auto":
        return Fraction(crown_option or 0)
    if len(set(values)) < 2:
        return Fraction(0)
    unit = power_at_most((max(values) - min(values)) / 2)
    return min(values) // unit * unit


def marks_due(crown, values):
    """Returns what the ruler marks, from the lowest up."""
    down, up = crown - min(values + [crown]), max(values + [crown]) - crown
    if down == up == 0:
        return [crown]

    level = power_at_most(max(down, up)) / 10 ** 11
    down, up = (math.ceil(each / level) * level for each in (down, up))
    least = (down + up) / 9
    step = min(each for times in (1, 2, 5, 10) if (each := times * power_at_most(least)) >= least)
    multiples = [count * step for count in range(math.ceil((crown - down) / step), (crown + up) // step + 1)]
    return sorted([crown] + [mark for mark in multiples if abs(mark - crown) >= step / 2])


def is_too_long(mark):
    """Whether its label would need over twelve significant digits."""
    return mark != 0 and (mark / power_at_most(abs(mark)) * 10 ** 11).denominator > 1
