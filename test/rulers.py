#!/usr/bin/env python3
"""Reads back films whose rulers' labels are on both sides of each limit on their digits."""
from support.films import check_film, check_film_or_refusal


def check_past_nine_digits():
    """These go past nine digits in both directions, with steps of 1, 2 and 5."""
    for exponent in range(-11, 11):
        for ends in (0, 9), (0, 10), (0, 24), (-99, 0), (-100, 30), (-24, 7):
            check_film([("a", f"{end}e{exponent}") for end in ends])


def check_past_twelve_digits():
    """With a crown, these go past twelve digits, in all and significant."""
    for exponent in range(-14, 14):
        check_film([("a", f"{end}e{exponent}") for end in (-7, 24)], f"13e{exponent}")
    for zeros in range(28):
        check_film_or_refusal([("a", str(10 ** zeros + end)) for end in (-7, 24)], f"1e{zeros}")


check_past_nine_digits()
check_past_twelve_digits()
