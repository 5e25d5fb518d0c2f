"""Makes up the tables that several scripts chart. A table is a list of rows, each a name and a cell."""
import random

from .cards import UNREADABLE


def seeded(count):
    """Returns that many sources of chance, which are the same in every run."""
    return map(random.Random, range(count))


def made_up_values(rng):
    size, middle = rng.choice([1, 2, 5, 6, 12, 45]), rng.choice([0, 20, 21, 90, -40])
    spread = rng.choice([0, 1, 3, 30])
    values = [middle + rng.randint(-spread, spread) for _ in range(size)]
    if rng.random() < 0.3:
        values += [value + 100 for value in values] + [middle + 50] * rng.randrange(3)
    if rng.random() < 0.3:
        values.append(rng.choice([-300, 300]))
    return values


def made_up_table(rng):
    rows = []
    for name in "abcd"[:rng.randint(1, 4)]:
        # The last two make numbers that differ only far beyond a float's digits.
        form = rng.choice(["{}"] * 6 + ["{}.5", "{}e-2", "{}e400", "{}e-400", "{}.{:020}", "7{1:020}"])
        rows += [(name, form.format(value, rng.randrange(3))) for value in made_up_values(rng)]
    rows += [(rng.choice("ae"), rng.choice(UNREADABLE)) for _ in range(rng.randrange(3))]
    rng.shuffle(rows)
    return rows


def close_droops(rng):
    """Makes a table in which depths and shares often tie, or differ only beyond a float's digits."""
    cells = ["-3", "-2", "-2.0", "-2.00000000000000000001", "-1", "0", "1", "2"]
    return [(name, rng.choice(cells)) for name in "abcd" for _ in range(rng.randint(1, 9))]
