#!/usr/bin/env python3
"""Reads back the films of all sorts of tables. Between them, they have to use every sentence of the cards."""
from support.cards import SENTENCES, UNREADABLE
from support.films import check_film
from support.tables import close_droops, made_up_table, seeded


def check_tables_with_no_hair():
    check_film([])
    check_film([("a", cell) for cell in UNREADABLE * 3])


def check_made_up_tables():
    tables = [*map(made_up_table, seeded(400)), *map(close_droops, seeded(150))]
    untried = set(SENTENCES) - {card.sentence for rows in tables for card in check_film(rows).cards}
    assert not untried, f"never tried: {untried}"


check_tables_with_no_hair()
check_made_up_tables()
