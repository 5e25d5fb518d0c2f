#!/usr/bin/env python3
"""Measures the hair that's painted, and not just its tips, to see that a divided group shows both tiers."""
from support.program import film_of
from support.tables import seeded
from support.viewer import scenes_in
from support.widths import PaintedHair


def hairdo_of(cells, crown=0, others=()):
    svg = film_of([("A", cell) for cell in cells] + [("B", cell) for cell in others], crown_option=str(crown))
    return PaintedHair(scenes_in(svg)[0], crown)


def check_waist(hairdo, tiers, waist):
    """Each bunch is at least one and a half times as thick somewhere in each tier as at the waist."""
    for tier in tiers:
        thickest = map(max, zip(*map(hairdo.thicknesses, set(tier))))
        for at_tier, at_waist in zip(thickest, hairdo.thicknesses(waist)):
            assert at_tier >= 1.5 * at_waist, f"{at_tier:.0f} thick at {tier[0]}, and {at_waist:.0f} at {waist}"


def lopsided(size, crown):
    """Puts a fifth of the readings from 25 to 35 below the crown, and the rest from 60 to 70 below."""
    return [f"{crown - (25 if at < size // 5 else 60) - at % 101 / 10:.1f}" for at in range(size)]


def check_any_tiers(rng, sign):
    """Either tier may be the fuller or the tighter, and they may be close, far apart or beside another head."""
    size, near_share = rng.choice([60, 300, 1500]), rng.choice([0.2, 0.2, 0.5, 0.8])
    near_size = round(size * near_share)
    near_spread, far_spread = rng.choice([0, 4, 10, 20]), rng.choice([0, 4, 10, 20])
    far = 100 - far_spread
    gap = max(rng.choice([13, 20, 40, far - near_spread - 2]), near_spread, far_spread)
    tiers = [[round(sign * (start + spread * at / count), 2) for at in range(count)] for start, spread, count
             in [(far - gap - near_spread, near_spread, near_size), (far, far_spread, size - near_size)]]

    others = rng.choice([[], [], [sign * 50] * 2000, [-sign * 15]])
    hairdo = hairdo_of(tiers[0] + tiers[1], others=others)
    check_waist(hairdo, [tier[::len(tier) // 12] for tier in tiers], sign * (far - gap / 2))


def check_lopsided_tiers():
    check_waist(hairdo_of(lopsided(5000, 0)), [[-30], [-65]], -47.5)
    check_waist(hairdo_of(lopsided(1000, 500), 500), [[470], [435]], 452.5)


def check_made_up_tiers():
    for sign in -1, 1:
        for rng in seeded(60):
            check_any_tiers(rng, sign)


def check_tiers_beside_a_tall_head():
    """Both tiers are then level with the face."""
    for near_size in 100, 400:
        for near, far in (-2, -42), (-25, -65), (-50, -90):
            hairdo = hairdo_of([near] * near_size + [far] * (500 - near_size), others=[300])
            check_waist(hairdo, [[near], [far]], (near + far) / 2)


def check_face_is_clear():
    for copies in 1, 20:
        assert hairdo_of(list(range(-100, 0)) * copies).is_clear_of_face(), "drooping hair hangs over the face"


check_lopsided_tiers()
check_made_up_tiers()
check_tiers_beside_a_tall_head()
check_face_is_clear()
