"""The derbies that the scripts share. site/src/samples.tests has them for the page tests."""
from typing import NamedTuple


class Derby(NamedTuple):
    """Each flick is x, y and size, with its place in the glass's pixels."""
    window: int
    length: int
    flicks: list


SHORT = Derby(42, 2, [(200, 100, 30), (500, 100, 35), (300, 150, 25), (420, 80, 40)])

# Its first heat, in a derby of six. Amber wins that by 106 to 0.
ONE_HEAT = Derby(42, 6, SHORT.flicks[:2])

TWENTIES = Derby(2, 6, [(x, 150, 20) for x in [100, 420, 460, 140, 180, 500, 540, 220, 260, 580, 620, 300]])
