"""Compares pictures, each of which is a list of rows of grays, as `Tab.picture` returns."""

# How far apart two grays have to be for the difference to be seen at all, or to stand out.
FAINT, PLAIN = 10, 100


def share(flags):
    return sum(flags) / len(flags)


def changed_share(picture, other, by=PLAIN):
    """The share of their pixels in which two pictures differ."""
    return share([abs(a - b) > by for a, b in zip(b"".join(picture), b"".join(other))])
