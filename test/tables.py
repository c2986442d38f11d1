"""Writes lists of codes, and the rows of tables."""


def listed(codes):
    return ",".join(str(code) for code in codes)


def moves(links):
    return "".join(f"MOVE {older} TO {newer}\n" for older, newer in links)


# Each of these tables leaves an edition with the codes of the one before.

def empty(_codes):
    return ""


def shifts(codes, by=1):
    """Moves every code along, and the last ones round to the start."""
    return moves((code, codes[(at + by) % len(codes)]) for at, code in enumerate(codes))


def swaps(codes):
    """The codes of each pair change places."""
    return "".join(f"MOVE {a} TO {b}\nMOVE {b} TO {a}\n" for a, b in pairs(codes))


def regroups(codes):
    """Each code is split between itself and the other of its pair."""
    return "".join(
        f"SPLIT {code} INTO {a},{b}\nMERGE {a},{b} INTO {code}\n"
        for a, b in pairs(codes) for code in (a, b)
    )


def fans(codes):
    """The first code is split into all of the others, which are merged into it."""
    others = listed(codes[1:])
    return f"SPLIT {codes[0]} INTO {others}\nMERGE {others} INTO {codes[0]}\n"


def pairs(codes):
    return zip(codes[::2], codes[1::2])
