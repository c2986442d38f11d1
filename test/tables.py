"""Writes lists of codes, and tables that leave an edition with the codes of the one before."""


def listed(codes):
    return ",".join(str(code) for code in codes)


def table(kind, codes):
    pairs = list(zip(codes[::2], codes[1::2]))
    if kind == "moves":
        return "".join(f"MOVE {a} TO {b}\nMOVE {b} TO {a}\n" for a, b in pairs)
    if kind == "regroups":
        return "".join(
            f"SPLIT {code} INTO {a},{b}\nMERGE {a},{b} INTO {code}\n"
            for a, b in pairs for code in (a, b)
        )
    if kind == "fans":  # The first code is split into all of the others, which are merged into it.
        others = listed(codes[1:])
        return f"SPLIT {codes[0]} INTO {others}\nMERGE {others} INTO {codes[0]}\n"
    return ""
