"""Builds the largest layouts.

Each has as many nodes as are allowed, with the longest names. Every side approach joins one stem, which
comes in several shapes and is open in each, so every route searches nearly all of it.
"""


def long(name):
    """A quote takes two bytes in JSON, which is the most that one of a name's bytes can."""
    return name.rjust(100, '"')


class Plan:
    def __init__(self):
        self.nodes, self.tracks = {}, {}

    def room(self):
        return 2_000 - len(self.nodes)

    def node(self, kind):
        name = long(f"n{len(self.nodes)}")
        self.nodes[name] = kind
        return name

    def join(self, one, other, length_m=1_000_000):
        name = long(f"t{len(self.tracks)}")
        self.tracks[name] = {"from": one, "to": other, "length_m": length_m}
        return name


# A shape fills the rest of the plan from the stem on, and returns how many ends the stem has.


def line(plan, stem):
    while plan.room() > 1:
        joint = plan.node("joint")
        plan.join(stem, joint + ".a")
        stem = joint + ".b"
    plan.join(stem, plan.node("boundary") + ".end")
    return 1


def comb(plan, stem):
    traps = 0
    while plan.room() > 2:
        fork, trap = plan.node("powered_switch"), plan.node("powered_switch")
        plan.join(stem, fork + ".toe")
        plan.join(fork + ".right", trap + ".left")
        plan.join(trap + ".toe", trap + ".right")
        stem, traps = fork + ".left", traps + 1
    return traps + line(plan, stem)


def ladder(plan, stem):
    """This has the most ends and settings, since every switch protects the branch of another."""
    traps = 0
    while plan.room() > 2:
        one, other = plan.node("powered_switch"), plan.node("powered_switch")
        plan.join(stem, one + ".toe")
        plan.join(one + ".left", other + ".toe")
        plan.join(one + ".right", other + ".right")
        stem, traps = other + ".left", traps + 2
    return traps + line(plan, stem)


def sidings(plan, stem):
    """This has the most headshunts, since the stem itself is past the toes that merge the sides."""
    stops = 0
    while plan.room() > 2:
        fork = plan.node("hand_switch")
        plan.join(stem, fork + ".toe")
        plan.join(fork + ".right", plan.node("buffer_stop") + ".end")
        stem, stops = fork + ".left", stops + 1
    return stops + line(plan, stem)


def cross_twice(plan, stem, length_m=1_000_000):
    """Goes both ways over as many crossings as leave room for one more node."""
    crossings = [plan.node("crossing") for _ in range(plan.room() - 1)]
    for entry, leaving in (".a", ".b"), (".c", ".d"):
        for crossing in crossings:
            plan.join(stem, crossing + entry, length_m)
            stem = crossing + leaving
    return stem


def balloon(plan, stem):
    """This has the deepest search, which turns in a loop and comes back to each of the sides."""
    stem, turn = cross_twice(plan, stem), plan.node("hand_switch")
    plan.join(stem, turn + ".toe")
    plan.join(turn + ".left", turn + ".right")
    return 199


def shortcuts(plan, stem):
    """This has the slowest search, and README.md calls it the contrived layout. One switch after another
    turns out to be needed both ways, and each opens a shorter way to a long line, whose distances then
    all have to be found again."""
    split = plan.node("hand_switch")
    plan.join(stem, split + ".toe")
    near, far, stem = split + ".left", split + ".right", plan.node("boundary") + ".end"
    for length_m in range(200, 0, -1):
        one, other, merge = (plan.node("hand_switch") for _ in range(3))
        contested = plan.node("powered_switch")
        plan.join(near, one + ".toe", 0)
        plan.join(far, other + ".toe", 1_000)
        plan.join(one + ".right", contested + ".left", length_m)
        plan.join(other + ".right", contested + ".right", 1_000)
        plan.join(contested + ".toe", merge + ".right", 0)
        plan.join(stem, merge + ".left", 0)
        near, far, stem = one + ".left", other + ".left", merge + ".toe"
    for end in near, far:
        plan.join(end, plan.node("boundary") + ".end")
    return 2 + line(plan, cross_twice(plan, stem, 0))


def largest_layout(shape, crossings=99):
    """Returns the layout, a short and a long route, and how many ends the stem has."""
    plan = Plan()
    node, join = plan.node, plan.join
    first, switch, second = node("main_signal"), node("hand_switch"), node("main_signal")
    join(node("boundary") + ".end", first + ".approach")
    short = [join(first + ".beyond", switch + ".toe"), join(switch + ".left", second + ".approach")]

    ahead, stem, crossed = second + ".beyond", switch + ".right", []
    for _ in range(crossings):
        crossing = node("crossing")
        crossed.append(join(ahead, crossing + ".a"))
        ahead = crossing + ".b"
        for side in ".c", ".d":
            merge = node("hand_switch")
            join(stem, merge + ".left")
            join(crossing + side, merge + ".right")
            stem = merge + ".toe"
    crossed.append(join(ahead, node("boundary") + ".end"))

    ends = shape(plan, stem)
    routes = [{"start": first, "tracks": short, "speed_kmh": 1_000}]
    routes += [{"start": second, "tracks": crossed, "speed_kmh": 1_000}]
    return {"nodes": plan.nodes, "tracks": plan.tracks}, *routes, ends
