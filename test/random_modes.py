"""Makes up the modes of a Go type M, and says how $PROGRAM should list them.

The package has to call the struct that declares the field `holder`.
"""
from typing import NamedTuple


class Modes(NamedTuple):
    declarations: list
    constants: list  # Go's text for each mode
    shown: dict  # each mode's name by its value, in rising order, and the unnamed zero's
    aliases: list = []
    limits: list = []  # the constants to exclude
    zero: str | None = None  # its literal, if no mode has that value
    has_own_type: bool = True

    def typed(self, value):
        """Makes a value fit to follow :=."""
        return f"M({value})" if value in self.constants and not self.has_own_type else value


FOUR_INTEGERS = Modes(["type M int", "const (A M = iota; B; C; D)"], list("ABCD"), dict(zip("0123", "ABCD")))

# Each type's zero comes first. The numbers' order isn't that of their digits.
VALUES = {
    "int": [0, -12, -1, 1, 2, 9, 10, 1 << 40],
    "uint8": [0, 1, 2, 3, 4, 20, 100, 255],
    "string": ["", "Off", "cool", "heat", "heating", "idle", "off", "éco"],
}


def literal(value):
    return f'"{value}"' if isinstance(value, str) else str(value)


def draw(random):
    base = random.choice(["int", "uint8", "string", "string"])
    style = random.choice(["own type", "own type", "own type", "untyped constants", "literals"])
    limit, *values = random.sample(VALUES[base], random.randint(4, 7))
    names = [literal(value) for value in values] if style == "literals" else list("ABCDEF"[:len(values)])

    aliases, limits = [], []
    if style == "own type":
        aliases, limits = random.choice([[], ["Alias"]]), random.choice([[], ["numModes"]])
        declarations = [f"type M {base}"]
        declarations += [f"const {name} M = {literal(value)}"
                         for name, value in zip(names + limits, values + [limit])]
        declarations[1] += "".join(f"; const {alias} = A" for alias in aliases)
    else:
        # A plain type's modes are the values that the field is given.
        starts = ", ".join(f"{{mode: {name}}}" for name in names)
        declarations = [f"type M = {base}", f"var starts = []holder{{{starts}}}"]
        if style == "untyped constants":
            declarations += [f"const {name} = {literal(value)}"
                             for name, value in zip(names + ["unrelated"], values + [limit])]

    zero = VALUES[base][0]
    shown = {str(value): name for value, name in sorted(({zero: literal(zero)} | dict(zip(values, names))).items())}
    return Modes(declarations, names, shown, aliases, limits, None if zero in values else literal(zero), style == "own type")
