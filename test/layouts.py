"""The places where a Go controller, of type T, may keep its mode."""
from typing import NamedTuple


class Layout(NamedTuple):
    part: str = ""  # T's field that holds the mode's own struct, which is embedded if it's "holder"
    is_pointer: bool = False
    has_fan: bool = False  # another field of the part's type

    def declaration(self):
        if not self.part:
            return "type T struct{ mode M; peer *T }; type holder = T"
        name, star = "" if self.part == "holder" else self.part, "*" if self.is_pointer else ""
        fan = "; fan holder" if self.has_fan else ""
        return f"type T struct{{ {name} {star}holder; peer *T{fan} }}; type holder struct{{ mode M }}"

    def field(self, controller):
        return f"{controller}.mode" if self.part in ("", "holder") else f"{controller}.{self.part}.mode"

    def new_part(self, mode):
        """With no mode, it has zero. So does a new controller."""
        return f"{'&' if self.is_pointer else ''}holder{{{mode or ''}}}"

    def new_controller(self, mode, peer):
        if self.part:
            return f"T{{peer: {peer}, {self.part}: {self.new_part(mode)}}}"
        return f"T{{{mode}, {peer}}}" if mode else f"T{{peer: {peer}}}"


ALL = [Layout(), Layout("holder"), Layout("holder", True), Layout("state"), Layout("state", True)]
