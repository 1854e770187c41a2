"""A production line, which makes one part in one size, and counts its pieces at each stage."""
from collections import Counter
from dataclasses import dataclass


@dataclass
class Stage:
    name: str
    materials: dict  # All that one piece takes.
    trimmings: dict  # The ones among those that can be used again.


class Line:
    """Keeps a tally for each stage. It can't tell pieces apart, or say which design one follows."""

    def __init__(self, stages):
        self.stages = stages
        self.tallies = Counter()
        self.sent_back = 0

    def reached(self, index):
        """A piece that's through a later stage is taken to be through this one too."""
        return max((self.tallies[stage.name] for stage in self.stages[index:]), default=0)

    def at_each_stage(self):
        return {
            stage.name: self.reached(index) - self.reached(index + 1)
            for index, stage in enumerate(self.stages)
        }

    def finished(self):
        return self.tallies[self.stages[-1].name] if self.stages else 0

    def work(self, stage_name, count):
        """Returns the materials that were used."""
        stage = next(stage for stage in self.stages if stage.name == stage_name)
        self.tallies[stage_name] += count
        if stage is self.stages[-1]:
            self.cross_off(count)
        return times(stage.materials, count)

    def undo(self, stage_name, count):
        self.tallies[stage_name] -= count

    def discard(self, stage_names):
        self.tallies.subtract(stage_names)
        self.cross_off(1)

    def cross_off(self, count):
        """The first pieces to leave the line are taken to be the ones that were sent back."""
        self.sent_back -= min(count, self.sent_back)

    def revise(self, stages):
        """The old revision handling: all that's half made starts again, and the rack is left alone.

        Returns the trimmings on the half-made pieces, which are expected back.
        """
        expected = Counter()
        for index, stage in enumerate(self.stages):
            expected += times(stage.trimmings, self.reached(index) - self.finished())
        self.sent_back = max(self.tallies.values(), default=0) - self.finished()
        self.stages = stages
        return expected

    def needs(self, ordered):
        """A piece that was sent back is budgeted as a new one."""
        needed = Counter()
        for index, stage in enumerate(self.stages):
            done = max(self.reached(index) - self.sent_back, self.finished())
            needed += times(stage.materials, ordered - done)
        return needed


def times(quantities, count):
    return Counter({material: quantity * count for material, quantity in quantities.items()})
