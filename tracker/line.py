"""A production line, which makes one part in one size, and counts its pieces at each stage."""
from collections import Counter
from dataclasses import dataclass
from itertools import accumulate


@dataclass
class Stage:
    name: str
    materials: dict  # All that one piece takes.
    trimmings: dict  # The ones among those that can be used again.


class Line:
    """Keeps a tally for each stage. It can't tell pieces apart, or say which design one follows."""

    def __init__(self, stages):
        self.stages = stages
        self.tallies = Counter()
        self.sent_back = 0

    def reached(self):
        """A count for each stage. A piece that's through a later one is taken to be through it too."""
        tallies = [self.tallies[stage.name] for stage in reversed(self.stages)]
        return list(accumulate(tallies, max))[::-1]

    def at_each_stage(self):
        reached = self.reached() + [0]
        return {stage.name: reached[index] - reached[index + 1] for index, stage in enumerate(self.stages)}

    def finished(self):
        return self.tallies[self.stages[-1].name] if self.stages else 0

    def work(self, stage_name, count):
        """Returns the materials that were used."""
        stage = next(stage for stage in self.stages if stage.name == stage_name)
        self.tallies[stage_name] += count
        if stage is self.stages[-1]:
            self.cross_off(count)
        return {material: quantity * count for material, quantity in stage.materials.items()}

    def undo(self, stage_name, count):
        self.tallies[stage_name] -= count

    def discard(self, stage_names):
        self.tallies.subtract(stage_names)
        self.cross_off(1)

    def cross_off(self, count):
        """The first pieces to leave the line are taken to be the ones that were sent back."""
        self.sent_back -= min(count, self.sent_back)

    def revise(self, stages):
        """The old revision handling: all that's half made is sent back, and no finished piece is.

        Returns the trimmings on the half-made pieces, which are expected back.
        """
        expected, finished = {}, self.finished()
        for stage, reached in zip(self.stages, self.reached()):
            add_times(expected, stage.trimmings, reached - finished)
        self.sent_back = max(self.tallies.values(), default=0) - finished
        self.stages = stages
        return expected

    def add_needs(self, needs, ordered):
        """A piece that was sent back is budgeted as a new one."""
        finished = self.finished()
        for stage, reached in zip(self.stages, self.reached()):
            add_times(needs, stage.materials, ordered - max(reached - self.sent_back, finished))


def add_times(totals, quantities, count):
    for material, quantity in quantities.items():
        totals[material] = totals.get(material, 0) + quantity * count
