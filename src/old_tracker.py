"""The Python side of old_tracker.stet."""
from stet import TooLarge_
from tracker.board import Board, Card
from tracker.line import Stage

LARGEST_INT = 2**63 - 1


def stage_of(step):
    return Stage(
        step.name,
        materials={each.material.name: each.quantity for each in step.amounts},
        trimmings={each.material.name: each.quantity for each in step.amounts if each.material.is_trimming},
    )


def stages_of(steps):
    return [stage_of(step) for step in steps]


class OldTracker:
    def __init__(self):
        self.board = Board()

    @staticmethod
    def open():
        return OldTracker()

    def order(self, size, outfits):
        self.board.order(size, outfits)

    def cancel(self, size, outfits):
        self.board.cancel(size, outfits)

    def receive(self, totals):
        self.board.store.receive(totals)

    def approve(self, card):
        by_size = {size: stages_of(steps) for size, steps in card.by_size.items()}
        self.board.approve(card.part, Card(stages_of(card.steps), by_size))

    def approve_for(self, part, size, steps):
        self.board.approve_for(part, size, stages_of(steps))

    def work(self, part, size, step, pieces):
        self.board.work(part, size, step, pieces)

    def undo(self, part, size, step, pieces):
        self.board.line(part, size).undo(step, pieces)

    def discard(self, part, size, steps):
        self.board.line(part, size).discard(steps)

    def at_each_stage(self, part, size):
        return list(self.board.line(part, size).at_each_stage().items())

    def complete_outfits(self, size):
        return self.board.complete_outfits(size)

    def sent_back(self):
        return {key: line.sent_back for key, line in self.board.lines.items() if line.sent_back}

    def shortages(self):
        short = self.board.shortages()
        if any(quantity > LARGEST_INT for quantity in short.values()):
            raise TooLarge_()
        return short
