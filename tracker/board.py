"""The tracker as a whole: the orders, a line for each part and size, and the store."""
from collections import Counter

from .line import Line
from .store import MaterialsStore


class Board:
    def __init__(self):
        self.store = MaterialsStore()
        self.orders = Counter()
        self.cards = {}
        self.lines = {}

    def line(self, part, size):
        if (part, size) not in self.lines:
            self.lines[part, size] = Line(self.cards[part])
        return self.lines[part, size]

    def order(self, size, outfits):
        self.orders[size] += outfits

    def approve(self, part, stages):
        """Trimmings are booked back in here, so nothing is booked when they really come off."""
        self.cards[part] = stages
        for size in self.orders:
            self.store.put_back(self.line(part, size).revise(stages))

    def work(self, part, size, stage_name, count):
        self.store.issue(self.line(part, size).work(stage_name, count))

    def complete_outfits(self, size):
        parts = [part for part, stages in self.cards.items() if stages]
        return min((self.line(part, size).finished() for part in parts), default=0)

    def shortages(self):
        needs = Counter()
        for part in self.cards:
            for size, ordered in self.orders.items():
                needs += self.line(part, size).needs(ordered)
        return self.store.shortages(needs)
