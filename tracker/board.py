"""The tracker as a whole: the orders, a line for each part and size, and the store."""
from collections import Counter
from dataclasses import dataclass

from .line import Line
from .store import MaterialsStore


@dataclass
class Card:
    stages: list
    by_size: dict  # These sizes have stages of their own.

    def stages_for(self, size):
        return self.by_size.get(size, self.stages)


class Board:
    def __init__(self):
        self.store = MaterialsStore()
        self.orders = Counter()
        self.cards = {}
        self.lines = {}

    def line(self, part, size):
        if (part, size) not in self.lines:
            self.lines[part, size] = Line(self.cards[part].stages_for(size))
        return self.lines[part, size]

    def order(self, size, outfits):
        self.orders[size] += outfits

    def cancel(self, size, outfits):
        self.orders[size] -= outfits

    def approve(self, part, card):
        self.cards[part] = card
        for size in self.orders:
            self.revise(part, size)

    def approve_for(self, part, size, stages):
        self.cards.setdefault(part, Card(stages=[], by_size={})).by_size[size] = stages
        self.revise(part, size)

    def revise(self, part, size):
        """Trimmings are booked back in here, so nothing is booked when they really come off."""
        self.store.put_back(self.line(part, size).revise(self.cards[part].stages_for(size)))

    def work(self, part, size, stage_name, count):
        self.store.issue(self.line(part, size).work(stage_name, count))

    def complete_outfits(self, size):
        parts = [part for part, card in self.cards.items() if card.stages_for(size)]
        return min((self.line(part, size).finished() for part in parts), default=0)

    def shortages(self):
        needs = {}
        for part, card in self.cards.items():
            for size, ordered in self.orders.items():
                if card.stages_for(size):
                    self.line(part, size).add_needs(needs, ordered)
        return self.store.shortages(needs)
