"""The materials store, which has a bin for each material."""
from dataclasses import dataclass


@dataclass
class Bin:
    received: int = 0
    issued: int = 0
    returned: int = 0

    @property
    def on_hand(self):
        return self.received + self.returned - self.issued


class MaterialsStore:
    """Books whatever it's told, so a bin can be overdrawn. Quantities come as a dict by material."""

    def __init__(self):
        self.bins = {}

    def bin(self, material):
        return self.bins.get(material, Bin())

    def receive(self, quantities):
        for material, quantity in quantities.items():
            self.bins.setdefault(material, Bin()).received += quantity

    def issue(self, quantities):
        for material, quantity in quantities.items():
            self.bins.setdefault(material, Bin()).issued += quantity

    def put_back(self, quantities):
        for material, quantity in quantities.items():
            self.bins.setdefault(material, Bin()).returned += quantity

    def shortages(self, needs):
        """Returns how much has to be bought of each material that would run out."""
        missing = {name: needs.get(name, 0) - self.bin(name).on_hand for name in [*self.bins, *needs]}
        return {name: quantity for name, quantity in missing.items() if quantity > 0}
