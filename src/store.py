"""The Python side of store.stet."""
from stet import Bin, TooLarge_
from tracker.store import MaterialsStore

LARGEST_INT = 2**63 - 1


class Store(MaterialsStore):
    @staticmethod
    def open():
        return Store()

    def look_up(self, material):
        found = self.bin(material)
        figures = (found.received, found.issued, found.returned, found.on_hand)
        if max(figures) > LARGEST_INT:
            raise TooLarge_()
        return Bin(*figures)
