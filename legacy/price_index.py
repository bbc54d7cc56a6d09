"""The older price index module.

Each month builds on the last: the index moves by the change in the weighted sum of each item's
price over its base price. PriceBook decides what each item's price is, and Aggregator combines them.
"""

import math

BASE_LEVEL = 100.0
MONTHS_CARRIED = 6


class EmptyBasket(Exception):
    """A month has no item to measure."""


class OutOfRange(Exception):
    """The index has grown or shrunk past what a float can hold."""


class Aggregator:
    """Remembers base prices, and combines weighted changes.

    Only advance() changes the level. The other methods prepare the next month's comparison.
    """

    def __init__(self):
        self.level = BASE_LEVEL
        self._weights = {}
        self._base_prices = {}
        self._last_prices = {}

    def values(self):
        """Returns each item's weight, scaled by how its price has changed since its base."""
        return {
            item: weight * (self._last_prices[item] / self._base_prices[item])
            for item, weight in self._weights.items()
        }

    def advance(self, prices):
        """Moves on a month, given a price for each item in the basket, and returns the level."""
        if not self._weights:
            raise EmptyBasket()
        before = math.fsum(self.values().values())
        self._last_prices = {item: prices[item] for item in self._weights}
        self.level *= math.fsum(self.values().values()) / before
        if not 0 < self.level < math.inf:
            raise OutOfRange()
        return self.level

    def reweight(self, weights, prices):
        """Starts a new basket of the items that have a price. Those prices are the new bases."""
        self._weights = {item: weights[item] for item in prices}
        self._base_prices = dict(prices)
        self._last_prices = dict(prices)

    def join(self, item, weight, price):
        """Brings the item in at this weight and base price. The others keep their values."""
        self._weights[item] = weight
        self._base_prices[item] = self._last_prices[item] = price

    def rebase(self, item, price):
        """Measures the item from another price, and scales its base price to keep its value."""
        self._base_prices[item] *= price / self._last_prices[item]
        self._last_prices[item] = price
        if not 0 < self._base_prices[item] < math.inf:
            raise OutOfRange()

    def drop(self, item):
        """Takes the item out, so that the others share its weight."""
        del self._weights[item], self._base_prices[item], self._last_prices[item]


class PriceBook:
    """Fills in missing quotes and takes in substitutes, in the older way.

    A missing price is carried forward, whatever the season. A substitute's price is compared
    directly with the price of the product that it replaces.
    """

    def __init__(self):
        self.prices = {}
        self.retired = set()
        self.waiting = set()
        self._months_missing = {}

    def record(self, quotes, substitutes):
        """Takes a month's quotes and substitutes' prices, and returns {item: (price, how)}.

        An item that has now been carried for MONTHS_CARRIED months is then retired.
        """
        used = {}
        for item, last_price in list(self.prices.items()):
            if item in substitutes:
                price, how = substitutes[item], "substituted"
            elif item in quotes:
                price, how = quotes[item], "quoted"
            else:
                price, how = last_price, "carried"
            used[item] = price, how
            self.prices[item] = price
            self._months_missing[item] = self._months_missing[item] + 1 if how == "carried" else 0
            if self._months_missing[item] == MONTHS_CARRIED:
                del self.prices[item]
                self.retired.add(item)
        return used

    def follow(self, items, first_prices):
        """Follows these items from now on, apart from any that were retired.

        A new item that has no first price is left waiting.
        """
        self.prices = {item: price for item, price in self.prices.items() if item in items}
        self.waiting = set()
        for item in items:
            if item in self.prices or item in self.retired:
                continue
            if item in first_prices:
                self.prices[item] = first_prices[item]
                self._months_missing[item] = 0
            else:
                self.waiting.add(item)
