"""The Python side of older.stet. It feeds the older module, which knows each item by its position."""

import price_index
from stet import Basis, Entry, NoIndex, Point, Reason, Value


def present(values):
    """Returns {position: value} for the values that aren't None."""
    return {item: value for item, value in enumerate(values) if value is not None}


def floats(amounts):
    return {item: float(amount) for item, amount in present(amounts).items()}


def fill_ledger(survey):
    book = price_index.PriceBook()
    ledger = [[] for _ in survey.items]
    for month, calendar in enumerate(survey.months):
        seen = [item.observations[month] for item in survey.items]
        quotes = present(each.quote for each in seen)
        substitutes = present(each.substitute for each in seen)
        retired = set(book.retired)
        used = book.record(quotes, substitutes)
        first_prices = {
            item: price
            for item, price in (quotes | substitutes).items()
            if calendar.has_new_weights or seen[item].is_in_season
        }
        book.follow(present(each.weight for each in seen), first_prices)
        for item, row in enumerate(ledger):
            unpriced = "retired" if item in retired else "waiting" if item in book.waiting else "outside"
            price, how = used.get(item, (None, unpriced))
            row.append(Entry(Basis(how), price, book.prices.get(item)))
    return ledger


def close_month(index, survey, month, entries):
    """Sets up next month's comparison."""
    closing = floats(entry.closing for entry in entries)
    if survey.months[month].has_new_weights:
        index.reweight(floats(item.observations[month].weight for item in survey.items), closing)
        return
    prices = floats(entry.price for entry in entries)
    for item in closing.keys() - prices.keys():
        index.join(item, float(survey.items[item].observations[month].weight), closing[item])
    for item, price in prices.items():
        if item not in closing:
            index.drop(item)
        elif closing[item] != price:
            index.rebase(item, closing[item])


def aggregate(survey, ledger):
    index = price_index.Aggregator()
    points = []
    for month in range(len(survey.months)):
        entries = [row[month] for row in ledger]
        try:
            opening = index.values()
            if month > 0:
                index.advance(floats(entry.price for entry in entries))
            closing = index.values()
            close_month(index, survey, month, entries)
        except price_index.EmptyBasket:
            raise NoIndex(month, Reason.empty_basket) from None
        except (price_index.OutOfRange, OverflowError):
            raise NoIndex(month, Reason.out_of_range) from None
        values = [Value(opening.get(item, 0.0), closing.get(item, 0.0)) for item in range(len(ledger))]
        points.append(Point(index.level, values))
    return points
