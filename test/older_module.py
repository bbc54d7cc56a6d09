#!/usr/bin/env python3
"""Tests the older module by itself, with figures that were worked out by hand."""

import pathlib
import sys
import unittest

sys.dont_write_bytecode = True
sys.path.insert(0, str(pathlib.Path(__file__).resolve().parent.parent / "legacy"))

import price_index


def tortillas_and_beans():
    index = price_index.Aggregator()
    index.reweight({"tortillas": 3, "beans": 1}, {"tortillas": 20, "beans": 40})
    return index


class AggregatorTest(unittest.TestCase):
    def test_changes_are_weighted_and_measured_from_base_prices(self):
        index = tortillas_and_beans()
        self.assertAlmostEqual(index.advance({"tortillas": 22, "beans": 40}), 107.5)
        self.assertAlmostEqual(index.advance({"tortillas": 22, "beans": 48}), 112.5)
        self.assertAlmostEqual(index.advance({"tortillas": 20, "beans": 40}), 100)

    def test_new_weights_build_on_the_level_so_far(self):
        index = tortillas_and_beans()
        prices = {"tortillas": 22, "beans": 40}
        level = index.advance(prices)
        index.reweight({"tortillas": 50, "beans": 50}, prices)
        self.assertEqual(index.advance(prices), level)
        self.assertAlmostEqual(index.advance({"tortillas": 22, "beans": 48}), 118.25)

    def test_a_rebased_item_keeps_its_value(self):
        index = tortillas_and_beans()
        level = index.advance({"tortillas": 22, "beans": 40})
        index.rebase("tortillas", 55)
        self.assertEqual(index.advance({"tortillas": 55, "beans": 40}), level)
        self.assertAlmostEqual(index.advance({"tortillas": 60, "beans": 40}), 115)

    def test_the_others_share_a_dropped_weight(self):
        index = tortillas_and_beans()
        level = index.advance({"tortillas": 22, "beans": 40})
        index.drop("tortillas")
        self.assertEqual(index.advance({"beans": 40}), level)
        self.assertAlmostEqual(index.advance({"beans": 44}), 118.25)

    def test_an_item_joins_at_its_weight_and_the_others_keep_their_values(self):
        index = tortillas_and_beans()
        level = index.advance({"tortillas": 40, "beans": 40})
        index.join("mangoes", 3, 50)
        self.assertEqual(index.values(), {"tortillas": 6, "beans": 1, "mangoes": 3})
        self.assertEqual(index.advance({"tortillas": 40, "beans": 40, "mangoes": 50}), level)
        self.assertAlmostEqual(index.advance({"tortillas": 40, "beans": 40, "mangoes": 100}), 227.5)

    def test_an_empty_basket_has_no_index(self):
        with self.assertRaises(price_index.EmptyBasket):
            price_index.Aggregator().advance({})

    def test_an_index_that_overflows_is_refused(self):
        index = price_index.Aggregator()
        index.reweight({"gold": 1}, {"gold": 1e-200})
        with self.assertRaises(price_index.OutOfRange):
            index.advance({"gold": 1e200})


def book_of_mangoes():
    book = price_index.PriceBook()
    book.follow({"mangoes"}, {"mangoes": 30})
    return book


class PriceBookTest(unittest.TestCase):
    def test_a_missing_price_is_carried_forward(self):
        book = book_of_mangoes()
        self.assertEqual(book.record({"mangoes": 33}, {}), {"mangoes": (33, "quoted")})
        self.assertEqual(book.record({}, {}), {"mangoes": (33, "carried")})

    def test_a_substitute_is_taken_at_its_own_price(self):
        used = book_of_mangoes().record({"mangoes": 31}, {"mangoes": 90})
        self.assertEqual(used, {"mangoes": (90, "substituted")})

    def test_six_missing_months_in_a_row_retire_an_item_for_good(self):
        book = book_of_mangoes()
        for quotes in [{}] * 5 + [{"mangoes": 31}] + [{}] * 6:
            self.assertIn("mangoes", book.record(quotes, {}))
        book.follow({"mangoes"}, {"mangoes": 32})
        self.assertEqual(book.record({"mangoes": 32}, {}), {})

    def test_items_join_and_leave(self):
        book = book_of_mangoes()
        book.follow({"limes"}, {"limes": 12, "mangoes": 30})
        self.assertEqual(book.record({"mangoes": 31}, {}), {"limes": (12, "carried")})

    def test_an_item_waits_for_its_first_price(self):
        book = book_of_mangoes()
        book.follow({"limes", "mangoes"}, {})
        self.assertEqual(book.waiting, {"limes"})
        self.assertNotIn("limes", book.record({"limes": 12}, {}))
        book.follow({"limes", "mangoes"}, {"limes": 12})
        self.assertEqual(book.waiting, set())
        self.assertEqual(book.record({}, {})["limes"], (12, "carried"))


if __name__ == "__main__":
    unittest.main()
