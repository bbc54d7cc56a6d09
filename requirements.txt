# files: legacy/price_index.py
