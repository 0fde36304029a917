# files: legacy/falaj_book.py
