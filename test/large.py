#!/usr/bin/env python3
# Repairs a book-sized article with the built program, and reads the result as a reader would.
import os
import random
import re
import subprocess

ENTRIES, CITATIONS = 3_000, 20_000
SURNAMES = ["Cibulka", "Čapek", "Hynek", "Chalupa", "Novák", "Řezáč", "Svoboda", "Žák"]
FIRST_NAMES = ["Hugo", "Chrudoš", "Jan", "Josef"]

random.seed(1)
works = [
    (
        [(random.choice(SURNAMES), random.choice(FIRST_NAMES)) for _ in range(random.randint(1, 5))],
        random.randint(2010, 2019),
    )
    for _ in range(ENTRIES)
]
cited = [random.randrange(ENTRIES) for _ in range(CITATIONS)]

with open("book.md", "w", encoding="utf-8") as book:
    for page, key in enumerate(cited):
        authors, year = works[key]
        book.write(f"{'Dlouhá věta. ' * 10}([{authors[0][0]} {year}, s. {page}](#ref-{key}))\n\n")
    for key, (authors, year) in enumerate(works):
        names = "; ".join(", ".join(author) for author in authors)
        book.write(f'- <a id="ref-{key}"></a>{names} ({year}). Díl {key}.\n')

program = os.environ["PROGRAM"]
report = subprocess.run([program, "book.md"], check=True, capture_output=True).stdout
assert report.count(b"never cited") == ENTRIES - len(set(cited))
subprocess.run([program, "--check", "book.md"], check=True, capture_output=True)

with open("book.md", encoding="utf-8") as book:
    text = book.read()

citations = re.findall(r"\[(.*), s\. (\d+)\]\(#ref-(\d+)\)", text)
assert [(int(page), int(key)) for _, page, key in citations] == list(enumerate(cited))

meanings = {}
for label, _, key in citations:
    assert meanings.setdefault(label, key) == key, f"{label} means two works"


def place(key):
    authors, year = works[key]
    return [(SURNAMES.index(last), FIRST_NAMES.index(first)) for last, first in authors], year, key


assert [int(key) for key in re.findall(r'id="ref-(\d+)"', text)] == sorted(range(ENTRIES), key=place)
