#!/usr/bin/env python3
# Orders the series of a book-sized article with the built program, and compares the whole result.
import os
import random
import subprocess

SERIES, YEARS = 5_000, range(1900, 2020)
SURNAMES = [a + b + "k" for a in ["Ba", "Do", "Ku", "Le", "Mi"] for b in ["la", "mo", "ni", "ru", "vy"]]

random.seed(1)
cited = [(random.choice(SURNAMES), random.choices(YEARS, k=4)) for _ in range(SERIES)]
cited.append((SURNAMES[0], random.choices(YEARS, k=2_000)))


def article(arrange):
    text = []
    for surname, years in cited:
        links = [f"{year}](#ref-{surname}{year}), s. {page % 999}" for page, year in arrange(enumerate(years))]
        text.append(f"{'Dlouhá věta. ' * 40}([{surname} {'; ['.join(links)})\n\n")
    for surname in SURNAMES:
        text += [f'- <a id="ref-{surname}{year}"></a>{surname}, Jan ({year}).\n' for year in YEARS]
    return "".join(text)


with open("series.md", "w", encoding="utf-8") as book:
    book.write(article(list))

program = os.environ["PROGRAM"]
report = subprocess.run([program, "series.md"], check=True, capture_output=True).stdout
assert report.count(b"the series is put in order") == sum(years != sorted(years) for _, years in cited)
subprocess.run([program, "--check", "series.md"], check=True, capture_output=True)

with open("series.md", encoding="utf-8") as book:
    assert book.read() == article(lambda pairs: sorted(pairs, key=lambda pair: pair[1]))
