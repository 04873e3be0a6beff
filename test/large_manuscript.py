#!/usr/bin/env python3
# Links a book-sized manuscript with the built program, and checks that each link has its own work.
import os
import random
import re
import subprocess

ENTRIES, CITATIONS = 3_000, 20_000
SYLLABLES = ["ba", "če", "do", "ku", "le", "mi", "no", "pa", "ro", "sti", "vá", "zu"]

random.seed(1)
surnames = [(a + b + c).capitalize() + "k" for a in SYLLABLES for b in SYLLABLES for c in SYLLABLES]
pairs = [(surname, year) for surname in surnames if surname[-2] != "e" for year in range(2000, 2020)]
works = random.sample(pairs, ENTRIES)
cited = [random.randrange(ENTRIES) for _ in range(CITATIONS)]

# Every tenth citation has a year in which nobody published.
paragraphs = []
for page, work in enumerate(cited):
    surname, year = works[work]
    year = year if page % 10 else 1999
    paragraphs.append(f"{'Dlouhá věta. ' * 10}Podle {surname}a ({year}, s. {page}).\n\n")
prose = "".join(paragraphs) + "# Literatura\n"

with open("manuscript.md", "w", encoding="utf-8") as book:
    book.write(prose)
    for work, (surname, year) in enumerate(works):
        book.write(f"- {surname}, Jan ({year}). Díl {work}.\n")

program = os.environ["PROGRAM"]
report = subprocess.run([program, "--link", "manuscript.md"], check=True, capture_output=True).stdout
assert report.count(b"gets its key") == ENTRIES
assert report.count(b"fits no entry") == CITATIONS // 10
subprocess.run([program, "--check", "--link", "manuscript.md"], check=True, capture_output=True)

with open("manuscript.md", encoding="utf-8") as book:
    text = book.read()

work_of = {key: int(work) for key, work in re.findall(r'id="ref-(.*)".* Díl (\d+)', text)}
links = re.findall(r"s\. (\d+)\)\]\(#ref-(.*)\)", text)
assert [(int(page), work_of[key]) for page, key in links] == [
    (page, work) for page, work in enumerate(cited) if page % 10
]
assert re.sub(r"\[(.*)\]\(#ref-.*\)", r"\1", text).startswith(prose)
