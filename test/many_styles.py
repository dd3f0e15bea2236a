#!/usr/bin/env python3
# Runs the built program, $PROGRAM, on a price list in which she has corrected a thousand rows, and
# groups each price as the original doesn't. It takes about a second, or over a minute if each of
# her corrections is adapted to each row.
import os
import subprocess

ROW_COUNT = 20_000
CORRECTED_COUNT = 1000


def write(name, row_count, word, state):
    units = "".join(
        f'<trans-unit id="{price}"><source>The price is {price} euros.</source>'
        f'<target state="{state}">{word} {price // 1000}.{price % 1000:03} Euro.</target>'
        "</trans-unit>\n"
        for price in range(10_000, 10_000 + row_count)
    )
    with open(name, "w", encoding="utf-8") as file:
        file.write(f'<xliff version="1.2"><file><body>\n{units}</body></file></xliff>\n')


write("corrections.xlf", CORRECTED_COUNT, "Preis:", "final")
write("prices.xlf", ROW_COUNT, "Kostet", "translated")
command = [os.environ["PROGRAM"], "corrections.xlf", "prices.xlf"]
report = subprocess.run(command, check=True, stdout=subprocess.PIPE, text=True, timeout=20).stdout
assert report.endswith(f"29999: corrected: Preis: 29.999 Euro.\n{ROW_COUNT} corrected\n")
