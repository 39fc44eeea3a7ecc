#!/usr/bin/env python3
"""Runs the built program on charts far larger than anyone would type."""
import os
import re
import subprocess
import time


def run(name, pages, exit_code, people):
    with open(name, "w") as chart:
        chart.write("\f".join(pages))
    start = time.time()
    done = subprocess.run([os.environ["PROGRAM"], name], capture_output=True, text=True, timeout=60)
    print(f"{name}: {time.time() - start:.1f} s")
    assert done.returncode == exit_code, (name, done.returncode, done.stderr)
    assert done.stdout.count(f"  ({name}:") == people, name
    return done.stdout


def family(number, year, marks):
    """A sheet with a couple, and a line to a stub for each of their children."""
    rows = [f"(A{number})" if number else "", " |" if number else "", "John = Mary", f"{year:4} |"]
    if not marks:
        return "\n".join(rows[:3] + [str(year), ""])
    rows.append(" +---+------+")
    rows.append("  ".join(f"(A{mark})".ljust(8) for mark in marks))
    return "\n".join(rows + [""])


def pedigree(year_of):
    """Fourteen generations, with two children each."""
    count = 2**14 - 1
    return [
        family(n, year_of(n), [m for m in (2 * n + 1, 2 * n + 2) if m < count]) for n in range(count)
    ]


def true_year(number):
    return 1400 + 30 * (number + 1).bit_length()


history = run("wide", pedigree(true_year), 0, 32766)
assert history.count("   Child of ") == 16382 and "Family 2," not in history

history = run("mistyped", pedigree(lambda n: true_year(n) + 100 * (n % 50 == 7)), 1, 32766)
assert "don't fit together" in history

baptized = [
    page.replace("Mary\n", "Mary\nbp.  |\n" if "+" in page else "Mary\nbp.\n")
    for page in pedigree(lambda n: true_year(n) + 100 * (n % 50 == 7))
]
history = run("mistyped-baptisms", baptized, 1, 32766)
assert history.count("   Baptized ") == 16383 and "when baptized" in history

pages = list(enumerate(pedigree(true_year)))
dated = [page.replace("Mary\n", f"Mary\n  m. {true_year(n) + 25}\n") for n, page in pages]
history = run("dated", dated, 0, 32766)
assert len(re.findall(r", m\. \d{4}\n", history)) == 32766 and history.count("   Child of ") == 16382

history = run("misdated", [page.replace("Mary\n", "Mary\n  m. 1815\n") for _, page in pages], 1, 32766)
assert history.count(", m. 1815") == 32766 and "when marrying" in history

rows = ["Al   = Bo", "1790 | 1795", "  m. 1815", "     |", "     Cy"]
history = run("dated-row", ["\n".join(row.ljust(14) * 10000 for row in rows)], 0, 30000)
assert history.count(", m. 1815\n     Child: Cy") == 20000

bare = [page.replace("m. ", "   ") for page in dated]
history = run("bare", bare, 0, 32766)
assert len(re.findall(r"\], \d{4}\n", history)) == 32766 and history.count("   Child of ") == 16382

# Under the second year is the first couple's line, so that year is a child with no name.
rows = ["Al = Bo Cole = Cy", "  1815       |", "   |        1816", "   +-------------+", " " * 17 + "Di"]
history = run("bare-row", ["\n".join(row.ljust(22) * 6000 for row in rows)], 0, 30000)
assert history.count(", 1815\n     Child: Di") == history.count("     Child: ?") == 12000

generations = [f"(A{n})\n |\n Al\n |\n(A{n + 1})\n" for n in range(3000)]
history = run("deep", generations[::-1] + ["Al\n1000\n |\n(A0)", "(A3000)\n |\n Bo"], 0, 3002)
assert "generation 3002" in history

history = run("circle", generations + ["(A3000)\n |\n(A0)"], 1, 3000)
assert history.count("No dates could make") == 1

history = run("circle-in-wide", pedigree(true_year) + ["(B)\n |\n Al\n |\n Bo\n |\n(B)"], 1, 32768)
assert history.count("No dates could make") == 1

history = run("long", ["Al = Bo\n   " + "+---" * 20000 + "\n   " + "Cy  " * 20000], 0, 20002)
assert history.count("     Child: ") == 40000

rows = ["Al  1790-1850 = Bo  b. 1795  d. ?", " " * 14 + "|", " " * 13 + "Cy  1816"]
history = run("spaced-row", ["\n".join(row.ljust(36) * 10000 for row in rows)], 0, 30000)
assert history.count("   Born 1790\n") == history.count("   Remark: d. ?\n") == 10000

rows = ["Al = Bo", "   " + "+---------" * 15000, "   " + ":         " * 15000, "   " + "Cy = Di   " * 15000]
history = run("colons", ["\n".join(rows)], 1, 30002)
assert history.count("isn't a name, or a line") == 15000 and "Child of" not in history

history = run("one-long-row", ["Al = Bo" + "  d.  young" * 10000], 0, 2)
history = run("burials-in-a-row", ["Al = Bo" + "  bap.  ?  bur.  1850" * 10000], 0, 2)

rows = ["Al  bap. 1790 = Bo  chr. 1795", "bur. 1850  m. 1815  buried at Ely", " " * 14 + "|", " " * 13 + "Cy  bp. 1816"]
history = run("register-row", ["\n".join(row.ljust(36) * 10000 for row in rows)], 0, 30000)
assert history.count("   Born between 1811 and 1816 ") == history.count("   Buried 1850\n") == 10000

rows = ["Al  d. 1870  aged 68 = Bo  bur. c. 1860, aet. 55", " " * 21 + "|", " " * 20 + "Cy  1830-31 aged 0"]
history = run("aged-row", ["\n".join(row.ljust(52) * 10000 for row in rows)], 0, 30000)
assert history.count("   Born between 1801 and 1802 ") == history.count("   Died 1870 aged 68\n") == 10000

history = run("ages-in-a-row", ["Al = Bo" + "  d. 1870  aged 68" * 10000], 0, 2)


def with_ages(age_of):
    """The pedigree, with each Mary's death and age."""
    return [page.replace("Mary", f"Mary d. {true_year(n) + 60} aged {age_of(n)}") for n, page in pages]


history = run("aged", with_ages(lambda n: 60), 0, 32766)
assert history.count(" aged 60\n") == 16383

history = run("misaged", with_ages(lambda n: 20 if n % 50 == 7 else 60), 1, 32766)
assert "is said to have died aged 20" in history

history = run("impossible-ages", with_ages(lambda n: (6, 160)[n % 100 // 50] if n % 50 == 7 else 60), 1, 32766)
assert history.count("can't have lived more than") == history.count("aged 160 (see the") == 164

rows = ["|        |", "Sue      Tom", "b. 1820  = Mary", "d. 1880  = Ann"]
history = run("spouses-under", ["\n".join(row.ljust(18) * 7500 for row in rows)], 1, 30000)
assert history.count("   Married someone unknown\n") == history.count("only one side") == 15000

history = run("spouses-in-a-column", ["Al = Tom\n" + "     = Di     Jo\n" * 30000], 1, 30002)
assert history.count("only one side") == 30000

history = run("numbered-row", [" = ".join(["John = Mary (1) 1802 = Ann  (2)"] * 10000)], 0, 30000)
assert history.count("   Married (2) Ann ") == history.count("   Born 1802\n") == 10000

generations = [f"Al\n(A{n}) from sheet B\n |\nAl\n(A{n + 1})\n" for n in range(1, 30000)]
history = run("marks-under", ["Al (A1)"] + generations + ["Al (A30000)"], 0, 30000)
assert "generation 30000" in history
