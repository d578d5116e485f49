#!/usr/bin/env python3
"""Files a year of two hotels' printing at once, with jams, reprints and revisions in it, and
then refiles it."""
import datetime
import os
import pathlib
import re
import subprocess

HOTELS = ["SUNRISE INN", "HARBOR LODGE"]
NIGHTS = [datetime.date(2026, 1, 1) + datetime.timedelta(days) for days in range(365)]
ROWS = "".join(f"{room}  GUEST {room:<40}  {room * 7 % 300:>10}.00\r\n" for room in range(100, 150))

# Each report's jobs, as the page numbers and the total, and the files that they should make.
REPORTS = [
    ("PLAIN", [([1, 2, 3, 4], 1)], ["rev1"]),
    ("REPRINTED", [([1, 2, 3, 4], 1), ([1, 2, 3, 4], 1)], ["rev1"]),
    ("JAMMED", [([1, 2], 1), ([2, 3, 4], 1)], ["rev1"]),
    ("REVISED", [([1, 2, 3, 4], 1), ([1, 2, 3, 4], 2)], ["rev1", "rev2"]),
    ("GAPPED", [([1, 2, 4], 1)], ["rev1.INCOMPLETE"]),
]

printed = 0
with open("print", "w", newline="") as out:
    for night in NIGHTS:
        for hotel in HOTELS:
            for title, jobs, _ in REPORTS:
                for minute, (numbers, total) in enumerate(jobs):
                    for number in numbers:
                        out.write(
                            f"\x1bE{hotel}\x1bF     PRINTED 02:{minute:02}\r\n"
                            f"{title}     PAGE {number} OF 4\r{title}\r\n"
                            f"BUSINESS DATE {night:%m/%d/%y}\r\n\r\n{ROWS}"
                            f"TOTAL {total if number == 4 else ''}\r\n\f"
                        )
                        printed += 1

subprocess.run([os.environ["PROGRAM"], "print", "out", "--once"], check=True)

expected = ["index.txt"] + [
    f"{position:02}-{title.lower()}.{ending}.txt"
    for position, (title, _, endings) in enumerate(REPORTS, 1)
    for ending in endings
]
serials = []
for night in NIGHTS:
    for hotel in HOTELS:
        folder = pathlib.Path("out", hotel.lower().replace(" ", "-"), str(night))
        assert sorted(os.listdir(folder)) == sorted(expected), os.listdir(folder)
        for first, last in re.findall(r"\(#(\d+)-(\d+)\)", (folder / "index.txt").read_text()):
            serials += range(int(first), int(last) + 1)

assert sorted(serials) == list(range(1, printed + 1)), "every page should be in one report"
assert len(os.listdir("out/.follower/inbox")) == 1, "filed chunks should be removed"


def files():
    return {
        path: (path.stat().st_mtime_ns, path.read_bytes())
        for path in pathlib.Path("out").glob("[!.]*/*/*")
    }


def refile(rules, in_reports, in_leftovers):
    pathlib.Path("rules").write_text(rules)
    command = [os.environ["PROGRAM"], "print", "out", "--refile", "--headings", "rules"]
    run = subprocess.run(command, check=True, stdout=subprocess.PIPE, text=True, timeout=60)
    assert run.stdout == f"refiled: {in_reports} in reports, {in_leftovers} in leftovers\n"


# Refiling needs no print file. These rules change nothing, the next lose every night, and then the
# reports come back.
pathlib.Path("print").write_text("")
before = files()
refile("skip NA0*\nhotel HARBOR LODGE\nend REPORT COMPLETE\npage PG\nprinted GENERATED", printed, 0)
refile("clerk GUEST\nclerk USER", printed, 0)
assert files() == before, "no file should be written again"
refile("printed BUSINESS DATE", 0, printed)
assert sorted(os.listdir("out")) == [".follower", "_leftovers"]
refile("", printed, 0)
assert {path: text for path, (_, text) in files().items()} == {
    path: text for path, (_, text) in before.items()
}
assert sorted(os.listdir("out")) == [".follower", "harbor-lodge", "sunrise-inn"]
