#!/usr/bin/env python3
# Surveys a notebook of 20,000 leaves, shot in separate runs, with one very large retake. Then
# does so again after a visit for each skipped opening, and with every back marked for rescan.
import csv
import os
import resource
import subprocess

LEAVES = 20_000

with open(os.path.join(os.path.dirname(__file__), "samples", "page.jpg"), "rb") as sample:
    picture = sample.read()

with open("catalog.csv", "w") as catalog:
    catalog.write(f"notebook,leaves,lost\nA,1-{LEAVES},500-501\n")

skipped = [page for leaf in range(77, LEAVES, 1000) for page in (f"{leaf}v", f"{leaf + 1}r")]
leaves = [leaf for leaf in range(1, LEAVES + 1) if leaf not in (500, 501)]
pages = [f"{leaf}r" for leaf in leaves] + [f"{leaf}v" for leaf in reversed(leaves)]
shot_pages = [page for page in pages if page not in skipped]

os.makedirs("scans/A")
for shot, page in enumerate(shot_pages, 1):
    with open(f"scans/A/{shot}_{page}.jpg", "wb") as file:
        file.write(picture)

# The retake has a gigabyte of picture data, as a hole that takes no room on the disk.
with open("scans/A/99999_1r.jpg", "wb") as file:
    file.write(picture[:-2])
    file.seek(1 << 30)
    file.write(picture[-2:])


def allow_few_open_files():
    resource.setrlimit(resource.RLIMIT_NOFILE, (1024, 1024))


command = [os.environ["PROGRAM"], "--csv", "catalog.csv", "scans"]
result = subprocess.run(command, capture_output=True, text=True, preexec_fn=allow_few_open_files)
assert result.returncode == 1, result.stderr

rows = list(csv.DictReader(result.stdout.splitlines()))
requests = [row for row in rows if row["status"] == "fetch"]
assert [row["page"] for row in requests] == skipped
assert all(row["note"].startswith("skipped opening") for row in requests)
assert sorted(row["file"] for row in rows if row["file"]) == sorted(os.listdir("scans/A"))
assert rows[0]["file"] == "99999_1r.jpg"

# Each visit rescans one opening with a fresh card, and spoils a retake of 1r.
rescans = {}
for day, pair in enumerate(zip(skipped[::2], skipped[1::2]), 1):
    folder = f"2026-01-{day:02}"
    os.makedirs(f"scans/A/{folder}")
    open(f"scans/A/{folder}/3_1r.jpg", "wb").close()
    for shot, page in enumerate(pair, 1):
        rescans[page] = f"{folder}/{shot}_{page}.jpg"
        with open(f"scans/A/{rescans[page]}", "wb") as file:
            file.write(picture)

result = subprocess.run(command + ["--visits"], capture_output=True, text=True)
assert result.returncode == 0, result.stderr

placed = [row for row in csv.DictReader(result.stdout.splitlines()) if row["status"] == "placed"]
assert {row["page"]: row["file"] for row in placed if "/" in row["file"]} == rescans
assert [row["note"] for row in placed if row["note"]] == [f"retake {folder}/3_1r.jpg not used"]

# Marking every back requests just those, and the fronts keep their rows.
with open("catalog.csv", "w") as catalog:
    catalog.write(f"notebook,leaves,lost,rescan\nA,1-{LEAVES},500-501,1-{LEAVES}:v\n")

result = subprocess.run(command + ["--visits"], capture_output=True, text=True)
assert result.returncode == 1, result.stderr

rows = list(csv.DictReader(result.stdout.splitlines()))
marked = [row for row in rows if row["note"] == "marked for rescan"]
backs = [row for row in placed if row["page"].endswith("v")]
assert [row["page"] for row in rows if row["status"] == "fetch"] == [f"{leaf}v" for leaf in leaves]
assert {row["file"] for row in marked if row["file"]} == {row["file"] for row in backs}
assert [row for row in rows if row["status"] == "placed"] == [
    row for row in placed if row["page"].endswith("r")
]
