#!/usr/bin/env python3
# Prints a book from Chromium on each paper, with its default settings, and measures the PDFs.
import os, re, shutil, subprocess, sys, zlib

if not shutil.which("chromium"):
    open(os.environ["SKIP_FILE"], "w").write("Chromium isn't installed")
    sys.exit(0)

# The smallest heap, usual ones, and some that barely fit.
PLAN = "1: 1 1\n1: 3 3 3\nrings 30 --seed 9\n1: 10 10 10\n1: " + "1 " * 17 + "\n1: 1 2 3 4 5 6\n"
A5_PLAN = (
    "1: 1 1\n1: 3 3 3\nrings 20 --seed 0\nrings 1 1 1 13 --seed 83\nrings 6 6 6 --seed 56\n"
    "rings " + "1 " * 9 + "--seed 60\n"
)
MILLIMETERS_PER_POINT = 25.4 / 72


def sheets(pdf):
    """Yields each sheet's width and height in millimeters, and its drawing commands."""
    for page in re.findall(rb"/Type /Page\n.*?endobj", pdf, re.S):
        size = re.search(rb"/MediaBox \[0 0 (\S+) (\S+)\]", page).groups()
        contents = re.search(rb"/Contents (\d+) ", page)[1]
        start = pdf.index(b"stream\n", pdf.index(b"\n" + contents + b" 0 obj")) + len("stream\n")
        commands = zlib.decompressobj().decompress(pdf[start:]).decode("latin-1")
        yield [float(side) * MILLIMETERS_PER_POINT for side in size], commands


def measure(commands):
    """Returns the points where ropes and text are drawn, each ring's width of rope, the sizes of the
    text outside the pictures, and those of the rings' letters, in points."""
    state, saved, points, ropes = (MILLIMETERS_PER_POINT, MILLIMETERS_PER_POINT, 0, 0), [], [], []
    texts = []
    for *words, operator in filter(None, map(str.split, commands.splitlines())):
        x_scale, y_scale, left, bottom = state
        if operator == "q":
            saved.append(state)
        elif operator == "Q":
            state = saved.pop()
        elif operator in ("cm", "m", "l", "c", "Tm"):
            at = (left + x_scale * float(words[-2]), bottom + y_scale * float(words[-1]))
            if operator == "cm":
                state = (x_scale * float(words[0]), y_scale * float(words[3]), *at)
            else:
                points.append(at)
        elif operator == "S":  # Only ropes have lines, and a rope is 12 of its picture's units wide.
            ropes.append(12 * x_scale)
        elif operator == "Tf":
            texts.append(((left, bottom), float(words[-1]) * abs(y_scale) / MILLIMETERS_PER_POINT))
    # A ring's letter is placed from its picture's corner, and the rest from the heading's.
    outside = {size for corner, size in texts if corner == texts[0][0]}
    return points, ropes, outside, {size for corner, size in texts if corner != texts[0][0]}


for paper, paper_size, plan in [
    ("a4", (210, 297), PLAN),
    ("letter", (215.9, 279.4), PLAN),
    ("a5", (148, 210), A5_PLAN),
]:
    open("plan.txt", "w").write(plan)
    sizes_in_book = set()
    book = f"--book plan.txt --seed 1 --out puzzles.html --key keys.html --paper {paper}"
    subprocess.run([os.environ["PROGRAM"], *book.split()], check=True, capture_output=True)
    for name, thinnest in [("puzzles", 1.5), ("keys", 1.2)]:
        printing = f"--headless --no-sandbox --user-data-dir=profile --print-to-pdf={name}.pdf"
        subprocess.run(
            ["chromium", *printing.split(), f"{name}.html"],
            check=True, capture_output=True, timeout=120,
        )

        printed = list(sheets(open(f"{name}.pdf", "rb").read()))
        assert len(printed) == 6, f"{name} on {paper}: {len(printed)} sheets"
        for number, ((width, height), commands) in enumerate(printed, 1):
            where = f"{name} on {paper}, sheet {number}"
            assert abs(width - paper_size[0]) < 0.2 and abs(height - paper_size[1]) < 0.2, where
            points, ropes, sizes, letters = measure(commands)
            margin = min(min(x, y, width - x, height - y) for x, y in points)
            assert margin >= 12, f"{where}: a margin of {margin} mm"
            assert thinnest <= min(ropes) and max(ropes) <= 3, f"{where}: ropes of {set(ropes)} mm"
            assert min(letters) >= 6, f"{where}: letters of {letters} pt"
            sizes_in_book |= sizes

    assert len(sizes_in_book) == 5, f"{paper}: text of {sizes_in_book} pt"
    foot, caption, body, heading, title = sorted(sizes_in_book)
    assert foot >= 6 and body >= 9, f"{paper}: text of {sizes_in_book} pt"
