#!/usr/bin/env python3
# Runs the built program, $PROGRAM, on images and scripts far larger than a controller's.
import os
import random
import struct
import subprocess
from pathlib import Path

MEGABYTE = 1 << 20


def header(sizes):
    entries = [struct.pack(">8sII", b"s%d" % i, 0, size) for i, size in enumerate(sizes)]
    return b"ICFW" + struct.pack(">HH", 1, len(sizes)) + b"".join(entries)


def patch(name, signature, offset, expected, replacement):
    return (
        f"patch {name}\nsignature {signature.hex()}\noffset {offset}\n"
        f"expect {expected.hex()}\nreplace {replacement.hex()}\n"
    )


def write_inputs(image, patches):
    Path("image").write_bytes(image)
    Path("script").write_text("".join(patches))


def run(*options):
    command = [os.environ["PROGRAM"], "image", "script", *options]
    return subprocess.run(command, capture_output=True, text=True, timeout=120)


def many_patches_in_the_most_sections():
    rng = random.Random(1)
    table = header([1024] * 65535)
    original = table + rng.randbytes(1024 * 65535)
    wanted = bytearray(original)
    anchors = rng.sample(range(len(table) + 32, len(original) - 32, 64), 10_000)
    patches = []
    for anchor in anchors:
        start, new = anchor + rng.randrange(-32, 24), rng.randbytes(8)
        wanted[start : start + 8] = new
        signature = original[anchor : anchor + 12]
        patches.append(patch(anchor, signature, start - anchor, original[start : start + 8], new))

    write_inputs(original, patches)
    outcome = run("--backup", "backup")
    assert outcome.returncode == 0, outcome.stderr[:500]
    assert [int(line.split()[4], 16) for line in outcome.stdout.splitlines()] == anchors
    assert Path("image").read_bytes() == wanted
    assert Path("backup").read_bytes() == original

    outcome = run("--check")
    assert outcome.returncode == 4, outcome.stdout[-500:]
    assert outcome.stdout.count(": applied at ") == len(patches)

    outcome = run("--undo", "--output", "output")
    assert outcome.returncode == 0, outcome.stderr[:500]
    assert Path("output").read_bytes() == original
    assert Path("image").read_bytes() == wanted

    outcome = run("--undo", "--backup", "patched")
    assert outcome.returncode == 0, outcome.stderr[:500]
    assert Path("image").read_bytes() == original
    assert Path("patched").read_bytes() == wanted

    outcome = run("--output", "output")
    assert outcome.returncode == 0, outcome.stderr[:500]
    assert Path("output").read_bytes() == wanted
    assert Path("image").read_bytes() == original


def signatures_that_match_all_through_erased_flash():
    size = 16 * MEGABYTE
    original = header([size]) + b"\xff" * size
    # If the proved search had to count the last of these, the run would time out.
    lengths = [1 + i % 16 for i in range(1000)] + [20_000]
    patches = [patch(i, b"\xff" * n, 0, b"\xff", b"\0") for i, n in enumerate(lengths)]

    write_inputs(original, patches)
    outcome = run("--backup", "unwanted")
    assert outcome.returncode == 1, outcome.stderr[:500]
    counts = [int(line.split()[3]) for line in outcome.stdout.splitlines()]
    assert counts == [size - n + 1 for n in lengths]
    assert Path("image").read_bytes() == original
    assert not Path("unwanted").exists()


def a_signature_too_large_to_search_for():
    contents = random.Random(2).randbytes(5 * MEGABYTE)
    original = header([len(contents)]) + contents

    write_inputs(original, [patch("p", contents, 0, contents[:1], b"\0")])
    outcome = run("--backup", "unwanted")
    assert outcome.returncode == 2, outcome.stderr[:500]
    assert outcome.stderr == "sigpatch: script: the signatures are too large to search for\n"
    assert Path("image").read_bytes() == original
    assert not Path("unwanted").exists()


def a_signature_that_is_only_too_large_once_patched():
    # The search's tables grow with the number of different bytes in the signatures.
    contents = b"\1" + b"\2" * (5 * MEGABYTE)
    replacement = random.Random(3).randbytes(len(contents))
    original = header([len(contents)]) + contents
    patched = header([len(contents)]) + replacement

    write_inputs(original, [patch("p", contents, 0, contents, replacement)])
    outcome = run("--backup", "unpatched")
    assert outcome.returncode == 0, outcome.stderr[:500]
    outcome = run("--backup", "unwanted")
    assert outcome.returncode == 1 and "already" not in outcome.stderr, outcome.stderr[:500]
    assert run("--undo", "--backup", "unwanted").returncode == 2
    assert run("--check").returncode == 2
    assert Path("image").read_bytes() == patched
    assert not Path("unwanted").exists()

    Path("image").write_bytes(original)
    assert run("--check").returncode == 0


def a_backup_name_that_a_huge_file_has():
    original = header([3]) + b"abc"
    size = 1 << 40  # It's one hole, and takes no space.
    with open("disk", "wb") as disk:
        disk.truncate(size)

    write_inputs(original, [patch("p", b"abc", 0, b"a", b"A")])
    outcome = run("--backup", "disk")
    size_after = Path("disk").stat().st_size
    Path("disk").unlink()
    assert outcome.returncode == 2, outcome.stderr[:500]
    assert "it exists already" in outcome.stderr
    assert size_after == size and Path("image").read_bytes() == original


def an_output_that_replaces_a_huge_file():
    with open("disk", "wb") as disk:
        disk.truncate(1 << 40)

    write_inputs(header([3]) + b"abc", [patch("p", b"abc", 0, b"a", b"A")])
    outcome = run("--backup", "small")
    assert outcome.returncode == 0, outcome.stderr[:500]
    outcome = run("--undo", "--output", "disk")
    with open("disk", "rb") as disk:
        contents = disk.read(MEGABYTE)
    Path("disk").unlink()
    assert outcome.returncode == 0, outcome.stderr[:500]
    assert contents == header([3]) + b"abc"


many_patches_in_the_most_sections()
signatures_that_match_all_through_erased_flash()
a_signature_too_large_to_search_for()
a_signature_that_is_only_too_large_once_patched()
a_backup_name_that_a_huge_file_has()
an_output_that_replaces_a_huge_file()
