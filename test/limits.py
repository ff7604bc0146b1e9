#!/usr/bin/env python3
"""Takes the built program across its two limits on a file's size."""
import os
import random
import shutil
import struct
import subprocess

from program import PROGRAM, attempt, run

MAX_LOADED_BYTES = 512 << 20
MAX_FILE_BYTES = 128 << 30


def exception(page):
    return f"{page:06}{page % 997:03}"


def expect_routes(page_count):
    """Dials a hit and a miss in more pages than the cache holds, and in the last one."""
    rows = []
    for page in random.Random(1).choices(range(page_count), k=100_000) + [page_count - 1]:
        rows.append(f"{exception(page)}00\tC{page % 100}\t{exception(page)}\t3")
        rows.append(f"{page:06}99900\tBlock\t{page // 1000:03}\t3")
    assert run("lookup t", "\n".join(row.split()[0] for row in rows)).splitlines() == rows


def long_lookups_agree_on_both_sides_of_the_loading_limit():
    # Each exception has a direct table of 2,560 bytes to itself.
    run("create t --threshold 0")
    run("apply t", "".join(f"add {block:03} Block\n" for block in range(1000)))
    for pages, is_over in ((range(208_000), False), (range(208_000, 210_000), True)):
        run("apply t", "".join(f"add {exception(page)} C{page % 100}\n" for page in pages))
        excess = os.path.getsize("t/pages") - MAX_LOADED_BYTES
        assert (excess > 0) == is_over and abs(excess) < 4 << 20
        expect_routes(pages.stop)
        assert lookup_loads_the_table() != is_over


def lookup_loads_the_table():
    """Tells by the memory that a long lookup of one number takes."""
    with open("dialed", "w+") as dialed:
        dialed.write(f"{exception(0)}\n" * 500_000)
        dialed.seek(0)
        reader = subprocess.Popen([PROGRAM, "lookup", "t"], stdin=dialed, stdout=subprocess.DEVNULL)
        _, status, usage = os.wait4(reader.pid, 0)
    assert status == 0
    return usage.ru_maxrss << 10 > MAX_LOADED_BYTES // 2


def what_can_be_undone_does_not_count_toward_the_loading_limit():
    run("create t --threshold 0")
    run("apply t", "serial 1\n" + "".join(f"add {exception(page)} A\n" for page in range(208_000)))
    assert os.path.getsize("t/pages") < MAX_LOADED_BYTES

    # These fit in the slots that their pages already have.
    blocks = (f"{page:06}{block}" for page in range(208_000) for block in range(2))
    run("apply t", "serial 2\n" + "".join(f"add {block} A\n" for block in blocks))
    assert os.path.getsize("t/pages") > MAX_LOADED_BYTES and lookup_loads_the_table()
    run("undo t 2")
    assert lookup_loads_the_table()


def free_room_does_not_count_toward_the_loading_limit():
    run("create t --threshold 0")
    run("apply t", "".join(f"add {exception(page)} A\n" for page in range(215_000)))
    run("apply t", "".join(f"remove {exception(page)}\n" for page in range(150_000, 215_000)))
    assert os.path.getsize("t/pages") > MAX_LOADED_BYTES and lookup_loads_the_table()


def crc32c(data):
    crc = 0xFFFFFFFF
    for byte in data:
        crc ^= byte
        for _ in range(8):
            crc = (crc >> 1) ^ (0x82F63B78 * (crc & 1))
    return crc ^ 0xFFFFFFFF


def create_sparse(size):
    """Makes an empty table of this size, which is all a hole but for its header."""
    run("create t")
    with open("t/pages", "r+b") as file:
        _, length = struct.unpack("<II", file.read(8))

        # In Stet's binary format, 25 begins an integer of two bytes, and 28 one of five.
        header = file.read(length).replace(b"\x19\x00\x10", b"\x1c" + size.to_bytes(5, "little"))
        file.seek(0)
        file.write(struct.pack("<II", crc32c(bytes(8) + header), len(header)) + header)
        file.truncate(size)


def a_batch_past_the_last_address_is_refused_whole():
    # The root and the names take the last two addresses.
    create_sparse(MAX_FILE_BYTES - 64)
    run("apply t", "add 1 A\nadd 2 B\n")
    refusal = (2, "", "prefixes: the table would be too large for its file format\n")
    for too_much in ("add 14155550100 A\n", f"add 2 {'C' * 100}\n"):
        assert attempt("apply t", "add 1 B\n" + too_much) == refusal
        assert run("list t") == "add 1 A\nadd 2 B\n"
        assert os.listdir("t") == ["pages"] and os.path.getsize("t/pages") == MAX_FILE_BYTES

    run("apply t", "add 1 B\n")
    assert run("lookup t 1415") == "1415\tB\t1\t1\n"


for case in (
    long_lookups_agree_on_both_sides_of_the_loading_limit,
    what_can_be_undone_does_not_count_toward_the_loading_limit,
    free_room_does_not_count_toward_the_loading_limit,
    a_batch_past_the_last_address_is_refused_whole,
):
    try:
        case()
    finally:
        shutil.rmtree("t")
