#!/usr/bin/env python3
# Lists the longest word of a board on a thread that has just the stack that README.md gives for it.
import glob
import re
import subprocess
import sys
import tempfile
import threading
import zipfile
from concurrent.futures import ThreadPoolExecutor

with open("README.md", encoding="utf-8") as readme:
    rows = re.findall(r"^\| (\d+) by \d+ \| \d+ KiB \| ([\d,]+) KiB \|$", readme.read(), re.MULTILINE)

enough = {int(side): int(size.replace(",", "")) for side, size in rows}
assert list(enough) == [15, 256], "README.md has no table of stack sizes"

with tempfile.TemporaryDirectory() as folder:
    subprocess.run(["stet", "build", "test/host/listing.stet", "--lib", "python", "-o", folder], check=True)
    [wheel] = glob.glob(f"{folder}/*.whl")
    zipfile.ZipFile(wheel).extractall(folder)
    sys.path.insert(0, folder)
    from stet_listing import plays_along

    for side, size in enough.items():
        threading.stack_size(size * 1024)
        with ThreadPoolExecutor(1) as thread:
            assert thread.submit(plays_along, side).result() == 1, f"a row of {side} has one play"
