"""Times a build on the audit, in each format, alone and with each option that takes longer.

    python3 bench/measure.py tmp/main tmp/audit [RUNS]

It gives the median time with the output discarded, and with it written to files.
"""
import os
import statistics
import subprocess
import sys
import time


def milliseconds(command, pages_path, report_path):
    with open(pages_path, "wb") as pages, open(report_path, "wb") as report:
        start = time.perf_counter()
        done = subprocess.run(command, stdout=pages, stderr=report)
        assert done.returncode in (0, 1)
        return 1000 * (time.perf_counter() - start)


def to_files(command, name):
    taken = milliseconds(command, f"{name}.pages", f"{name}.report")
    os.remove(f"{name}.pages")
    os.remove(f"{name}.report")
    return taken


def peak_megabytes(command):
    timed = ["time", "-f", "%M", *command]
    done = subprocess.run(timed, stdout=subprocess.DEVNULL, stderr=subprocess.PIPE)
    return int(done.stderr.splitlines()[-1]) / 1024


program, name = sys.argv[1:3]
runs = range(int(sys.argv[3]) if len(sys.argv) > 3 else 15)
for extra in ["--gap=2", "--gap=4", "--keys", "--numbers"]:
    for cells in ["--dots=6", "--dots=8", "--format=brf"]:
        command = [program, f"{name}.pbm", f"--labels={name}.labels", "--width=40", "--height=25"]
        command += [cells, extra]
        discarded = statistics.median(milliseconds(command, os.devnull, os.devnull) for _ in runs)
        saved = statistics.median(to_files(command, name) for _ in runs)
        peak = peak_megabytes(command)
        print(f"{cells:12} {extra:9} {discarded:7.1f} ms, {saved:7.1f} ms to files, {peak:6.1f} MB")
