"""What the scripts share: the paper, an audit to emboss on it, and a way to run the program."""
import importlib.util
import os
import pathlib
import subprocess

WIDTH, HEIGHT = 40, 25
BLANK = "\u2800"
COMMAND = [os.environ["PROGRAM"], f"--width={WIDTH}", f"--height={HEIGHT}"]


def make_audit(rng):
    """Writes audit.pbm and audit.labels, as large as the benchmark's, but from only 60 charts."""
    source = pathlib.Path(__file__).resolve().parent.parent / "bench" / "audit.py"
    spec = importlib.util.spec_from_file_location("bench_audit", source)
    bench = importlib.util.module_from_spec(spec)
    spec.loader.exec_module(bench)
    charts = [bench.draw_chart(rng) for _ in range(60)]
    bench.write_audit("audit", 40, 40, lambda: rng.choice(charts), rng)


def emboss_audit(*options, exit_code):
    """Returns the pages and the report."""
    done = subprocess.run([*COMMAND, "audit.pbm", *options], capture_output=True, timeout=60)
    assert done.returncode == exit_code, f"the exit code is {done.returncode}"
    return done.stdout.decode().split("\f")[:-1], done.stderr.decode()
