#!/usr/bin/env python3
"""Times the programs in bench/ against an earlier commit's package and against this folder's.

It fails if any takes over 1% longer now. Single timings vary by far more than that, so old and new
run at once on one core, and their processor times are compared. It needs Linux.
"""

import argparse
import os
import subprocess
import sys
import tempfile
from pathlib import Path

BENCH = Path(__file__).resolve().parent
PACKAGE = BENCH.parent
PROGRAMS = sorted(path.stem for path in BENCH.glob("*.stet"))
TOLERANCE = 0.01


def unpack(commit, folder):
    folder.mkdir()
    archive = subprocess.check_output(["git", "archive", commit], cwd=PACKAGE)
    subprocess.run(["tar", "-x"], input=archive, cwd=folder, check=True)


def make_programs(package, project, command):
    """Builds or releases each program in a new project, as a user would."""
    project.mkdir()
    stet_version = (package / "package.stet").read_text().splitlines()[0]
    (project / "package.stet").write_text(f"{stet_version}\n")
    subprocess.run(["stet", "add", package, "sloop/boatbus"], cwd=project, check=True)
    for name in PROGRAMS:
        file = f"{name}.stet"
        source = (BENCH / file).read_text()
        (project / file).write_text(source.replace("import boatbus", "import sloop/boatbus"))
        subprocess.run(["stet", command, file, "-o", name], cwd=project, check=True)


def race(programs):
    """Runs them at once, each printing to a .txt file, and returns their processor times."""
    processes = []
    for program in programs:
        with program.with_suffix(".txt").open("w") as output:
            processes.append(subprocess.Popen(program, stdout=output))

    seconds = {}
    while len(seconds) < len(processes):
        # Once one has ended, this loop spins in its place, so that the other still shares the core.
        pid, status, usage = os.wait3(os.WNOHANG if seconds else 0)
        if pid == 0:
            continue
        if status != 0:
            sys.exit(f"{programs[0].name} failed")
        seconds[pid] = usage.ru_utime + usage.ru_stime

    return [seconds[process.pid] for process in processes]


def keeps_up(old, new):
    old_time, new_time = race([old, new])
    change = new_time / old_time - 1
    print(f"{new.name}: {old_time:.2f} s before, {new_time:.2f} s now, {change:+.1%}")

    # main.stet prints a rate for each of its parts, which sharing the core halves.
    old_lines, new_lines = (p.with_suffix(".txt").read_text().splitlines() for p in (old, new))
    for before, now in zip(old_lines, new_lines):
        if before != now:
            print(f"  before: {before}\n     now: {now}")

    return change <= TOLERANCE


def main():
    parser = argparse.ArgumentParser(description=__doc__)
    parser.add_argument("commit")
    parser.add_argument("--release", action="store_true", help="time releases in place of builds")
    args = parser.parse_args()
    command = "release" if args.release else "build"

    with tempfile.TemporaryDirectory() as work:
        old_package, old, new = (Path(work, name) for name in ("package", "old", "new"))
        unpack(args.commit, old_package)
        make_programs(old_package, old, command)
        make_programs(PACKAGE, new, command)

        os.sched_setaffinity(0, {max(os.sched_getaffinity(0))})
        slower = [name for name in PROGRAMS if not keeps_up(old / name, new / name)]

    if slower:
        sys.exit(f"Over {TOLERANCE:.0%} slower than {args.commit}: {', '.join(slower)}")


if __name__ == "__main__":
    main()
