#!/usr/bin/env python3
"""Checks that a match says that it's searching before it does, and doesn't depend on anyone listening."""
import os
import select
import subprocess

PROGRAM = os.environ["PROGRAM"]


def check_warning_comes_first(rounds):
    """Seed 24747 has the slowest known match, which is stopped as soon as it has spoken."""
    with subprocess.Popen([PROGRAM, "24747", "--rounds", str(rounds), "--out", "slow"], stderr=subprocess.PIPE) as run:
        try:
            assert select.select([run.stderr], [], [], 20)[0], "it looks as if it has hung"
            assert run.stderr.readline() == b"Finding %d rounds. This can take over a minute.\n" % rounds
            assert os.listdir("slow") == []
        finally:
            run.kill()


def check_unheard(folder, **options):
    listed = subprocess.check_output([PROGRAM, "23", "--rounds", "2", "--out", folder], text=True, **options).split()
    assert len(listed) == 7 and sorted(listed) == sorted(os.listdir(folder)), folder


if __name__ == "__main__":
    for count in range(6, 1, -1):
        check_warning_comes_first(count)

    reader, writer = os.pipe()
    os.close(reader)
    check_unheard("broken-pipe", stderr=writer)
    check_unheard("closed", preexec_fn=lambda: os.close(2))
