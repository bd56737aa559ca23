#!/usr/bin/env python3
"""Checks that a match says that it's searching before it does, and doesn't depend on anyone listening."""
import os
import select
import subprocess

from checker.program import command, save


def check_warning_comes_first(rounds):
    """Seed 24747 has the slowest known match, which is stopped as soon as it has spoken."""
    with subprocess.Popen(command("24747", rounds, folder="slow"), stderr=subprocess.PIPE) as run:
        try:
            assert select.select([run.stderr], [], [], 20)[0], "it looks as if it has hung"
            assert run.stderr.readline() == b"Finding %d rounds. This can take over a minute.\n" % rounds
            assert os.listdir("slow") == []
        finally:
            run.kill()


if __name__ == "__main__":
    for count in range(6, 1, -1):
        check_warning_comes_first(count)

    # `save` checks that all the sheets are saved and listed, here with a broken pipe and then a closed stream.
    reader, writer = os.pipe()
    os.close(reader)
    save("23", 2, stderr=writer)
    save("23", 2, preexec_fn=lambda: os.close(2))
