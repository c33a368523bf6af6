"""Runs the built program on a file's text, and takes apart what it prints."""
import os
import re
import subprocess


def run(text, *options, program=None):
    """Returns the exit code, the output and the errors. The program is $PROGRAM, unless it's given."""
    command = [program or os.environ["PROGRAM"], "-", *map(str, options)]
    done = subprocess.run(command, input=text.encode(), capture_output=True)
    return done.returncode, done.stdout.decode(), done.stderr.decode()


def output_of(text, *options):
    """Returns the output of a run that has to give cards."""
    code, output, errors = run(text, *options)
    assert code == 0, (code, errors, options)
    return output


def split_cards(output):
    """Returns the opening lines, and a list of the cards."""
    headline, *cards = re.split(r"\n=== Dance \d+ ===\n", output)
    return headline, cards


def count_in(headline):
    return int(re.match(r"Found ([\d,]+)", headline)[1].replace(",", ""))
