"""Runs a scenario through $PROGRAM, for the scripts to share."""
import json
import os
import subprocess


def run(scenario, *options):
    """Returns the exit code, the output and the seconds of processor time."""
    with open("scenario.json", "w") as file:
        json.dump(scenario, file)
    command = [os.environ["PROGRAM"], "scenario.json", *options]
    before = os.times().children_user
    done = subprocess.run(command, stdout=subprocess.PIPE, text=True)
    return done.returncode, done.stdout, os.times().children_user - before
