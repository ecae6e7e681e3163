"""Lets the Python scripts in this folder run $PROGRAM."""
import json
import os
import subprocess
from decimal import Decimal


def run(group, command, *options, timeout=60):
    """Returns a command's JSON answer for a group, or raises an error after `timeout` seconds."""
    arguments = [os.environ["PROGRAM"], command, "-", "--json", *options]
    text = json.dumps(group, default=float)  # The amounts are short enough to be written exactly.
    output = subprocess.check_output(arguments, input=text.encode(), timeout=timeout)
    return json.loads(output, parse_float=Decimal)
