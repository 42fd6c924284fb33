# Runs the built program, $PROGRAM, for the scripts in this folder.
import os
import subprocess


# Translates the table to pari, and returns the exit code, the output and the messages. Each run
# takes seconds at most, unless the work grows faster than the table.
def run(shape, table, *options, source="pari", timeout=120):
    command = [os.environ["PROGRAM"], "--shape", shape, "--from", source, "--to", "pari", *options]
    result = subprocess.run(command, input=table.encode(), capture_output=True, timeout=timeout)
    return result.returncode, result.stdout.decode(), result.stderr.decode()
