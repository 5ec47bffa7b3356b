"""Starts the built program, $PROGRAM, and loads the code that it prints."""
import os
import resource
import subprocess


def run(arguments, text="", tables=(), timeout=None):
    """`text` is standard input, and `tables` go to --table. No line ending is translated."""
    command = [os.environ["PROGRAM"], *arguments, *(f"--table={name}" for name in tables)]
    done = subprocess.run(command, input=text.encode(), capture_output=True, timeout=timeout)
    return subprocess.CompletedProcess(command, done.returncode, done.stdout.decode(), done.stderr.decode())


def compile_text(text, *options, tables=(), timeout=None):
    return run(["-", *options], text, tables, timeout)


def code_for(text, *options, tables=(), timeout=None):
    """For a file that has to compile."""
    done = compile_text(text, *options, tables=tables, timeout=timeout)
    assert done.returncode == 0, done.stderr
    return done.stdout


def compare(new, old, tables=(), timeout=None):
    """Saves the two texts as files called new and old."""
    for name, text in [("new", new), ("old", old)]:
        with open(name, "w", encoding="utf-8") as saved:
            saved.write(text)
    return run(["new", "--against", "old"], tables=tables, timeout=timeout)


def load(code, **names):
    """Returns the module's names. It starts with those that are given."""
    exec(code, names)
    return names


def peak_megabytes():
    """The most memory that any one run from this process has taken so far."""
    return resource.getrusage(resource.RUSAGE_CHILDREN).ru_maxrss // 1000
