#!/usr/bin/env python3
"""Tries each of Python's own names, and odd characters in quotes, in a file for $PROGRAM.

Each is refused as a mistake if NOTES.md says so, and otherwise gives code that works.
"""
import builtins
import keyword
import unicodedata

from helpers import program


def module_for(text):
    """Returns the module, or None if the file has a mistake."""
    run = program.compile_text(text)
    if run.returncode == 2 and not run.stdout:
        return None
    assert run.returncode == 0, run.stderr
    return program.load(run.stdout)


for name in {*keyword.kwlist, *keyword.softkwlist, *dir(builtins)}:
    is_refused = not name[0].islower() or name in [*keyword.kwlist, "int", "isinstance"]
    for input_name, table_name in [(name, "t"), ("n", name)]:
        module = module_for(f"input {input_name}: 0..1\ntable {table_name}: first\n{input_name}\n1 => a")
        assert (module is None) == is_refused, name
        if module:
            assert [module[table_name](**{input_name: n}) for n in (0, 1)] == [None, "a"], name

for char in map(chr, [*range(256), 0x212B, 0x1F381]):
    label = f"a{char}n{char}"
    module = module_for(f'input c: "{label}", b\ntable t: first\nc\nb => "{label}"')
    assert (module is None) == (char == '"' or unicodedata.category(char) == "Cc"), repr(char)
    if module:
        assert [module["t"](c=choice) for choice in (label, "b")] == [None, label], repr(char)
