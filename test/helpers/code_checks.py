"""Follows each path through printed code, to check that every test can go both ways and that no
branch is written twice.
"""
import ast
import functools
import re


def is_split(body):
    """The statements of a split table's functions run one after another, and don't return."""
    return any(isinstance(node, ast.Name) and node.id == "_found" for each in body for node in ast.walk(each))


def helper_called(statement):
    call = getattr(statement, "value", None)
    return call.func.id if isinstance(call, ast.Call) and getattr(call.func, "id", "").startswith("_branch_") else None


def check_untried_values(test, name, tried):
    """Checks that a wide range's other values pass the test just when their tried neighbors do."""
    text = ast.unparse(test)
    assert all(int(number) in tried for number in re.findall(r"(?<!\w)-?\d+", text))
    for value, following in zip(tried, tried[1:]):
        assert following == value + 1 or eval(text, {name: value}) == eval(text, {name: following})


def check_test(test, possible, file):
    """Returns the input that's tested, and the possible values that pass and that fail."""
    if isinstance(test, ast.UnaryOp):
        name, failed, passed = check_test(test.operand, possible, file)
        return name, passed, failed
    (name,) = {node.id for node in ast.walk(test) if isinstance(node, ast.Name)}
    code = compile(ast.Expression(test), "test", "eval")
    passed = tuple(value for value in possible[name] if eval(code, {name: value}))
    failed = tuple(value for value in possible[name] if value not in passed)
    assert passed and failed, f"line {test.lineno} asks a settled question"
    if len(test.ops) == 2:
        assert min(failed) < min(passed) and max(passed) < max(failed), "an end is settled"
    if isinstance(test.ops[0], (ast.In, ast.NotIn)):
        listed = passed if isinstance(test.ops[0], ast.In) else failed
        assert len(test.comparators[0].elts) == len(listed), "a choice is settled"
    if file.inputs[name].marks:
        check_untried_values(test, name, file.inputs[name].values)
    return name, passed, failed


def check_paths(tree, file):
    bodies = {function.name: function.body for function in tree.body}
    followed = {}

    def follow_call(statement, possible):
        """A helper is followed once for each thing that can be known about its arguments."""
        name = helper_called(statement)
        known = {each.id: possible[each.id] for each in statement.value.args if each.id != "_found"}
        key = (name, *known.values())
        if key not in followed:
            followed[key] = (follow_split if is_split(bodies[name]) else follow)(bodies[name], known)
        return followed[key]

    def follow(body, possible):
        """`possible` has the values that each input can still have."""
        first = body[0]
        if isinstance(first, ast.Return):
            if helper_called(first):
                follow_call(first, possible)
            return
        name, passed, failed = check_test(first.test, possible, file)
        follow(first.body, {**possible, name: passed})
        follow(body[1:], {**possible, name: failed})

    def follow_split(block, possible):
        """Returns the inputs that are asked about. No two statements share one, so neither settles the other."""
        asked = set()
        for statement in block:
            own = follow_call(statement, possible) if helper_called(statement) else set()
            if isinstance(statement, ast.If):
                name, passed, failed = check_test(statement.test, possible, file)
                own = {name} | follow_split(statement.body, {**possible, name: passed})
                own |= follow_split(statement.orelse, {**possible, name: failed})
            assert not own & asked, f"line {statement.lineno} asks about {own & asked} again"
            asked |= own
        return asked

    for name in file.printed():
        body = bodies[name][2:]  # This skips the docstring and the input check.
        possible = {key: tuple(each.values) for key, each in file.inputs.items()}
        (follow_split if is_split(body) else follow)(body, possible)
    for name in bodies:
        assert any(key[0] == name for key in followed) or not name.startswith("_branch_"), f"{name} is never called"


def check_sharing(tree):
    """A branch runs from any `if` to the end of its block. Calls are followed, so none hides a copy."""
    bodies = {function.name: function.body for function in tree.body}
    numbers = {}  # Identical branches get the same number.
    lines = {}

    def number_of_if(statement, yes, no):
        assert yes != no, f"line {statement.lineno} makes no difference"
        number = numbers.setdefault((ast.dump(statement.test), yes, no), len(numbers))
        assert lines.setdefault(number, statement.lineno) == statement.lineno, f"line {statement.lineno} is a copy"
        return number

    @functools.cache
    def number_of_function(name):
        return (numbers_in_split if is_split(bodies[name]) else number_of)(bodies[name])

    def number_of(body):
        first = body[0]
        if isinstance(first, ast.Expr):
            return number_of(body[1:])
        if helper_called(first):
            return number_of_function(helper_called(first))
        if isinstance(first, ast.Return):
            return numbers.setdefault(ast.dump(first), len(numbers))
        return number_of_if(first, number_of(first.body), number_of(body[1:]))

    def numbers_in_split(block):
        """Here no `if` statement is written twice, whatever comes after it."""
        found = ()
        for each in block:
            if helper_called(each):
                found += number_of_function(helper_called(each))
            elif isinstance(each, ast.If):
                found += (number_of_if(each, numbers_in_split(each.body), numbers_in_split(each.orelse)),)
            else:
                found += (numbers.setdefault(ast.dump(each), len(numbers)),)
        return found

    for name in bodies:
        if name not in ["_check", "_in_order"]:
            number_of_function(name)
