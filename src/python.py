"""The Python side of python.stet: ast's trees, written as labels and codes."""
import ast
import functools
import sys
import warnings

from stet import Flat, Label, NotPython, Parsed, Role

# Complaints about the code that's read, such as a bad escape in a string, aren't ours to make.
warnings.simplefilter("ignore")
sys.set_int_max_str_digits(0)

CLOSE = -1
BLOCK = (Role.block, "", "")
LIST = (Role.list, "", "")
ABSENT = (Role.absent, "", "")

# These say nothing that the rest of the tree doesn't, or nothing about what the code does.
IGNORED_FIELDS = {"ctx", "kind", "type_comment"}
# These go in a node's label. No class has more than one.
LABEL_FIELDS = {"id", "op", "ops", "level", "conversion", "is_async", "simple"}
BLOCK_FIELDS = {"body", "orelse", "finalbody"}


class Entry(ast.AST):
    """A key and its value. ast keeps them in two lists, where neither is the other's context."""

    _fields = ("key", "value")


@functools.cache
def layout(kind):
    """Returns a class's role, the field that goes in its label, if any, and its children's fields."""
    if issubclass(kind, ast.stmt):
        role = Role.statement
    else:
        role = Role.expression if issubclass(kind, ast.expr) else Role.part
    if kind in (ast.Constant, ast.MatchSingleton):
        return role, "value", []
    if kind is ast.Dict:
        return role, None, ["entries"]
    fields = [name for name in kind._fields if name not in IGNORED_FIELDS]
    label_field = next((name for name in fields if name in LABEL_FIELDS), None)
    return role, label_field, [name for name in fields if name != label_field]


def label_text(field, value):
    if field == "value":
        # repr would write `...` and an infinite float as names.
        return repr(value) if isinstance(value, (str, int)) else ast.unparse(ast.Constant(value))
    if field == "op":
        return type(value).__name__
    if field == "ops":
        return " ".join(type(op).__name__ for op in value)
    return str(value)


class Block(list):
    """A list of statements."""


def child(node, field):
    if field == "entries":
        return [Entry(key, value) for key, value in zip(node.keys, node.values)]
    value = getattr(node, field)
    return Block(value) if field in BLOCK_FIELDS and type(value) is list else value


def flatten(root):
    # This doesn't recurse, since ast accepts deeper code than Python's own calls can follow.
    indexes, codes, lines = {}, [], []
    pending, line = [root], 1
    while pending:
        node = pending.pop()
        if node is CLOSE:
            codes.append(CLOSE)
            lines.append(line)
            continue

        pending.append(CLOSE)
        if isinstance(node, ast.AST):
            role, field, child_fields = layout(type(node))
            label = (role, type(node).__name__, label_text(field, getattr(node, field)) if field else "")
            line = getattr(node, "lineno", line)
            for field in reversed(child_fields):
                pending.append(child(node, field))
        elif isinstance(node, list):
            label = BLOCK if type(node) is Block else LIST
            pending.extend(reversed(node))
        else:
            label = ABSENT if node is None else (Role.identifier, "", node)
        codes.append(indexes.setdefault(label, len(indexes)))
        lines.append(line)
    return Parsed(Flat([Label(*label) for label in indexes], codes), lines)


def parse(source):
    try:
        module = ast.parse(source)
    except SyntaxError as error:
        raise NotPython(f"line {error.lineno}: {error.msg}" if error.lineno else error.msg)
    except ValueError as error:
        raise NotPython(str(error))
    except (RecursionError, MemoryError):
        raise NotPython("it's nested too deeply for Python's parser")
    return flatten(Block(module.body))
