"""The Python side of python.stet: ast's trees, written as labels and codes."""
import ast
import functools
import sys
import warnings

from stet import Flat, Label, NotPython, Parsed, Role, Validity

# Complaints about the code that's read, such as a bad escape in a string, aren't ours to make.
warnings.simplefilter("ignore")
sys.set_int_max_str_digits(0)

CLOSE = -1
BLOCK = (Role.block, "", "")
LIST = (Role.list, "", "")
ABSENT = (Role.absent, "", "")

# These say nothing that the rest of the tree doesn't, or nothing about what the code does.
IGNORED_FIELDS = {"ctx", "kind", "type_comment"}
# These go in a node's label. No class has more than one.
LABEL_FIELDS = {"id", "op", "ops", "level", "conversion", "is_async", "simple"}
BLOCK_FIELDS = {"body", "orelse", "finalbody"}


class Entry(ast.AST):
    """A key and its value. ast keeps them in two lists, where neither is the other's context."""

    _fields = ("key", "value")


@functools.cache
def layout(kind):
    """Returns a class's role, the field that goes in its label, if any, and its children's fields."""
    if issubclass(kind, ast.stmt):
        role = Role.statement
    else:
        role = Role.expression if issubclass(kind, ast.expr) else Role.part
    if kind in (ast.Constant, ast.MatchSingleton):
        return role, "value", []
    if kind is ast.Dict:
        return role, None, ["entries"]
    fields = [name for name in kind._fields if name not in IGNORED_FIELDS]
    label_field = next((name for name in fields if name in LABEL_FIELDS), None)
    return role, label_field, [name for name in fields if name != label_field]


def label_text(field, value):
    if field == "value":
        # repr would write `...` and an infinite float as names.
        return repr(value) if isinstance(value, (str, int)) else ast.unparse(ast.Constant(value))
    if field == "op":
        return type(value).__name__
    if field == "ops":
        return " ".join(type(op).__name__ for op in value)
    return str(value)


class Block(list):
    """A list of statements."""


def child(node, field):
    if field == "entries":
        return [Entry(key, value) for key, value in zip(node.keys, node.values)]
    value = getattr(node, field)
    return Block(value) if field in BLOCK_FIELDS and type(value) is list else value


def first_line(node, default):
    """An entry, a `with` item and a few other nodes have no line but that of what's in them."""
    return min((getattr(part, "lineno", default) for part in ast.iter_child_nodes(node)), default=default)


def flatten(root):
    # This doesn't recurse, since ast accepts deeper code than Python's own calls can follow.
    indexes, codes, lines = {}, [], []
    pending, line = [root], 1
    while pending:
        node = pending.pop()
        if node is CLOSE:
            codes.append(CLOSE)
            lines.append(line)
            continue

        pending.append(CLOSE)
        if isinstance(node, ast.AST):
            role, field, child_fields = layout(type(node))
            label = (role, type(node).__name__, label_text(field, getattr(node, field)) if field else "")
            line = node.lineno if hasattr(node, "lineno") else first_line(node, line)
            for field in reversed(child_fields):
                pending.append(child(node, field))
        elif isinstance(node, list):
            label = BLOCK if type(node) is Block else LIST
            pending.extend(reversed(node))
        else:
            label = ABSENT if node is None else (Role.identifier, "", node)
        codes.append(indexes.setdefault(label, len(indexes)))
        lines.append(line)
    return Parsed(Flat([Label(*label) for label in indexes], codes), lines)


def parse(source):
    try:
        module = ast.parse(source)
    except SyntaxError as error:
        raise NotPython(f"line {error.lineno}: {error.msg}" if error.lineno else error.msg)
    except ValueError as error:
        raise NotPython(str(error))
    except (RecursionError, MemoryError):
        raise NotPython("it's nested too deeply for Python's parser")
    return flatten(Block(module.body))


def literal(text):
    return ... if text == "..." else ast.literal_eval(text)


def label_value(field, text):
    if field == "value":
        return literal(text)
    if field == "op":
        return getattr(ast, text)()
    if field == "ops":
        return [getattr(ast, name)() for name in text.split()]
    return text if field == "id" else int(text)


class Blank(str):
    """A blank's name, before it's known what kind of node it stands in for."""


NAME_FIELDS = {"attr", "arg", "name", "asname", "module", "rest", "kwd_attrs"}


def stand_in(value, kind, field):
    """Replaces a blank with a node that ast.unparse will accept in that field."""
    if isinstance(value, list):
        return type(value)(stand_in(item, kind, field) for item in value)
    if not isinstance(value, Blank):
        return value
    if field in NAME_FIELDS and kind is not getattr(ast, "TypeAlias", None) or kind in (ast.Global, ast.Nonlocal):
        return str(value)
    if field in ("vararg", "kwarg"):
        return ast.arg(value, None)
    if field == "entries":
        return Entry(None, ast.Name(value))
    if field == "generators":
        return ast.Name(f" {value}")
    if field in ("handlers", "cases", "statements"):
        return ast.Expr(ast.Name(value))
    if kind is ast.JoinedStr or field == "format_spec":
        return ast.FormattedValue(ast.Name(value), -1, None)
    return ast.Name(value)


def make_node(label, children):
    if label.kind == "Blank":
        return Blank(label.text)
    if label.role == Role.identifier:
        return label.text
    if label.role == Role.absent:
        return None
    if label.role == Role.list:
        return children
    if label.role == Role.block:
        return stand_in(Block(children), None, "statements")

    kind = Entry if label.kind == "Entry" else getattr(ast, label.kind)
    _, label_field, child_fields = layout(kind)
    fields = {field: stand_in(value, kind, field) for field, value in zip(child_fields, children)}
    if label_field:
        fields[label_field] = label_value(label_field, label.text)
    if kind is ast.Dict:
        entries = fields.pop("entries")
        fields = {"keys": [entry.key for entry in entries], "values": [entry.value for entry in entries]}
    node = kind(**fields)
    node.lineno = 0  # ast.unparse uses it to look for type comments.
    return node


def build(flat):
    unclosed = [(None, [])]
    for code in flat.codes:
        if code == CLOSE:
            node = make_node(*unclosed.pop())
            unclosed[-1][1].append(node)
        else:
            unclosed.append((flat.labels[code], []))
    return unclosed[0][1]


def write(node):
    if isinstance(node, str):
        return str(node)
    if isinstance(node, Entry):
        return ast.unparse(ast.Dict([node.key], [node.value]))[1:-1]
    return ast.unparse(node).strip()


def unparse(nodes):
    # A pattern can put a node where the grammar has no room for it, and ast.unparse then fails in
    # whichever way it happens to.
    try:
        return "\n".join(write(node) for node in build(nodes))
    except RecursionError:
        raise NotPython("it's nested too deeply to print")
    except (AttributeError, TypeError, ValueError) as error:
        raise NotPython(str(error))


def repeats_keyword(node):
    """The compiler finds this too, but it stops at the first mistake, which may be an old one."""
    names = [keyword.arg for keyword in getattr(node, "keywords", []) if keyword.arg]
    return len(set(names)) < len(names)


def compiles(statements, headings):
    for heading in reversed(headings):
        [outer] = ast.parse(f"{heading}: pass").body
        outer.body += statements
        statements = [outer]
    try:
        compile(ast.Module(statements, []), "", "exec", ast.PyCF_ALLOW_TOP_LEVEL_AWAIT, dont_inherit=True)
    except (SyntaxError, RecursionError):
        return False
    return True


def validity(nodes, scope):
    try:
        module = ast.parse(unparse(nodes))
    except (NotPython, SyntaxError, ValueError):
        return Validity.unwritable
    meant = Block(ast.Expr(node) if isinstance(node, ast.expr) else node for node in build(nodes))
    if flatten(Block(module.body)).tree != flatten(meant).tree or any(map(repeats_keyword, ast.walk(module))):
        return Validity.unwritable

    # A missing `await` is an omission even in a function that isn't async yet, and a `nonlocal` is
    # taken to name something.
    names = {name for node in ast.walk(module) if isinstance(node, ast.Nonlocal) for name in node.names}
    outer = f"def outer({', '.join(names)})"
    functions = [[outer, "def f()"], [outer, "async def f()"]] if scope.in_function else [[]]
    loop = ["while x"] if scope.in_loop else []
    is_accepted = any(compiles(module.body, function + loop) for function in functions)
    return Validity.valid if is_accepted else Validity.refused
