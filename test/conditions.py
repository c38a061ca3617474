"""Decides whether a printed condition held, from the answers that a real run got to its tests.

It reads the condition as an expression, so it doesn't depend on how $PROGRAM words a negation.
"""
import ast
import re
from functools import cache


@cache
def parse(go):
    """Python's ~, + and - stand for Go's !, & and *, since they bind as tightly."""
    text = go.replace("&&", " and ").replace("||", " or ").replace("&", "+").replace("*", "-")
    return ast.parse(re.sub("!(?!=)", "~", text), mode="eval").body


@cache
def fact(test, answer):
    """Spells each fact in one way, so that a false a == b is the same as a true a != b."""
    match test:
        case ast.Compare(left, [ast.NotEq()], rights):
            return ast.dump(ast.Compare(left, [ast.Eq()], rights)), not answer
    return ast.dump(test), answer


def follows(test, answer, facts):
    match test:
        case ast.Name("true" | "false" as name):
            return answer == (name == "true")
        case ast.UnaryOp(ast.Invert(), operand):
            return follows(operand, not answer, facts)
        case ast.BoolOp(operator, parts):
            enough = all if isinstance(operator, ast.And) == answer else any
            return enough(follows(part, answer, facts) for part in parts)
        case _ if fact(test, answer) in facts:
            return True
        case ast.Compare(left, [ast.Eq() | ast.NotEq() as operator], [right]):  # It may compare two bools.
            are_equal = isinstance(operator, ast.Eq) == answer
            return any(follows(left, side, facts) and follows(right, side == are_equal, facts)
                       for side in (True, False))
    return False


def parts(condition):
    """Returns what a printed condition joins by &&. The added part keeps a lone (a && b) whole."""
    return {ast.dump(part) for part in parse(f"{condition} && true").values[:-1]} if condition else set()


def held(condition, answers):
    """`answers` has a (text, answer) for each test that the run made."""
    return follows(parse(condition or "true"), True, {fact(parse(text), answer) for text, answer in answers})
