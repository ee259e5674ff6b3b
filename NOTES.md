# Notes

## Open questions about the spec
- **What is the input written in?** The spec doesn't say. It's a small language that looks like C, and records are laid out as a C compiler would lay them out. It has no loops, pointers or bit-fields, and a routine can't call another.
- **Is a union's tail unset after a longer member was written, and then a shorter one?** We say no. The program did set those bytes, so clearing them would wipe its value.
- **What's set in a record that a routine is given?** We take its fields to be set, and its padding not to be. If it holds a union that some member doesn't fill, nobody can tell whether clearing the tail would wipe a value, so that parameter is refused.
- **Is a number that's computed from an unset byte set?** We say no, for all of its bytes. Otherwise `+ 0` would hide a leak.
- **Can an outside function let bytes out?** We say no: only `send` does. So `ok = transmit(code)` isn't reported when `code` is unset, unless `ok` is then sent. The alternative is to report each unset argument, with false alarms for functions that only compute.
- **How large can a parameter be?** We set no limit, so one with billions of padded records runs out of memory or time, even if it's never sent. The alternatives are a limit that refuses it at once, or masks that store a repeating pattern once.

## Rules that must always hold
1. If some path sends a byte that was never set, I'm told about that byte. I'm told about no other.
2. A copy of an unset byte is unset too.
3. The path that I'm shown really does leave those bytes unset.
4. Once I add the proposed stores, the same analysis finds no unset byte in anything sent.
5. A proposed store never wipes a value that my program set.
6. Every field is where my C compiler would put it, so the bytes that are named are the right ones.

## Other rules
- Conditions aren't evaluated. Every path counts, even one that two related conditions rule out.
- Only `send` lets bytes out. An unset byte in a condition, or in an argument of an outside function, isn't reported by itself.
- An expression can only call a function from outside, which may have a type's name. A call of `send`, `clear`, another keyword, a variable or any routine of the file is refused.
- Assigning one number to another copies its bytes if they have the same type, or are integers of the same size. Otherwise it computes.
- A store goes just after its variable's declaration, or at the top of the routine for a parameter. A leak through a copy is cleared in the original.
- A parameter's stores are never merged across its fields, so there may be more of them than `--max-stores`.
- A union's byte is named as the tail of a member that ends there, or else as some member's padding, or else as part of the first member that holds it. That may not be the member that the routine used.
- Code after a `return` has to be valid, but isn't analyzed.
- A variable lasts to the end of its block. It can't hide another, or be used in its own initial value.
- A size, an offset or an index is decimal or hexadecimal. One with a leading 0 is refused, since C would read it as octal.
- A line ends with LF or CR LF, and a carriage return in the middle of one is refused. So is a backslash or `??/` at the end of a line, if the line has `//` or the next begins with `/`, since C would join the two.
- The file is UTF-8. Only its first mistake is reported, but its encoding and the ends of its lines are checked before the rest.
- Types and blocks nest at most 256 deep, counting a routine's body, and parentheses 255. A type, and all of a routine's variables together, take at most 2^56 bytes.
