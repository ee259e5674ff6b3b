# Notes

## Open questions about the spec
- **What is the input written in?** The spec doesn't say. It's a small language that looks like C, and records are laid out as a C compiler would lay them out. It has no loops, pointers or bit-fields, and a routine can't call another.
- **Is a union's tail unset after a longer member was written, and then a shorter one?** We say no. The program did set those bytes, so clearing them would wipe its value.
- **What's set in a record that a routine is given?** We take its fields to be set, and its padding not to be. If it holds a union that some member doesn't fill, nobody can tell whether clearing the tail would wipe a value, so that parameter is refused.
- **Is a number that's computed from an unset byte set?** We say no, for all of its bytes. Otherwise `+ 0` would hide a leak.

## Rules that must always hold
1. If some path sends a byte that was never set, I'm told about that byte. I'm told about no other.
2. A copy of an unset byte is unset too.
3. The path that I'm shown really does leave those bytes unset.
4. Once I add the proposed stores, the same analysis finds no unset byte in anything sent.
5. A proposed store never wipes a value that my program set.
6. Every field is where my C compiler would put it, so the bytes that are named are the right ones.
