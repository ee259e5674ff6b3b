# Notes

## Open questions about the spec
None.

## Rules that must always hold
1. If some path sends a byte that was never set, or a copy of one, I'm told about that byte. I'm told about no other.
2. The path that I'm shown really does leave those bytes unset, through every call on it.
3. Once I add the proposed stores, the same analysis finds no unset byte in anything sent, by any call.
4. A proposed store never wipes a value that my file set, in a caller or in a helper.
5. Given my target's `--max-align`, every field is where my C compiler would put it, so the bytes that are named and cleared are the right ones.
6. Moving statements into a helper hides no leak and invents none: a call leaks just the bytes that its body would, written out in its place.
7. If a `public` routine can send an unset byte when it's called from outside, I'm told, whether or not my file calls it. That doesn't cover an outside caller that leaves a field unset, or passes arguments that overlap.
8. Bytes that I send as a union's member are never named as another member's.
9. A file that can be read gets a report or a refusal, never a panic.

## Other rules
### Reading a file
- The file is UTF-8. Only its first mistake is reported, but its encoding and the ends of its lines are checked before the rest. What only stops a routine's own check, such as a union in a parameter, comes after the rest, and a wipe comes last.
- A line ends with LF or CR LF, and a carriage return in the middle of one is refused. So is a backslash or `??/` at the end of a line, if the line has `//` or the next begins with `/`, since C would join the two.
- A size, an offset or an index is decimal or hexadecimal. One with a leading 0 is refused, since C would read it as octal.
- Types and blocks nest at most 256 deep, counting a routine's body, and parentheses 255. A type takes at most 2^56 bytes, and so do all the variables of a routine.
- A variable lasts to the end of its block. It can't hide another, or be used in its own initial value.
- Code after a `return` has to be valid, but isn't analyzed.
- `public` can only mark a routine, and anywhere else it's a name.
- `bytes(` begins a place, so a routine of that name can't be called. If a record has that name, a statement that begins with `bytes` is a declaration, so `bytes(x, 0, 1) = n;` is refused.
- An expression can only call a function from outside, which may have a type's name. A call of `send`, `clear`, another keyword, a variable or any routine of the file is refused.

### What statements do
- Assigning one number to another copies its bytes if they have the same type, or are integers of the same size. Otherwise it computes, and a number that's computed from an unset byte is unset in all of its bytes.
- A call has one argument for each parameter, and fresh local variables. `return` goes back to the caller.

### Reports
- A send is listed with the first routine of its chain of calls, in the order of the calls written out. The heading, offsets and names are those of the routine that holds the send. Bytes that came to it as an argument are also named where they start.
- A path lists a call just before its first step inside that call, the send included, and lists no other. Passing an argument isn't a step. It shows each choice in a helper that the leak depends on, such as taking or skipping an early return, even one that only decides whether the send is reached. The chain's first routine doesn't show the returns that it skips.
- Where a sent place names a union's member, at any depth or inside `bytes(…)`, its bytes are named from the innermost such member, as if that were a variable. Any other byte of a union is named as the tail of a member that ends there, or else as some member's padding, or else as part of the first member that holds it.

### Stores
- A store goes just after its variable's declaration, or at the top of the routine for a parameter. A leak through a copy or an argument is cleared in the original, so a parameter only gets the stores that its routine's own check needs.
- A local variable's one set of stores serves its routine's own check as well as its calls. The stores of called routines are listed in file order.
- A parameter's stores are never merged across its fields, so there may be more of them than `--max-stores`.
- A file that would lose a value to a `public` routine's store is refused at the first such call, with or without `--fix`. A number that's computed from an unset byte counts as a value too, and so do a field that came from outside and a copy of any value.
