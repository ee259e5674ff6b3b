# Notes

## Open questions about the spec
None.

## Rules that must always hold
1. If some path sends a byte that was never set, I'm told about that byte. I'm told about no other.
2. A copy of an unset byte is unset too.
3. The path that I'm shown really does leave those bytes unset, through every call on it.
4. Once I add the proposed stores, the same analysis finds no unset byte in anything sent, by any call.
5. A proposed store never wipes a value that my program set, in a caller or in a helper.
6. Every field is where my C compiler would put it, so the bytes that are named are the right ones.
7. Moving statements into a helper hides no leak and invents none: a call leaks just the bytes that its body would, written out in its place.
8. If a `public` routine can send an unset byte when it's called from outside, I'm told, whether or not my file calls it. That doesn't cover an outside caller that leaves a field unset, or passes arguments that overlap.
9. Bytes that I send as a union's member are never named as another member's.
10. A file that can be read gets a report or a refusal, never a panic.

## Other rules
- The input is a small language that looks like C, and records are laid out as a C compiler would lay them out.
- A union's tail stays set if a longer member was written, and then a shorter one.
- A number that's computed from an unset byte is unset in all of its bytes.
- A routine that's never called, or only in code after a `return`, is checked on its own, as if it had no `&`. Its parameters' fields are taken to be set, and their padding not to be. One that holds a union that some member doesn't fill is refused. A parameter's size has no limit of its own.
- A `public` routine is checked on its own in just that way, and also through each of its calls. If nothing calls it, the mark changes nothing. `public` can only mark a routine, and is still allowed as a name.
- Any other routine is checked only through its calls, with the bytes that each passes, so its parameters may hold any union.
- A file is refused at the call, with or without `--fix`, if on some path a store for a `public` routine's parameter would clear a value that the call passes. A value is any number that was assigned, even 0 or one that's computed from an unset byte, a field that came from outside, or a copy of either. The zeros of a `clear` aren't one, so a caller that has its stores already is accepted.
- A call is a statement, of a routine that's defined above, with one argument for each parameter. `return` goes back to the caller, and each call has fresh local variables.
- `bytes(` begins a place, so a routine of that name can't be called. If a record has that name, a statement that begins with `bytes` is a declaration, so `bytes(x, 0, 1) = n;` is refused.
- A plain parameter is a new variable, given its argument by the rules of `=`. One marked `&` is the caller's own bytes, and its argument has to be a place of the same size, of any type. Such arguments may overlap.
- A send is reported and counted once for each chain of calls by which it leaks, with the chain's first routine, in the order of the calls written out. A `public` routine's own check is reported where the routine stands in the file. The heading, offsets and names are those of the routine that holds the send. Bytes that came to it as an argument are also named where they start.
- A path lists a call just before its first step inside that call, the send included, and lists no other. Passing an argument isn't a step. It shows each choice in a helper that the leak depends on, such as taking or skipping an early return, even one that only decides whether the send is reached. The chain's first routine doesn't show the returns that it skips.
- Conditions aren't evaluated. Every path counts, even one that two related conditions rule out.
- Only `send` lets bytes out. An unset byte in a condition, or in an argument of an outside function, isn't reported by itself.
- An expression can only call a function from outside, which may have a type's name. A call of `send`, `clear`, another keyword, a variable or any routine of the file is refused.
- Assigning one number to another copies its bytes if they have the same type, or are integers of the same size. Otherwise it computes.
- A store goes just after its variable's declaration, or at the top of the routine for a parameter. A leak through a copy or an argument is cleared in the original, so a called routine's parameters get no stores, except those that its own check needs if it's `public`. Its callers still get theirs.
- A helper's local variable gets one set of stores for all of its calls and any check of its own, merged as `--max-stores` says. Stores in called routines, `public` or not, are listed last, in file order.
- A parameter's stores are never merged across its fields, so there may be more of them than `--max-stores`.
- Where a sent place names a union's member, at any depth or inside `bytes(…)`, its bytes are named from the innermost such member, as if that were a variable.
- Any other byte of a union, even under "unset from", is named as the tail of a member that ends there, or else as some member's padding, or else as part of the first member that holds it. That may not be the member that the routine used.
- Code after a `return` has to be valid, but isn't analyzed.
- A variable lasts to the end of its block. It can't hide another, or be used in its own initial value.
- A size, an offset or an index is decimal or hexadecimal. One with a leading 0 is refused, since C would read it as octal.
- A line ends with LF or CR LF, and a carriage return in the middle of one is refused. So is a backslash or `??/` at the end of a line, if the line has `//` or the next begins with `/`, since C would join the two.
- The file is UTF-8. Only its first mistake is reported, but its encoding and the ends of its lines are checked before the rest, and the unions in its parameters after the rest.
- Types and blocks nest at most 256 deep, counting a routine's body, and parentheses 255. A type takes at most 2^56 bytes, and so do all the variables of a routine, or of a chain of calls.
- A file is refused if writing out its calls would add over a million statements, or over four million calls and plain arguments, or nest calls and blocks over 256 deep. A called `public` routine's own check counts as one more call. A `clear` just after a declaration, or after a `public` routine's parameters, isn't counted, so the proposed stores never take a file over the limit.
