# Reviews

## 2027-01-08, after `public routine`
I found two bugs, and neither is a wrong verdict or a wrong store.

### What I tried
- About 50,000 made-up files, against a model of my own that runs every path. They had `public` marks, overlapping arguments, early returns and `--max-stores`. The leaking bytes, their order, the paths, the parameters' stores and the refusals all agreed. No store wiped a value, and each fixed file passed, and was unchanged by another `--fix`.
- Files that were empty, cut short, doubled or behind a link. An open comment, control characters, a BOM with CR LF, `public` and `bytes` as names, options out of range, and sizes at 2^56.
- Thirteen large files, with long chains of calls, early returns, `else if` or copies of padded arrays. Each took under 4 s.

### Bugs
**1. Marking a routine that takes a padded array can turn 0.04 s into two minutes and 5 GB.** This file has 22 KB, and is far inside every limit:

    struct Entry { u8 tag; u16 value; u8 flag; u32 time; };
    struct Log { u32 count; Entry entries[16384]; };
    public routine dump(Log &log) { send(log); }
    routine report() {
      Log log;
      clear(log);
      dump(log);  // Repeat this line 2,000 times.
    }

- The right answer is one leak and 32,768 stores, in seconds. Without the mark the file takes 0.04 s, and without `report` it takes 0.06 s and proposes the same 32,768 stores. README.md says that a padded parameter "costs about as much as a statement in each call", and that a million leaking calls take 8 s.
- The program gave that answer after 116 s, and used 5.4 GB. With 200 calls it took 13 s, `--fix` took 11 s, and checking the fixed file took 11 s again.
- A file of 658 bytes took 117 s and 6.7 GB. It has 4,096 entries, and four levels of helpers that each call the one below ten times.

**2. A record named `bytes` stops `bytes(…)` from being assigned to.** This is minor.

    struct bytes { u8 a; }; routine f(u8 n) { u8 x[4]; bytes(x, 0, 1) = n; send(x); }

- The right answer is that bytes 1-3 of `x` leak, as it is when the record has another name. NOTES.md says that "`bytes(` always begins a place".
- The program exited with 2, and `<stdin>:1:57: expected a name`.

### Gaps for the owner to decide
These look deliberate, but could hurt a user. I ran each one. `Trip` is `struct Trip { u8 a; u8 b; u32 ms; }`.
- **A `public` routine that only sometimes fills its `&` parameter passes.** `public routine f(u32 &g) { if (down()) {} else { g = w(); } send(g); }` gets "Every byte that's sent is set.", though a caller would naturally pass it a fresh variable. The ticket says "If a `public` routine can send an unset byte when it's called from outside, I'm told". NOTES.md has this as an open question, along with arguments that overlap.
- **So does one that hands unset bytes back.** `public routine make(Trip &out) { Trip t; t.a = 1; out = t; }` passes, and an outside caller that sends the result leaks seven bytes. README.md's list of callers that aren't covered doesn't have this one.
- **A parameter's store can wipe an outside caller's value.** `--fix` adds `clear(bytes(t, 2, 2))` to `routine f(Trip &t) { send(t); }`, marked or not. That zeroes two bytes of a `u64` that another file passes. The report gives no warning of it.
- **The refusal for a wipe catches common code, and hides the file's other leaks.** With `public routine tx(Trip &t) { send(t); }` and `union U { Trip t; u64 raw; }`, the caller `U u; u.raw = 0; u.t.a = 1; tx(u.t);` exits with 2 and reports nothing else, though the store would put zeros over zeros. So does a caller that reuses a union after sending another member of it.
- **An unset argument of an outside function isn't reported.** `routine f() { u32 s; u8 ok = uart_write(s); }` passes. NOTES.md says so.
- **An empty input passes.** So README.md's `stalepad --fix FILE | stalepad -` prints "Every byte that's sent is set." and exits with 0 when FILE is refused, though the refusal is on standard error.

## 2027-01-08, a second look at the same code
I found two more bugs, and again neither is a wrong verdict or a wrong store. The code hasn't changed since the review above.

### What I tried
- 20,000 made-up files, against a model of my own, with every `--max-align`, packed records, unions and arrays of arrays. The leaking bytes agreed, each of 92,000 labels was true of its bytes, and merged stores cleared the fewest bytes that `--max-stores` allows.
- The same files with comments, tabs, form feeds, LF and CR LF between any two tokens. Only the line numbers changed, and `--fix` added just the report's stores. With a token or two damaged, none panicked.
- The 10,000 of them that couldn't have a mark, against the program as it was before `public`. The report and `--fix` were the same, byte for byte.
- Two files at once, repeated options, a folder, a pipe, a name that isn't UTF-8, and closed input and output.
- Large bodies in place and then moved into a helper, and wide records, unions and lists of parameters.

### Bugs
**1. Moving a long body into a helper can turn a second into minutes.** It needs no `public` mark. This file has 3 MB, and is far inside every limit:

    struct Row { u8 a; u32 b; char name[61]; };
    routine fill(Row &rows[50000]) {
      if (g()) { rows[0].b = 1; } else { rows[0].b = 2; }  // And so on, up to rows[49999].
    }
    routine f() { Row rows[50000]; fill(rows); send(rows); }

- The right answer is one leak and three stores, in about a second. With the body written in place of the call, the program gives it in 0.7 s. README.md says that "a call costs about as much as its statements would in its place", and that a routine with 50,000 branches takes 2 to 3 s.
- The program gave that answer after 132 s.
- One early return does it too. Let `fill` begin with `if (busy()) { return; }`, and then have `rows[N].a = 1; rows[N].b = 2; clear(rows[N].name);` for each row. With 65,536 rows that took 294 s, against 1.4 s without the return, and 0.7 s with the same lines in `f`. With 20,000 rows it took 14 s, and so did `--fix`, and the program from before `public`.
- It takes a body of the size that a generator would write. With 20,000 rows of 12 bytes, each kind took under 2 s.

**2. A carriage return and a form feed on the line after a declaration cause a panic.** This is minor, since few files have such a line.

    printf 'routine f() {\n u8 x;\n\r\f\n send(x);\n}\n' | stalepad -

- The right answer is that byte 0 of `x` leaks, with exit code 1, as it is without the `\r`. The program accepts that line when `x` is set. A refusal with exit code 2 would also fit NOTES.md.
- The program printed no report, and exited with 101 and `stopped: Panic at src/finder.stet:96`. So did `--fix`.

### More gaps for the owner to decide
These look deliberate, but could hurt a user. I ran each one. `Trip` is as above.
- **A union's tail can carry an earlier value out.** With `union D { u8 code; u32 grams; }`, the routine `D d; d.grams = secret(); d.code = 1; send(d);` passes, and sends three bytes of the secret. NOTES.md says so, and README.md doesn't. SPEC.md's worry is "leftovers from earlier work" in "unused union tails".
- **A store that's been added is never checked for wipes again.** Once `--fix` has put `clear(bytes(t, 2, 2))` in `public routine tx(Trip &t)`, a new caller in the same file can do `u.raw = g(); tx(u.t); send(u.raw);` on a `union U { Trip t; u64 raw; }`. That passes, and two bytes of `raw` are zeroed. Had the caller been written first, the file would have been refused.
- **Forgetting `--max-align` gives a store that wipes a field.** For `struct S { u32 a; u64 b; }; routine f(S s) { send(s); }`, `--fix` adds `clear(bytes(s, 4, 4))`. On a target that aligns to 4, that's half of `s.b`. A file can't state its target, and neither the report nor the fixed file says which was assumed.
- **A union parameter is refused even if its members are all as large as it is.** With `union U { Trip out; Trip back; }`, `routine f(U u) { send(u.out.ms); }` exits with 2, which hides the file's other leaks. The message speaks of a tail, and this union has none. README.md doesn't say that a member with padding "doesn't fill" its union.
- **A sent byte can depend on an unset one through a branch.** `u32 s; u8 o; if (s == 1) { o = 1; } else { o = 0; } send(o);` passes, though `o = s == 1;` would leak. NOTES.md says so.
