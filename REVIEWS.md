# Reviews

## 2027-01-08, after `public routine`
I found two bugs, and neither is a wrong verdict or a wrong store.

### What I tried
- About 50,000 made-up files, against a model of my own that runs every path. They had `public` marks, overlapping arguments, early returns and `--max-stores`. The leaking bytes, their order, the paths, the parameters' stores and the refusals all agreed. No store wiped a value, and each fixed file passed, and was unchanged by another `--fix`.
- Files that were empty, cut short, doubled or behind a link. An open comment, control characters, a BOM with CR LF, `public` and `bytes` as names, options out of range, and sizes at 2^56.
- Thirteen large files, with long chains of calls, early returns, `else if` or copies of padded arrays. Each took under 4 s.

### Bugs
**1. Marking a routine that takes a padded array can turn 0.04 s into two minutes and 5 GB.** This file has 22 KB, and is far inside every limit:

    struct Entry { u8 tag; u16 value; u8 flag; u32 time; };
    struct Log { u32 count; Entry entries[16384]; };
    public routine dump(Log &log) { send(log); }
    routine report() {
      Log log;
      clear(log);
      dump(log);  // Repeat this line 2,000 times.
    }

- The right answer is one leak and 32,768 stores, in seconds. Without the mark the file takes 0.04 s, and without `report` it takes 0.06 s and proposes the same 32,768 stores. README.md says that a padded parameter "costs about as much as a statement in each call", and that a million leaking calls take 8 s.
- The program gave that answer after 116 s, and used 5.4 GB. With 200 calls it took 13 s, `--fix` took 11 s, and checking the fixed file took 11 s again.
- A file of 658 bytes took 117 s and 6.7 GB. It has 4,096 entries, and four levels of helpers that each call the one below ten times.

**2. A record named `bytes` stops `bytes(…)` from being assigned to.** This is minor.

    struct bytes { u8 a; }; routine f(u8 n) { u8 x[4]; bytes(x, 0, 1) = n; send(x); }

- The right answer is that bytes 1-3 of `x` leak, as it is when the record has another name. NOTES.md says that "`bytes(` always begins a place".
- The program exited with 2, and `<stdin>:1:57: expected a name`.

### Gaps for the owner to decide
These look deliberate, but could hurt a user. I ran each one. `Trip` is `struct Trip { u8 a; u8 b; u32 ms; }`.
- **A `public` routine that only sometimes fills its `&` parameter passes.** `public routine f(u32 &g) { if (down()) {} else { g = w(); } send(g); }` gets "Every byte that's sent is set.", though a caller would naturally pass it a fresh variable. The ticket says "If a `public` routine can send an unset byte when it's called from outside, I'm told". NOTES.md has this as an open question, along with arguments that overlap.
- **So does one that hands unset bytes back.** `public routine make(Trip &out) { Trip t; t.a = 1; out = t; }` passes, and an outside caller that sends the result leaks seven bytes. README.md's list of callers that aren't covered doesn't have this one.
- **A parameter's store can wipe an outside caller's value.** `--fix` adds `clear(bytes(t, 2, 2))` to `routine f(Trip &t) { send(t); }`, marked or not. That zeroes two bytes of a `u64` that another file passes. The report gives no warning of it.
- **The refusal for a wipe catches common code, and hides the file's other leaks.** With `public routine tx(Trip &t) { send(t); }` and `union U { Trip t; u64 raw; }`, the caller `U u; u.raw = 0; u.t.a = 1; tx(u.t);` exits with 2 and reports nothing else, though the store would put zeros over zeros. So does a caller that reuses a union after sending another member of it.
- **An unset argument of an outside function isn't reported.** `routine f() { u32 s; u8 ok = uart_write(s); }` passes. NOTES.md says so.
- **An empty input passes.** So README.md's `stalepad --fix FILE | stalepad -` prints "Every byte that's sent is set." and exits with 0 when FILE is refused, though the refusal is on standard error.
