# stalepad

A record that's sent whole can carry more than its fields. Its padding, the unused tail of a union and any field that was forgotten still hold whatever was in memory before. stalepad reads a description of your records and routines, in a small language that looks like C, and finds the bytes that may be sent without ever being set. It names each one, shows a path that leaves it unset, and proposes a few stores to clear them.

## Checking a file
From this folder, build the command and check [examples/elevator.pad](examples/elevator.pad):

    stet build -o tmp/stalepad
    tmp/stalepad examples/elevator.pad

It prints this report:

    examples/elevator.pad:29: in report, `send(status)` may send 10 unset bytes
      bytes 1-3: padding after status.floor
        line 21: unset from `Status status`
        line 29: sent
      bytes 9-15: union tail after status.detail.fault_code
        line 21: unset from `Status status`
        line 24: takes `if (has_fault())`
        line 29: sent

    examples/elevator.pad:20: in report, add at the top of the routine:
      clear(bytes(last_trip, 2, 2));

    examples/elevator.pad:21: in report, add just after `Status status`:
      clear(bytes(status, 1, 3));
      clear(bytes(status, 9, 7));

    1 send may leak, and 3 stores would stop that.

Offsets count from the start of the variable. A branch that a path doesn't list may go any way that reaches the send. Each byte is shown with one path, but the stores cover them all: here the `else` leaks bytes 10 and 11 too, by copying the padding of `last_trip`.

If a send names a union's member, as `send(u.b)` does, its bytes are named within that member. Anywhere else the member is a guess, as it is in a union that's sent whole and under "unset from". **There, "padding" may be a field of another member that you forgot to set,** so look before you clear it.

| Option | What it does |
|-|-|
| `--fix` | It prints the source with the stores added, in place of the report. The file isn't changed. |
| `--max-stores N` | It merges each local variable's stores into at most N, clearing as few other bytes as it can. The default is 3. |
| `--max-align N` | It gives the most that your target aligns a field to, which is 1, 2, 4 or 8. The default is 8. |

The file `-` is standard input, so this fixes the example, checks the result, and prints `Every byte that's sent is set.`:

    tmp/stalepad --fix examples/elevator.pad | tmp/stalepad -

That line is a pass. Before you rely on one, read [what it doesn't cover](#what-a-pass-doesnt-cover).

The command exits with 0 if nothing leaks or after `--fix`, 1 if something may leak, 2 if the options or the file can't be used, and 3 if output was lost. A closed pipe ends it with 141, a panic or `--help` that can't be written with 101, and running out of memory with 102.

## The input
A file has records and routines, with C's comments. A record is declared before it's used. A file that has no routine is refused, so the pipe above fails if its first command does.

    struct Pair { u8 tag; u16 value; };
    union Either { Pair pairs[2]; f64 level; };
    packed struct Header { u8 kind; u32 size; };

    routine show(u8 floor, Pair given) {
      Pair pair = given;              // A copy takes every byte, set or not, like memmove.
      u8 frame[8];
      pair.value = weigh(floor) + 1;  // A function from outside takes and returns numbers.
      pair.tag |= 0x80;
      bytes(frame, 4, 4) = pair;      // bytes(PLACE, OFFSET, SIZE) is a place too.
      if (floor == 0) {
        return;
      } else if (is_busy()) {
        clear(frame);                 // This stores zeros, like memset.
      }
      send(frame);
    }

The numbers are `u8` to `u64`, `i8` to `i64`, `f32`, `f64`, `char` and `bool`, with C's operators apart from `?:`, `++`, `--`, `sizeof` and the comma. Each is aligned to its size, up to `--max-align`. An assignment, a `send`, a `clear` or a call of a routine is a statement of its own. Both sides of a copy have the same size, indexes are literal numbers, and each arm has braces. There are no loops, pointers, casts or bit-fields.

## Calls
A routine can call one that's defined above it. A plain parameter is a new variable, which is given its argument as if by `=`. One that's marked `&` is the caller's own bytes, so its argument is a place of the same size, of any type. Such arguments may overlap.

    routine read_load(u32 &grams) {
      if (sensor_is_down()) {
        return;
      }
      grams = weigh_car();
    }
    routine report() {
      u32 load;
      read_load(load);
      send(load);
    }

Here the path is:

    line 8: unset from `u32 load`
    line 9: calls `read_load(load)`
    line 2: takes `if (sensor_is_down())`
    line 10: sent

A send is reported once for each chain of calls by which it leaks. A helper's local variable gets one set of stores for all of its calls, and those are listed last.

A routine that's called is checked only through its calls in the file, unless you [mark it `public`](#public-routines). One that's never called, or only after a `return`, is *checked on its own*, as if it had no `&`. Its parameters' fields are then taken to be set, and their padding not to be.

A routine that's checked on its own is refused if a parameter holds a union that some member doesn't fill, since clearing that might wipe a value. A member fills its union if it's as large as the union and has no padding. So a member with padding doesn't fill it, even if all the members are the same size.

The calls are written out before the analysis, so a file is refused with exit code 2 if that would:
- add over a million statements. A routine's first call only moves its statements, and each other call adds them again. If it's `public`, its own check counts as one more call. A `return` isn't counted, and nor is a `clear` just after a declaration or a `public` routine's parameters, so `--fix` never takes a file over the limit.
- add over four million calls and plain arguments, which are counted apart from the other statements.
- nest calls and blocks over 256 deep inside a routine's body.
- give one chain of calls over 2^56 bytes of variables, not counting the `&` parameters of the routines that are called.

## Public routines
Mark a routine that's also called from outside the file:

    public routine transmit(Trip &out) { send(out); }

It's then checked on its own, just as an uncalled one is, and also through each of its calls. Its own leaks are reported where it stands in the file. Its parameters get stores for their padding, and its callers still get theirs. If it's called, its stores are listed last. If it isn't, the mark changes nothing.

The file is refused with exit code 2 if the mark can't be honored:
- A parameter holds a union that some member doesn't fill, or there's no room for the parameters in 2^56 bytes.
- A store for a parameter would wipe a value that one of the file's calls passes, such as a `u64` that's passed for a `Trip`. A parameter's stores run in every call. If those bytes don't matter, `clear` them before the call. Any number that was assigned counts as a value, even 0, and the zeros of a `clear` don't.

## What a pass doesn't cover
A pass means that no path in the file gives `send` a byte that was never set. Conditions aren't evaluated, so every way through the branches counts, even one that could never run. But old data can still get out in these ways:
- **A union's tail counts as set if it holds an earlier, longer member's value.** If you set a long member and then a short one, sending the union sends the rest of the long one.
- **Only `send` counts as sending.** An unset argument of an outside function isn't reported. Nor are unset bytes that a `public` routine hands back through `&`.
- **A byte isn't reported if it depends on an unset one only through a branch.** If `s` is unset, `o = s == 1;` makes `o` unset, but `if (s == 1) { o = 1; } else { o = 0; }` sets it.
- **Callers outside the file are only partly covered.** If the file calls a routine that isn't `public`, they aren't covered at all. A routine's own check doesn't cover one that leaves a field unset, or passes arguments that overlap.

Nor does a pass mean that no store can wipe a value:
- **A `clear` that's already in the file isn't checked for wipes.** That includes one which `--fix` added before you wrote a new call.
- **Calls from other files aren't checked for wipes.** If one passes a value in the padding of a `&` parameter, that parameter's store wipes it, whether or not the routine is `public`.
- **A parameter's stores are only safe with your target's `--max-align`.** With another, what's taken for padding may be part of a field, and the wrong bytes are checked and named.

## What's proved
The proofs begin once the text has been read and its calls have been written out, and end before anything is printed. Those steps are [only tested](#whats-only-tested). The proofs hold for every run that doesn't panic or run out of memory.

They're about paths, which [src/paths.stet](src/paths.stet) defines. A path begins in a routine that's checked on its own, so the proofs have the same gaps as [a pass](#what-a-pass-doesnt-cover).

- **The right bytes are found.** A byte of a send is found if some path sends it unset, and only then, through every call and early return. A copied byte is unset exactly if its source was, even where the two overlap, and a number is unset exactly if it's computed from an unset byte. Which chain of calls a leak is reported for is only tested.
- **The verdict is right.** Unless the file is refused or output is lost, a check exits with 1 if some path sends an unset byte, and with 0 if none does. A file that has no routine never gets a verdict or a fix. It exits with 3 only if writing the output failed. It's only tested that the uncalled and the `public` routines are the ones checked on their own, that a refused file exits with 2, and that the options and the file are read correctly.
- **No byte is dropped on the way to its name.** Each byte that's found is given a path and a label, and no other byte is. That the path and the label are true of it is only tested.
- **The stores are enough.** If they run just after their variables' declarations, no path sends an unset byte in the routines that they were planned for. That goes for every call of a helper, with its one set of stores. That no leaking routine was left out of the plan is checked on every run.
- **The stores wipe nothing where a variable is declared.** Each store that's proposed clears only bytes of its own variable that start unset. In a parameter, those are only padding. That a called routine's parameters get no stores, unless it's `public`, is only tested.
- **Nor do they wipe a value in this file's calls of a `public` routine.** The file is refused if some path passes a value in a byte that a parameter's store clears, and no other file is refused for that. Which call the message names is only tested.
- **A parameter's padding** is just the bytes that no field sets, at any depth.
- **Layouts follow C's usual rules.** A struct's field is at the first aligned offset after the one before, and a union's members are at its start. A record is aligned as its strictest field is, or to 1 if it's packed, and is padded to a multiple of that. An array's size is its item's times its count. That a compiler agrees, and that a record which fits isn't refused, are only tested.

## What's checked on every run
Before any store is printed, the source with the stores added is read again. With its calls written out, each routine has to have the same statements as before, apart from the `clear`s that come straight after their variable's declaration or the last parameter's. Those have to have gained just the planned bytes. It's then analyzed again, and must have no leak. Otherwise the program stops with a panic. It's proved that this check isn't skipped, but the check itself is only tested.

## What's only tested
A plain model makes up records, parameters, routines that call each other, `public` marks and a `--max-align`, and runs every path. It makes each call as a machine would. Tests compare what the program prints with that model, to check these things:
- Each statement and place is read to mean what it should, the right assignments are copies, and the right parameters are refused.
- Each call leaks just the bytes that its body would, and the right routines are checked on their own.
- Each path that's shown can be taken, and leaves its bytes unset, from the origins that it names. It lists just the calls that it has a step in.
- Each leaking byte is printed once for each chain of calls, in order, and its label is true of it.
- Bytes that are sent as a union's member are named within that member.
- The report and `--fix` give the same stores on the same lines, and there they wipe no value on any path.
- A file is refused just if a `public` routine's store would wipe a value, at the first call where it would.
- Without merging, no byte is cleared that couldn't leak.

Other tests cover merging into at most `--max-stores` stores of the fewest bytes, that comments end where C's do, that a store can be added among any blanks and comments, which names can be called, the limits on calls, the time that they take, that a path leaves out the early returns that can't change its bytes, the messages, and damaged or very large input. Layouts are compared with a C compiler's on 800 made-up records.

`stet prove --thorough` runs the proofs, and `stet test --thorough --scripts` runs the tests.

## Speed
Most files take well under a second. One of 100,000 short routines that all leak takes about 0.5 s and 200 MB. A huge buffer costs little more than a small one, and a call costs about as much as its statements would in its place.

These cost more:
- Helpers that each call the next several times multiply the work, however short the file is. A million leaking sends that are each 20 calls deep take about 4 s and 2 GB.
- Each path quotes its calls whole, so calls with thousands of arguments make huge reports. One call that passes 3,000 leaking arguments prints 28 MB.
- A parameter can take time and memory for each padded record in it, even if none is sent, and each copy of it can cost as much again. An array of 100 million takes about 3 s and 440 MB.
- A helper is slow if it has thousands of `else if` arms, each with a `return` in a branch of its own, before thousands of assignments. With 10,000 of each, it takes about 4 s.
