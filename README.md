# stalepad

Finds bytes that leave a program without ever being set, such as padding and the unused tail of a union. It names each one, shows a path that leaves it unset, and proposes a few stores to clear them.

    stet build -o tmp/stalepad
    tmp/stalepad examples/elevator.pad

prints this for [examples/elevator.pad](examples/elevator.pad):

    examples/elevator.pad:29: in report, `send(status)` may send 10 unset bytes
      bytes 1-3: padding after status.floor
        line 21: unset from `Status status`
        line 29: sent
      bytes 9-15: union tail after status.detail.fault_code
        line 21: unset from `Status status`
        line 24: takes `if (has_fault())`
        line 29: sent

    examples/elevator.pad:20: in report, add at the top of the routine:
      clear(bytes(last_trip, 2, 2));

    examples/elevator.pad:21: in report, add just after `Status status`:
      clear(bytes(status, 1, 3));
      clear(bytes(status, 9, 7));

    1 send may leak, and 3 stores would stop that.

Offsets count from the start of the variable. A branch that a path doesn't list may go any way that reaches the send. Each byte is shown with one path, but the stores cover them all: here the `else` leaks bytes 10 and 11 too, by copying the padding of `last_trip`.

If a send names a union's member, as `send(u.b)` does, its bytes are named within that member. Anywhere else the member is a guess, as it is in a union that's sent whole and under "unset from". **There, "padding" may be a field of another member that you forgot to set,** so look before you clear it.

| Option | |
|-|-|
| `--fix` | Prints the source with the stores added, in place of the report. The file isn't changed. |
| `--max-stores N` | Merges each local variable's stores into at most N, clearing as few other bytes as it can. The default is 3. |
| `--max-align N` | The most that the target aligns a field to: 1, 2, 4 or 8, which is the default. |

The file `-` is standard input, so this prints `Every byte that's sent is set.`:

    tmp/stalepad --fix examples/elevator.pad | tmp/stalepad -

It exits with 0 if nothing leaks or after `--fix`, 1 if something may leak, 2 if the options or the file can't be used, and 3 if output was lost. A closed pipe ends it with 141, a panic or `--help` that can't be written with 101, and running out of memory with 102.

## The input
A file has records and routines, with C's comments. A record is declared before it's used. A file that has no routine is refused, so the pipe above fails if its first command does.

    struct Pair { u8 tag; u16 value; };
    union Either { Pair pairs[2]; f64 level; };
    packed struct Header { u8 kind; u32 size; };

    routine show(u8 floor, Pair given) {
      Pair pair = given;              // A copy takes every byte, set or not, like memmove.
      u8 frame[8];
      pair.value = weigh(floor) + 1;  // A function from outside takes and returns numbers.
      pair.tag |= 0x80;
      bytes(frame, 4, 4) = pair;      // bytes(PLACE, OFFSET, SIZE) is a place too.
      if (floor == 0) {
        return;
      } else if (is_busy()) {
        clear(frame);                 // This stores zeros, like memset.
      }
      send(frame);
    }

The numbers are `u8` to `u64`, `i8` to `i64`, `f32`, `f64`, `char` and `bool`, with C's operators apart from `?:`, `++`, `--`, `sizeof` and the comma. Each is aligned to its size, up to `--max-align`. An assignment, a `send`, a `clear` or a call of a routine is a statement of its own. Both sides of a copy have the same size, indexes are literal numbers, and each arm has braces. There are no loops, pointers, casts or bit-fields.

## Calls
A routine can call one that's defined above it. A plain parameter is a new variable, which is given its argument as if by `=`. One that's marked `&` is the caller's own bytes, so its argument is a place of the same size, of any type. Such arguments may overlap.

    routine read_load(u32 &grams) {
      if (sensor_is_down()) {
        return;
      }
      grams = weigh_car();
    }
    routine report() {
      u32 load;
      read_load(load);
      send(load);
    }

Here the path is:

    line 8: unset from `u32 load`
    line 9: calls `read_load(load)`
    line 2: takes `if (sensor_is_down())`
    line 10: sent

A send is reported once for each chain of calls by which it leaks. A helper's local variable gets one set of stores for all of its calls, and those are listed last.

**A routine that's called is checked only through its calls in the file. Its callers outside the file aren't covered,** and may pass it bytes that leak, unless you [mark it `public`](#public-routines). A routine that's never called, or only after a `return`, is checked on its own, as if it had no `&`.

The calls are written out before the analysis, so a file is refused with exit code 2 if that would:
- add over a million statements. A routine's first call only moves its statements, and each other call adds them again. If it's `public`, its own check counts as one more call. A `return` isn't counted, and nor is a `clear` just after a declaration or a `public` routine's parameters, so `--fix` never takes a file over the limit.
- add over four million calls and plain arguments, which are counted apart from the other statements.
- nest calls and blocks over 256 deep inside a routine's body.
- give one chain of calls over 2^56 bytes of variables, not counting the `&` parameters of the routines that are called.

## Public routines
Mark a routine that's also called from outside the file:

    public routine transmit(Trip &out) { send(out); }

It's then checked on its own, just as an uncalled one is, and also through each of its calls. Its own leaks are reported where it stands in the file. Its parameters get stores for their padding, and its callers still get theirs. If it's called, its stores are listed last. If it isn't, the mark changes nothing.

Its own check takes each parameter's fields to be set, and no two arguments to overlap. So an outside caller isn't covered if it leaves a field unset, passes arguments that overlap, or keeps a value in the padding.

The file is refused with exit code 2 if the mark can't be honored:
- A parameter holds a union that some member doesn't fill, or there's no room for the parameters in 2^56 bytes.
- A store for a parameter would wipe a value that one of the file's calls passes, such as a `u64` that's passed for a `Trip`. A parameter's stores run in every call. If those bytes don't matter, `clear` them before the call. Any number that was assigned counts as a value, even 0, and the zeros of a `clear` don't.

## What's proved
The proofs begin once the text has been read and its calls have been written out, and end before anything is printed. Those steps are [only tested](#whats-only-tested). The proofs hold for every run that doesn't panic or run out of memory.

They're about paths, which [src/paths.stet](src/paths.stet) defines. A path begins in a routine that's checked on its own, and takes that routine's parameters to have every field set and not to overlap. Nothing is proved about an outside caller that does otherwise. Conditions aren't evaluated, so every way through the branches is a path, even one that could never run. Only `send` counts as sending, so an unset argument of an outside function isn't a leak.

- **The right bytes are found.** A byte of a send is found if some path sends it unset, and only then, through every call and early return. A copied byte is unset exactly if its source was, even where the two overlap, and a number is unset exactly if it's computed from an unset byte. Which chain of calls a leak is reported for is only tested.
- **The verdict is right.** Unless the file is refused or output is lost, a check exits with 1 if some path sends an unset byte, and with 0 if none does. A file that has no routine never gets a verdict or a fix. It exits with 3 only if writing the output failed. It's only tested that the uncalled and the `public` routines are the ones checked on their own, that a refused file exits with 2, and that the options and the file are read correctly.
- **No byte is dropped on the way to its name.** Each byte that's found is given a path and a label, and no other byte is. That the path and the label are true of it is only tested.
- **The stores are enough.** If they run just after their variables' declarations, no path sends an unset byte in the routines that they were planned for. That goes for every call of a helper, with its one set of stores. That no leaking routine was left out of the plan is checked on every run.
- **The stores wipe nothing where a variable is declared.** Each store that's proposed clears only bytes of its own variable that start unset. In a parameter, those are only padding. That a called routine's parameters get no stores, unless it's `public`, is only tested.
- **Nor do they wipe a value in this file's calls of a `public` routine.** The file is refused if some path passes a value in a byte that a parameter's store clears, and no other file is refused for that. Which call the message names is only tested. **Calls from other files aren't checked:** if one passes a value in the padding of a `&` parameter, that parameter's store wipes it, whether or not the routine is `public`.
- **A parameter's padding** is just the bytes that no field sets, at any depth.
- **Layouts follow C's usual rules.** A struct's field is at the first aligned offset after the one before, and a union's members are at its start. A record is aligned as its strictest field is, or to 1 if it's packed, and is padded to a multiple of that. An array's size is its item's times its count. That a compiler agrees, and that a record which fits isn't refused, are only tested.

## What's checked on every run
Before any store is printed, the source with the stores added is read again. With its calls written out, each routine has to have the same statements as before, apart from the `clear`s that come straight after their variable's declaration or the last parameter's. Those have to have gained just the planned bytes. It's then analyzed again, and must have no leak. Otherwise the program stops with a panic. It's proved that this check isn't skipped, but the check itself is only tested.

## What's only tested
A plain model makes up records, parameters, routines that call each other, `public` marks and a `--max-align`, and runs every path. It makes each call as a machine would. What the program prints is compared with it:
- Reading the input: that each statement and place means what it should, which assignments are copies, and which parameters are refused.
- Writing out calls: that each leaks just the bytes that its body would, and which routines are checked on their own.
- Each path that's shown can be taken, and leaves its bytes unset, from the origins that it names. It lists just the calls that it has a step in.
- Each leaking byte is printed once for each chain of calls, in order, and its label is true of it.
- Bytes that are sent as a union's member are named within that member.
- The report and `--fix` give the same stores on the same lines, and there they wipe no value on any path.
- A file is refused just if a `public` routine's store would wipe a value, at the first call where it would.
- Without merging, no byte is cleared that couldn't leak.

Other tests cover merging into at most `--max-stores` stores of the fewest bytes, that comments end where C's do, that a store can be added among any blanks and comments, which names can be called, the limits on calls, the time that they take, that a path leaves out the early returns that can't change its bytes, the messages, and damaged or very large input. Layouts are compared with a C compiler's on 800 made-up records.

## Speed
A mask has one bit for each byte, and stores a stretch of equal words once, so a huge buffer costs little more than a small one. A 20 MB file of 100,000 leaking routines takes 2 to 3 s and 380 MB. One routine with 50,000 variables, branches and leaking sends takes 2 to 3 s and 630 MB.

A call costs about as much as its statements would in its place, however long its body is. Near the limits, four million empty calls take 2 s and 700 MB, and a million leaking sends that are each 20 calls deep take 7 s and 2.2 GB. A long statement still counts as one, so 500,000 calls of a sum of 100 variables take 9 s and 3.2 GB, and a `clear` that isn't counted can cost as much as any other statement.

One shape of helper costs more. If each arm of an `else if` chain has a `return` in a branch of its own, each pays for the bytes that the rest of the helper sets, so 10,000 such arms before 10,000 assignments take 4 s.

A file that calls a `public` routine and leaks takes one more pass. A million leaking calls of one take 8 s and 2 GB. Each of its parameters that has padding costs about as much as a statement in each call, and isn't counted either.

All of a variable's stores are written out as one statement, so 2,000 calls of a routine that needs 32,768 of them take 0.1 s and 20 MB. Each such call can take up to 1 ms more if its argument's records are only partly set, or if stores are planned for a file that has those already.

Padding that repeats isn't always stored once. A parameter takes time or memory for each padded record in it, even if none is sent: about 9 s and 880 MB for an array of 100 million, and 9 s for a million that are nested in structs. Reporting on an array of a million takes about 2 s and 310 MB. Each copy of such a value can cost as much again, so 5,000 copies of an array of 5,000, each in a branch, take 1 s and 250 MB.
