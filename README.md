# stalepad

Finds bytes that leave a program without ever being set, such as padding and the unused tail of a union. It names each one, shows a path that leaves it unset, and proposes a few stores to clear them.

    stet build -o tmp/stalepad
    tmp/stalepad examples/elevator.pad

prints this for [examples/elevator.pad](examples/elevator.pad):

    examples/elevator.pad:29: in report, `send(status)` may send 10 unset bytes
      bytes 1-3: padding after status.floor
        line 21: unset from `Status status`
        line 29: sent
      bytes 9-15: union tail after status.detail.fault_code
        line 21: unset from `Status status`
        line 24: takes `if (has_fault())`
        line 29: sent

    examples/elevator.pad:20: in report, add at the top of the routine:
      clear(bytes(last_trip, 2, 2));

    examples/elevator.pad:21: in report, add just after `Status status`:
      clear(bytes(status, 1, 3));
      clear(bytes(status, 9, 7));

    1 send may leak, and 3 stores would stop that.

Offsets count from the start of the variable. A branch that a path doesn't list may go any way that reaches the send. Each byte is shown with one path, but the stores cover them all: here the `else` leaks bytes 10 and 11 too, by copying the padding of `last_trip`.

| Option | |
|-|-|
| `--fix` | Prints the source with the stores added, in place of the report. The file isn't changed. |
| `--max-stores N` | Merges each local variable's stores into at most N, clearing as few other bytes as it can. The default is 3. |
| `--max-align N` | The most that the target aligns a field to: 1, 2, 4 or 8, which is the default. |

The file `-` is standard input, so this prints `Every byte that's sent is set.`:

    tmp/stalepad --fix examples/elevator.pad | tmp/stalepad -

It exits with 0 if nothing leaks or after `--fix`, 1 if something may leak, 2 if the options or the file can't be used, and 3 if output was lost.

## The input
A file has records and routines, with C's comments. A record is declared before it's used.

    struct Pair { u8 tag; u16 value; };
    union Either { Pair pairs[2]; f64 level; };
    packed struct Header { u8 kind; u32 size; };

    routine show(u8 floor, Pair given) {
      Pair pair = given;              // A copy takes every byte, set or not, like memmove.
      u8 frame[8];
      pair.value = weigh(floor) + 1;  // A function from outside takes and returns numbers.
      pair.tag |= 0x80;
      bytes(frame, 4, 4) = pair;      // bytes(PLACE, OFFSET, SIZE) is a place too.
      if (floor == 0) {
        return;
      } else if (is_busy()) {
        clear(frame);                 // This stores zeros, like memset.
      }
      send(frame);
    }

The numbers are `u8` to `u64`, `i8` to `i64`, `f32`, `f64`, `char` and `bool`, with C's operators apart from `?:`, `++` and `--`. Each is aligned to its size, up to `--max-align`. Both sides of a copy have the same size, indexes are literal numbers, and each arm has braces. There are no loops, pointers, casts or bit-fields.

## What's proved
These are proved of single steps, for every input:
- A copied byte is unset exactly if its source was, even where the two overlap.
- A number that's computed from an unset byte is unset, one that reads no variable is set, and neither changes another byte.
- Joining a branch's arms keeps a byte unset exactly if some arm does, given that each arm's changes were recorded.
- A variable's stores cover each needed byte that starts unset. They cover no byte that starts set, and none of another variable. Which bytes are needed, and which of a parameter's are padding, is only tested.
- Each field of a struct is at the first aligned offset after the one before.
- Making a mask of a span, and combining, moving or listing masks, gives just the right bytes.

## What's checked on every run
Before any store is proposed, the source with the stores added is read and analyzed again. If that found a leak, the program would stop with a panic.

## What's only tested
- Made-up routines are run along every path by a plain model. The bytes that are reported are exactly those that some path sends unset, and each path that's shown leaves its bytes unset. With the stores, no path sends an unset byte, and every value that was sent before is the same.
- Whole layouts, with their unions, arrays and packing, agree with a C compiler's on 800 made-up records.
- Reading the input, naming bytes, merging into the fewest bytes and the wording of the report.

## Speed
A mask has one bit for each byte, and stores a stretch of equal words once, so a huge buffer costs little more than a small one. A 25 MB file of 100,000 leaking routines takes 1 to 2 s and 280 MB. One routine with 50,000 variables, branches and leaking sends takes 2 to 3 s and 630 MB. A parameter that's an array of padded records takes time and memory for each item: about 2 s and 310 MB to report on a million.
