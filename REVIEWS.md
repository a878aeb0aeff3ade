# Reviews

## 2027-01-09, at 2bd8b41
One bug was found. The examples use the standard options and style, and the ticket's blocks: a *step*
is a command with a label 40 wide, a *loop* adds a mouth, a *choice* has those two parts twice over,
and a *move* is a step with a socket. A *plus* is a value with a socket, a label 10 wide and a socket,
and a *number* is a value with a label 20 wide. Each stack starts at (0, 0).

### Bug: some connections that fit can't be reached by any drag
It happens while a block with two empty mouths, such as an if/else, is held over a single stack with
nothing in front of it. In each case, the held block's corner was moved to every whole point from
(-100, -250) to (149, 399), coming from afar, from above and from below.

1. **It can't be inserted.** Labels are 20 tall. Step 1 has loop 2 below it, which holds move 3 and
   then step 4. Move 3 holds a plus, whose first socket holds a plus, whose first socket holds a
   number. Drag an empty choice 9 from elsewhere, until its corner is at (0, 40), just under step 1.
   - Right: `below(1)`, so that the stack becomes 1, 9, 2. NOTES.md says "Lining up its top inserts
     it", and rule 9 says "I'm offered every connection that fits". With one plus fewer, that's the
     answer.
   - Seen: `around(4, 3)`. The drop puts 9 inside the loop, with step 4 in its "else" mouth.
     `below(1)` isn't previewed at any point.
2. **It can't wrap the stack in its first mouth.** Labels are 16 tall. Move 1 holds four pluses, each
   in the first socket of the last, around a number, and has step 2 below it. Drag an empty choice 9
   to (-16, -28), where its first mouth lines up with block 1.
   - Right: `around(1, 1)`, by rule 9 and "lining up its mouth wraps". With three pluses, that's the
     answer.
   - Seen: `around(2, 3)`, so the drop puts only step 2 in the "else" mouth. `around(1, 1)` isn't
     previewed at any point.
3. **The same, on any plain script.** Labels are 16 tall, and the stack is steps 1, 2 and 3. Hold a
   command whose parts are a label, a mouth and a mouth. `around(1, 1)` and `around(2, 1)` fit, but
   aren't previewed at any point, so its first mouth can only ever wrap the last step.

NOTES.md says which of two equally near connections wins, but here the same one wins wherever the
pointer is, so the other is never offered. No block is lost, and the marker shows what the drop does.

### For the owner to decide
These are as README.md or NOTES.md describes them, but could hurt a user.
- **A crowded bump lands on other blocks, and the editor isn't told.** It only takes one script that's
  over about 400 units each way. A command 510 wide, with ten steps below it, holds number 2 at (54, 8).
  Drop number 3 there, and 2 is bumped to (70, 24), partly covering 3 and the command. Likewise, taking
  out a choice in a long, wide script left its "else" branch on top of two of the script's steps, where
  it could pass for part of the script. Should the answer say that there was no room?
- **Taking out a block can detach the rest of a script.** With step 1, loop 2 holding cap 3, and steps 4
  and 5, taking out 2 leaves 1 and 3, and bumps 4 and 5. And when a condition's first operand is a
  number, it's bumped along with a second operand that would have fitted. Both are reported, and are
  open questions in NOTES.md.
- **Taking out many blocks is quadratic.** Taking out each step of one stack took 8 ms for 1,000 steps,
  0.9 s for 10,000 and 15 s for 40,000.
- **A nest a million deep panics in `add`,** and isn't refused with a `Problem`. That only matters to
  an editor that loads files from strangers, which has to limit the depth itself.

### Tried, with nothing wrong
- README.md's example, from a new project that added the package, and the demo and test/large.stet.
- 1,500 random sessions of drags, changes of default and `take_out`, against the project's model, with
  shapes that its tests don't drag: any mix of parts in any form, no parts, labels of no size, and
  sockets that take nothing. Half had a style and options at or near zero.
- Commands and values nested 100,000 deep, through drags, scenes, `set_label`, `take_out` and `remove`.
  A copy that was kept for undo didn't take on the new label.
- Every length at a million, with 100,000 blocks at the edge of the range. Nothing overflowed, and
  drops that were out of range were refused.
- 100,000 stacks at one point, with extreme ids that share their low bits, and a value with 20,000
  operands and defaults.

## 2027-01-09, second review, at 1bcb9bb
No new kind of bug was found, but the one above is wider than it and README.md say. The blocks are as
above, and an *until* is a command with a label 40 wide, a socket and a mouth.

### Bug: a connection that fits can be unreachable with one mouth, or none
In each case, the held block's corner was moved to every whole point from (-100, -250) to (199, 399),
coming from afar, from above and from below. Rule 9 says "I'm offered every connection that fits".

1. **A loop with one mouth can't be inserted above another loop.** Labels are 20 tall. Step 1 has loop 2
   below it, which holds step 3. Until 9 holds a plus, whose first socket holds a plus, whose first
   socket holds a number, as in "repeat until x + 1 < 10". Drag 9 from elsewhere to (0, 40).
   - Right: `below(1)`, giving 1, 9, 2, since "Lining up its top inserts it". With one plus fewer,
     that's the answer.
   - Seen: `around(3, 2)`. The drop puts 9 inside loop 2, around step 3. `below(1)` isn't previewed at
     any point. Nor is it with labels 28 tall and one plus.
2. **A value can't replace an expression,** in the style `Style { padding_x: 0 }`. Labels are 16 tall.
   Move 1 holds plus 3, whose first socket holds number 2. Drag number 9 from elsewhere.
   - Right: `inside(1, 1)` is previewed somewhere, as it is in the standard style.
   - Seen: only `inside(3, 0)` and `inside(3, 2)`. At (46, 8), the drop replaces 2, and never the plus.
3. **A plain step can't go below a stack** that ends one step above another. Labels are 16 tall. Add
   step 1 at (0, 0) and then step 2 at (0, 80), as an editor with a grid might. Drag step 9 from
   elsewhere.
   - Right: `below(1)` is previewed somewhere, as it is at (0, 40) if 2 is one unit lower.
   - Seen: `above(2)` at (0, 40), and `below(1)` at no point, though nothing covers step 1.

### For the owner to decide
These follow NOTES.md, but could hurt a user. Labels are 16 tall.
- **A drop can hide another stack completely, and the editor isn't told.** Step 1 is at (0, 0) and step
  2 at (0, 80). Drop steps 7, 8 and 9 below 1. Then 8 covers 2 exactly, so 2 looks lost and can't be
  pressed. Rule 10 keeps it from being moved. Should it be bumped, or reported?
- **A bumped "else" branch can land within reach of the script.** Choice 1 holds steps 2 and 3, one in
  each mouth, and has steps 4 and 5 below it. Take out 1, and 3 is bumped to (16, 136). A click on 3
  that sends one `drag_to`, even to the same point, then joins it below 5, where it would run.
- **Lining up a loop's top exactly may still wrap.** Use case 1's blocks. Move 9 up from (0, 140) to
  (0, 40), a unit at a time, and drop it: it wraps step 3. From above, it's inserted. The connections are
  4 apart, which is within `switch_margin`, so whichever is met first stays. With three pluses, it's
  the approach from above that wraps.

### Tried, with nothing wrong
- From a project that added the package, 24,000 drags moved a unit at a time, with labels 10 to 50 tall,
  among changes of label and `take_out`. A click moved no block, repeating a move changed no preview, a
  copy made during a drag dropped the same way, and `block_at` found each label's block in its stack.
- After each of those, saving as JSON, and rebuilding by `holding` and `with_default`, gave the same
  stacks and scene. The caller has to write its own records for that, since `Stack` isn't `Json`.
- Nine ways for a caller to forge or change a block, a stack or the options directly. None compiles.
- The 113 tests pass as JavaScript and as Wasm, and so does a stack of 200,000. In node, a chain of
  1,600 else-ifs works, and one of 3,200 runs out of stack, as README.md warns.
- Times: 50,000 steps dropped into 50,000, an expression 50,000 deep dropped in a socket, and sockets that
  list 1,000 types all took under 40 ms a call. Over 100,000 steps, a move takes about 0.2 ms for each
  empty mouth of the held block, so 19 ms with 100 of them.
