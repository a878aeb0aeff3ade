# Reviews

## 2027-01-09, at 2bd8b41
One bug was found. The examples use the standard options and style, and the ticket's blocks: a *step*
is a command with a label 40 wide, a *loop* adds a mouth, a *choice* has those two parts twice over,
and a *move* is a step with a socket. A *plus* is a value with a socket, a label 10 wide and a socket,
and a *number* is a value with a label 20 wide. Each stack starts at (0, 0).

### Bug: some connections that fit can't be reached by any drag
It happens while a block with two empty mouths, such as an if/else, is held over a single stack with
nothing in front of it. In each case, the held block's corner was moved to every whole point from
(-100, -250) to (149, 399), coming from afar, from above and from below.

1. **It can't be inserted.** Labels are 20 tall. Step 1 has loop 2 below it, which holds move 3 and
   then step 4. Move 3 holds a plus, whose first socket holds a plus, whose first socket holds a
   number. Drag an empty choice 9 from elsewhere, until its corner is at (0, 40), just under step 1.
   - Right: `below(1)`, so that the stack becomes 1, 9, 2. NOTES.md says "Lining up its top inserts
     it", and rule 9 says "I'm offered every connection that fits". With one plus fewer, that's the
     answer.
   - Seen: `around(4, 3)`. The drop puts 9 inside the loop, with step 4 in its "else" mouth.
     `below(1)` isn't previewed at any point.
2. **It can't wrap the stack in its first mouth.** Labels are 16 tall. Move 1 holds four pluses, each
   in the first socket of the last, around a number, and has step 2 below it. Drag an empty choice 9
   to (-16, -28), where its first mouth lines up with block 1.
   - Right: `around(1, 1)`, by rule 9 and "lining up its mouth wraps". With three pluses, that's the
     answer.
   - Seen: `around(2, 3)`, so the drop puts only step 2 in the "else" mouth. `around(1, 1)` isn't
     previewed at any point.
3. **The same, on any plain script.** Labels are 16 tall, and the stack is steps 1, 2 and 3. Hold a
   command whose parts are a label, a mouth and a mouth. `around(1, 1)` and `around(2, 1)` fit, but
   aren't previewed at any point, so its first mouth can only ever wrap the last step.

NOTES.md says which of two equally near connections wins, but here the same one wins wherever the
pointer is, so the other is never offered. No block is lost, and the marker shows what the drop does.

### For the owner to decide
These are as README.md or NOTES.md describes them, but could hurt a user.
- **A crowded bump lands on other blocks, and the editor isn't told.** It only takes one script that's
  over about 400 units each way. A command 510 wide, with ten steps below it, holds number 2 at (54, 8).
  Drop number 3 there, and 2 is bumped to (70, 24), partly covering 3 and the command. Likewise, taking
  out a choice in a long, wide script left its "else" branch on top of two of the script's steps, where
  it could pass for part of the script. Should the answer say that there was no room?
- **Taking out a block can detach the rest of a script.** With step 1, loop 2 holding cap 3, and steps 4
  and 5, taking out 2 leaves 1 and 3, and bumps 4 and 5. And when a condition's first operand is a
  number, it's bumped along with a second operand that would have fitted. Both are reported, and are
  open questions in NOTES.md.
- **Taking out many blocks is quadratic.** Taking out each step of one stack took 8 ms for 1,000 steps,
  0.9 s for 10,000 and 15 s for 40,000.
- **A nest a million deep panics in `add`,** and isn't refused with a `Problem`. That only matters to
  an editor that loads files from strangers, which has to limit the depth itself.

### Tried, with nothing wrong
- README.md's example, from a new project that added the package, and the demo and test/large.stet.
- 1,500 random sessions of drags, changes of default and `take_out`, against the project's model, with
  shapes that its tests don't drag: any mix of parts in any form, no parts, labels of no size, and
  sockets that take nothing. Half had a style and options at or near zero.
- Commands and values nested 100,000 deep, through drags, scenes, `set_label`, `take_out` and `remove`.
  A copy that was kept for undo didn't take on the new label.
- Every length at a million, with 100,000 blocks at the edge of the range. Nothing overflowed, and
  drops that were out of range were refused.
- 100,000 stacks at one point, with extreme ids that share their low bits, and a value with 20,000
  operands and defaults.
