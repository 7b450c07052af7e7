# Reviews

## 2027-01-07, at d1ced07
I found one bug, a small one, and no wrong label or number.

**Tried**
- 1,500 random scripts on three laptops, with every network fault, disputes, circles, late reports
  and numbers in several forms. Labels, numbers, refusals, histories and the work listed all matched
  a separate model, and synced laptops printed the same status.
- 22,034 ids that the last release (efdaa1c) printed for 4,000 random scripts, given to `using`. 32
  were refused, all in scripts that type one number in two forms. None named another number.
- The largest and smallest floats, malformed numbers, deep nesting, figures named like commands, a
  script that's empty, cut short, doubled, linked or piped from the program, and 99% faults.
- A chain of 200,000 figures, a formula of 50,000, 300 laptops, and long series of records.

### Bug: an old id is refused if it settled a dispute that the rounding removes
```
laptops a b
a: RT = external(V)
a: V = 15 * 0.5144
b: V = 7.716
b: V = 9
sync
a: V = 10
a: record RT = 671 using V 9c4e0a1e
```
- **Right:** `RT = 671, current`, as the last release prints. There, 9c4e0a1e is the id of `V = 10`.
  NOTES.md keeps rule 15 by having `using` take the old ids of all that replaced a rounded number.
  It excepts a version that the script no longer makes, but this script still enters `V = 10`, which
  is still the accepted speed, and it has neither of the two causes that NOTES.md gives.
- **Seen:** `refused: V has no number 9c4e0a1e`, and exit code 1. The record isn't saved.

### For the owner to decide
The first four follow NOTES.md or README.md, but could hurt a user.
1. **A late report can replace the current record.** What `using` leaves out is taken as it is today,
   and so is the `external(...)` itself, which can't be named. Enter `V = 14`, `S = 1`, `T = 2`,
   `RT = external(V, S)`, then `RT = external(V, T)` and `record RT = 790`. The report of the first
   test, `record RT = 671 using V a451b814`, prints `RT = 671, current` and replaces 790, with no
   warning. So does a report that forgets to name a figure which has changed since the test.
2. **Leaving out the word `record` ends the tracking.** After `RT = external(V)`, `RT = 671` silently
   makes RT an input. After `V = 15` and `recalc`, what's built on that 671 is current, and no test
   is asked for.
3. **The same speed can still cost a tank test.** Laptop a enters `V = 7`, then `V = 7.716`, and
   records RT. Laptop b, which hasn't synced, enters `V = 15 * 0.5144`. A sync gives
   `settle V: 7.716 (by a) or 7.716 (by b)`, and once that's settled, `record RT from V`. That's
   rule 9, but a user may expect otherwise from the "never" in rule 16.
4. **Subtraction can leave noise in the 12 digits.** `x = 10000.3 - 10000` is 0.299999999999, so it's
   a change from `x = 0.3`.
5. **A long series on one figure gets slow.** With `RT = external(V)` and `PE = RT * V`, repeating a
   new V, `record RT` and `recalc` takes 0.1 s for 1,000 speeds, 16 s for 10,000 and 133 s for
   25,000. I don't count it as a bug, since a yard is unlikely to have so many.
