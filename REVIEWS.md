# Reviews

## 2027-01-07, at d1ced07
I found one bug, a small one, and no wrong label or number.

**Tried**
- 1,500 random scripts on three laptops, with every network fault, disputes, circles, late reports
  and numbers in several forms. Labels, numbers, refusals, histories and the work listed all matched
  a separate model, and synced laptops printed the same status.
- 22,034 ids that the last release (efdaa1c) printed for 4,000 random scripts, given to `using`. 32
  were refused, all in scripts that type one number in two forms. None named another number.
- The largest and smallest floats, malformed numbers, deep nesting, figures named like commands, a
  script that's empty, cut short, doubled, linked or piped from the program, and 99% faults.
- A chain of 200,000 figures, a formula of 50,000, 300 laptops, and long series of records.

### Bug: an old id is refused if it settled a dispute that the rounding removes
```
laptops a b
a: RT = external(V)
a: V = 15 * 0.5144
b: V = 7.716
b: V = 9
sync
a: V = 10
a: record RT = 671 using V 9c4e0a1e
```
- **Right:** `RT = 671, current`, as the last release prints. There, 9c4e0a1e is the id of `V = 10`.
  NOTES.md keeps rule 15 by having `using` take the old ids of all that replaced a rounded number.
  It excepts a version that the script no longer makes, but this script still enters `V = 10`, which
  is still the accepted speed, and it has neither of the two causes that NOTES.md gives.
- **Seen:** `refused: V has no number 9c4e0a1e`, and exit code 1. The record isn't saved.

### For the owner to decide
The first four follow NOTES.md or README.md, but could hurt a user.
1. **A late report can replace the current record.** What `using` leaves out is taken as it is today,
   and so is the `external(...)` itself, which can't be named. Enter `V = 14`, `S = 1`, `T = 2`,
   `RT = external(V, S)`, then `RT = external(V, T)` and `record RT = 790`. The report of the first
   test, `record RT = 671 using V a451b814`, prints `RT = 671, current` and replaces 790, with no
   warning. So does a report that forgets to name a figure which has changed since the test.
2. **Leaving out the word `record` ends the tracking.** After `RT = external(V)`, `RT = 671` silently
   makes RT an input. After `V = 15` and `recalc`, what's built on that 671 is current, and no test
   is asked for.
3. **The same speed can still cost a tank test.** Laptop a enters `V = 7`, then `V = 7.716`, and
   records RT. Laptop b, which hasn't synced, enters `V = 15 * 0.5144`. A sync gives
   `settle V: 7.716 (by a) or 7.716 (by b)`, and once that's settled, `record RT from V`. That's
   rule 9, but a user may expect otherwise from the "never" in rule 16.
4. **Subtraction can leave noise in the 12 digits.** `x = 10000.3 - 10000` is 0.299999999999, so it's
   a change from `x = 0.3`.
5. **A long series on one figure gets slow.** With `RT = external(V)` and `PE = RT * V`, repeating a
   new V, `record RT` and `recalc` takes 0.1 s for 1,000 speeds, 16 s for 10,000 and 133 s for
   25,000. I don't count it as a bug, since a yard is unlikely to have so many.

## 2027-01-07, at 9696271
A second review of the same code, where the first didn't look. I found three bugs: a record that's
overruled unseen, and two cases of minutes for seconds' work. No label or calculation was wrong.

**Tried**
- Every function and `^` on 23,162 arguments, from the smallest floats to the largest. The answers, at
  6 and at 12 digits, and the refusals all matched Python's.
- 20,000 random formulas. Each was `unchanged` when typed again as `history` prints it. The values
  matched Python's, except one cosine of a huge angle, where the last bit decides the answer.
- 500 random scripts with faults, and no number over 12 digits, on each of three earlier releases
  (9a8bffb, 5327a88, efdaa1c). The output was the same as today's, ids included.
- 8,000 scripts with stray bytes, control characters or odd Unicode (no panic), odd options, and a
  full disk for the output.
- Unit conversions typed two ways, a record that meets a redefinition, notebooks that are wide and
  shallow, and crashes with a long log.

### Bug 1: an input overrules a record that its author hadn't seen
```
laptops a b
a: V = 14
a: RT = external(V)
a: PE = RT * V
sync
a: record RT = 671
b: RT = 600
sync
a: recalc
a: status
```
- **Right:** RT is disputed, as it is if b types `record RT = 600`, or at least someone is told of the
  671. Rule 12 says "No recorded number is overruled by someone who hadn't seen it", which the owner
  gave as a must-hold (3da383c). If rule 8, that changing a formula makes its results stale, is meant
  to win here, the owner should say so, since rule 12 has no such exception.
- **Seen:** `PE 8400 current`, `RT 600 input` and `nothing to recalculate`, with exit code 0. The tank
  test's 671 is only in `history RT`. This goes beyond the first review's point 2, since b couldn't
  know what it was replacing.

### Bug 2: `status` takes minutes on a shallow notebook
This is a list of weights, with their total and each one's share of it. It's two formulas deep.
```sh
awk -v n=50000 'BEGIN {
  print "laptops a\na: V = 15 * 0.5144\na: RT = external(V)"
  for (i = 1; i <= n; i++) print "a: w" i " = " i "\na: s" i " = w" i " / total"
  printf "a: total = w1"; for (i = 2; i <= n; i++) printf " + w" i
  print "\na: recalc"
}' > weights
{ cat weights; printf 'a: w1 = 7\na: status\n'; } | tmp/main
```
- **Right:** a few seconds. With `recalc` in place of `status`, the script takes 1.5 s. README.md warns
  that labelling walks all that's beneath a result, but the owner accepted that only for very deep
  chains.
- **Seen:** about 7 minutes. It's 9 s for 10,000 weights and about 45 s for 20,000, or 41 s if those
  are summed in groups of 100.

### Bug 3: an old id makes that notebook 200 times slower
```sh
{ cat weights; echo 'a: record RT = 671 using V f633ff1c'; } | tmp/main
```
- **Right:** about 3 s at most. README.md says that finding old ids takes two to four times as long.
  The script takes 0.8 s with today's id, 9337dfbf, and took 0.8 s as it stands on the last release.
- **Seen:** the right answer after about 3 minutes, though RT has nothing to do with the weights. With
  20,000 weights it's about 20 s, against 0.3 s, and a mistyped id takes as long to be refused.

### For the owner to decide
1. **A number that ends in 5 at the 13th digit can still cost a tank test.** `P = 1360.9 * 0.73549875`
   (PS to kW) is exactly 1000.940248875, and is saved as 1000.94024888. Typing `P = 1000.940248875`
   saves 1000.94024887, so a record on P goes stale. That happens to 11% of the powers from 1,000 to
   20,000 PS in tenths, and 3% of such weights in pounds (0.45359237). The two show differently, so the
   ticket allows it. But it's one number in two forms, and NOTES.md's "An exact tie goes to the even
   digit" holds only for a tie in binary, not for one as it's typed.
2. **`settle` invites the slip in the first review's point 2.** `settle RT: 671 (by a) or 680 (by b)`
   reads just as it does for an input. Answering with `RT = 671` prints nothing and clears the dispute,
   but RT is no longer external.
3. **A record made before `recalc` overwrites the last test.** With `V = kn * 0.5144` and a record of
   671, enter `kn = 15` and then `record RT = 790`. It's labelled stale, but nothing says that it has
   replaced the 671 as the result for 14 knots. `history` calls both stale, as it does any record that's
   replaced or outdated.
4. **Crashes slow a large sync,** since the log is read again each time, as README.md says. Five laptops
   with 40,000 figures take 1 s with no crashes, 10 s at 5% and 83 s at 30%.
