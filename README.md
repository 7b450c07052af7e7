# stalecalc

stalecalc tells engineers which of their calculated figures they can still trust. Each engineer works
offline on part of a chain, such as from hull resistance to propeller size to shaft load, and their
laptops merge the inputs, formulas and results. Every result keeps the exact versions that it used, so
the program can give it one of three labels, and list the recalculations in an order that works.

| Label | Meaning |
|-|-|
| current | Every input, formula and test result beneath it is the latest version, and is undisputed. |
| mixed | It rests on two versions of one input or formula, or on two test results for one figure. |
| stale | Something beneath it has changed or is disputed, but it isn't mixed. |

What's *beneath* a result is the versions that it used, those that they used, and so on. A figure is
*disputed* when engineers have made different changes to it without seeing each other's. It stays so
until someone who has seen them all enters it again.

The laptops are simulated. You write a script that says what each engineer does, and the program runs
it over a network that can lose, repeat and reorder messages, and crash laptops as they write to disk.
It keeps nothing between runs.

## Running it
Build the program with `stet build`, which writes tmp/main. Then give it a script:

```sh
tmp/main <<'END'
laptops minji junho
minji: speed = 14
minji: resistance = 2 * speed^2
minji: power = resistance * speed
minji: recalc
sync
junho: speed = 10
junho: calc power
junho: status
junho: recalc
END
```
It repeats each command, and says what that did:
```
> laptops minji junho
> minji: speed = 14
> minji: resistance = 2 * speed^2
> minji: power = resistance * speed
> minji: recalc
  resistance = 392, current
  power = 5488, current
> sync
  minji, junho caught up in 8 ticks: 9 messages, 0 lost, 0 duplicated, 0 crashes
> junho: speed = 10
> junho: calc power
  power = 3920, mixed (different versions of speed)
> junho: status
  power       3920  mixed  different versions of speed
  resistance   392  stale  a change to speed
  speed         10  input
  recalculate in this order:
    1. resistance
    2. power
> junho: recalc
  resistance = 200, current
  power = 2000, current
```
Junho changed the speed, and then calculated the power from a resistance that still rested on the old
one. So the power was mixed, until `recalc` did both figures in order.

The command line is `tmp/main [--seed N] [SCRIPT]`, and it reads standard input if no script is named.
The seed decides what the network does, and the same script and seed always give the same run. For a
longer example, with a faulty network and a dispute, run `tmp/main examples/shipyard.txt`.

The exit code is 0 if every command was done. It's 1 if one was refused, and the rest of the script
still runs. It's 2 if the script can't be read, and then nothing runs.

## Scripts
Each line has one command, and `#` starts a comment. Names may be in Korean, such as `선속`. Names that
only look alike are different figures, by design, since `D` and `d` are both in use.

| Command | What it does |
|-|-|
| `laptops A B ...` | Adds laptops. |
| `A: NAME = ...` | Enters a formula, or an input if it names no other figure. This also settles a dispute over NAME. |
| `A: NAME = external(X, Y)` | Says that NAME is found elsewhere, as in a tank test, from those figures. |
| `A: record NAME = 671` | Saves an external figure's number, on the versions that `calc` would take. |
| `A: record NAME = 671 using X a451b814, ...` | Saves it on the versions that were tested, by their ids in `history` without `#`. |
| `A: calc NAME` | Calculates one figure from the numbers at hand, even stale ones. |
| `A: recalc` | Does all the recalculations that can be done, in order. It never makes a record. |
| `A: status` | Labels each figure's latest result, and lists the disputes, the recalculations and the records to get. |
| `A: history NAME` | Lists every version of a figure, with each result's label and the versions it used. |
| `network loss 30% duplicates 10% crashes 5%` | Sets each fault's chance per message, up to 99%. One that's left out is 0%. |
| `run TICKS` | Lets the network run for a while, which may leave an exchange half done. |
| `sync`, `sync A B ...` | Runs it until the reachable laptops, or just those named, have caught up. |
| `offline A`, `online A` | Takes a laptop off the network, or puts it back. |
| `crash A`, `restart A` | Erases a laptop's memory, or starts it again from its disk. |

Formulas have `+ - * / ^`, parentheses, `pi`, `sqrt`, `cbrt`, `abs`, `exp`, `ln`, `log10`, `sin`,
`cos` and `tan` (in radians), and `min` and `max` of two numbers.

## Numbers
An input or a record counts to 12 significant digits, whether it's typed as a number or as
arithmetic. It's shown and passed on as that rounded number. So `V = 15 * 0.5144` and `V = 7.716` are
one speed: typing one after the other prints `unchanged`, and two laptops that make that change apart
agree. Numbers that show differently are different, so 1.00000000001 isn't 1, and 1e-20 isn't 0.

Calculated results are shown to six digits, and passed on in full. The numbers inside a formula that
names a figure are left as they are.

## Tank tests and CFD
A figure that's found elsewhere is declared `external`, and each number that you enter for it is a
*record*. A record is labelled as a calculation is, so it goes stale when the figures that it was found
from change:
```
> laptops a
> a: V = 14
> a: RT = external(V)
> a: PE = RT * V
> a: record RT = 671
  RT = 671, current
> a: V = 15
> a: status
  PE    -  missing
  RT  671  stale    a change to V
  V    15  input
  record RT from V
  can't recalculate yet:
    PE, because RT needs a record
> a: record RT = 790
  RT = 790, current
> a: history V
  #a451b814  replaced  by a  14
  #347a8433  accepted  by a  15
> a: record RT = 668 using V a451b814
  RT = 668, stale (a change to V)
```
- **A record is asked for** once every figure that it's found from is current, or will be after
  the numbered recalculations. Until then it's blocked, as a formula would be.
- **An old estimate** can be used while a figure waits for its first record. If RT was calculated and
  is then declared external, `calc` builds on that result, and labels the new one stale or mixed.
- **A late report** names the versions that were tested with `using`. Each can be any input or result
  of that figure, even a replaced or disputed one, and figures that are left out are taken as usual.
  Above, the late 668 corrects the 671, and 790 stays current. A report is refused if it would replace
  a record on the current versions.
- **Name every figure that has changed since the test.** One that's forgotten counts as today's, and
  so does the `external(...)`. If today's versions have no record yet, the report becomes the current
  one, with no warning.
- **A correction** is a new record on exactly the same versions. The old record, and all that's built
  on it, is then stale. On outdated versions it needs `using`, so a new design's number that's
  recorded before `recalc` is refused, and doesn't overwrite the last test.
- **A dispute** comes from different numbers that were recorded apart on the same versions. While
  those versions are current, the figure is disputed, and recording it again settles that.
- **A plain number,** such as `RT = 671`, is refused with `RT is external; use record`, unless RT's
  formula is disputed and some side isn't external. An ordinary formula may replace the
  `external(...)`, and an input may then replace that. The entry that ends the tracking is answered
  `RT is no longer external`.

## Limits
- A number that ends in 5 at the 13th digit can round either way. `1360.9 * 0.73549875` is saved as
  1000.94024888, and `1000.940248875` as 1000.94024887, so typing one after the other is a change. Only
  a tie that's exact in binary goes to the even digit.
- Subtraction can leave noise in the 12 digits. `10000.3 - 10000` is 0.299999999999, and
  `0.1 + 0.2 - 0.3` is 5.55111512313e-17.
- Typing a figure's number again is harmless only on a laptop that already has that number. On any
  other it's a change. If the two changes replaced different versions, the equal numbers are disputed
  after a sync, and the results and tank tests that rest on them go stale.
- A long series on one figure is slow. 10,000 rounds of a new speed, `record` and `recalc` take about
  16 seconds.
- Crashes slow a large sync, since a laptop reads its whole log again after each one.
- `status` takes about a second on 50,000 weights, their total and each one's share after one weight
  changes, and about three after they all do. That time grows with the square of their number, and a
  very deep chain can be slow too.

## What's proved, and what's tested
`stet prove` checks the proofs, which hold for every input. `stet test --scripts` runs the tests.

The proofs cover the rules that a laptop follows. That each command applies them and prints their answer
is only tested, except where it's said below. The proofs don't rule out that the program stops with an
internal error, and don't show that a `sync` ends.

**Proved**
- **Labels.** A result is current exactly when no input, formula or record beneath it has been replaced
  or is disputed. So nothing is current if it rests on a record that's corrected, disputed or made on
  outdated versions. A result is mixed exactly when it rests on two versions of one input or formula, or
  on two records of one figure that were made on the same versions.
- **The label that's shown.** That label is the word that `status`, `history`, `calc` and `record` give
  the result. `status` has a row for every figure, with its input or its latest result, or else the word
  `missing` or `disputed`. The latest result is the current one if there is one, and otherwise the last
  one saved. It's never a record that has been replaced.
- **Calculations.** A result has the number that its figure's undisputed formula gives, and keeps that
  formula and the very versions that it used. Each figure in the formula is undisputed, and supplies its
  input or its latest result. A calculation is refused only if no such result can be made. A laptop
  makes no versions but these results, inputs, formulas and records.
- **Recalculations.** Done in order, as `recalc` does them, every listed recalculation succeeds, and
  afterward all those figures are current. None is listed that's current already, and `recalc` makes no
  record. A record is asked for only if the figure has no current one, and each figure that it's found
  from is current, or will be after the listed recalculations.
- **Merging.** Two laptops that calculate from the same versions get the same result, with the same id.
  Saving it again adds no second result, and no calculation ever starts or ends a dispute.
- **Disputes.** A new input or formula replaces exactly those of the figure that its laptop has and that
  nothing has replaced yet, which settles any dispute there. A record does the same among the records on
  the same versions. Nothing counts as replaced until a later version names it. The list of disputes to
  settle has exactly the disputed figures.
- **Entering a number again.** If the rounded number is already the figure's undisputed input on that
  laptop, or its undisputed record on those versions, the answer is `unchanged` and nothing changes.
- **Changing a number.** Any other number that isn't refused gives a new version. Once that's saved,
  nothing that was built on an earlier input, or on an earlier record on those versions, is current on
  that laptop.
- **Records.** A record has the number that was given, once it's rounded. It rests on its figure's
  undisputed `external(...)`, on the versions that `using` names, and otherwise on those that a
  calculation would take. It's refused only if there are no such versions, if an id fits two numbers, or
  if it would replace a record that the next point protects.
- **Late reports and corrections.** After a record with `using`, all that was current on that laptop is
  still current, and no record on current versions has been replaced, even a disputed one. A record
  without `using` replaces none that rests on an outdated version. A report on outdated versions leaves
  every current result current, and still the latest, on any laptop that gets it. But a first record on
  the current versions can still start a dispute with one that was made apart.
- **External figures.** `NAME = ...` is refused, and changes nothing, exactly when it's a plain number
  and the figure's formula, or every side of a dispute over it, is an `external(...)`. When it replaces
  the figure's last `external(...)`, the answer begins `NAME is no longer external`.
- **Crashes.** Whatever a laptop has finished saving or receiving is on its disk, and comes back
  after any crash and restart, even one in the middle of a later write. No command, and no fault of
  the network, takes any of it away.
- **The exchange.** When one laptop asks another for news, the reply has the first saves that it
  lacks, in order and with none skipped. Once it has handled the reply, it has each of them. Laptops
  with the same versions have the same labels and disputes. If they also know the same times for the
  saves, they show the same results.

**Only tested**
- Scripts and formulas are read correctly, the arithmetic is right, and numbers are written as described.
- Inputs and records are rounded to 12 digits, and are equal just when they show alike.
- Each command uses the rules above on the laptop that it names, and prints their answer.
- Every recalculation or record that could be done is listed, and the reasons that are given for the
  blocked ones and for refusals are true.
- A result that rests on two records of one figure is mixed even if they were made on different
  versions. That's so because those versions lead down to two of one input, formula or record.
- The printing around a label is right. That's the columns, the notes, the list of work, and which rows a
  history has.
- The same change or record on two laptops is one version, but only if it replaced the same versions.
- The simulated network has the faults that it's given. A `sync` leaves its laptops with the same
  versions and times, and they then list the same recalculations.
- A version's id stays the same from one release to the next, which is tried for one version of each
  kind. `using` takes the ids from earlier releases, as described below, and never for a different number.
- Work on a figure stays quick among 100,000 others that are unrelated to it. `status` and those earlier
  ids stay quick when 50,000 results rest on one total.

Besides examples, random work on five laptops with every kind of fault is compared with a plain model
after each step, as is all that `status`, `history`, `calc`, `record` and `recalc` print. That test
types each number in several forms, and also checks that a current result has the number that the
accepted inputs and records give.

**Checked at run time:** no entry is merged before its author's earlier ones, or before the versions
that it refers to, and no two versions on one laptop share an id.

**Assumed:** no two versions on different laptops share a SHA-256 hash, and laptops don't lie, so a
result that's received isn't calculated again.

## Ids from earlier releases
This matters only if your script has ids that an earlier release printed. Those releases saved a number
of more than 12 digits in full, so `history` gave other ids for it and for what followed from it. `using`
still takes them, with the few exceptions in rule 12 of NOTES.md. To find them, the program may run the
script a second time as far as its last late report, which takes two to three times as long.

## Finding your way in the code
NOTES.md has the rules that must always hold, and the comments refer to them by number.

| Where | What's there |
|-|-|
| src/main.stet, src/script.stet, src/formula.stet | These read the command line, a script and its formulas. |
| src/session.stet, src/entering.stet | These carry out a command, and save what an engineer types in. |
| src/versions.stet | A version's id is the hash of its content and of what it replaced or used, so the same work has the same id on any laptop. |
| src/notebook.stet, src/notebook_records.stet | A laptop merges versions, calculates and records here. |
| src/lineage.stet, src/lineage_batches.stet | These work out the labels, for one result or for 64 at a time. |
| src/plan.stet | This puts the recalculations in order. |
| src/blame.stet, src/report.stet | These find the figures that a note names, and put it all in words. |
| src/laptop.stet, src/journal.stet | A laptop exchanges its work with the others, and lays it out on its disk. |
| src/machine.stet, src/network.stet | These simulate the computers and the network. |
| src/old_ids.stet | This finds what an earlier release's id names today. |
| src/notebook_rules.stet, src/notebook_agreement.stet | These prove the rules that aren't one function's claim. The files that end in _proofs.stet have only lemmas. |
| src/topics/ | These tests run the whole program, with a file for each topic. A module's own tests are beside it, and the plain model is in src/model.tests. |
| test/ | These scripts run the built program, mostly on large notebooks. |
