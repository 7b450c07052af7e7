# stalecalc

Engineers work offline on a chain of design figures, and their laptops merge the inputs, formulas
and results. Every result records the exact versions that it used, so it can be labelled:

| Label | Meaning |
|-|-|
| current | Every input, formula and record beneath it is the latest version, and is undisputed. |
| mixed | It reaches two versions of one input or formula, or two records of one figure. |
| stale | It's neither: something beneath it has changed or is disputed. |

The program runs a script on simulated laptops, over a simulated network that loses, repeats and
reorders messages, and crashes laptops as they write what they receive to disk. It keeps nothing
between runs.

## Running it
`stet build` writes tmp/main. It takes `[--seed N] [SCRIPT]`, and reads standard input if no script
is named. The same script and seed always give the same run.

```sh
tmp/main examples/shipyard.txt
tmp/main --seed 7 <<'END'
laptops minji junho
network loss 30% crashes 5%
minji: speed = 14
minji: resistance = 2 * speed^2
minji: power = resistance * speed
minji: recalc
sync
junho: speed = 10
junho: calc power
junho: status
END
```
The second ends with:
```
> junho: status
  power       3920  mixed  different versions of speed
  resistance   392  stale  a change to speed
  speed         10  input
  recalculate in this order:
    1. resistance
    2. power
```
The exit code is 1 if a command was refused, and the rest of the script still runs. It's 2 if the
script can't be read, and then nothing runs.

## Scripts
Each line has one command, and `#` starts a comment. Names may be in Korean, such as `선속`. Names that
only look alike are different figures, by design, since `D` and `d` are both in use.

| Command | What it does |
|-|-|
| `laptops A B ...` | Adds laptops. |
| `A: NAME = ...` | Enters a formula, or an input if it names no other figure. This also settles a dispute over NAME. |
| `A: NAME = external(X, Y)` | Says that NAME is found elsewhere, as in a tank test, from those figures. |
| `A: record NAME = 671` | Saves an external figure's number, on the versions that `calc` would take. |
| `A: record NAME = 671 using X a451b814, ...` | Saves it on the versions that were tested, by their ids in `history` without `#`. |
| `A: calc NAME` | Calculates one figure from the numbers at hand, even stale ones. |
| `A: recalc` | Does all the recalculations that can be done, in order. It never makes a record. |
| `A: status` | Labels each figure's latest result, and lists the disputes, the recalculations and the records to get. |
| `A: history NAME` | Lists every version of a figure, with each result's label and the versions it used. |
| `network loss 30% duplicates 10% crashes 5%` | Sets each fault's chance per message, up to 99%. One that's left out is 0%. |
| `run TICKS` | Lets the network run for a while, which may leave an exchange half done. |
| `sync`, `sync A B ...` | Runs it until the reachable laptops, or just those named, have caught up. |
| `offline A`, `online A` | Takes a laptop off the network, or puts it back. |
| `crash A`, `restart A` | Erases a laptop's memory, or starts it again from its disk. |

Formulas have `+ - * / ^`, parentheses, `pi`, `sqrt`, `cbrt`, `abs`, `exp`, `ln`, `log10`, `sin`,
`cos` and `tan` (in radians), and `min` and `max` of two numbers.

## Numbers
An input or a record counts to 12 significant digits, whether it's typed as a number or as
arithmetic. It's shown and passed on as that rounded number. So `V = 15 * 0.5144` and `V = 7.716` are
one speed: typing one after the other prints `unchanged`, and two laptops that make that change apart
agree. Numbers that show differently are different, so 1.00000000001 isn't 1, and 1e-20 isn't 0.

Calculated results are shown to six digits, and passed on in full. The numbers inside a formula that
names a figure are left as they are.

Earlier releases saved a longer number in full, so `history` printed other ids for it and for what
followed from it. `using` still takes an input's old id whenever its line still enters that number,
and the old ids of the same work built on it (see NOTES.md).

## Tank tests and CFD
A figure that's found elsewhere is declared `external`, and its results are records. A record is
labelled as a calculation is, so it goes stale when the figures that it was found from change:
```
> a: V = 14
> a: RT = external(V)
> a: PE = RT * V
> a: record RT = 671
  RT = 671, current
> a: V = 15
> a: status
  PE    -  missing
  RT  671  stale    a change to V
  V    15  input
  record RT from V
  can't recalculate yet:
    PE, because RT needs a record
> a: record RT = 790
  RT = 790, current
> a: record RT = 668 using V a451b814
  RT = 668, stale (a change to V)
```
- **The plan** asks for a record once every figure that it's found from is current, or will be after
  the numbered recalculations. Until then it's blocked, as a formula would be.
- **An old estimate** can be used while a figure waits for its first record. If RT was calculated and
  is then declared external, `calc` builds on that result, and labels the new one stale or mixed.
- **A late report** names the versions that were tested with `using`. Each can be any input or result
  of that figure, even a replaced or disputed one, and figures that are left out are taken as usual.
  Above, the late 668 corrects the 671, and 790 stays current. A report is refused if it would replace
  a record on the current versions.
- **Name every figure that has changed since the test.** One that's forgotten counts as today's, and
  so does the `external(...)`. If today's versions have no record yet, the report becomes the current
  one, with no warning.
- **A correction** is a new record on exactly the same versions. The old record, and all that's built
  on it, is then stale. On outdated versions it needs `using`, so a new design's number that's
  recorded before `recalc` is refused, and doesn't overwrite the last test.
- **A dispute** comes from different numbers that were recorded apart on the same versions. While
  those versions are current, the figure is disputed, and recording it again settles that.
- **A plain number,** such as `RT = 671`, is refused with `RT is external; use record`, unless RT's
  formula is disputed and some side isn't external. An ordinary formula may replace the
  `external(...)`, and an input may then replace that. The entry that ends the tracking is answered
  `RT is no longer external`.

## Limits
- A number that ends in 5 at the 13th digit can round either way. `1360.9 * 0.73549875` is saved as
  1000.94024888, and `1000.940248875` as 1000.94024887, so typing one after the other is a change. Only
  a tie that's exact in binary goes to the even digit.
- Subtraction can leave noise in the 12 digits. `10000.3 - 10000` is 0.299999999999, and
  `0.1 + 0.2 - 0.3` is 5.55111512313e-17.
- Typing a figure's number again is harmless only on a laptop that already has that number. On any
  other it's a change. If the two changes replaced different versions, the equal numbers are disputed
  after a sync, and the results and tank tests that rest on them go stale.
- A long series on one figure is slow. 10,000 rounds of a new speed, `record` and `recalc` take about
  16 seconds.
- Crashes slow a large sync, since a laptop reads its whole log again after each one.

## How it works
A version's id is the hash of its content and of the versions that it replaced or used, so the same
calculation has the same id on any laptop (src/versions.stet). The rules that each laptop follows are
in src/laptop.stet for the exchange, src/notebook.stet for merging and calculating,
src/notebook_records.stet for recording, src/lineage.stet for the labels and src/plan.stet for the
order. src/machine.stet and src/network.stet simulate the rest. src/old_ids.stet finds the ids from
before the rounding by running the script again without it, as far as the last late report. That
takes two to three times as long, and is done only if a number was rounded or an entry refused.
The files that end in _proofs.stet, and src/notebook_agreement.stet, hold only proofs.

A change visits only the results that it makes stale. Labelling a result that isn't current walks all
that's beneath it, and `status` does that for 64 results at once (src/lineage_batches.stet). With
50,000 weights, their total and each one's share, it takes under a second after one weight changes,
and about three after they all do. That time still grows with the square of their number. `calc`,
`record` and `history` take one result at a time. `status` needn't be quick on very deep chains.

## What's proved, and what's tested
The numbers are those of the rules in NOTES.md. A version is *in play* if nothing has replaced it, so
two in play are a dispute. The proofs don't rule out a panic, or show that a `sync` ends. They cover
the rules that a laptop follows. That each command applies them and prints their answer is only
tested, except where it's said below.

**Proved**
- **Calculations (8).** A result has the number that its figure's undisputed formula gives, and
  records that formula and the very versions that it used. For each figure in the formula, that's the
  input or the latest result, and the figure is undisputed. A calculation is refused only if there's
  no such result to save. A laptop makes no versions but these results, inputs, formulas and records.
- **Records (1, 4).** A record has the number that was given, once it's rounded. It rests on its
  figure's undisputed `external(...)`, on the versions that `using` names, and otherwise on those that
  a calculation would take. It's refused only if there are no such versions, an id fits two, or it
  would replace records against rule 9.
  Nothing is current if it rests on a record that's corrected, disputed or made on outdated versions.
  A replaced record is never the latest result.
- **Late reports and corrections (9).** After a record with `using`, all that was current on that
  laptop is still current, and no record on current versions has been replaced, even a disputed one.
  A record without `using` replaces none that rests on an outdated version. A report on outdated
  versions leaves every current result current, and its figure's latest, on any laptop that gets it.
  But a first record on the current versions can still start a dispute with one that was made apart.
- **External figures (10).** An entry is refused, and changes nothing, exactly when it's an input and
  the figure's formula, or every side of a dispute over it, is an `external(...)`. An entry that takes
  the last `external(...)` out of play is answered `RT is no longer external` first.
- **Labels (1, 2).** A result is current exactly when every input, formula and record beneath
  it is neither replaced nor disputed. It's mixed exactly when it reaches two versions of one input
  or formula, or two records of one figure on the same versions. "Beneath" means the versions that
  it used, those that they used, and so on. That label is the word that `status`, `history`, `calc`
  and `record` give the result. `status` has a row for every figure, with its input or its latest
  result, or else the word `missing` or `disputed`.
- **Merging (3).** Two laptops that calculate from the same versions get the same version. Saving it
  again adds no second result, and no calculation ever starts or ends a dispute.
- **Disputes (4).** A new input or formula replaces exactly the figure's versions that are in play
  on that laptop, and is then the only one in play there. A record does the same among the records on
  the same versions. A version stays in play until another names it as replaced. The plan has exactly
  the disputed figures.
- **Entering a number again (11).** If the rounded number is already the figure's undisputed input on
  that laptop, or its only record in play on those versions, the answer is `unchanged` and nothing
  changes.
- **Changing a number (1).** Any other number gives a new version. Once that's saved, nothing that
  was built on an earlier input, or on an earlier record on those versions, is current on that laptop.
- **Recalculations (6).** Done in order, as `recalc` does them, every listed recalculation
  succeeds, and afterward all those figures are current. None is listed that's current already, and
  `recalc` makes no record. A record is asked for only if the figure has no current one, and each
  figure that it's found from is current, or will be after the listed recalculations.
- **Crashes (7).** Whatever a laptop has finished saving or receiving is on its disk, and comes back
  after any crash and restart, even one in the middle of a later write. No command, and no fault of
  the network, takes any of it away.
- **The exchange (7).** When one laptop asks another for news, the reply has the first saves that it
  lacks, in order and with none skipped. Once it has handled the reply, it has each of them. Laptops
  with the same versions have the same labels and disputes. If they also know the same times for the
  saves, they show the same results.

**Only tested**
- Reading scripts and formulas, the arithmetic, and how numbers are written.
- That inputs and records are rounded to 12 digits, and are equal just when they show alike (1, 11).
- That each command uses the rules above on the laptop that it names, and prints their answer.
- That every recalculation or record which could be done is listed, and the reasons given for the
  blocked ones and for refusals.
- That a result which reaches two records on different versions is mixed (2). That's so because
  those versions lead down to two of one input, formula or record.
- That a version's id stays the same from one release to the next (12), for one version of each kind,
  and that `using` takes the ids from before the rounding, and never for a different number.
- The printing around a label: the columns, the notes, the list of work, and which rows a history has.
- That an equal number is the same version only if it replaced the same versions (5), and that the
  same change or record on two laptops is one (4).
- The simulated network, that a `sync` leaves its laptops with the same versions and times, and that
  they then list the same recalculations (7).
- That work on a figure stays quick among 100,000 others that are unrelated to it, and that `status`
  and old ids stay quick when 50,000 results rest on one total.

Besides examples, random work on five laptops with every kind of fault is compared with a plain model
after each step, as is all that `status`, `history`, `calc`, `record` and `recalc` print. That test
types each number in several forms, and also checks that a current result has the number that the
accepted inputs and records give.

**Checked at run time:** no entry is merged before its author's earlier ones, or before the versions
that it refers to, and no two versions on one laptop share an id.

**Assumed:** no two versions on different laptops share a SHA-256 hash, and laptops don't lie, so a
result that's received isn't calculated again.
