# Notes

## Open questions
- **Should `using` take the ids that the last release printed after a line that's now refused?** Such
  a line no longer makes a version, so what replaced it has another id. The earlier ids are taken if
  no number before them was rounded, since they're then the ids from before the rounding too.
  Otherwise they may be refused, as finding them would take a third run of the script.

## Rules that must always hold
1. A result is never called current unless everything beneath it is current and undisputed.
2. A result that reaches two versions of one input by different paths is always called mixed.
3. The same recalculation on two laptops gives one result, and no conflict.
4. Nobody's change is overruled by someone who hadn't seen it. The figure is disputed until an
   engineer who has seen every side enters it again. The same change made on two laptops is one
   change, so whoever made it has seen it: if one laptop takes 14 to 15 and then 16, while another
   takes 14 to 15 apart, the figure is 16 after a sync, with no dispute.
5. Doing the listed recalculations in order works, and makes each of those results current.
6. Nothing that a laptop has saved is lost, whatever crashes, and laptops that have caught up with
   each other show the same figures, labels and recalculations.
7. A result on a disputed input is stale, as long as it reaches only one of the versions. If it
   reaches two, it's mixed, whatever else is wrong with it.
8. Formulas have versions too. Changing one makes its results stale, two laptops can dispute one,
   and a result that reaches two versions of one formula is mixed.
9. An equal number is the same version only if it replaced the same versions. Two engineers who both
   change 14 to 15 agree. If one went by way of 16, the two 15s are disputed until someone enters
   the figure again. Going back from 15 to 14 doesn't revive the results of the first 14.
10. An engineer may calculate from a stale result, and the new result is labelled stale or mixed on
    the spot. Calculating directly from a disputed figure is refused.
11. Nothing is current if it rests on a record that's corrected, disputed or made on outdated
    versions. A result that reaches two records of one figure is mixed.
12. No recorded number is overruled by someone who hadn't seen it. A record replaces those that its
    laptop has on exactly the same versions, and rules 4 and 9 apply among them as to an input.
    Records on different versions never conflict. A change of method, which replaces the
    `external(...)`, outdates the records, seen or not, as a change of speed does.
13. A record with `using` never displaces a current record. It's refused if it would replace records
    on versions that are all current, even disputed ones. A record without `using` never corrects an
    outdated one. It's refused if it would replace records on versions that aren't all current.
14. `recalc` never makes a record, and the plan asks for one only if every figure that it's found
    from is current, or will be after the numbered recalculations.
15. A version's id never changes from one release to the next, since scripts name versions by id.
    The one exception is a number that was saved with more than 12 digits, and all that followed from
    it: `history` prints the rounded number's id, and `using` takes both. An input's old id works
    whenever its line still enters that number, whatever it replaced, and so do the old ids of the
    same work built on it. An old id never names a different number.
16. An input or a record counts to 12 significant digits, and two that show alike are the same number
    in all these rules. Typing a figure's present number again, in another form, never makes a
    current result stale.
17. After a change that shows in the 12 digits, nothing that was built on the old number is current.
18. Whoever makes a figure stop being external is told so. An input is refused if the figure's formula
    on that laptop, or every side of a dispute over it, is an `external(...)`.

## Other rules
- A label says what one laptop knows. A result can be current on an offline laptop and stale elsewhere.
- A figure's latest result is its current one if there is one, and otherwise the last one saved, by
  logical time, but never a replaced record. `status` shows that one and `calc` builds on it.
  `history` has the others.
- Entering what a figure already is changes nothing. Spaces and needless parentheses don't make a
  formula different.
- An input can be replaced by a formula, and an ordinary formula by an input. Nothing is ever deleted.
- `status` shows `missing` for a formula with no result yet, and `disputed` for a disputed figure
  with no result to show or with disputed records.
- Formulas may name figures that don't exist yet, or form a circle. Their recalculations are listed
  as blocked, as are those that wait on a dispute or would give no finite number.
- Numbers are 64-bit floats with no units. Calculated results are shown to six digits, and passed on
  in full. An input or a record is rounded once, after its arithmetic, and formulas get the number
  that's shown. An exact tie goes to the even digit. `0.1 + 0.2 - 0.3` is 5.55111512313e-17, not 0.
- `-x^2` is `-(x^2)`, and `2^3^2` is `2^(3^2)`. A formula can nest about 1,000 levels deep.
- A name has letters, the digits 0 to 9 and `_`, and doesn't start with a digit. It can't have a
  combining mark, which rules out most Thai and Hindi words.
- `external(...)` is a formula, with versions and disputes. The order and repeats of its figures
  don't matter, and it's shown sorted. Figures may be called `external`, `record` or `using`.
- Disputed records make their figure disputed only while the versions that they rest on are current.
  After that they block nothing, but notes still say `a dispute over RT`, and a late report on those
  versions still settles them.
- What's built on a replaced record says `a change to RT`, even if its replacements are disputed.
- A note says `different versions of RT` for two records only if they're on the same versions.
  Otherwise it names the figures beneath them that differ.
- `settle` lists records smallest first. Equal numbers, and the sides of other disputes, go by id.
- A record always rests on its figure's present `external(...)`, and `using` can name only the
  figures in that. An id there is 8 lowercase hex digits, or the script can't be read. If two numbers
  of the figure share those digits, by their old ids or today's, the record is refused.
- The two refusals of rule 13 come after all the others, and after `unchanged`. A first record on any
  versions is taken.
- An id from before the rounding is the one that the script gave then, when rules 13 and 18 refused
  nothing. A result's old id names the same calculation on the rounded numbers, so its number
  can differ by what the rounding changes. A record's old id names what its line records today, or
  else another record of that number, if that rests on the same work. If the laptop has no such
  version, the report is refused. That can happen if the line is now refused, or now takes other
  versions, as when ids choose between two stale results of the same logical time.
- A script's lines may end with LF, CR LF or CR.
- Messages move only during `run` and `sync`, and take 1 to 5 ticks. A laptop that the network
  crashes restarts at once, while `crash` keeps one down until `restart`.
- `sync` is refused if it names a laptop that's offline or down, or has fewer than two to sync.
