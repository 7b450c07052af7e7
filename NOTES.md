# Notes

## Open questions
None.

## Rules that must always hold
1. **Current.** A result is current only if every input, formula and record beneath it is the latest
   version, and is undisputed. So a change to a formula, a change to a number that shows in its 12
   digits, or a dispute over either, leaves nothing current that was built on it. Nor is anything
   current that rests on a record which is corrected, disputed or made on outdated versions.
2. **Mixed.** A result that reaches two versions of one input or formula, or two records of one figure,
   is always mixed, whatever else is wrong with it. Any other result that isn't current is stale, even
   if it rests on one side of a dispute.
3. **Merging.** The same recalculation on two laptops gives one result, and no conflict.
4. **Disputes.** Nobody's input, formula or record is overruled by someone who hadn't seen it. The
   figure is disputed until an engineer who has seen every side enters it again. A record replaces
   those that its laptop has on exactly the same versions, and records on different versions never
   conflict. A change of method, which replaces the `external(...)`, outdates the records, seen or
   not, as a change of speed does.
5. **Equal changes.** An equal input or record is the same version only if it replaced the same
   versions. The same change made on two laptops is one change, so whoever made it has seen it: if one
   laptop takes 14 to 15 and then 16, while another takes 14 to 15 apart, the figure is 16 after a
   sync. But if one reaches 15 by way of 16, the two 15s are disputed. Going back from 15 to 14 doesn't
   revive the results of the first 14.
6. **Recalculations.** Doing the listed recalculations in order works, and makes each of those results
   current. `recalc` never makes a record, and one is asked for only if every figure that it's found
   from is current, or will be after the listed recalculations.
7. **Crashes and syncs.** Nothing that a laptop has saved is lost, whatever crashes, and laptops that
   have caught up with each other show the same figures, labels and recalculations.
8. **Calculating.** An engineer may calculate from a stale result, and the new result is labelled stale
   or mixed on the spot. Calculating directly from a disputed figure is refused.
9. **Late reports and corrections.** A record with `using` never displaces a current record. It's
   refused if it would replace records on versions that are all current, even disputed ones. A record
   without `using` never corrects an outdated one. It's refused if it would replace records on versions
   that aren't all current.
10. **External figures.** Whoever makes a figure stop being external is told so. An input is refused if
    the figure's formula on that laptop, or every side of a dispute over it, is an `external(...)`.
11. **Twelve digits.** An input or a record counts to 12 significant digits, and two that show alike
    are the same number in all these rules. On a laptop that has a figure's present number, typing it
    again in a form that shows alike never makes a current result stale.
12. **Ids.** A version's id never changes from one release to the next, since scripts name versions by
    id, apart from the two cases below. Even there, an old id never names a different number.
    - A number that was saved with more than 12 digits has another id today, and so has all that
      followed from it. `history` prints today's id, and `using` takes both. The old id is the one that
      the script gave before the rounding, when rules 9 and 10 refused nothing.
      - An input's old id works whenever its line still enters that number, whatever it replaced.
      - A result's names the same calculation on the rounded numbers, so its number can differ by what
        the rounding changes.
      - A record's names what its line records today, or else another record of that number, if that
        rests on the same work.
      - If the laptop has no such version, the report is refused. That can happen if the line is now
        refused, or now takes other versions, as when ids choose between two stale results of the same
        logical time.
    - A line that rule 9 or 10 now refuses makes no version. An id that the last release before those
      refusals printed after such a line may itself be refused.

## Other rules
Labels and notes:
- A label says what one laptop knows. A result can be current on an offline laptop and stale elsewhere.
- Which of a figure's results was saved last goes by logical time, and their ids break a tie.
- `status` shows `missing` for a formula with no result yet, and `disputed` for a disputed figure
  with no result to show or with disputed records.
- What's built on a replaced record says `a change to RT`, even if its replacements are disputed.
- A note says `different versions of RT` for two records only if they're on the same versions.
  Otherwise it names the figures beneath them that differ.
- `settle` lists records smallest first. Equal numbers, and the sides of other disputes, go by id.

Inputs and formulas:
- Entering a figure's present formula again changes nothing. Spaces and needless parentheses don't make
  a formula different.
- An input can be replaced by a formula, and an ordinary formula by an input. Nothing is ever deleted.
- Formulas may name figures that don't exist yet, or form a circle. Their recalculations are listed
  as blocked, as are those that wait on a dispute or would give no finite number.
- Numbers are 64-bit floats with no units. An input or a record is rounded once, after its arithmetic.
- `-x^2` is `-(x^2)`, and `2^3^2` is `2^(3^2)`. A formula can nest about 1,000 levels deep.
- A name has letters, the digits 0 to 9 and `_`, and doesn't start with a digit. It can't have a
  combining mark, which rules out most Thai and Hindi words.

Records:
- `external(...)` is a formula, with versions and disputes. The order and repeats of its figures
  don't matter, and it's shown sorted. Figures may be called `external`, `record` or `using`.
- Disputed records on outdated versions block nothing, but notes still say `a dispute over RT`, and a
  late report on those versions still settles them.
- `using` can name only the figures in the present `external(...)`. An id there is 8 lowercase hex
  digits, or the script can't be read. If two numbers of the figure share those digits, by their old
  ids or today's, the record is refused.
- The two refusals of rule 9 come after all the others, and after `unchanged`. A first record on any
  versions is taken.

Scripts and the network:
- A script's lines may end with LF, CR LF or CR.
- Messages move only during `run` and `sync`, and take 1 to 5 ticks. A laptop that the network
  crashes restarts at once, while `crash` keeps one down until `restart`.
- `sync` is refused if it names a laptop that's offline or down, or has fewer than two to sync.
