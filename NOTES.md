# Notes

## Rules that must always hold
1. A package is confirmed only when the required number of distinct owners report the same
   fingerprint. An owner counts once, however many builders they run.
2. A mismatch is never erased, by a majority or by anything else.
3. A circumstance is named as a suspect only when two differing builds had all their other recorded
   circumstances in common.
4. Each follow-up differs from a finished build on the same machine in one circumstance at most,
   except a baseline, which has the first build's path, locale and date wherever its builder can set
   them.
5. No accepted result is lost, or credited to anyone but the builder that was given the work.
6. A builder has one assignment at a time, and after a dispatch no work waits while a builder that
   may be given it is idle.
7. A builder is barred from a package only by an assignment that has no result, and whose failure
   was first reported since that package's last `retry`.
8. No assignment has more than two results.
9. No builder is given a package for another system, or a value that it can't set.
10. A distrusted owner never counts toward a confirmation, and is never given work.
11. Between retries, a package is given no more work once ten of its baselines have results.
12. A builder that's new since its owner's failure shares that failure's bar.
13. A distrusted owner's series never ends an investigation or keeps a builder out.

## Other rules
- The recorded circumstances are the machine (a builder with its system), the path, the locale and
  the date. So two volunteers whose paths differ don't make the path a suspect yet.
- One machine's builds are enough to name a suspect, since the evidence shows whose they are.
- A late result that differs turns a confirmed package into a mismatch.
- A package is shelved when the tenth of its baselines gets its first result, counting from when it
  was added or last retried. A baseline counts when that result comes, whenever it was assigned and
  whoever made it. Any `retry` starts the count again, even if the package wasn't shelved.
- Failures never shelve a package, even if every builder fails at it or at its investigation. The
  coordinator sees them, and may shelve it.
- Canceled work may go back to the same builder. A timeout is reported as a failure.
- A package's systems are compared exactly with a builder's present one, for follow-ups too. It
  waits if no builder has one. An empty list is rejected, and with no list any system will do.
- A builder is taken to be able to set its path, locale and date, but for those that its last offer
  fixed. A new offer affects only later assignments. Changing what's fixed doesn't make it another
  machine, or lift a bar.
- A series is what one machine builds for an investigation: a baseline, a repeat, and then the path,
  locale and date in turn. It keeps its own value for a fixed circumstance, and skips that step.
  Builds that it has already made count. If a fixed value changes, it starts again with the new one.
- A series counts both ways when its builder is offered again just as it ends. If the last build was
  already running when a fixed value changed, its result finishes the old series. If a builder fixes
  a circumstance and has already built all that's left, the offer finishes its series. A finished
  series stays finished, whatever is offered later, until its owner is distrusted.
- A fixed circumstance is a gap in a series, unless both of the compared builds had that value.
- A finished series ends its investigation if it has no gaps, or if its baseline gave the first
  build's fingerprint and its last point gave the differing one. Otherwise the investigation is
  never given to a builder that has all those gaps, even after a `retry`.
- A report's gaps are those that were in every finished series of some open investigation, once
  each, in the order path, locale, date. An investigation with no finished series adds none.
- A builder that fails at a package isn't given that package again until its system changes or the
  package is retried. A failure never counts as a mismatch.
- A failure also bars any builder of that owner's that's first offered after the failure was first
  reported, while it has the system that failed. That ends with a `retry`, or a result for the
  failed assignment. The owner's earlier builders aren't affected, even if they leave and come back.
- An assignment that has a result isn't a failure, whichever was reported first. Any other failure
  of that builder at that package still bars it.
- An assignment's failure counts once, even if it was canceled. A report that's repeated, or that
  follows the result, is accepted and changes nothing, even after a `retry`.
- A builder keeps its first owner for good, even after it's withdrawn.
- An owner is distrusted for good. None of their builds count toward the owners that a package
  requires, whenever they came in, and a pending or confirmed verdict doesn't list them.
- A distrusted owner's builds stay evidence for mismatches, suspects and unrepeatable packages, and
  their late reports are accepted.
- A distrusted owner's series, whenever it was finished, doesn't end an investigation, keep a
  builder out or count toward a report's gaps. That needs no `retry`, and a shelved package stays
  shelved.
- A confirmed package that a distrust leaves with too few owners is pending again, from its old
  place in line, and stays shelved if it was. The call returns just those packages' names, in the
  order that they were added.
- A distrust withdraws all that owner's builders. Any later offer with that owner is refused as
  `distrusted_owner`, even if the builder is someone else's.
- Distrusting an owner is refused as `unknown_owner` unless a builder of theirs was ever offered,
  and a refused offer doesn't count. Distrusting one again changes nothing, and returns no names.
- A result counts even if its assignment was canceled or failed, or its package was shelved. The
  same report twice counts once. Two fingerprints for one assignment make the package unrepeatable.
- An assignment keeps its first two different fingerprints. A third is refused as
  `too_many_fingerprints`, changes nothing and isn't a result. Either of the two may be repeated.
- A builder that finishes a follow-up goes on with that package, in the earliest investigation that
  it may be given, ahead of any other work, unless the follow-up had already been canceled or
  reported as failed. Other follow-ups come next, and then packages in the order they were added.
- Among the owners with an idle builder that may be given it, an independent build goes to the one
  whose latest assignment, of any kind, is oldest, even if that was canceled or failed. Owners
  who've had none come first, in the order that they were first offered.
- A package has one follow-up running at a time. If no builder is going on with it, it's for the
  earliest investigation that some idle builder may be given. It goes to the one with the fewest
  gaps, and among those to the one that's furthest along, whoever owns it.
- After a mismatch, no more independent builds are ordered. Each fingerprint that those give is
  investigated against the package's first, until a build proves unrepeatable.
- A package is settled when nothing is running and nothing is left to assign. One that's waiting for
  a builder isn't, even if every builder has failed at it. A late result or a distrust can unsettle
  it.
- With 1,000 builders, 60,000 packages and a dispatch after each result, a run takes at most ten
  times as long as an even one if 60 packages fail everywhere, if one owner runs 900 of the
  builders, or if the systems are mixed and the packages' lists of them are short.
- If each of those builders is replaced by a new id after each result, a run of 60,000 or 120,000
  packages takes at most five times as long as with the same ids.
- A package's name can't be added twice. A fixed package needs a new name.
