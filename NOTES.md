# Notes

README.md explains the terms, and gives most of the rules.

## Rules that must always hold
1. A package is confirmed only when the required number of distinct owners report the same
   fingerprint. An owner counts once, however many builders they run.
2. A mismatch is never erased, by a majority or by anything else.
3. A circumstance is named as a suspect only when two differing builds had all their other recorded
   circumstances in common.
4. Each follow-up differs from a finished build on the same machine in one circumstance at most,
   except a baseline, which has the first build's path, locale and date wherever its builder can set
   them.
5. No accepted result is lost, or credited to anyone but the builder that was given the work. No
   assignment has more than two.
6. A builder has one assignment at a time, and after a dispatch no work waits while a builder that
   may be given it is idle.
7. A builder is barred from a package only by an assignment that has no result, and whose failure
   was first reported since that package's last `retry`. A builder that's new since its owner's
   failure shares that failure's bar.
8. No builder is given a package for another system, or a value that it can't set.
9. A distrusted owner never counts toward a confirmation, and is never given work. Their series
   never ends an investigation or keeps a builder out.
10. Between retries, a package is given no more work once ten of its baselines have results.

## Other rules

### The order of the work
- A builder that finishes a follow-up goes on with that package, in the earliest investigation that
  it may be given, ahead of any other work, unless the follow-up had already been canceled or
  reported as failed.
- Otherwise a package's follow-up is for the earliest investigation that some idle builder may be
  given. It goes to the one with the fewest gaps, and among those to the one that's furthest along,
  whoever owns it.
- An assignment of any kind is its owner's turn, even if it was canceled or failed. Owners who've
  had none go in the order that they were first offered.

### Offers and series
- A new offer affects only later assignments. Changing what's fixed doesn't make a builder another
  machine, or lift a bar.
- A series takes the path, the locale and the date in that order, and any build that its machine has
  already made counts toward it. One machine's builds are enough to name a suspect.
- If a series' last build was already running when a fixed value changed, its result finishes the
  old series. If a builder fixes a circumstance and has already built all that's left, the offer
  finishes its series. It stays finished, whatever is offered later, until its owner is distrusted.
- A report's gaps are in the order path, locale, date. An investigation with no finished series adds
  none.
- A baseline counts toward shelving when its first result comes, whenever it was assigned and
  whoever made it. Any `retry` starts the count again, even if the package wasn't shelved.

### Failures and refusals
- A canceled assignment can still be reported as failed, and a report that follows the result is
  accepted. A result lifts only the bars of its own failure. A failure doesn't bar the owner's other
  builders that were first offered before it, even if they leave and come back.
- A third fingerprint isn't a result, and either of the first two may still be repeated.
- An offer with a distrusted owner is refused as `distrusted_owner`, even if the builder is someone
  else's. A refused offer doesn't make its owner known to `distrust_owner`.

### Speed
These are for 1,000 builders, 60,000 packages and a dispatch after each result.
- A run takes at most ten times as long as an even one if 60 packages fail everywhere, if one owner
  runs 900 of the builders, or if the systems are mixed and the packages' lists of them are short.
- If each builder is replaced by a new id after each result, a run takes at most five times as long
  as with the same ids. That holds for 120,000 packages too.
