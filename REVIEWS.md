# Reviews

## 2027-01-07, at 682d29f

Two bugs, both about time. I found no wrong verdict, lost result or panic.

### What I tried
All of it was from Rust, through the crate that `stet build --lib rust` makes.
- 20,000 random runs, checked against separate records. They had lies, second and third
  fingerprints, late results, distrusts, lists of systems, changing fixed values and empty texts.
  Once new volunteers came, every package settled, and where nobody had lied, only real causes were
  named. A second process gave the same answers.
- Names with a NUL, spaces, another case or 2 MB of text, a fingerprint of 1 MB, and the largest
  quorum and assignment id.
- 60,000 packages: added one at a time, all leaking their path, with 50 owners distrusted along the
  way, with fixed dates that change daily for a year, and with mixed systems, one large owner, fixed
  values and broken packages all at once. Each took 2 to 24 s.

### Bugs
1. **Builders that have left slow down every later `dispatch`, so a run takes minutes.**
   - Input: 1,000 builders of 100 owners, and packages that need three owners. After each result,
     withdraw that builder, offer one with a new id and the same owner and environment, and
     dispatch. That's a network of cloud or CI machines that each last for one build.
   - Right: about as long as if the same id came back, since there are never more than 1,000 on
     offer. README.md says that a dispatch takes time for changed packages and idle builders, and a
     withdrawn builder is neither. A restart has to make all those calls again.
   - Seen: twice the packages take four times as long. After the last run below, a dispatch with
     nothing to do takes 1.5 ms against 27 µs, and a `retry` takes 1.3 ms against 2 µs.

     | Packages | The same ids | New ids |
     |-:|-:|-:|
     | 30,000 | not run | 17 s |
     | 60,000 | 1.3 s | 65 s |
     | 120,000 | 2.2 s | 260 s |

2. **A call's time grows with the square of the owners who agree on a package.** This is minor, as
   it takes a very large quorum.
   - Input: 3,000 builders, each with its own owner, and one package that needs them all. Each
     reports the same fingerprint, with a dispatch after each.
   - Right: README.md says that a call takes time in proportion to the package's results, "a few
     milliseconds for 3,000".
   - Seen: `report` takes 1.4 ms with 750 owners and 22 ms with 3,000. The whole run takes 0.3 s
     and 17 s.

### For the owner to decide
These follow the rules in NOTES.md, but could hurt. The first three are its open question.
1. **A stolen key can undo confirmations for good, even after the distrust.** ann, bo and cy confirm
   1,000 packages that need two owners. bo is distrusted, and the others confirm the 667 that are
   reopened. Then bo's builder reports another fingerprint for each assignment id in turn. All 667
   of its own are accepted, and those packages become unrepeatable mismatches. README.md tells the
   coordinator not to pass such reports on.
2. **A cheat's investigation stands after the distrust, and names the wrong suspect.** zlib leaks
   its path. bo, at /b, reports first and always sends the published fingerprint, and ann, at /a,
   really builds it. bo is given the follow-ups, so zlib is settled with the machine as its only
   suspect. After distrusting bo, a `retry` and a new builder, nothing is ordered and the path is
   never named. The only way out is to add the package under a new name.
3. **A cheat's series keeps honest builders out after the distrust.** zlib leaks its path and needs
   three owners, and all dates are fixed. bo and ann are at /a on Monday, and cy is at /c on
   Tuesday. bo reports first, always sends the fingerprint for /a, and makes a series with the date
   as its gap. After distrusting bo and a `retry`, a dispatch gives nothing. zlib stays unexplained
   and asks for a volunteer who can set the date, though ann's series would have found the path.
4. **A slow builder with a fixed date can hold an investigation forever.** README.md says that it
   never finishes, but not that nobody else gets a turn. pi has a follow-up of zlib, makes two
   builds a day, and is offered with each new date. rack then arrives with nothing fixed. In a year
   pi made 730 follow-ups and nothing else, rack was idle and got none, and zlib was still
   unexplained. Its report showed no gaps and no failures. At three builds a day, pi ended it.
5. **A package can wait for a volunteer with no `gaps` to say which.** zlib leaks its builder. attic
   has its path fixed and laptop its date, and they differ in both. After a series on each, zlib is
   unsettled with nothing running, no failures and no gaps. README.md warns of this.

## 2027-01-07, at df0adcc

Three more bugs, all about time. I found no wrong verdict, lost result, leak or panic. The code is
the same as in the review above, so all of that still stands.

### What I tried
All of it was from Rust, through the crate that `stet release --lib rust` makes.
- 100,000 random runs of one package and two to four builders, whose fixed values kept changing,
  against a model written from NOTES.md. It agreed on all 380,815 follow-ups (which step, and for
  whom), on when there's none, and on `gaps` and `is_settled` after a mismatch.
- Two million rounds of reports, refusals and rejected arguments, and making and dropping
  dispatchers. Memory stayed flat.
- A dispatcher handed through 20,000 threads with small stacks, six threads sharing one behind an
  `RwLock`, eight threads with one each, and 20,000 dispatchers at once.
- Other shapes of the networks in README.md: 1,000 owners, only ten arm64 builders, 100 systems,
  results in random order, and every builder offered again as a heartbeat. Each took under 7 s.

### Bugs
Each run has a dispatch after each result, oldest first. Packages need three owners unless it says
otherwise. The even run took 1.0 s here, and a restart has to make all the calls again.

1. **Ten investigations that fail at a late step make a run take minutes.**
   - Input: 1,000 builders of 100 owners, and 60,000 packages. The first ten need two owners, and
     leak their locale. Each is built once in C, and once by the only builder that has Swedish,
     which then leaves. Every other builder fails when it's asked for Swedish. This is the test
     `a_locale_that_no_other_builder_has`, with ten such packages among ordinary ones.
   - Right: seconds. There are 219,920 assignments, and README.md gives 13 s for 240,000 when the
     follow-ups of 60 packages fail everywhere. It does say that a call may take a few milliseconds
     with 3,000 results, but not that one missing locale leads to that many.
   - Seen: 15 s with one such package, and 168 s with ten. With 60, I stopped it after 500 s.

2. **Long lists of systems break the limit of ten even runs.**
   - Input: 100 owners with ten builders each, two of them on arm64. A system includes its
     toolchain, so each builder has one of 200 for its processor, from `linux-arm64 gcc-000` to
     `linux-arm64 gcc-199`, or the same for amd64. The 60,000 packages are for arm64 and amd64 by
     turns, and each lists all 200 for its processor, since systems are compared exactly.
   - Right: NOTES.md allows ten times the even run "if the systems are mixed". The same builders
     take 1.5 s with no lists.
   - Seen: 22 s and 847 MB, of which adding the packages is under 1 s. With 100 systems for each
     processor, it's 13 s and 524 MB.

3. **With a few builders whose fixed dates change daily, time grows with the square of the days.**
   - Input: 20 builders, each with its own owner and a fixed date, half of them a day ahead. A tenth
     of the packages leak the date. After every 500 results, each is offered with its next date.
   - Right: about as long as with dates that never change, since there are hardly more assignments
     and the new date gives the waiting packages no work. README.md does say that such an offer
     looks at each package that the builder has built more than once, so this is the least of them.
   - Seen: twice the packages take nearly five times as long.

     | Packages | Days | The same dates | New dates |
     |-:|-:|-:|-:|
     | 60,000 | 385 | 1.6 s | 16 s |
     | 120,000 | 771 | 4.1 s | 76 s |

### For the owner to decide
These follow the rules in NOTES.md, but could hurt. The first three stop the whole network, and not
just one package. Each of those has 100 builders with their own owners and 3,000 packages, and I
stopped it at 30,000 assignments.
1. **A fixed path that's new for each build makes investigations endless.** Each builder can't set
   its path, and is offered with a new temporary folder after each result. A tenth of the packages
   leak the path. Every follow-up is then a baseline, and follow-ups come first. In the end they had
   99 of the builders, 876 packages were confirmed, and 1,834 were never started. One package had
   302 builds and no gaps, and its follow-ups went on though the path was already its suspect. With
   paths that stay, the run ends after 9,300 assignments. README.md warns only of a changing date.
2. **So do machines that last for one build.** Nothing is fixed, but after each result the builder
   is withdrawn, and comes back with a new id. A tenth of the packages leak the path. No machine
   ever repeats its baseline, and again 1,834 packages were never started. With the same ids, all
   are settled after 9,900 assignments.
3. **A broken package never bars such machines.** It's the same network, and every fiftieth package
   fails everywhere. The oldest broken ones take every new builder. The first had 900 failures from
   100 owners, and 1,346 packages were never started. With the same ids, all the others are
   confirmed after 14,820 assignments.
4. **On a quiet network, the first three owners confirm everything.** 1,000 builders of 100 owners
   are on offer, and 10,000 packages are added, each after the last is confirmed. The three builders
   that were offered first made all 30,000 builds. So three early volunteers who collude decide
   every verdict, and a leak that only another's environment would show is never seen. No rule says
   which idle owner is chosen.
