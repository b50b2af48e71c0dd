# Reviews

## 2027-01-07, at 682d29f

Two bugs, both about time. I found no wrong verdict, lost result or panic.

### What I tried
All of it was from Rust, through the crate that `stet build --lib rust` makes.
- 20,000 random runs, checked against separate records. They had lies, second and third
  fingerprints, late results, distrusts, lists of systems, changing fixed values and empty texts.
  Once new volunteers came, every package settled, and where nobody had lied, only real causes were
  named. A second process gave the same answers.
- Names with a NUL, spaces, another case or 2 MB of text, a fingerprint of 1 MB, and the largest
  quorum and assignment id.
- 60,000 packages: added one at a time, all leaking their path, with 50 owners distrusted along the
  way, with fixed dates that change daily for a year, and with mixed systems, one large owner, fixed
  values and broken packages all at once. Each took 2 to 24 s.

### Bugs
1. **Builders that have left slow down every later `dispatch`, so a run takes minutes.**
   - Input: 1,000 builders of 100 owners, and packages that need three owners. After each result,
     withdraw that builder, offer one with a new id and the same owner and environment, and
     dispatch. That's a network of cloud or CI machines that each last for one build.
   - Right: about as long as if the same id came back, since there are never more than 1,000 on
     offer. README.md says that a dispatch takes time for changed packages and idle builders, and a
     withdrawn builder is neither. A restart has to make all those calls again.
   - Seen: twice the packages take four times as long. After the last run below, a dispatch with
     nothing to do takes 1.5 ms against 27 µs, and a `retry` takes 1.3 ms against 2 µs.

     | Packages | The same ids | New ids |
     |-:|-:|-:|
     | 30,000 | not run | 17 s |
     | 60,000 | 1.3 s | 65 s |
     | 120,000 | 2.2 s | 260 s |

2. **A call's time grows with the square of the owners who agree on a package.** This is minor, as
   it takes a very large quorum.
   - Input: 3,000 builders, each with its own owner, and one package that needs them all. Each
     reports the same fingerprint, with a dispatch after each.
   - Right: README.md says that a call takes time in proportion to the package's results, "a few
     milliseconds for 3,000".
   - Seen: `report` takes 1.4 ms with 750 owners and 22 ms with 3,000. The whole run takes 0.3 s
     and 17 s.

### For the owner to decide
These follow the rules in NOTES.md, but could hurt. The first three are its open question.
1. **A stolen key can undo confirmations for good, even after the distrust.** ann, bo and cy confirm
   1,000 packages that need two owners. bo is distrusted, and the others confirm the 667 that are
   reopened. Then bo's builder reports another fingerprint for each assignment id in turn. All 667
   of its own are accepted, and those packages become unrepeatable mismatches. README.md tells the
   coordinator not to pass such reports on.
2. **A cheat's investigation stands after the distrust, and names the wrong suspect.** zlib leaks
   its path. bo, at /b, reports first and always sends the published fingerprint, and ann, at /a,
   really builds it. bo is given the follow-ups, so zlib is settled with the machine as its only
   suspect. After distrusting bo, a `retry` and a new builder, nothing is ordered and the path is
   never named. The only way out is to add the package under a new name.
3. **A cheat's series keeps honest builders out after the distrust.** zlib leaks its path and needs
   three owners, and all dates are fixed. bo and ann are at /a on Monday, and cy is at /c on
   Tuesday. bo reports first, always sends the fingerprint for /a, and makes a series with the date
   as its gap. After distrusting bo and a `retry`, a dispatch gives nothing. zlib stays unexplained
   and asks for a volunteer who can set the date, though ann's series would have found the path.
4. **A slow builder with a fixed date can hold an investigation forever.** README.md says that it
   never finishes, but not that nobody else gets a turn. pi has a follow-up of zlib, makes two
   builds a day, and is offered with each new date. rack then arrives with nothing fixed. In a year
   pi made 730 follow-ups and nothing else, rack was idle and got none, and zlib was still
   unexplained. Its report showed no gaps and no failures. At three builds a day, pi ended it.
5. **A package can wait for a volunteer with no `gaps` to say which.** zlib leaks its builder. attic
   has its path fixed and laptop its date, and they differ in both. After a series on each, zlib is
   unsettled with nothing running, no failures and no gaps. README.md warns of this.
