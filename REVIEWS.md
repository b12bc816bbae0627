# Reviews

## 2027-01-07, at 50966a7
I found one bug, which is slowness on a large roster. I found no wrong answer and no panic. Every case below has pilot seed 1, seed 2 and the defaults, unless it says otherwise.

### Bug: a roster of 200,000 takes over ten minutes to draw
**Input.** Customer n has one measurement, a spend of `n % 1000`. There are two equal groups, no strata and no blanks, and one tier keeps 0.1 on spend. The caller is built with `stet build`.

**The right answer** is a trial in tens of seconds. README.md sets no limit on the roster, and says that most of the time goes to the comparison draws. Here they take about 10,000 tries, and a caller can make and judge that many with `candidate` and `accepts` in 11 s. A list of customers for a mailing can easily be this long.

**What it did.** It returned `:assigned` after 624 s. Each doubling of the roster doubles the cost of the tries, but makes `draw` three to six times as slow.

| Units | `freeze` | `draw` | As many tries, by `candidate` and `accepts` |
|-|-|-|-|
| 25,000 | 1 s | 5 s | 1.5 s |
| 50,000 | 2 s | 15 s | 2.5 s |
| 100,000 | 4 s | 98 s | 6 s |
| 200,000 | 9 s | 624 s | 11 s |

### For the owner to decide
These follow the rules as they're written, but could hurt a user. Each gives `:assigned`, with no warning. Unless a case says otherwise, store n of 48 has sales of 100 + n × n, the sizes are 24 and 24, and one tier keeps 0.1 on sales. A gap is the root mean square difference between the groups' mean sales, over the comparison draws. For that roster it's 14, against 195 with no limits.

1. **Many blanks favor draws that leave a group no known value.** Blanks count as the mean, so such a group looks perfectly balanced. With sales known only for every fourth store, and sizes of 36 and 12, that's 18% of the comparison draws, against 2% with no limits. With only 6 known it was all of them, though that did get warnings.
2. **One outlier makes the rest less balanced than no limits would.** If store 47's sales are 30,000, the gap among the other stores is 339, against 190 with no limits. The whole gap only falls from 1,228 to 896. README.md doesn't mention this.
3. **A loose tier first undoes a strict one** (named in NOTES.md). If store n's area is n, and a tier that keeps 0.9 on area comes first, the gap is 153.
4. **A copy that isn't quite exact is used, and not named** (NOTES.md's open question). Add sales in cents to the tier, blank for store 4 alone, and the gap is 34. Add sales rounded to the nearest 10 instead, and it's 44.
5. **Uneven sizes can hide a joined pair** (named in README.md). Take values of 0 to 97 and two of 360, sizes of 95 and 5, a `keep` of 0.9 and 200 comparison draws. The two are together in 98.5% of them, and aren't reported. The default 1000 draws do give warnings.
6. **Ties can loosen a limit a great deal.** If 3 of the 48 stores have a 1 and the rest a 0, a tier that should keep 0.01 keeps 0.76. Only `limit.kept` shows it.
7. **Strata of many sizes cost more than README.md's times for pairs suggest.** Take 10,000 units with 20 measurements, 8 groups and a `keep` of 0.01. They took 7 s with no strata, 24 s in pairs, and 68 s in 500 clinics of mixed sizes.

### What I tried
- README.md's three examples, from another project after `stet add`, and the demo.
- 1,500 random designs against a model that finds the scores in exact fractions. They mixed blanks, constants, totals, 0-or-1 values, large offsets, the extremes of a float, strata, up to 7 groups and budgets from 0. The distances, what's set aside, the blanks, the first passing draw and `:exhausted` all agreed.
- 300 designs with no blanks, built before and after the ticket for blanks. The results were identical.
- Each unit's chance of each group, and each pair's of being together, over 20,000 draws of four stratified designs, three of them rounded in batches. None was off by more than luck explains.
- Negative and signaling NaNs, empty and odd names, groups of one, a measurement that's constant within each stratum, and the edges of `keep`, the seeds and each field of `Comparing`.
- README.md's times for 200, 10,000 and 50,000 units, and for pairs in two groups, which hold. I didn't measure memory.

## 2027-01-07, a second review, at 7f65e62
I found one new bug, which stops callers from releasing their programs. I found no wrong answer and no panic. The code hasn't changed since the review above, so its bug is still open. Every case below has pilot seed 1, seed 2 and the defaults, unless it says otherwise.

### Bug: a program that calls `draw` or `compare` can't be released
**Input.** Make a project with `stet new DIR tool`, and empty its src/ and test/. Save README.md's first example as src/main.stet. Run `stet add PATH/TO/THIS/FOLDER trials/rerandomize`, and then `stet release`.

**The right answer** is a release in out/main. SPEC.md asks for a package that other programs import, `stet release` is how they ship, and this caller is README.md's own, with no claims.

**What it did.** It built nothing, and pointed to a line of the package:
```
deps/trials.rerandomize/inner/chance.stet:245: not proved: its proof doesn't get past `Design.candidate`, and Stet can't say why.
  This may be a gap in Stet, so please report it, with the program. If it's a claim, `tested claim` can stand in.
...
release: FAILED: the claim at deps/trials.rerandomize/inner/chance.stet:245 isn't proved.
```
- It fails in the same way with `--fresh` or `--thorough`, and so does the caller's `stet prove`.
- README.md's example of strata fails too, as does a caller that only freezes and calls `compare`. That one's message names `pair_cutoff`.
- Callers that use only `freeze`, `candidate`, `accepts` and `limit.distance` are released, as is README.md's example of blanks.
- The caller's `stet run`, `stet build` and `stet prove deps` pass. So do this package's own `stet release` and `stet release demo/main.stet`, so nothing here shows the failure.
- It isn't new. The first example fails at the same file with the package at ff564c0, 55d1cb7, 399e769 and 8d52ecc.

### For the owner to decide
These follow the rules as they're written, but could hurt a user. Each gives `:assigned`, with no warning. Unless a case says otherwise, store n has sales of 100 + n × n, there are 48 stores in two equal groups, and one tier keeps 0.1 on sales. A gap is as in the review above, and for that roster it's 14.

1. **A later tier with too many measurements keeps the draws that are worst on the earlier one.** Take 20 stores, and add a second tier that keeps 0.1 on 18 more measurements, where store n's jth is (n + 2)^(j + 1) % 101, for j from 1. The two tiers' distances then always add up to 19. The second tier doesn't improve its own measurements, and raises the gap in sales from 4.0 to 6.5. If the first tier keeps 0.9, it raises it from 42 to 77, against 52 with no limits. The same 19 measurements in one tier do get `idle_tier`. With 15 in place of 18, the gap stays at 4.0.
2. **In matched pairs, one blank can make the balance worse than no limits would.** Pair the stores in order, as strata, and leave store 47's sales blank. It counts as the roster's mean, far below its partner, and the limit tilts the other pairs to make up for that. The gap among the 23 complete pairs is 20, against 11 with no limits. With the blank filled in, the whole gap is 0.9.
3. **A yes-or-no measurement with a blank for "no" isn't balanced, and the message is misleading.** Add to the tier one that's 1 for every fourth store, and blank for the rest. It's set aside with the words "is the same for every unit", though only its known values are. The 36 blanks are listed.
4. **A measurement that's 0 apart from rounding is used, and not named.** Add 0.1 × n + 0.2 × n - 0.3 × n to the tier, as a total less its parts might be. No value is over 2e-15 in size, but it takes half of the tier, and the gap is 45.
5. **With uneven sizes, the limits can halve a unit's chance of a group.** If store 47's sales are 6,000 and the sizes are 32 and 16, it's in the smaller group in 17% of the comparison draws, and not a third.

### What I tried
- Using the package from another project, by `stet run`, `build`, `build --dev`, `prove` and `release`. I didn't try `stet publish`, or another machine's build.
- 16 ways for a caller to change a frozen design, such as swapping or taking its limits, and importing from inner/. The compiler refused them all.
- 300 random designs with ties, blanks and strata, changing one thing at a time. Rescaling and shifting the values, reordering the measurements, and renaming the strata while adding a last tier that keeps 1 changed no draw or warning. A `--dev` build gave the same thresholds, distances and draws as an optimized one.
- The randomization test that README.md recommends, with no true effect, over 2,000 consecutive seeds and 99 comparison draws each. With even sizes, uneven sizes, odd strata and batches, it gave p ≤ 0.05 in 4.9% to 5.3% of trials.
- Whether different seeds share draws. Consecutive seeds, dates and powers of two shared none. Some that I built to differ by a multiple of 0x9E3779B97F4A7C15 did, which no user would choose by accident.
- Times for 5,000 measurements, 100 groups of different sizes, 5,000 strata of one unit, and 10,000 comparison draws. The slowest was 20,000 units with sizes of 19,000 and 1,000 and 10,000 comparison draws, at 42 s and 1.6 GB.
- README.md's memory for 10,000 and 50,000 units. I measured 97 MB and 481 MB, which includes my caller's copy of its input.
