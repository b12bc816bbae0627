# Reviews

## 2027-01-07, at 50966a7
I found one bug, which is slowness on a large roster. I found no wrong answer and no panic. Every case below has pilot seed 1, seed 2 and the defaults, unless it says otherwise.

### Bug: a roster of 200,000 takes over ten minutes to draw
**Input.** Customer n has one measurement, a spend of `n % 1000`. There are two equal groups, no strata and no blanks, and one tier keeps 0.1 on spend. The caller is built with `stet build`.

**The right answer** is a trial in tens of seconds. README.md sets no limit on the roster, and says that most of the time goes to the comparison draws. Here they take about 10,000 tries, and a caller can make and judge that many with `candidate` and `accepts` in 11 s. A list of customers for a mailing can easily be this long.

**What it did.** It returned `:assigned` after 624 s. Each doubling of the roster doubles the cost of the tries, but makes `draw` three to six times as slow.

| Units | `freeze` | `draw` | As many tries, by `candidate` and `accepts` |
|-|-|-|-|
| 25,000 | 1 s | 5 s | 1.5 s |
| 50,000 | 2 s | 15 s | 2.5 s |
| 100,000 | 4 s | 98 s | 6 s |
| 200,000 | 9 s | 624 s | 11 s |

### For the owner to decide
These follow the rules as they're written, but could hurt a user. Each gives `:assigned`, with no warning. Unless a case says otherwise, store n of 48 has sales of 100 + n × n, the sizes are 24 and 24, and one tier keeps 0.1 on sales. A gap is the root mean square difference between the groups' mean sales, over the comparison draws. For that roster it's 14, against 195 with no limits.

1. **Many blanks favor draws that leave a group no known value.** Blanks count as the mean, so such a group looks perfectly balanced. With sales known only for every fourth store, and sizes of 36 and 12, that's 18% of the comparison draws, against 2% with no limits. With only 6 known it was all of them, though that did get warnings.
2. **One outlier makes the rest less balanced than no limits would.** If store 47's sales are 30,000, the gap among the other stores is 339, against 190 with no limits. The whole gap only falls from 1,228 to 896. README.md doesn't mention this.
3. **A loose tier first undoes a strict one** (named in NOTES.md). If store n's area is n, and a tier that keeps 0.9 on area comes first, the gap is 153.
4. **A copy that isn't quite exact is used, and not named** (NOTES.md's open question). Add sales in cents to the tier, blank for store 4 alone, and the gap is 34. Add sales rounded to the nearest 10 instead, and it's 44.
5. **Uneven sizes can hide a joined pair** (named in README.md). Take values of 0 to 97 and two of 360, sizes of 95 and 5, a `keep` of 0.9 and 200 comparison draws. The two are together in 98.5% of them, and aren't reported. The default 1000 draws do give warnings.
6. **Ties can loosen a limit a great deal.** If 3 of the 48 stores have a 1 and the rest a 0, a tier that should keep 0.01 keeps 0.76. Only `limit.kept` shows it.
7. **Strata of many sizes cost more than README.md's times for pairs suggest.** Take 10,000 units with 20 measurements, 8 groups and a `keep` of 0.01. They took 7 s with no strata, 24 s in pairs, and 68 s in 500 clinics of mixed sizes.

### What I tried
- README.md's three examples, from another project after `stet add`, and the demo.
- 1,500 random designs against a model that finds the scores in exact fractions. They mixed blanks, constants, totals, 0-or-1 values, large offsets, the extremes of a float, strata, up to 7 groups and budgets from 0. The distances, what's set aside, the blanks, the first passing draw and `:exhausted` all agreed.
- 300 designs with no blanks, built before and after the ticket for blanks. The results were identical.
- Each unit's chance of each group, and each pair's of being together, over 20,000 draws of four stratified designs, three of them rounded in batches. None was off by more than luck explains.
- Negative and signaling NaNs, empty and odd names, groups of one, a measurement that's constant within each stratum, and the edges of `keep`, the seeds and each field of `Comparing`.
- README.md's times for 200, 10,000 and 50,000 units, and for pairs in two groups, which hold. I didn't measure memory.
