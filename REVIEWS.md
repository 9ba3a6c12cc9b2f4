# Reviews

## 2027-01-07, at 926f3ab

I found one bug, of speed, and no wrong answer.

### Bug: `top` takes minutes when many independent choices are nested under one alternative

**Input.** This has the basin example's shape: many choices under `faults`, and a short branch beside it. It has no conditions.

    {
      echo 'choice source [faults: 0.6 ['
      seq 10000 | sed 's/.*/choice c& [lo: 0.185, mid: 0.63, hi: 0.185]/'
      echo '], smoothed: 0.4]'
    } > nested.tree
    logictree top nested.tree

**The right answer** is ten rows, in a second or two. README.md says that ten thousand independent choices "take about a second at most", and that time follows the number of choices except where conditions tie them. The same 10,000 choices, without the first and last lines, take 1.4 s, and their first nine models are rows 2 to 10 here.

**What it did.** It printed the right rows, after 177 s. On that file, `count` takes 0.1 s, `list -n 10` 1.3 s, `top -n 1` 0.2 s and `top -n 2` 3.5 s. Other trees of that shape are slow too:

| Under `faults` | `top` |
|-|-|
| 10,000 choices with varied three-digit weights | 68 s, or 1.7 s when they aren't nested |
| 2,500 choices with random six-digit weights | 14 s |
| 5,000 uses of a two-choice fault with three-digit weights | 19 s |
| 10,000 uses of the basin example's own `fault` | 11 s |

The times are from four cores, with up to three other runs going.

### For the owner to decide
README.md or NOTES.md names each of these gaps, so I don't count them as bugs.

- **`--places` doesn't always give the nearest decimal, as its ticket asks.** This is the open question in NOTES.md. With `-n 300 --places 4` on the basin example, two models with 4 draws each get 0.0133 and 0.0134. Both of the ticket's "must hold" rules are kept.
- **With the fewest places that are allowed, one model can get twice the weight of another with the same draws,** and nothing warns of it. With `-n 7 --places 1` on the basin example, seven models are drawn once each. Three get 0.2, and four get 0.1. On another tree, `-n 700 --places 3` gave 150 single draws 0.002, and 200 of them 0.001.
- **A tally of tied choices can take minutes.** Take 1,000 choices with varied three-digit weights, and a last one with `when c1 = hi or c2 = hi or …`. A sample of 11 takes 0.8 s, and a tally of 10 takes 100 s. On a chain of 4,000 conditions, a tally takes 56 s, and `count` 4.5 s. README.md says only that it "takes longer".
- **A small file can use up the memory, and isn't refused.** With 20 subtrees that each use the one before under two labels, `check` takes 3.5 GB for 22 lines, and each further subtree doubles that. It matters if trees come from other people.

### What I tried
- About 7,000 random trees that the program accepts, against a separate version written from README.md. They had nested and labeled subtrees, conditions, tied weights, and names such as `not` and `as`. `count`, `list`, `top`, `sample`, `--places`, `--tally` and `prune` all agreed with it, and every pruned tree read back.
- About 10,000 random trees, three quarters of them faulty. `check` refused just those that README.md's rules do.
- Odd weights, names and white space, the edges of each option, a million draws, a full disk and closed streams.
- The basin example cut off at every byte, given twice over, reached through a link, and piped through `prune` twice. A cut between two top-level choices leaves a sound tree, and every other cut is refused.
- About 35 large trees: flat, wide, nested, 2,000 deep, chained, and with long weights.

## 2027-01-07, at 4d2493e

A second review of the same code. I found four bugs, all of time or memory, and no wrong answer. Each breaks a promise under Size in README.md, and each needs a large input. The times are from four cores, with up to three other runs going.

Bugs 1 and 3 use this, which prints that many independent choices:

    flat() { seq "$1" | sed 's/.*/choice c& [lo: 0.185, mid: 0.63, hi: 0.185]/'; }

### Bug 1: `top` with a large `-n` goes well over 2 GB, and isn't refused

**Input.** `top` has no "all", so a large N is the way to read the heaviest models until their weights add up to enough.

    flat 10000 > flat.tree
    logictree top flat.tree -n 1000000 | head -n 201

**The right answer** is those 200 rows in under 2 GB, or a refusal such as `sample` gives. README.md says that "a command stays under 2 GB, unless the tree has several hundred thousand choices", and names no limit on N.

**What it did.** It took 4.5 GB. `-n 200` prints the same rows in 30 MB. Small trees do it too:

| Tree | `-n` | Memory |
|-|-|-|
| `flat 300` | 999999999 | 4.5 GB after 194,000 rows and 89 s. It was still growing, so I stopped it |
| `flat 30` | 10000000 | 2.8 GB, run to the end |

### Bug 2: two choices and one condition take minutes, if a choice has many alternatives

**Input.** A list of ruptures, of which half have a magnitude choice.

    {
      echo "choice r [$(seq 100000 | sed 's|.*|a&: 1/100000|')]"
      echo "choice m when $(seq 49999 | sed 's/.*/r = a& or/') r = a50000 [x: 0.5, y: 0.5]"
    } > or.tree
    logictree count or.tree

**The right answer** is 150000, in about a second. README.md gives that time for a hundred thousand alternatives. It says that time grows with the square only "where conditions tie many choices together", and here two are tied.

**What it did.** It printed 150000, after 16 minutes. With 10,000 alternatives it takes 7 s, and with 20,000 it takes 23 s. Those same 30,000 models take 0.04 s if `m` is nested under each of its alternatives instead. Every command counts first, so each pays this.

A single test can be slow too. `choice r [a1: 1/50000 …]` and then `choice s when not r = a1 [a1: 1/50000 …]`, with 50,000 alternatives each, take 32 s to count.

### Bug 3: a sample of a tree with very many choices takes far longer than README.md says

**Input.** This is the largest sample that the tree has room for.

    flat 20000 > flat.tree
    logictree sample flat.tree -n 20758

**The right answer** comes within "several minutes", which README.md promises for the largest samples that are allowed. It also says that the time follows the draws times the choices.

**What it did.** It finished, within 2 GB, after 25 minutes. These three have the same draws times choices, so they should take about the same time:

| Tree | `-n` | Time |
|-|-|-|
| `flat 2000` | 10000 | 23 s |
| `flat 20000` | 1000 | 78 s |
| `flat 100000` | 200 | 71 rows in 100 s, when I stopped it. At that pace, the 3,782 draws that are allowed would take over an hour |

### Bug 4: one choice with 100,000 alternatives can take 3.7 GB

This is the least likely to be met, as its weights are ratios with many different denominators.

**Input.** The weights fall off as 1/2, 1/6, 1/12 and so on.

    python3 -c "print('choice r [', *(f'a{i}: 1/{i*(i+1)}' for i in range(1, 100000)), 'z: 1/100000]')" > tail.tree
    logictree count tail.tree

**The right answer** is 100000, in about a second and under 2 GB, by the same sentences of README.md as above.

**What it did.** It printed 100000, after 7.5 s and 3.7 GB. With equal weights, and `flat 100000` nested under the first alternative, `count` takes 2.2 GB.

### For the owner to decide
I have nothing to add to the first review's list. Its bug isn't fixed yet.

### What I tried
- 816 random trees with up to 10^65 models, too many to compare with a version that follows every path. For each, I pruned the first choice both ways. The two halves' counts, tallies and heaviest 60 made up just those of the whole. The rows that I picked from `top` and `sample` were the same in `list`.
- 204 of those trees, pruned again and again in random order, 16,555 times in all. Each ended as just the one model that I'd chosen to keep.
- About 30 large trees: chains with weights of up to 16 digits, 50,000 subtrees, 2,500 faults that test four shared choices, 100,000 uses of one subtree, and a condition 2,000 deep inside 2,000 brackets. The three that README.md says just fit the limit on ties are answered, in under 800 MB.
- Percentages, decimal commas and exponents as weights, `!=` and `==`, control characters, UTF-16, names that start with `-`, and a subtree that already has the name of `prune`'s copy.
- A named pipe, a slow pipe, a file that's replaced during a run, the basin example used twice inside another tree, and a table or an error message piped back in as a tree.
