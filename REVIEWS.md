# Reviews

## 2027-01-07, at 926f3ab

I found one bug, of speed, and no wrong answer.

### Bug: `top` takes minutes when many independent choices are nested under one alternative

**Input.** This has the basin example's shape: many choices under `faults`, and a short branch beside it. It has no conditions.

    {
      echo 'choice source [faults: 0.6 ['
      seq 10000 | sed 's/.*/choice c& [lo: 0.185, mid: 0.63, hi: 0.185]/'
      echo '], smoothed: 0.4]'
    } > nested.tree
    logictree top nested.tree

**The right answer** is ten rows, in a second or two. README.md says that ten thousand independent choices "take about a second at most", and that time follows the number of choices except where conditions tie them. The same 10,000 choices, without the first and last lines, take 1.4 s, and their first nine models are rows 2 to 10 here.

**What it did.** It printed the right rows, after 177 s. On that file, `count` takes 0.1 s, `list -n 10` 1.3 s, `top -n 1` 0.2 s and `top -n 2` 3.5 s. Other trees of that shape are slow too:

| Under `faults` | `top` |
|-|-|
| 10,000 choices with varied three-digit weights | 68 s, or 1.7 s when they aren't nested |
| 2,500 choices with random six-digit weights | 14 s |
| 5,000 uses of a two-choice fault with three-digit weights | 19 s |
| 10,000 uses of the basin example's own `fault` | 11 s |

The times are from four cores, with up to three other runs going.

### For the owner to decide
README.md or NOTES.md names each of these gaps, so I don't count them as bugs.

- **`--places` doesn't always give the nearest decimal, as its ticket asks.** This is the open question in NOTES.md. With `-n 300 --places 4` on the basin example, two models with 4 draws each get 0.0133 and 0.0134. Both of the ticket's "must hold" rules are kept.
- **With the fewest places that are allowed, one model can get twice the weight of another with the same draws,** and nothing warns of it. With `-n 7 --places 1` on the basin example, seven models are drawn once each. Three get 0.2, and four get 0.1. On another tree, `-n 700 --places 3` gave 150 single draws 0.002, and 200 of them 0.001.
- **A tally of tied choices can take minutes.** Take 1,000 choices with varied three-digit weights, and a last one with `when c1 = hi or c2 = hi or …`. A sample of 11 takes 0.8 s, and a tally of 10 takes 100 s. On a chain of 4,000 conditions, a tally takes 56 s, and `count` 4.5 s. README.md says only that it "takes longer".
- **A small file can use up the memory, and isn't refused.** With 20 subtrees that each use the one before under two labels, `check` takes 3.5 GB for 22 lines, and each further subtree doubles that. It matters if trees come from other people.

### What I tried
- About 7,000 random trees that the program accepts, against a separate version written from README.md. They had nested and labeled subtrees, conditions, tied weights, and names such as `not` and `as`. `count`, `list`, `top`, `sample`, `--places`, `--tally` and `prune` all agreed with it, and every pruned tree read back.
- About 10,000 random trees, three quarters of them faulty. `check` refused just those that README.md's rules do.
- Odd weights, names and white space, the edges of each option, a million draws, a full disk and closed streams.
- The basin example cut off at every byte, given twice over, reached through a link, and piped through `prune` twice. A cut between two top-level choices leaves a sound tree, and every other cut is refused.
- About 35 large trees: flat, wide, nested, 2,000 deep, chained, and with long weights.
