# logictree

An earthquake risk model rests on things that nobody knows for sure, such as how a fault will rupture and how large its earthquakes can be. A *logic tree* records that uncertainty. Each open question is a *choice*, and each possible answer is an *alternative*, with a weight that says how much it's believed. Some choices only apply after certain answers to earlier ones. A complete *model* takes one alternative of each choice that applies, and its weight is the product of theirs.

A few dozen choices make far too many models to run, or even to list. `logictree` is a command that checks a tree, counts its models, finds the heaviest, draws a balanced sample of them, and removes an alternative that you no longer want. All its arithmetic is exact, and counts may be of any size.

## A first example

Run these from the top of the project, to build the command and put it on your path:

    stet build -o tmp/logictree
    export PATH="$PWD/tmp:$PATH"

This tree has two choices. The second, the largest magnitude, is only made if the rupture cascades:

    $ cat examples/fault.tree
    # One fault. The weights are made up.
    choice rupture [segmented: 0.7, cascade: 0.3]
    choice mmax when rupture = cascade [7.5: 0.2, 7.8: 0.6, 8.1: 0.2]

So it has four models, and not six. Each is listed with its number, and with its weight both rounded and exact:

    $ logictree count examples/fault.tree
    4
    $ logictree list examples/fault.tree
    model	weight	exact	choices
    1	0.7	0.7	rupture=segmented
    2	0.06	0.06	rupture=cascade mmax=7.5
    3	0.18	0.18	rupture=cascade mmax=7.8
    4	0.06	0.06	rupture=cascade mmax=8.1

If you rule out a magnitude of 8.1, `prune` prints the tree that's left. The other two still add up to 1, and one is still three times the other:

    $ logictree prune examples/fault.tree mmax=8.1
    choice rupture [
      segmented: 0.7
      cascade: 0.3
    ]
    choice mmax when rupture = cascade [
      7.5: 0.25
      7.8: 0.75
    ]

## The notation

This larger tree, examples/basin.tree, also has nested choices and a subtree that's used twice:

    # Two faults under a sedimentary basin. The weights are made up.

    define fault [
      choice rupture [
        segmented: 0.7
        cascade: 0.3
      ]
      choice mmax when rupture = cascade [7.5: 0.2, 7.8: 0.6, 8.1: 0.2]
    ]

    choice source [
      faults: 0.6 [
        use fault as north
        use fault as south
      ]
      smoothed: 0.4 [
        choice kernel [fixed: 0.5, adaptive: 0.5]
      ]
    ]

    choice ground_motion [ASK14: 1/3, BSSA14: 1/3, CB14: 1/3]

    choice basin when source = faults and not ground_motion = BSSA14 [
      shallow: 0.25
      deep: 0.75
    ]

- **A choice** has alternatives, whose weights are decimals or ratios above 0 that add up to exactly 1. So write a third as 1/3, and not as 0.333. Brackets after a weight hold what follows only under that alternative.
- **A model** takes one alternative of each choice that applies to it, from the top of the file down. Its weight is the product of theirs.
- **`when`** makes a choice apply only under earlier ones. Combine tests with `not`, `and`, `or`, which bind in that order, and parentheses. `a = x` is false on a path where `a` isn't chosen at all, so `not a = x` is true there.
- **`define`** names a subtree, and a later **`use`** stands for its contents. `use fault as north` gives it a *label*, which puts `north/` in front of its names, so one path can use it several times. That goes for the names in its conditions too, unless they start from the top with a slash, as in `when /source = faults`.
- **Names** are made of letters, the digits 0 to 9 and `_ . - +`. A choice's *full name* includes the labels in front of it, as in `north/mmax`.
- **A comment** runs from `#` to the end of the line.

Every command checks the tree first. It refuses a condition that names a missing choice or alternative, that looks ahead to a later choice, that tests another branch, or that no path can meet. [The rules in detail](#the-rules-in-detail) has the fine points.

## The commands

`FILE` may be `-` for standard input.

| Command | Prints |
|-|-|
| `check FILE` | `ok`, if the tree has no mistake |
| `count FILE` | the number of complete models |
| `show FILE NUMBER` | one model. They're numbered from 1, with the first choice changing most slowly |
| `list FILE [--from NUMBER] [-n N]` | the models in order, as tab-separated rows |
| `top FILE [-n N]` | the 10 heaviest, or N. A tie goes to the lower number |
| `sample FILE -n N [--seed SEED] [--places D] [--tally]` | the models that N balanced draws give, or how well they cover the tree (see [Samples](#samples)) |
| `prune FILE CHOICE=ALTERNATIVE` | the tree without that alternative, with its siblings scaled up |

    $ logictree count examples/basin.tree
    86
    $ logictree show examples/basin.tree 20
    model 20 of 86, weight 0.0063
      source=faults: 0.6
      north/rupture=segmented: 0.7
      south/rupture=cascade: 0.3
      south/mmax=8.1: 0.2
      ground_motion=CB14: 1/3
      basin=deep: 0.75
    $ logictree list examples/basin.tree --from 81 -n 2
    model	weight	exact	choices
    81	0.0666667	1/15	source=smoothed kernel=fixed ground_motion=ASK14
    82	0.0666667	1/15	source=smoothed kernel=fixed ground_motion=BSSA14
    $ logictree top examples/basin.tree -n 1
    model	weight	exact	choices
    3	0.098	0.098	source=faults north/rupture=segmented south/rupture=segmented ground_motion=BSSA14
    $ logictree prune examples/basin.tree north/rupture=cascade | logictree count -
    26

`prune` takes a choice's full name, and removes the alternative in every branch that has it. It also drops the choices that no longer apply. It never changes FILE, and its output has no comments.

The exit code is 1 for a mistake in the tree, which is reported as `FILE:LINE:COLUMN: what's wrong`. It's 2 for a wrong command line, a file that can't be read, a model or alternative that can't be shown or removed, a sample that wouldn't fit, or a `top` that has no room for more rows. It's 101 if the output couldn't be written.

## Samples

`sample` draws N models, from 1 to 1,000,000, which may be more than the tree has. At every choice, each alternative is taken by its weight times the number of draws that the choice applies to, rounded up or down. SEED is from 0 to 4294967295, and is 1 if it's left out. The same tree, N and seed always give the same sample.

    $ logictree sample examples/basin.tree -n 10 | head -n 3
    model	draws	share	choices
    3	2	0.2	source=faults north/rupture=segmented south/rupture=segmented ground_motion=BSSA14
    5	1	0.1	source=faults north/rupture=segmented south/rupture=segmented ground_motion=CB14 basin=deep

Each model that was drawn has one row, in order of number. `draws` is how often it was drawn, and `share` is that divided by N, exactly. The share is the weight to give that model in a run.

`--places D` writes each share as a plain decimal with exactly D places, from 1 to 12, and changes nothing else. So that no share is zero, N may be at most 10 to the power D. A larger N exits with 2, and says how many places it needs. `--places` with `--tally` exits with 2 too.

    $ logictree sample examples/basin.tree -n 3 --places 4 | cut -f 1-3
    model	draws	share
    5	1	0.3334
    21	1	0.3333
    85	1	0.3333

The rounded shares still add up to exactly 1. For that, models with the same draws may have to differ in the last place, so ask for several more places than N needs (see [Rounding the shares](#rounding-the-shares)).

`--tally` prints instead a row for each alternative, by full name, even if several branches have it. Its weight is the total of all the tree's models that take it, or 0 if none does, and `draws` is how many of the N took it. A choice's rows stay together, and choices and alternatives are in the order that they first appear.

    $ logictree sample examples/basin.tree -n 100 --seed 7 --tally | head -n 6
    alternative	weight	exact	draws
    source=faults	0.6	0.6	60
    source=smoothed	0.4	0.4	40
    north/rupture=segmented	0.42	0.42	42
    north/rupture=cascade	0.18	0.18	18
    north/mmax=7.5	0.036	0.036	4

## What's proved, and what's tested

The program is written in Stet, whose compiler proves claims about the code. A proof holds for every input, while a test tries only some. `stet prove` checks the proofs, and `stet test --scripts` runs the tests, apart from the long ones in slow/.

### Proved

The proofs start from the tree once it's been read and its subtrees put in place, and end before anything is printed. They don't show that the program finishes without a panic, or how long it takes.

These hold for all inputs:
- **The count** is what following every path would give, where a choice that doesn't apply is passed over. src/meaning.stet has that definition.
- **A model** that's shown, listed, ranked or in a sample's row takes one alternative of each choice that applies, and of no other. Its weight is the product of just those alternatives' weights.
- **Numbers.** Those from 1 to the count give a model, and no others do. Different numbers give different models, in the order that they're written, and a model has the same number in `top` and `sample` as in `show` and `list`. As the count is right, that leaves no model without a number, though this last step is an argument and not a claim.
- **Weights.** A choice's fractions are accepted just if they're all above 0 and add up to exactly 1, and they keep their values. When one is removed, the rest still add up to 1, and any two keep their ratio. That `prune` removes the right one is only tested.
- **Balance.** When a choice shares out M draws, each alternative gets its weight times M, rounded up or down, by step 4 of [Making the draws](#making-the-draws). The draws in a sample's rows add up to N. Finding the draws that a choice applies to, putting them in order and recording what each took are only tested.
- **Rounded shares.** The shares that `--places` works out add up to exactly 1, and each differs from draws divided by N by less than one in its last place. None is zero if N is at most 10 to the power D. The number of places that a refusal asks for is the smallest such D. That a larger N is refused is only tested.
- **Fractions** are added, multiplied, divided and compared exactly. They're always in lowest terms, so two are equal just if their values are.
- **Ranking.** The comparison that `top` ranks by puts the greater of two weights first, and gives a tie to the lower number. Working out those weights is only tested, and so is that `top` finds the heaviest models and prints them in order.
- **Conditions.** When a test's answer is known, as it is once `prune` has removed its alternative, the test is taken out of its condition. The shorter condition means the same on every path that has that answer. Which tests `prune` takes as false is only tested.

Those proofs rely on some facts that are checked on every call, so that a bug there would be a panic and not a wrong answer:
- A common factor really divides both numbers.
- While counting, each condition is settled by the time its choice is reached, no name that a condition tests is chosen twice on a path, and each part of the tree is counted before the parts that lead to it.
- While following a path, each choice that applies is one that the counting reached, its count divides the number of models that are left, and the path ends at exactly one model. A sample checks those divisions for several choices at once.
- Before a sample's row is printed, its draw has just as many alternatives as there are choices that apply.

### Only tested

Many tests make small random trees, and compare the program with a separate, slow version that follows every path. They check these things:
- Subtrees are put in place under the right labels.
- The commands print the right numbers, exact weights and choices, and the weights of all the models add up to 1.
- `top` picks the heaviest models, in order.
- A pruned tree can be read again, and has the right models with the right weights.
- A whole sample is the one that the rule gives, it's balanced at every choice, and its printed shares add up to 1.
- A tally has the right weights in the right order, and it counts the sample's rows.
- A condition is refused if it looks ahead, names something missing, tests another branch or is never met, and so is a name that's chosen twice on a path. The random trees have all of these mistakes, and subtrees whose tests are in another branch at only some uses.

Other tests check a rule on random trees, draws or weights:
- `--places` prints each share in its own row, and changes nothing else. The shares are the nearest that add up to 1.
- However little room `top` has, it skips no row, and says where it stopped.
- Whatever the limit on ties is, a tree gets its exact count or a refusal at a choice's place, and `prune` prints nothing that's over the limit.
- It doesn't matter how a tree's lines end.
- A rounded weight is the nearest with six digits.

Scripts run the built program on large trees of many shapes. The three named ties.sh, sample.sh and top.sh, in both test/ and slow/, check that it stays under 2 GB. test/top.sh, test/wide.sh and test/sample.sh check how its time and memory grow.

The rest is tested by examples alone. That covers the rest of reading and printing the notation, the limit on nesting, the ties and refusals of `--places`, the other refusals and the command line.

## The rules in detail

NOTES.md has the rules that must always hold, and some smaller ones that aren't here.

### Commas and names

Line breaks are optional. One comma may follow an alternative, after its weight or its brackets, and a comma may stand nowhere else, not even between two choices.

Two choices may have the same full name only if they're nested under different alternatives of one choice. Conditions that keep them apart aren't enough.

### Tests of another branch

Every command refuses a test `a = x`, even inside `not`, `and` or `or`, if every choice `a` that offers `x` is in another branch. That means that it and the testing choice are nested under different alternatives of one choice, whatever any `when` says. The test is in another branch too if its own choice is nested under another of `a`'s alternatives. A test in a subtree is refused only if it's in another branch, in either sense, at every use, so one subtree can serve several branches. A test that comes after the branches have joined again is fine.

### Pruning

`prune` takes a test as false if its alternative is gone, or is now only in another branch. If the uses of a subtree come to differ, it prints a copy, such as `fault_2`.

In a rare tree, what's left would be too tied to count (see [The limit on ties](#the-limit-on-ties)), and then it's refused with exit code 2. To find that out, `prune` counts what's left whenever it has dropped a choice or a test from a tree with conditions, which can double its time.

### Making the draws

This rule fixes the sample that a tree, N and seed give:
1. The draws are numbered 1 to N. `H(K, NAME)` is the SHA-256 of the UTF-8 text `SEED:K:NAME`, such as `1:7:north/mmax`, read as a big-endian number. SEED and K are in decimal, without leading zeros, and NAME is a choice's full name.
2. Go through the choices from the top, with subtrees put in place, so that each use of a subtree has choices of its own. At each, take just the M draws that it applies to, given what they've taken so far.
3. Sort those by `H(draw's number, NAME)`, lowest first, and a tie by their numbers.
4. The one at position J, from 0, gets the point `(J + H(0, NAME) / 2^256) / M`. It takes the first alternative at which the running total of the weights is greater than that point. Nothing is rounded.

### Rounding the shares

The shares that `--places` prints add up to exactly 1, and each is off by less than one in its last place. All are rounded down, and then those that lost the most are rounded up, until the total is 1. A tie goes to the model with the lowest-numbered draw (see the rule above). Two things follow from that:
- **A share isn't always the nearest decimal,** though it is whenever the nearest add up to 1. With four places, one of three thirds is 0.3334.
- **Models with the same draws can get different shares,** and nothing warns of it. With the fewest places that are allowed, one can be twice another: `-n 7 --places 1` draws seven of the basin's models once each, and gives three of them 0.2 and four 0.1.

## Size

### Time and memory

Ten thousand independent choices, a chain of a thousand conditions, or a list of a hundred thousand alternatives, take a second or two at most. That's so whether or not the choices are nested under an alternative, and however many denominators the weights have. A choice may be inside 2,000 brackets and uses, counting those in the subtrees that lead to it at each of their uses, and a condition may nest as deep.

Time and memory don't follow the number of models. They follow the number of choices, counting each use of a subtree, except where conditions tie many choices together:
- **They can grow with the square** of the number that are tied. A chain of 4,000 conditions takes 2 s, and so do 4,000 alternatives that each have a `when` of their own. One condition on 2,000 choices takes 500 MB.
- **They can double** with each choice whose answer has to be remembered together with the others. Say that 18 faults come first, and each has a later choice that depends on it. That takes seconds, and hundreds of MB, if those later choices are all nested under one choice after the faults, if they all test one too, or if a last condition tests them all. To avoid it, write what they share first, and each dependent choice right after its fault.

A long condition on one wide choice is quick too. Alternatives that are in just the same lists of tests, such as `r = a or r = b` or `not r = a and not r = b`, are worked out together, and so are those in none. Only one that's tested in a way of its own, as in `r = a and g = x or r = b and g = y` where `g` comes after `r`, or that has a choice under it that's tested later, takes time for the whole condition and the choice that has it.

Each model that's printed takes time for the choices and tests on its path, about a millisecond for 50,000 tests. In `show`, `list` and `top`, which give its exact weight, that grows with the square of its choices: a tenth of a second for 10,000, and 6 s for 100,000. `top` may take as long once more before its first row.

**`top` is slow on a long chain of conditions with lopsided weights.** For each row, it compares the ways to turn off an earlier row's path, and on such a chain their weights are long fractions. Take `choice f0 [x: 0.999999, y: 0.000001]`, and then `f1` to `f1000` with the same weights, each made only when the one before is `x`. `top -n 1000` takes 16 to 24 s on that, though `list` prints all its models in about a second.

A sample's time follows the number of draws times the choices and tests on each one's path. 10,000 draws from 2,000 choices take 10 to 20 s, as do 1,000 from 20,000 and 200 from 100,000, and their tally takes about 5 s. The largest that are allowed take several minutes.

**A tally can take minutes, however few its draws,** if conditions tie many choices together and their exact weights run to thousands of digits. Take 1,000 choices with three-digit weights, and a last one whose condition tests them all. A sample of 10 takes under a second, but its tally takes 40 to 100 s.

A choice that no condition touches costs nothing toward the limit on ties, so independent choices are never refused. Each still takes about 2 KB, and a wide one about 0.5 KB for each alternative. So a command stays under 2 GB, unless the tree has several hundred thousand choices with its subtrees put in place.

**A small file can use up the memory, and isn't refused,** since only ties are limited and sheer size isn't. With 20 subtrees that each use the one before under two labels, `check` takes about 3.5 GB for 22 lines, and each further subtree doubles that. So take care with trees that come from other people.

### The limit on ties

**A tree is refused if its conditions would put more than 600 MB in any of counting's three tables.** Every command then prints nothing, exits with 1, and names one of the choices that are `tied together`. The size isn't measured. It's reckoned from the tree by these prices, so a tree fares the same on every machine:

| Table | What's in it | Bytes |
|-|-|-|
| Uses | each name that's tested in a subtree, under each label, or under a choice that's still being read | 32, and the name |
| Pending | a condition, under each label | 3 times its price |
| | each choice that answers have rewritten | 128, 32 for each alternative, 8 for each choice directly under those, and twice its condition |
| | each choice, written or rewritten | the names that tie it, or what's under it, to other choices |
| | each row of tied choices that a path can leave | 64, and 4 for each choice |
| Diagram | the first choice of that row | 96, and for each alternative 64, 16 for each row that it leads to, and a byte for each 8 bits of its running count |

A name's price is 24 and its length in bytes. A condition's is 16 and two names for each test, and 48 for each `not` and each list of `and`s or `or`s.

That allows, say, 19 faults in the nested shape above, one condition on 2,400 choices, or a chain of 17,000. A refusal usually comes within seconds, though a long chain takes a minute.

### The limit on a sample

**A sample is refused if these prices add up to more than 1,700 MB.** It then prints nothing, and exits with 2. A subtree's choices count once under each label.

| For | Bytes |
|-|-|
| each draw | 100, 4 for each choice of the model that has most, and 1 for each 8 alternatives that conditions test |
| each choice | 1,000, 8 times its full name's length, and 3 times its condition's price |
| each alternative | 250, 8 times its name's length, and 4 for each 8 bits of its choice's common denominator |
| ties | twice what's in the Diagram table |
| with `--tally`, the exact weight of reaching each choice, and each row of choices that's still to be followed | 2 for each 8 bits |

In most trees only the first row matters. It allows a million draws from 350 choices, or 200,000 from 2,000, and the refusal says how many there's room for. A choice with 100,000 different denominators leaves room for none.

### The limits on `top`

**`top` stops early if it has no room to go on.** Its memory follows the rows that it has printed, so N may be as large as you like. Each row leaves at most one more model waiting. That costs 200 bytes, and 2 for each 8 bits of its number and of its weight's ratio to the heaviest. Those that N can't reach are dropped from time to time. There's room for 1,700 MB of them, less the prices above of the choices, the alternatives (without their denominators) and the ties, which here include the weights that it keeps, but always for 100 MB. Past that, `top` stops after a whole row, exits with 2, and says how many rows it had room for. Those rows are still the heaviest, in order, and the same tree and N always stop at the same row.

`top` keeps weights in what's left of the Diagram table: for each choice there, that of its heaviest model, and a ratio for each alternative but the best. Each costs 80 bytes, and 1 for each 8 bits of its numerator and of its denominator. While it sorts one choice's alternatives, it also holds their weights, at that price, until they've taken 400 MB. Those that don't fit are worked out again, which takes longer.
