# Notes

## Rules that must always hold
1. The weights at every choice add up to exactly one, in a tree that's read and in a tree that's printed. Nothing is rounded.
2. A choice that doesn't apply to a path neither multiplies its count nor changes its weight, so the weights of all the models add up to exactly one too.
3. Every complete model has exactly one number, from 1 to the count, and it's the same in every command.
4. `top`'s rows are the heaviest models, in order, with none skipped. A large N never takes it over 2 GB, and is never refused for being large. If it has no room to go on, it stops after a whole row, exits with 2 and says how many it printed. That point depends on the tree and N alone.
5. Removing an alternative removes just the models that took it, and preserves the ratios among its remaining siblings. Whatever `prune` prints can be read again, and has just the models that are left.
6. A test is refused, and never silently taken as false, if it names something missing or a choice that's made later, or if only another branch could make it true. `prune` never prints such a test. "Another branch" includes `a = x` under another of `a`'s own alternatives. In a subtree, a test is refused for that just if it's in another branch, in either sense, at every use.
7. However its conditions tie its choices, a tree is either answered exactly or refused with a reason, before its ties have taken 2 GB. That depends on the tree alone, so it always fares the same.
8. The same tree, N and seed always give the same sample, by the rule in README.md, whether it's printed plainly, with `--places` or as a tally. Every draw is a complete model, and each alternative of every choice is taken by its weight times the number of draws that the choice applies to, rounded up or down.
9. A sample's shares add up to exactly one. With `--places` they still do, and each is above zero and differs from draws divided by N by less than one in its last place.
10. A sample takes no time that follows the number of models. One that wouldn't fit in 2 GB prints nothing and exits with 2.

## Other rules

### Reading a tree
- The input is UTF-8, and may start with a byte-order mark.
- A line, and so a comment, ends at LF, CR LF, CR, or Unicode's line or paragraph separator.
- Names are case-sensitive, and compared byte for byte. One with a combining mark is refused.
- A tree and a subtree need at least one choice, and `define` is only allowed at the top level.
- A subtree that's never used is a mistake, and not a warning.
- A choice in a subtree has to apply in at least one use. The names in its condition have to exist in every use.
- Only one of a tree's mistakes is reported, and not always the earliest: the notation and the weights are checked first, then the names, then the tests of another branch, and then whether each choice applies. Too many ties are reported as soon as they're found, so they may hide a mistake in the names or the conditions.
- A mistake in a condition's meaning is placed at the start of its choice.

### Printing and ranking
- A rounded weight has six significant digits, and a tie goes to the even one.
- Where `top` stops may differ with N, since a smaller N lets it drop more of what it holds.

### Sampling
- Choices of one full name in different branches are each balanced over their own draws, even if they're uses of one subtree.
- A sample and its tally are charged for the same draws. A tally that's refused for its exact weights is refused only after the draws are made.
- N and SEED may be given with leading zeros, which aren't hashed.
- Too few places for N, and `--places` with `--tally`, are mistakes in the command line, so they're reported before the tree is read.

### Pruning
- Pruning changes no weights but the siblings'. It's refused, with exit code 2, if any choice that applies would be left with no alternative.
- It also drops a subtree's choice from a labeled use where it never applied, which may copy the subtree.
- A subtree that it copies is judged by its own uses, so the copy may lose a test that the other keeps.
- Models are numbered afresh in a pruned tree.
