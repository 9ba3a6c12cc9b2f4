# Notes

## Open questions
None.

## Rules that must always hold
1. The weights at every choice add up to exactly one, in a tree that's read and in a tree that's printed. Nothing is rounded.
2. A choice that doesn't apply to a path neither multiplies its count nor changes its weight, so the weights of all the models add up to exactly one too.
3. Every complete model has exactly one number, from 1 to the count, and it's the same in every command.
4. No model that's left out of the heaviest few is heavier than one that's shown.
5. Removing an alternative removes just the models that took it, and preserves the ratios among its remaining siblings. Whatever `prune` prints can be read again, and has just the models that are left.
6. A condition that names something missing, or a choice that's made later, is refused, and never silently taken as false.
7. A test that only another branch could make true is never silently accepted, and `prune` never prints one. That includes `a = x` under another of `a`'s own alternatives. In a subtree, it's refused just if it's in another branch, in either sense, at every use.
8. However its conditions tie its choices, a tree is either answered exactly or refused with a reason, before its ties have taken 2 GB. That depends on the tree alone, so it always fares the same.
9. In a sample, each alternative of every choice is taken by its weight times the number of draws that the choice applies to, rounded up or down.
10. Every draw is a complete model, under the number that `show` gives it, and the shares add up to exactly one, with `--places` too.
11. The same tree, N and seed always give the same sample, by the rule in README.md, and the tally counts that very sample.
12. A sample takes no time that follows the number of models. One that wouldn't fit in 2 GB prints nothing and exits with 2.
13. With `--places`, each printed share is above zero, and differs from draws divided by N by less than one in its last place.
14. `--places` never changes which models are drawn, or how often.
15. A large N never takes `top` over 2 GB, and is never refused for being large. Its rows are the heaviest, in order, with none skipped. If it has no room to go on, it stops after a whole row, exits with 2 and says how many it printed. That point depends on the tree and N alone.

## Other rules
- A weight of 0 is refused, and so are weights that only nearly add up to one, such as 0.333 three times. Write 1/3.
- A choice that never applies, and a subtree that's never used, are mistakes and not warnings.
- Two choices of one name are refused if only their conditions keep them apart, as with `choice m when a = x …` and `choice m when a = y …`. Nest them under `a`, or give them two names.
- A name with a combining mark, or with a digit other than 0 to 9, is refused.
- Only one of a tree's mistakes is reported, and not always the earliest: the notation and the weights are checked first, then the names, then the tests of another branch, and then whether each choice applies. One in a condition's meaning is placed at the start of its choice.
- Too many ties are reported as soon as they're found, so they may hide a mistake in the names or the conditions.
- A choice in a subtree has to apply in at least one use. The names in its condition have to exist in every use.
- The limit of 2,000 levels counts each bracket and each `use` around a choice, at every use of its subtree.
- A tree and a subtree need at least one choice, and `define` is only allowed at the top level.
- Pruning changes no weights but the siblings'. It's refused if any choice that applies would be left with no alternative, or if the tree that's left would be over the limit on ties. Both exit with 2.
- Pruning also drops a subtree's choice from a labeled use where it never applied, which may copy the subtree.
- A subtree that pruning copies is judged by its own uses, so the copy may lose a test that the other keeps.
- Sheer size isn't limited, only ties are. So 30 subtrees that each use the one before under two labels can use up the memory.
- In a sample, choices of one full name in different branches are each balanced over their own draws, even if they're uses of one subtree.
- Where `top` stops may differ with N, since a smaller N lets it drop more of what it holds.
- Both forms of `sample` are charged for the same draws. A tally that's refused for its exact weights is refused only after the draws are made.
- N and SEED may be given with leading zeros, which aren't hashed.
- Too few places for N, and `--places` with `--tally`, are mistakes in the command line, so they're reported before the tree is read.
- A rounded weight has six significant digits, and a tie goes to the even one.
- Models are numbered afresh in a pruned tree.
- Names are case-sensitive, and compared byte for byte. The input is UTF-8, and may start with a byte-order mark.
- A line, and so a comment, ends at LF, CR LF, CR, or Unicode's line or paragraph separator.
