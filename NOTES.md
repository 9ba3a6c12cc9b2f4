# Notes

## Open questions
SPEC.md is a brief, so the notation and the commands are ours. The owner may want these otherwise:
- Should a weight of 0 be allowed, to switch an alternative off? It's refused, since a model of weight 0 would still be counted, and removing its siblings would leave nothing to reweight.
- Should rounded weights such as 0.333, 0.333, 0.333 pass? They're refused, since SPEC.md says "exactly one". Write 1/3.
- Should a choice that can never apply, or a subtree that's never used, be just a warning? Both are errors, since either may mean that models are missing.

## Rules that must always hold
1. The weights at every choice add up to exactly one, in a tree that's read and in a tree that's printed. Nothing is rounded.
2. A choice that doesn't apply to a path neither multiplies its count nor changes its weight, so the weights of all the models add up to exactly one too.
3. Every complete model has exactly one number, from 1 to the count, and it's the same in every command.
4. No model that's left out of the heaviest few is heavier than one that's shown.
5. Removing an alternative removes just the models that took it, and preserves the ratios among its remaining siblings. The printed tree can be read again.
6. A condition that names something missing, or a choice that's made later, is refused, and never silently taken as false.
