# Notes

## Open questions about the spec
None.

## Rules that must always hold
1. I'm told that I may try again only when every branch of the failure allows it. For a part, that's every branch of the part, with its wrappers counted.
2. Nothing beneath an opaque error has any effect on a verdict or a plan, or on whether a part gets one.
3. A public message never holds a field that I didn't mark public.
4. Adding a wrapper that isn't opaque and that no rule mentions, at any depth, never changes the category.
5. A milder branch never hides a more severe one that's bundled with it.
6. Every error gets an answer, however deep or wide it is, and one that no rule matches is never retried.
7. A plan never tells me to retry when any branch forbids it or has reached its limit, nor sooner than any branch's wait.
8. Limits and waits never change a verdict, so asking for a wait never makes anything retryable.
9. Planning doesn't sleep, read a clock or add randomness. It can't fail, however large the numbers or the error.
10. What went wrong with another item never changes a part's answer, and the time for that answer doesn't grow with the number of items beside it, even if the batch lists them in fields that the answer doesn't show. A plan shows none.
11. A message only takes public fields from the errors that its rule's steps take. The last step takes the outermost error that completes a match, and each earlier one takes the nearest error that fits it, above the one that the following step took. If those lack a field, the message is the category's.

## Other rules
- Kinds, codes and field names are compared exactly, so case matters, and an empty code isn't a missing one.
- One error can match only one step of a pattern. To ask for a kind and a code on the same error, use `:kind_and_code`.
- An empty pattern counts as matching the last error of the branch, so its message can use that error's public fields.
- A bundle with no causes is an ordinary error of its kind, and isn't retryable unless a rule says so.
- A field that's set twice keeps the later value and the later marking.
- A category's message is used as it's written, with no placeholders.
- The owner has settled these: an opaque error is one branch, rules see the opaque error itself, and it doesn't count as an unmentioned wrapper. The first matching rule wins. A placeholder may have any name. It's the plan, and not the verdict, that says which branch forbade a retry. An old program may need an arm for `:bad_retry`, or a `..` in a pattern for a `Rule`.
- A rule's wait is its first wait after one attempt, and doubles with each further one, up to its longest. A branch waits for the largest of that and what the errors on it ask for.
- A plan is the first of these that applies: forbidden, out of attempts, out of time, retry. It names the most severe of the branches that are responsible.
- A table is refused if a limit is below 1, a wait is negative, a longest wait is below the first, or a rule that forbids a retry gives any limit, or a wait above 0. Such a rule may give a wait of 0.
- A wait that an error asks for is read back just as it was last set, even if it's negative. A negative one delays nothing.
- If the time left is 0 or negative, a plan that would have been a retry is out of time.
- A part's verdict and plan are worked out as the whole's are, from just the branches that go through the part. Each still starts at the top, so the cause may be a wrapper, and its path starts at the top too.
- The empty path is the whole error. A path that leads to no error gives no answer, and nor does one that goes beneath an opaque error.
