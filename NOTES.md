# Notes

## Open questions about the spec
None.

## Rules that must always hold
1. I'm told that I may try again only when every branch of the failure allows it, and a branch that no rule matches never does. For a part, that's every branch of the part, with its wrappers counted. A plan also never retries once any branch has reached its limit, nor sooner than any branch's wait.
2. Nothing beneath an opaque error has any effect on a verdict or a plan, or on whether a part gets one.
3. A message only holds fields that I marked public, from the errors that its rule's steps take. The last step takes the outermost error that completes a match, and each earlier one takes the nearest error that fits it, above the one that the following step took. If those lack a field, the message is the category's.
4. Adding a wrapper that isn't opaque and that no rule mentions, at any depth, never changes the category.
5. A milder branch never hides a more severe one that's bundled with it.
6. Every error gets a verdict and a plan, however deep or wide it is, and however large the numbers.
7. Limits and waits never change a verdict, so asking for a wait never makes anything retryable.
8. Planning doesn't sleep, read a clock or add randomness.
9. What went wrong with another item never changes a part's answer, and the time for that answer doesn't grow with the number of items beside it, even if the batch lists them in fields that the answer doesn't show. A plan shows none.

## Other rules
- Kinds, codes and field names are compared exactly, so case matters. An empty code, field or message isn't a missing one.
- One error can match only one step of a pattern. To ask for a kind and a code on the same error, use `:kind_and_code`.
- A bundle with no causes is an ordinary error of its kind, and isn't retryable unless a rule says so.
- A field that's set twice keeps the later value and the later marking.
- A requested wait replaces an earlier one, and is read back just as it was set, even if it's negative. A negative one delays nothing, and no message shows one.
- A placeholder may have any name that isn't empty and has no brace. A category's message is used as it's written, with no placeholders.
- A branch that matches no rule has no `rule_index`, and its cause is its last error.
- A table is refused with `:bad_retry` if a limit is below 1, a wait is negative, a longest wait is below the first, or a rule that forbids a retry gives any limit, or a wait above 0.
- A number of attempts below 1 counts as 1.
