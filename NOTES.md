# Notes

## Open questions about the spec
- **May an opaque bundle be retried if it hides a branch that may not be?** "Every branch" and "never see through" disagree here. Opacity wins: an opaque error is one branch, and is retryable only if a rule that matches it, or the errors above it, says so. So with "never retry a commit" and then "retry a write", a write whose opaque cause hides a failed commit is retried. The alternative is to retry an opaque branch only by a rule that names the opaque error.
- **Does an opaque wrapper count as "a wrapper that no rule mentions"?** No. It hides its causes, so it can change the category even if no rule names it.
- **Can rules see the opaque error itself?** Yes: its kind, code and public fields, but none of its causes. Otherwise no rule could classify a boundary.
- **Which rule does a branch get when several match?** The first in the table. So with "retry a write" and then "corruption is a bug", a write that bundles a timeout with corruption is retried, and isn't called a bug. The alternative is the most severe rule that matches, which would stop a specific rule from softening a general one.
- **Which cause is responsible when a milder branch forbids the retry?** The most severe branch's, even if its rule allows one. The verdict doesn't say which branch forbade it. The alternative is a second cause in the verdict.
- **Should a placeholder such as `{ file }` be refused?** It isn't, since a field can have any name. So a message with such a slip, or with undoubled braces as in `{"error": "busy"}`, is accepted, and the category's message is always shown in its place. The alternative is to allow only letters, digits and `_` in a placeholder.

## Rules that must always hold
1. I'm told that I may try again only when every branch of the failure allows it.
2. Nothing beneath an opaque error has any effect on the answer.
3. A public message never holds a field that I didn't mark public.
4. Adding a wrapper that isn't opaque and that no rule mentions, at any depth, never changes the category.
5. A milder branch never hides a more severe one that's bundled with it.
6. Every error gets an answer, however deep or wide it is, and one that no rule matches is never retried.

## Other rules
- Kinds, codes and field names are compared exactly, so case matters, and an empty code isn't a missing one.
- One error can match only one step of a pattern. To ask for a kind and a code on the same error, use `:kind_and_code`.
- If a pattern fits a branch in several ways, each step takes the outermost error that fits.
- An empty pattern counts as matching the last error of the branch, so its message can use that error's public fields.
- A bundle with no causes is an ordinary error of its kind, and isn't retryable unless a rule says so.
- A field that's set twice keeps the later value and the later marking.
- A category's message is used as it's written, with no placeholders.
