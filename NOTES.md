# Notes

## Open questions about the spec
- **May an opaque bundle be retried if it hides a branch that may not be?** "Every branch" and "never see through" disagree here. Opacity wins: an opaque error is one branch, and is retryable only if a rule that matches it, or the errors above it, says so.
- **Does an opaque wrapper count as "a wrapper that no rule mentions"?** No. It hides its causes, so it can change the category even if no rule names it.
- **Can rules see the opaque error itself?** Yes: its kind, code and public fields, but none of its causes. Otherwise no rule could classify a boundary.
- **Which rule does a branch get when several match?** The first in the table.

## Rules that must always hold
1. I'm told that I may try again only when every branch of the failure allows it.
2. Nothing beneath an opaque error has any effect on the answer.
3. A public message never holds a field that I didn't mark public.
4. Adding a wrapper that no rule mentions, at any depth, never changes the category.
5. A milder failure never hides a more severe one that's bundled with it.
6. Every error gets an answer, however deep or wide it is, and one that no rule matches is never retried.
