# Reviews

## 2027-01-06, at f94fc54
I found one bug, which is about time. I found no wrong answer, panic or leak.

### What I tried
All of it ran in a separate program that had the package by `stet add`.
- An optimized build against a plain version in Python, on 30,000 random tables and errors, for the whole and for every part. They had tied and extreme severities, extreme waits, attempts and times left, empty and non-ASCII text, braces, fields set twice, opaque errors and stray paths. All 112,161 answers and refusals agreed.
- Every item of a batch of a million, bare and wrapped (about 1 s each), a million errors joined one by one, and building an error in a loop, a field and a list.
- Getting at private fields or undoing opacity, by printing, logging, `trace`, failing out of `main`, `..`, `edit` and `take`. Each was refused or showed no private field.
- README.md's three samples as they're written, with the retry loop also canceled, past its deadline, and given no time or endless time. `stet prove deps` passes in the user's program.

### Bugs
**1. Asking about every item takes minutes if the batch names its items in public fields.**

The input is case 7 of "Answer for one item of a batch", with that ticket's rules, put through README.md's `items_to_resend`. The only change is that the upload also names its files, as it would for a message such as "Couldn't save {files}." No rule here uses those fields.

```stet
// One field that lists the n files.
upload = upload.with_public("files", List.filled_by(n, i => "photo-{i}.png").join(", "))
// Or a field for each file.
for i in 0..n { upload = upload.with_public("file{i}", "photo-{i}.png") }
```

It should take a few seconds at most for 100,000 items. The ticket says that "the time for one mustn't grow with the number of items beside it", and so does rule 10 of NOTES.md. The answers were right, but the time grew with the square of the batch's size, or faster:

| The upload has | Items | Time |
|-|-|-|
| No fields, or the list as a private field | 100,000 | 0.1 s |
| The list as a public field | 25,000, 50,000, 100,000 | 1.4 s, 11 s, 52 s |
| A public field for each file | 10,000, 20,000, 40,000 | 16 s, 63 s, 245 s |

README.md does say that the wrappers' public fields count toward the time. But the ticket and rule 10 make no such exception, and a verdict on the whole of a 100,000-item batch with that list takes 0.04 s.

### For the owner to decide
These are gaps that README.md or NOTES.md names. Each behaves as described, but could hurt a user. The rules are the same ticket's.
- **Marking an error opaque can allow a retry that was forbidden.** A timeout, caused by a payment, caused by a timeout, is unsure and forbidden. If the payment is opaque, it's busy and is retried after 50 ms, so someone could be charged twice. The tickets settle that an opaque error is one branch. Should its retry need a rule that matches the opaque error itself?
- **A rule that retries a wrapper also retries an unknown error beneath it.** A timeout is caused by a batch, which is caused by a corrupt error and a 503. The corrupt part, at [0, 0], is busy and is retried after 50 ms, though alone it's a bug.
- **Nothing is resent from an opaque batch.** For an opaque timeout that's caused by two 503s, `items_to_resend` gives no positions, just as if both had been rejected, while `plan` says to retry after 50 ms. README.md sends a user to `plan` only for a batch with no causes. This follows from the open question in NOTES.md.
- **A rule that only says `can_retry: true` has no limit and no wait.** README.md's retry loop then made 568,070 attempts in 0.3 s. The ticket on plans asked for those defaults.

## 2027-01-06, at 3b694e1
This is a second review of the same code, which looked where the first didn't. I found no new bug. Bug 1 above is still open.

### What I tried
All of it ran in a separate program that had the package by `stet add`, mostly with the rules of "Answer for one item of a batch".
- A JavaScript build, on errors that are a million deep and a million wide, and a copy of the deep one. It agreed with a native build on waits above 2^53, extreme attempts and positions, and a field named `__proto__`.
- Tasks: 64 at once asking about 100,000 items of one error, and a million-deep error that's failed out of `tasks.map`, returned from `tasks.isolated` and shared as a `Frozen`.
- Each of 100,000 items with 1,005 rules (2.8 s), and beside a million-deep opaque item and one with a 50 MB public field (0.3 s).
- Collecting causes in a `catch`, an optional, an `edit` parameter and a map, and giving an error itself as a cause. Only `m[k] = m[k].caused_by(item)` was slow, at 11 s for 20,000, and the compiler warns of that copy and gives the fast form.
- A table as a constant, batches and payments inside one another, and README.md's retry loop with a failure that changes between attempts.
- `stet release` and `stet publish`, on a clone of the package. Both pass.

### For the owner to decide
Each of these follows the tickets, README.md or NOTES.md, but could hurt a user.
- **A part's message can name the wrong order.** A payment with the public order "16" is caused by payments with the orders "17" and "18", each of which is caused by a timeout. The part at [1] is order 18, but its message is "Check order 16." If the outer payment has no order, the inner one's is still ignored, and the message is the category's. NOTES.md says that each step takes the outermost error that fits. README.md doesn't, and its "innermost first" could lead a user to expect 18. Should the nearest payment be used?
- **Asking about every item takes minutes if the items were joined one by one.** Take case 7's items, collect them by `error = Error("join").caused_by(error).caused_by(item)`, as test/large.stet does, and put the upload on top. A plan for each took 4.6 s in all for 10,000 items, 27 s for 20,000 and 160 s for 40,000. As one flat bundle, 40,000 take 0.05 s. I don't count it as a bug, since each later item adds a wrapper, and just following those paths with `cause_at` takes 21 s. But README.md doesn't tell users to keep a batch flat.
- **`items_to_resend` silently drops an item that only has to wait.** An upload is caused by a 503, a 503 that asks for 60,000, and a 400. After 1 attempt, with 5,000 left, README.md's sample gives the positions [0]. So the item that could be queued for later looks just like the one that was rejected, and a user who copies the sample would never resend it.
- **`items_to_resend` takes any cause for an item.** If a whole upload timed out, and is written as an upload caused by a timeout, it gives [0], as if one item had failed. It also gives [0] for a request that's caused by an upload with three 503s. README.md says what to do for a wrapped batch and for one that failed as a whole, but nothing tells a caller who forgets.
- **Making each of 100,000 public fields private takes about a minute.** It took 1.2 s for 20,000, and 66 s for 100,000. README.md says that this is quadratic, but its way around bug 1 is to make such fields private. That's only quick for a field for each file if they were never public.
