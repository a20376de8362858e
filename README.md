# errortable

By the time a failure reaches the top of a program, it's wrapped in other errors or bundled with them. This Stet package decides what to do about it, by rules such as "a timeout anywhere beneath a write". A **verdict** gives the failure one category, a public message, a decision on retrying and a cause. A **plan** says whether to make another attempt, and how long to wait. You can also ask for either about one **part** of a failure, such as an item of a batch.

## Try it
In your project, run `stet add PATH_TO_THIS_FOLDER local/errortable`. Save this as example.stet, and run `stet run example.stet`. The comments show what it prints.

```stet
import local/errortable { Category, Error, Rule, Table }

const busy = Category { name: "busy", severity: 1, message: "Storage is busy." }
const bug = Category { name: "bug", severity: 2, message: "Something went wrong." }

fn main() {
  slow_write = Rule {
    pattern: [:kind("write"), :kind("timeout")],
    category: busy,
    can_retry: true,
    message: `Saving {file} took too long.`,
    attempt_limit: 3,
    first_wait_ms: 100,
  }

  table = Table([slow_write], otherwise: bug)

  timeout = Error("timeout").with_private("host", "disk-7")
  write = Error("write").with_public("file", "cat.png").caused_by(Error("tls").caused_by(timeout))
  Console.print(table.classify(write).message)  // Saving cat.png took too long.
  Console.print("{table.plan(write, attempts: 1).action}")  // retry(100)

  upload = Error("upload").caused_by_all([write, Error("corrupt")])
  whole = table.classify(upload)
  Console.print("{whole.category.name} {whole.can_retry}")  // bug false
  if table.classify_part(upload, [0]) is some(item) {
    Console.print("{item.category.name} {item.can_retry}")  // busy true
  }
}
```

There are three longer examples to run and copy. demo/main.stet reports verdicts, demo/retry.stet has a retry loop, and demo/resend.stet picks the items of a batch to send again.

## Errors and rules
`Error(kind)` or `Error(kind, code)` makes an error, and `caused_by` or `caused_by_all` adds causes. An error with one cause is a *wrapper*, and one with several is a *bundle*. `with_public` sets a field that messages may show, and `with_private` sets one that they never do. `as_opaque` hides an error's causes from the rules, though they still see the error itself. `with_requested_wait` asks for a wait, as a server does by Retry-After. For your own log, use `cause_at(path)`, `private_field(name)` and `requested_wait_ms`.

A *branch* is a chain from the top error down to one that has no causes or is opaque. A rule's `pattern` lists steps from the outside in, each of which is `:kind(k)`, `:code(c)` or `:kind_and_code(k, c)`. It matches a branch that has an error for each step, in that order, whatever else is there. An empty pattern matches every branch.

Each branch gets the first rule that matches it, so put specific rules first. A branch that matches none gets the `otherwise` category. It can only be retried if its rule says `can_retry: true`.

**Take care with a rule that retries a wrapper,** such as "retry any write". It decides for everything beneath the write, unless an earlier rule matches. No rule can match what an opaque error hides, so marking an error opaque can make a failure milder, or allow a retry that was forbidden.

Each step *takes* one error. The last step takes the outermost error that completes a match, and that's the cause. Each earlier step takes the nearest error that fits, above the one that the following step took. An empty pattern takes the end of the branch.

In a rule's `message`, `{name}` stands for a public field of an error that was taken, innermost first, and `{{` and `}}` stand for braces. If the field isn't there, or the rule has no message, the category's message is used. Names are read exactly, spaces included, and a misspelled one isn't reported. Values are inserted as they are, so escape the message for wherever you show it.

`Table(rules, otherwise)` fails with a `TableError` if a message is malformed, an earlier rule leaves a later one nothing to match, two different categories share a name, or a limit or wait is invalid. It compares every pair of rules, so build a table once and keep it.

## Verdicts
`table.classify(error)` gives the `category`, `message`, `cause` and `rule_index` of the most severe branch. In a tie, a rule that forbids a retry wins, then the earlier rule, and then the earlier branch. Only the message is meant for the public.

`can_retry` says whether every branch allows a retry. A milder branch can forbid one, so don't write "try again" in a message. It ignores limits and waits, so use a plan in a retry loop.

## Plans
A rule that allows a retry may give an `attempt_limit` of 1 or more, which counts the first attempt. Its wait starts at `first_wait_ms`, and doubles with each further attempt up to `longest_wait_ms`. By default there's no limit, the first wait is 0, and the longest is the same as the first.

A branch waits for the largest of its rule's wait and those that any of its errors ask for. So a server can ask for a wait of years. Give the time left if you can't wait that long, and add any jitter yourself.

`table.plan(error, attempts, time_left_ms)` gives the first of these actions that applies. `attempts` includes the one that just failed, and the time left is optional.

| Action | When it applies |
|-|-|
| `:forbidden` | Some branch doesn't allow a retry. |
| `:out_of_attempts` | Some branch has reached its limit. |
| `:out_of_time(wait_ms)` | The longest of the branches' waits is at least the time left. You could queue the work. |
| `:retry(wait_ms)` | You may try again after the longest of the branches' waits. |

The plan's `cause` and `rule_index` come from the most severe of the branches that are responsible, with ties broken as for a verdict. That cause needn't be the error that asked for the wait.

## Parts
`table.classify_part(error, path)` and `table.plan_part(error, path, attempts, time_left_ms)` answer from just the branches that go through one part, wrappers included. A path lists positions among causes, from the top error down. So does a cause's path, which may lead to one of the wrappers. Count the attempts for each part separately.

**Don't pull a part out and ask about it alone.** That loses its wrappers, and a timeout beneath a payment would look safe to retry. If a batch is itself wrapped, still pass the top error.

The answer is none if the path leads to no error, or goes beneath an opaque one. So handle a batch as a whole if it has no causes, or if it or one of its wrappers is opaque.

**Keep a batch flat,** with each item as a cause of the same error. If you join each new item to all of the earlier ones, asking about every item takes time that grows with the square of their number.

## What's proved
These four are the promises in SPEC.md, and they hold for every error and every table. Each holds for a part as well as for the whole.

- **A failure can be retried exactly when every branch can.** A branch that matches no rule never can.
- **Rules never see through an opaque error.** Nothing beneath one affects a verdict, a plan or whether a part gets one, however the error is later changed, wrapped or bundled.
- **Messages hold only public fields.** Private fields affect no answer, and a field only becomes public if you name it in `with_public`.
- **Adding wrappers changes neither the category nor `can_retry`,** if they aren't opaque and no step of any rule matches them.

These are proved too:

- Verdicts and plans are worked out just as described above, for the whole and for a part. The empty path gives the whole's, and `cause_at` finds a verdict's cause.
- No call panics, overflows the stack or loops forever. Planning can't sleep, read a clock or draw a random number.
- A plan is forbidden exactly when the verdict allows no retry. A retry never passes a branch's limit, waits less than its rule or a visible error asked for, or uses up the time left. Limits and waits never change a verdict.
- A bundle is never less severe, or easier to retry, than it would be with just one of its causes. If it isn't opaque and no step matches it, it can be retried exactly when each cause could be alone.
- What's beside a part never changes its answers. If a part has the rule and the cause that it would have alone, it has the same message too.
- Each call that builds an error sets just what it says. A table keeps your rules in order, and is refused exactly when it has one of the four faults, with a fault that's really there.

None of that relies on a check at run time. But the proofs have limits:

- They assume that memory doesn't run out, and that Stet's standard library meets its own claims.
- They can't tell whether your messages, and the fields that you marked public, are safe to show.
- The promise on wrappers doesn't cover plans. A new wrapper that asks for a wait can delay a retry, or turn it into `:out_of_time`.
- If a table has several faults, they don't say which one is reported.
- `stet add` reports that the loop in `outline_beneath` may not end, because it doesn't try a package's claims. It's proved to end, and `stet prove deps` checks that in your project.

## What's only tested
The defaults, the wording of a `TableError` and the demos are only tested. So is the rule that your code can't change an error except by its calls, or print or encode its private fields by accident.

Time and memory are only tested too. An answer's time grows with the number of errors times the number of rules, and there's no limit on depth. A million errors with 100 rules take about 1 s and 500 MB. A part's time doesn't grow with the items beside it, or with fields that its answer doesn't show. With five rules, answers for all 100,000 items of a flat batch take about 0.1 s.

Three times grow with the square of a size, and were only measured by hand. Plans for 20,000 items that were joined one by one take about 11 s. Building a table takes about 0.5 s for 10,000 rules, and 16 s for 50,000. Making 10,000 public fields of one error private takes about 0.6 s.

## Working on the package
Run `stet prove --thorough`, and then `stet test --thorough --scripts`. NOTES.md has the rules that a change has to keep.

| Folder | What it holds |
|-|-|
| src/ | The code, with each function's claims and some unit tests. |
| src/laws/ | The claims that relate several calls, with a file for each subject. |
| src/proofs/ | The lemmas that the code's proofs use. |
| proofs/ | Searches that the prover has saved. |
| tests/ | The tests of the public calls, and their shared helpers. model.tests compares answers with a slow, plain version on random inputs. |
| test/ | The scripts that time the largest inputs, and check that misuse doesn't compile. |
