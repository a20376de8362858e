# errortable

A Stet package that maps a nested or combined error to one category, a public message, a decision on retrying and the responsible cause. You describe errors as trees of kinds, codes and causes, and write rules such as "a timeout anywhere beneath a write".

Add it to your program with `stet add PATH_TO_THIS_FOLDER local/errortable`, and then:

```stet
import local/errortable { Category, Error, Rule, Table }

const busy = Category { name: "busy", severity: 1, message: "Storage is busy." }
const bug = Category { name: "bug", severity: 2, message: "Something went wrong." }

fn main() {
  slow_write = Rule {
    pattern: [:kind("write"), :kind("timeout")],
    category: busy,
    can_retry: true,
    message: `Saving {file} took too long.`,
  }

  table = Table([slow_write], otherwise: bug)

  timeout = Error("timeout").with_private("host", "disk-7")
  write = Error("write").with_public("file", "cat.png").caused_by(Error("tls").caused_by(timeout))
  alone = table.classify(write)
  Console.print("{alone.message} {alone.can_retry}")  // Saving cat.png took too long. true

  together = table.classify(Error("upload").caused_by_all([write, Error("corrupt")]))
  Console.print("{together.category.name} {together.can_retry}")  // bug false
}
```

demo/main.stet is a longer example, which `stet build demo/main.stet -o tmp/demo` builds.

## Errors
| Call | What it does |
|-|-|
| `Error(kind)`, `Error(kind, code)` | Makes an error. Kinds and codes are text. |
| `caused_by(error)`, `caused_by_all(errors)` | Adds causes. An error with one is a *wrapper*, and one with several is a *bundle*. |
| `with_public(name, value)`, `with_private(name, value)` | Sets a field that messages may show, or one that they never do. |
| `as_opaque()` | Hides the error's causes from the rules. Its own kind, code and public fields can still be seen. |
| `with_requested_wait(ms)` | Asks for a wait before any retry, as a server does by Retry-After. It replaces an earlier request. It isn't a field, so no message shows it. |
| `cause_at(path)`, `private_field(name)`, `requested_wait_ms` | Reads a cause, a private field or the requested wait, for your own log. |

A *branch* is a chain from the top error down to one that has no causes or is opaque.

## Rules
A rule's `pattern` lists steps from the outside in: `:kind(k)`, `:code(c)` or `:kind_and_code(k, c)`. It matches a branch that has an error for each step, in that order, whatever comes before, between or after them. An empty pattern matches every branch.

Each branch gets the first rule that matches it, so put specific rules before general ones. A branch that matches none gets the `otherwise` category and can't be retried. A rule only allows a retry if it says `can_retry: true`.

Take care with a rule that retries a wrapper, such as "retry any write". It decides for everything beneath the write, unless an earlier rule matches. And no earlier rule can match what an opaque error hides, so marking an error opaque can make a failure milder, or allow a retry that was forbidden.

A pattern may fit a branch in several ways, but each step *takes* just one error. The last step takes the outermost error that completes a match, and that's the cause. Working outward from there, each earlier step takes the nearest error that fits it, above the one that the following step took. So if a payment for order 16 is caused by one for order 18, which timed out, `[:kind("payment"), :kind("timeout")]` takes payment 18 and the timeout.

In a rule's `message`, `{name}` stands for a public field of one of the errors that the steps took, innermost first, and `{{` and `}}` stand for braces. If none of them has that public field, the category's message is used, even if an error that was passed over has it. It's also used if the rule has no message. A name is read exactly as it's written, spaces included, and a misspelled one isn't reported. Values are inserted as they are, so escape the message for wherever you show it.

A rule that allows a retry may also give these. All times are whole milliseconds.

| Field | What it holds | Default |
|-|-|-|
| `attempt_limit` | The most attempts, counting the first. It's at least 1. | No limit |
| `first_wait_ms` | The wait after one attempt, which doubles with each further one. It can't be negative. | 0 |
| `longest_wait_ms` | Where the doubling stops. It can't be below the first wait. | The first wait |

`Table(rules, otherwise)` fails with a `TableError` if a message is malformed, if an earlier rule leaves a later one nothing to match, or if two different categories have the same name. The fourth fault, `:bad_retry`, is a limit or a wait that's outside those ranges, or a rule that forbids a retry and gives a limit, or a wait above 0. Building a table compares every pair of rules, so build a table once and keep it.

## Verdicts
`table.classify(error)` can't fail. Its time grows with the number of errors times the number of rules, and it has no limit on depth.

| Field | What it holds |
|-|-|
| `category` | That of the branch with the highest severity. In a tie, a rule that forbids a retry wins, then the earlier rule, and then the earlier branch. |
| `message` | That branch's message. This is the only field that's meant for the public. |
| `can_retry` | Whether every branch allows a retry. A milder branch can forbid one, so don't write "try again" in a message. Limits and waits don't change it, so use a plan in a retry loop. |
| `cause` | The `kind`, `code` and `path` of the error that matched the rule's last step, or of the end of the branch if there are no steps. |
| `rule_index` | That rule's position in your list, or none for `otherwise`. |

## Plans
`table.plan(error, attempts, time_left_ms)` says whether to try again, and after how long. `attempts` includes the one that just failed, and counts as 1 if it's less. The time left is optional. Planning doesn't sleep, read a clock or add randomness, so add any jitter to the wait yourself. It can't fail, and takes about as long as a verdict.

A branch's wait is the largest of its rule's wait and those that the errors on it ask for. A request counts even if the rule didn't match that error, and even if it exceeds the rule's longest wait. So a server can ask for a wait of years: give the time left if you can't wait that long. An opaque error's own request counts, but none beneath it does.

The plan's `action` is the first of these that applies.

| Action | When | The branch that's responsible |
|-|-|-|
| `:forbidden` | Some branch doesn't allow a retry. | One that forbids it |
| `:out_of_attempts` | The attempts have reached some branch's limit. | One that has reached its limit |
| `:out_of_time(wait_ms)` | The longest of the branches' waits is as much as the time left, or more. You could queue the work for after that wait. | One with that wait |
| `:retry(wait_ms)` | Otherwise. It gives the longest of the branches' waits. | One with that wait |

The plan's `cause` and `rule_index` are what a verdict would give on that branch. Among several it takes the most severe, with ties broken as for a verdict. The cause is the error that the rule matched, which needn't be the one that asked for the wait.

Here's a retry loop. demo/retry.stet is a whole program around it, which `stet run demo/retry.stet` runs.

```stet
import local/errortable { Error, Plan, Table }
import tasks

type GaveUp { error: Error, plan: Plan }

// Calls `attempt` with 1, 2 and so on, until it succeeds or the plan is to give up.
fn with_retries<T>(table: Table, budget: Duration, attempt: fn(Int) -> T fails Error) -> T {
  deadline = Clock.monotonic() + budget
  var attempts = 0
  loop {
    attempts += 1
    return attempt(attempts) catch error {
      plan = table.plan(error, attempts, time_left_ms: (deadline - Clock.monotonic()).ms())
      :retry(wait_ms) = plan.action else fail GaveUp { error, plan }

      // A sleep ends early if the task is canceled, and trying again then would be too soon.
      if tasks.sleep(Duration.from_ms(wait_ms)) != :woke { fail GaveUp { error, plan } }
      continue
    }
  }
}
```

## Parts
One 400 in a batch forbids retrying all of it, but you may still resend the other items. To ask about one *part* of a failure, give the whole error and the part's path, as you would to `cause_at`. Don't pull the part out and ask about it alone, since that loses its wrappers, and a timeout beneath a payment would look safe to retry.

| Call | What it gives |
|-|-|
| `table.classify_part(error, path)` | The part's verdict, or none |
| `table.plan_part(error, path, attempts, time_left_ms)` | Its plan, or none. `attempts` counts those made for that part, and the time left is optional. |

- The answer is worked out as above, from just the branches that go through the part. So its causes and its wrappers count, with their public fields and the waits that they ask for, and nothing beside them does.
- The `cause` may be one of the wrappers. Its path starts at the top of the whole error.
- The empty path gives the answer for the whole.
- A path that leads to no error gives none. So does one that goes beneath an opaque error, although `cause_at` would follow it. Ask about the opaque error itself.
- The time depends on the rules, the part and the number of its wrappers. It doesn't depend on the items beside them, or on the number or size of any fields, except those that a verdict's message shows.

**Keep a batch flat,** with each item as a cause of the same error. If you instead bundle each new item with all of the earlier ones, as in `error = Error("join").caused_by(error).caused_by(item)`, an item gets a wrapper for each later one. Asking about every item then takes time that grows with the square of their number: plans for 20,000 take 10 s or more, where a flat batch takes under 0.1 s.

Here's how to pick the items to resend, from a batch that has a cause for each item that failed. An item that's out of time is listed apart, with its own wait, so that you can queue it without delaying the others. A batch that's opaque, or has no causes, gets the plan for the whole instead. demo/resend.stet is a whole program around this.

```stet
import local/errortable { Error, Plan, Table }

// A batch that's opaque, or has no causes, has to be handled as a whole, by its own plan.
type Resend = whole(Plan) | items(Items)

// Each position is among the batch's causes.
data Items {
  // The items to resend now, and one wait that's long enough for all of them.
  positions: List<Int> = [],
  wait_ms: Int = 0,
  // The items that are out of time, each with its own wait.
  to_queue: List<LateItem> = [],
}

data LateItem { position: Int, wait_ms: Int }

fn items_to_resend(table: Table, batch: Error, attempts: Int, time_left_ms: Int) -> Resend {
  if batch.is_opaque or batch.causes.is_empty() {
    return :whole(table.plan(batch, attempts, time_left_ms))
  }

  var items = Items {}
  for position in 0..batch.causes.size {
    // Passing just batch.causes[position] to `plan` would lose the batch's own kind and wait.
    plan = table.plan_part(batch, [position], attempts, time_left_ms)
      else panic("each item of a batch that isn't opaque has a plan")
    match plan.action {
      :retry(wait_ms) => {
        items.positions.push(position)
        items.wait_ms = max(items.wait_ms, wait_ms)
      }
      :out_of_time(wait_ms) => items.to_queue.push(LateItem { position, wait_ms })
      :out_of_attempts | :forbidden => {}
    }
  }

  :items(items)
}
```

If the batch is itself wrapped, still pass the top error, and put the batch's path before each position. Handle it as a whole if any of those wrappers is opaque.

## What's proved
These hold for every error and every list of rules. A rule *mentions* an error if any of its steps matches that error. In src/proofs, laws.stet, calls.stet, plan_laws.stet and part_laws.stet have the laws that relate several calls, and the other claims are on the functions themselves.

**Building an error**
- Each call sets just what it says, and leaves the rest of the error alone, including the order of its other public fields. Setting a field replaces any field of that name, whether that was public or private.
- A field only becomes public if you name it in `with_public`. No call takes opacity away, and nothing moves up from a cause.

**Building a table**
- A table is accepted exactly when it has none of the four faults under "Rules", and a refusal names one that's really there.
- A rule is refused as unreachable only if one earlier rule matches every branch that it could.
- The table has your rules in your order, each with its own pattern, category, decision, message, limit and waits.

**A verdict**
- Every error gets one. No call in the package panics, overflows the stack or loops forever.
- Each branch gets the first rule that matches it, and the verdict has the category of the most severe of those rules, with ties broken as above.
- A retry is allowed exactly when every branch's rule allows it, and never if a branch matches no rule.
- A bundle is never less severe, or easier to retry, than it would be with just one of its causes.
- If a bundle isn't opaque and no rule mentions it, it can be retried exactly when each of its causes could be alone.
- The cause is on the branch that gave the category. It's the error that matched the rule's last step, or the end of the branch if there are no steps. `cause_at` finds it by its path, which never passes through an opaque error.
- The message is that rule's, filled from the public fields of just the errors that its steps take on that branch, as "Rules" describes, innermost first. If the rule has none, or a field isn't there, it's the category's.
- Private fields, and whatever is beneath an opaque error, have no effect on any part of a verdict, including its message. That stays true whatever calls come later, and however the error is wrapped or bundled.
- Adding wrappers, at any depths, changes neither the category nor `can_retry`, if they aren't opaque and no rule mentions them.
- No part of a verdict depends on the rules' limits and waits, or on the waits that errors ask for.

**A plan**
- Every error gets one, for any number of attempts and any time left. Planning uses no port, so it can't sleep, read a clock or draw a random number.
- The action is the first of the four that applies. Its wait is exactly the longest of the branches' waits, with the doubling worked out as if numbers had no limit.
- It has the cause and the rule of the most severe branch that's responsible, with ties broken as for a verdict.
- It's only a retry if each branch matches one of your rules, and the first one that it matches allows a retry and hasn't reached its limit. The wait is then at least each of those rules' waits, never negative, and less than any time left that you gave.
- Its wait is never less than an error asked for, wherever that error is, unless it's beneath an opaque one.
- It's forbidden exactly when the verdict doesn't allow a retry.
- Whatever is beneath an opaque error has no effect on any part of a plan. That stays true whatever calls come later, and however the error is wrapped or bundled.

**A part**
- It gets a verdict and a plan exactly when its path leads to an error that isn't beneath an opaque one. The empty path gives the whole's.
- Its verdict and plan are worked out as a whole error's are, but from just the branches that go through the part.
- It's only retried if each of those branches, wrappers included, matches one of your rules, and the first one that it matches allows a retry.
- Its plan is only a retry if none of those rules has reached its limit. The wait is then at least each of their waits, never negative, and less than any time left that you gave.
- Its wait is never less than was asked for by one of its wrappers, by itself, or by one of its causes that isn't beneath an opaque error.
- Its plan is forbidden exactly when its verdict doesn't allow a retry.
- Whatever is beside it, or beside its wrappers, has no effect on either answer, so long as it stays at the same path.
- `cause_at` finds its verdict's cause from the top of the whole error. That's a wrapper of the part, the part itself or an error beneath it.
- If its verdict has the rule and the cause that it would have without its wrappers, it has the same message too. So a wrapper can't then replace a field, or supply one that's missing.
- Private fields, and whatever is beneath an opaque error, have no effect on either answer, or on whether there is one. Limits and waits have no effect on its verdict.
- Adding wrappers above it or within it changes neither its verdict's category nor its `can_retry`, if they aren't opaque and no rule mentions them.

## Where the proofs stop
- They assume that memory doesn't run out, and that Stet's standard library meets its own claims.
- They can't tell whether what you marked public is safe to show. That goes for your rules' and categories' messages too.
- The rules on adding wrappers are about verdicts, and not plans. A new wrapper that asks for a wait can delay a retry, or turn it into `:out_of_time`.
- If a table has several faults, they don't say which one is reported.
- `stet add` reports one loop that may not terminate, because it doesn't try a package's claims. That's the loop in `outline_beneath`, which is proved to end. To have your own build prove it, write `must terminate` in your program, or run `stet prove deps`.

None of the rules above relies on a check at run time.

## What's only tested
- Time and memory. Errors that are a million deep and a million wide are classified and planned for with 100 rules, which takes about 1 s each and 500 MB.
- That a part's time doesn't grow with the items beside it, or with fields that its answer doesn't show. With five rules, a plan and a verdict for each of 100,000 items take about 0.1 s in all, even if the batch names them in public fields, and those for a part that's a million deep take about 0.4 s.
- The defaults: a rule forbids a retry and has no message, limit or wait, an error has no code, and a plan has no limit on time, unless you say otherwise.
- That your code can't change an error except by the calls above, or print or encode its private fields by accident.
- The wording of a `TableError`, and the demos, including the retry loop and the picking of items above.

Three times grow with the square of a size, and were only measured by hand. A plan for each of 20,000 items that were joined one by one takes about 11 s in all. Building a table takes about 0.5 s for 10,000 rules, and 16 s for 50,000. Making each of an error's public fields private takes about 0.6 s for 10,000 fields.

The tests also check the proved rules a second way, in case a claim is wrong. Verdicts and plans, for whole errors and for each of their parts, are compared with a slow, plain version on random errors and tables, and the calls that build an error are compared with a plain record.
