import errortable { Error, Plan, Rule, Table }
import ./fixtures { bug, busy, rejected }
import ./helpers { batch_of, by_rule, chain_of, http, http_at, kind_at }

const retried = Rule { pattern: [], category: busy, can_retry: true }

const rules: List<Rule> = [
  Rule { pattern: [:code("400")], category: rejected },
  Rule { ..retried, pattern: [:code("429")], attempt_limit: 10, first_wait_ms: 1_000 },
  Rule {
    ..retried,
    pattern: [:kind("write"), :kind("timeout")],
    attempt_limit: 5,
    first_wait_ms: 100,
    longest_wait_ms: 500,
  },
  Rule { ..retried, pattern: [:code("503")], first_wait_ms: 200, longest_wait_ms: 30_000 },
]

const dns = Rule { ..retried, pattern: [:kind("dns")] }

fn table_with(more: [Rule]) -> Table { Table(rules + more, otherwise: bug) }

fn plan(error: Error, attempts: Int, time_left_ms: Int? = none) -> Plan {
  table_with([]).plan(error, attempts, time_left_ms)
}

fn slow_write() -> Error { chain_of(["write", "timeout"]) }

test "the wait doubles up to the longest, until the limit is reached" {
  for done, wait_ms in [100, 200, 400, 500] {
    expect plan(slow_write(), done + 1) == by_rule(:retry(wait_ms), 2, kind_at("timeout", [0]))
  }

  expect plan(slow_write(), each(5, 6)) == by_rule(:out_of_attempts, 2, kind_at("timeout", [0]))
  expect table_with([]).classify(slow_write()).can_retry
}

test "a number of attempts below 1 counts as 1" {
  attempts = each(0, -1, Int.min_value())
  expect plan(slow_write(), attempts) == by_rule(:retry(100), 2, kind_at("timeout", [0]))

  table = table_with([Rule { ..dns, attempt_limit: 1 }])
  expect table.plan(Error("dns"), attempts).action == :out_of_attempts
}

test "a plan names the mild branch that forbids a retry, where a verdict doesn't" {
  refusal = each(http("400"), http("400").with_requested_wait(10))
  batch = batch_of([http("503"), http("503"), refusal])
  verdict = table_with([]).classify(batch)
  expect verdict.category == busy and not verdict.can_retry
  expect verdict.rule_index == 3 and verdict.cause.path == [0]
  expect plan(batch, 1) == by_rule(:forbidden, 0, http_at("400", [2]))
}

test "among the branches that forbid a retry, the most severe is named" {
  batch = batch_of([http("503"), http("503"), http("400"), Error("corrupt")])
  cause = kind_at("corrupt", [3])
  expect plan(batch, 1) == Plan { action: :forbidden, cause, rule_index: none }
}

test "being forbidden comes before a limit, and a limit before the time left" {
  batch = batch_of([http("503"), slow_write()])
  expect plan(batch.caused_by(http("400")), 5, 0) == by_rule(:forbidden, 0, http_at("400", [2]))
  expect plan(batch, 5, 0) == by_rule(:out_of_attempts, 2, kind_at("timeout", [1, 0]))
  expect plan(batch, 4, each(0, -1, 1_600)) == by_rule(:out_of_time(1_600), 3, http_at("503", [0]))
  expect plan(batch, 4, 1_601) == by_rule(:retry(1_600), 3, http_at("503", [0]))
}

test "without a limit, the longest wait goes on for any number of attempts" {
  expect plan(http("503"), 8).action == :retry(25_600)
  expect plan(http("503"), each(9, 9_223_372_036_854_775_807)).action == :retry(30_000)
}

test "without a longest wait, the first one doesn't grow" {
  expect plan(http("429"), 9).action == :retry(1_000)
  expect plan(http("429"), 10).action == :out_of_attempts
}

test "a rule that only allows a retry has no limit and no wait" {
  table = table_with([dns])
  expect table.plan(Error("dns"), each(1, 1_000)).action == :retry(0)
  expect table.plan(Error("dns"), 1, time_left_ms: 0).action == :out_of_time(0)
}

test "a limit of 1 stops the plan, but not the verdict" {
  table = table_with([Rule { ..dns, attempt_limit: 1 }])
  expect table.classify(Error("dns")).can_retry
  expect table.plan(Error("dns"), 1).action == :out_of_attempts
}

test "the branch that asks for the longest wait is named, until another reaches its limit" {
  batch = batch_of([slow_write(), http("429").with_requested_wait(7_000)])
  expect plan(batch, 1) == by_rule(:retry(7_000), 1, http_at("429", [1]))
  expect plan(batch, 1, 7_001) == by_rule(:retry(7_000), 1, http_at("429", [1]))
  expect plan(batch, 1, 7_000) == by_rule(:out_of_time(7_000), 1, http_at("429", [1]))
  expect plan(batch, 5, 7_000) == by_rule(:out_of_attempts, 2, kind_at("timeout", [0, 0]))
}

fn write_through(proxy: Error) -> Error {
  Error("write").caused_by(proxy.caused_by(Error("timeout")))
}

test "a request counts even if the rule didn't match its error, and has a shorter longest wait" {
  write = write_through(Error("proxy").with_requested_wait(2_000))
  expect plan(write, 1) == by_rule(:retry(2_000), 2, kind_at("timeout", [0, 0]))
}

test "a request can't shorten the rule's wait" {
  proxy = each(
    Error("proxy").with_requested_wait(50),
    Error("proxy").with_requested_wait(-5),
    Error("proxy").with_requested_wait(2_000).with_requested_wait(50),
  )

  expect plan(write_through(proxy), 1) == by_rule(:retry(100), 2, kind_at("timeout", [0, 0]))
}

test "a request beneath the cause counts, however large it is" {
  error = http("503").caused_by(Error("proxy").with_requested_wait(Int.max_value()))
  expect plan(error, 1) == by_rule(:retry(Int.max_value()), 3, http_at("503", []))
  expect plan(error, 1, Int.max_value()).action == :out_of_time(Int.max_value())
}

test "an opaque error's own request counts, but nothing beneath it does" {
  hidden = [http("400"), http("429").with_requested_wait(60_000)]
  vendor = http("503").as_opaque().with_requested_wait(300).caused_by_all(hidden)
  expect plan(vendor, 1) == by_rule(:retry(300), 3, http_at("503", []))
  expect plan(vendor, 2) == by_rule(:retry(400), 3, http_at("503", []))
}

test "a bundle's request is on all its branches, which then tie as for a verdict" {
  batch = batch_of([http("503"), slow_write()]).with_requested_wait(5_000)
  expect plan(batch, 1) == by_rule(:retry(5_000), 2, kind_at("timeout", [1, 0]))
  expect plan(batch.caused_by(slow_write()), 1)
    == by_rule(:retry(5_000), 2, kind_at("timeout", [1, 0]))
}

test "a request isn't passed on to a sibling" {
  batch = batch_of([http("503").with_requested_wait(5_000), slow_write()])
  expect plan(batch, 1) == by_rule(:retry(5_000), 3, http_at("503", [0]))
}

test "asking for a wait doesn't make an error retryable" {
  error = each(http("400"), Error("corrupt")).with_requested_wait(10)
  expect plan(error, 1).action == :forbidden and not table_with([]).classify(error).can_retry
}
