import errortable { Error, Plan, Rule, Table, Verdict }
import ./fixtures { batch_table, bug, busy, rejected, table_for, unsure, upload_rule }
import ./helpers {
  batch_of, by_rule, chain_of, http, http_at, kind_at, payment_for, timed_out, upload_of,
  verdict_of,
}

fn classify(error: Error, path: [Int]) -> Verdict? { batch_table().classify_part(error, path) }

fn plan(error: Error, path: [Int], attempts: Int, time_left_ms: Int? = none) -> Plan? {
  batch_table().plan_part(error, path, attempts, time_left_ms)
}

fn photos() -> Error {
  upload_of([http("503"), http("400"), Error("timeout")]).with_public("bucket", "photos")
}

fn upload_with_folder(take more: List<Error>) -> Error {
  folder = Error("folder").caused_by_all([Error("timeout"), http("503")]).caused_by_all(more)
  upload_of([http("400"), folder])
}

test "a part can be retryable when the whole isn't" {
  expect classify(photos(), [0])
    == Verdict { ..verdict_of(busy, true, 2, http_at("503", [0])), message: "photos is busy." }
  expect classify(photos(), [1]) == verdict_of(rejected, false, 1, http_at("400", [1]))
  expect classify(photos(), [2]) == verdict_of(busy, true, 3, kind_at("timeout", [2]))
}

test "the empty path gives the verdict on the whole" {
  expect classify(photos(), []) == batch_table().classify(photos())
  expect classify(photos(), [])
    == Verdict { ..verdict_of(busy, false, 2, http_at("503", [0])), message: "photos is busy." }
}

const stray_paths: List<List<Int>> = [[3], [-1], [0, 0], [Int.max_value()], [Int.min_value()]]

test "a path that leads to no error gives no verdict" {
  expect classify(photos(), each(stray_paths)) is none
}

test "a timeout beneath a payment isn't safe to retry, even when it's asked about alone" {
  payment = chain_of(["payment", "timeout"]).with_public("order", "17")
  batch = batch_of([Error("timeout"), payment])
  expect classify(batch, [0]) == verdict_of(busy, true, 3, kind_at("timeout", [0]))

  paths: List<List<Int>> = [[1], [1, 0]]
  path = each(paths)
  unpaid = verdict_of(unsure, false, 0, kind_at("timeout", [1, 0]))
  expect classify(batch, path) == Verdict { ..unpaid, message: "Check order 17." }

  private = batch_of([Error("timeout"), payment.with_private("order", "17")])
  expect classify(private, path) == unpaid
}

test "the message for a payment inside another names its own order" {
  outer = each(payment_for("16"), Error("payment"))
  payments = outer.caused_by_all([timed_out(payment_for("17")), timed_out(payment_for("18"))])
  second = verdict_of(unsure, false, 0, kind_at("timeout", [1, 0]))
  expect classify(payments, [1]) == Verdict { ..second, message: "Check order 18." }

  first = verdict_of(unsure, false, 0, kind_at("timeout", [0, 0]))
  expect classify(payments, [0]) == Verdict { ..first, message: "Check order 17." }
  expect batch_table().classify(payments) == Verdict { ..first, message: "Check order 17." }
}

test "a part that's a bundle is as bad as its worst branch" {
  expect classify(upload_with_folder([]), [1]) == verdict_of(busy, true, 2, http_at("503", [1, 1]))

  corrupt = upload_with_folder([Error("corrupt")])
  expect classify(corrupt, [1]) == verdict_of(bug, false, none, kind_at("corrupt", [1, 2]))
  expect classify(each(upload_with_folder([]), corrupt), [1, 0])
    == verdict_of(busy, true, 3, kind_at("timeout", [1, 0]))
}

test "a part's cause may be one of its wrappers" {
  batch = batch_of([http("400"), chain_of(["import", "disk"])])
  expect classify(batch, [1, 0]) == verdict_of(rejected, false, 4, kind_at("import", [1]))
  expect classify(Error("import").caused_by_all([Error("disk"), Error("disk")]), [1])
    == verdict_of(rejected, false, 4, kind_at("import", []))
}

test "an opaque part gets a verdict, but no path beneath it does, whatever is there" {
  vendor = each(http("503"), http("503").caused_by(each(http("400"), Error("timeout"))))
  upload = upload_of([http("400"), vendor.as_opaque()])
  expect classify(upload, [1]) == verdict_of(busy, true, 2, http_at("503", [1]))
  expect classify(upload, [1, 0]) is none
  expect classify(upload.as_opaque(), [1]) is none
}

test "each part has its own plan, for its own attempts" {
  unavailable = http_at("503", [0])
  expect plan(photos(), [0], each(1, 0, Int.min_value())) == by_rule(:retry(100), 2, unavailable)
  expect plan(photos(), [0], 2) == by_rule(:retry(200), 2, unavailable)
  expect plan(photos(), [0], 3) == by_rule(:out_of_attempts, 2, unavailable)
  expect plan(photos(), [1], 1) == by_rule(:forbidden, 1, http_at("400", [1]))
  expect plan(photos(), [2], 3) == by_rule(:retry(50), 3, kind_at("timeout", [2]))
}

test "the empty path gives the plan for the whole" {
  expect batch_table().plan_part(photos(), [], 1) == batch_table().plan(photos(), 1)
  expect plan(photos(), [], 1) == by_rule(:forbidden, 1, http_at("400", [1]))
}

test "a path that leads to no error gives no plan" {
  expect plan(photos(), each(stray_paths), 1) is none
}

test "a part waits as long as its wrappers ask, but not as long as another item does" {
  upload =
    upload_of([http("503"), http("503").with_requested_wait(60_000)]).with_requested_wait(2_000)
  expect plan(upload, [0], 1, 5_000) == by_rule(:retry(2_000), 2, http_at("503", [0]))
  expect plan(upload, [1], 1, 5_000) == by_rule(:out_of_time(60_000), 2, http_at("503", [1]))

  batch = batch_of([http("400"), upload]).with_requested_wait(3_000)
  expect plan(batch, [1, 0], 1) == by_rule(:retry(3_000), 2, http_at("503", [1, 0]))
}

test "a part that's a bundle waits for its slowest branch" {
  expect plan(upload_with_folder([]), [1], 1) == by_rule(:retry(100), 2, http_at("503", [1, 1]))
}

test "a part's plan may name one of its wrappers" {
  batch = batch_of([http("400"), chain_of(["import", "timeout"]), chain_of(["import", "disk"])])
  expect plan(batch, [2, 0], 1) == by_rule(:forbidden, 4, kind_at("import", [2]))
}

test "an opaque part gets a plan, but no path beneath it does" {
  vendor = http("503").as_opaque().caused_by(Error("timeout").with_requested_wait(60_000))
  upload = upload_of([http("400"), vendor])
  expect plan(upload, [1], 1) == by_rule(:retry(100), 2, http_at("503", [1]))
  expect plan(upload, [1, 0], 1) is none
}

test "a batch that's opaque, or has no causes, has no answer for an item" {
  opaque = Error(each("timeout", "upload")).as_opaque().caused_by_all([http("503"), http("503")])
  batch = each(opaque, Error("timeout"))
  expect classify(batch, [0]) is none
  expect plan(batch, [0], 1, 5_000) is none
}

test "an item with an empty code isn't treated as one with no code" {
  table = table_for(Rule { pattern: [:code("")], category: busy, can_retry: true })
  batch = batch_of([http(""), Error("http")])
  expect table.classify_part(batch, [0]) == verdict_of(busy, true, 0, http_at("", [0]))
  expect table.classify_part(batch, [1]) == verdict_of(bug, false, none, kind_at("http", [1]))
}

test "with no time left, a part is still forbidden or out of attempts first" {
  table = table_for(upload_rule)
  upload = upload_of([Error("corrupt"), http("503")])
  expect table.plan_part(upload, [0], 1, -1)
    == Plan { action: :forbidden, cause: kind_at("corrupt", [0]), rule_index: none }
  expect table.plan_part(upload, [1], 1, -1) == by_rule(:out_of_time(100), 0, http_at("503", [1]))
  expect table.plan_part(upload, [1], 3, -1) == by_rule(:out_of_attempts, 0, http_at("503", [1]))
}

test "an opaque part has its own field and wait, and not those beneath it" {
  table = table_for(upload_rule)
  secret = Error("timeout").with_public("bucket", "secret").with_requested_wait(60_000)
  vault = http("503").as_opaque().with_public("bucket", "vault").with_requested_wait(3_000)
  upload = upload_of([http("503"), vault.caused_by(secret)])
    .with_public("bucket", "photos")
    .with_requested_wait(2_000)

  expect table.classify_part(upload, [0])?.message == "photos is busy."
  expect table.plan_part(upload, [0], 1, 3_000)?.action == :retry(2_000)
  expect table.classify_part(upload, [1])?.message == "vault is busy."
  expect table.plan_part(upload, [1], 1, 3_000)?.action == :out_of_time(3_000)
}

test "with no rules, a part's cause is the end of its first branch" {
  table = Table([], otherwise: bug)
  folder = Error("folder").caused_by_all([chain_of(["write", "disk"]), Error("timeout")])
  batch = batch_of([Error("timeout"), folder])
  cause = kind_at("disk", [1, 0, 0])
  expect table.classify_part(batch, [1]) == verdict_of(bug, false, none, cause)
  expect table.plan_part(batch, [1], 1) == Plan { action: :forbidden, cause, rule_index: none }
}
