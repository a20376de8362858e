import ../tests/helpers { chain_of }
import ./errors { Error }
import ./outline { outline_of }

const slow_write: List<Step> = [:kind("write"), :kind("timeout")]

fn matches_chain(pattern: [Step], error: Error) -> Bool {
  matches_by_line(pattern, outline_of(error).lines).last() == true
}

test "a step matches a kind, a code or both" {
  error = Error("http", "503")
  expect matches_chain([each(:kind("http"), :code("503"), :kind_and_code("http", "503"))], error)
  expect not matches_chain([each(:kind("HTTP"), :kind("503"), :code("http"), :code("50"))], error)
  expect not matches_chain([:kind_and_code("http", "404")], error)
  expect not matches_chain([:kind_and_code("smtp", "503")], error)
  expect not matches_chain([:code("")], Error("http"))
}

test "other errors can come before, between and after the steps" {
  expect matches_chain(slow_write, chain_of(["write", "timeout"]))
  expect matches_chain(slow_write, chain_of(["job", "write", "tls", "timeout", "socket"]))
}

test "steps match in order, and each needs an error of its own" {
  expect not matches_chain(slow_write, chain_of(["timeout", "write"]))
  expect not matches_chain([:kind("retry"), :kind("retry")], chain_of(["retry", "timeout"]))
  expect not matches_chain([:kind("http"), :code("503")], Error("http", "503"))
}

test "a match never spans two branches" {
  batch = Error("batch").caused_by_all([chain_of(["write", "full"]), chain_of(["read", "timeout"])])
  expect matches_by_line(slow_write, outline_of(batch).lines) == [false, false, false, false, false]
}

test "a wrapper above a bundle counts for each branch" {
  write = Error("write").caused_by_all([Error("timeout"), Error("full"), Error("timeout")])
  expect matches_by_line(slow_write, outline_of(write).lines) == [false, true, false, true]
}
