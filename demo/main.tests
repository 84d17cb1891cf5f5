test "the workers count every prime once" {
  expect main() succeeds
  expect Console.print.calls.map(call => call.args.t) == ["There are 9592 primes below 100000."]
  expect Log.line.calls.size == 1
}
