// Times the built program on large and hostile schemas.

import onespelling { Layout }

fn numbered(count: Size, piece: fn(Int) -> Text) -> Text { List.filled_by(count, piece).join("\n") }

// `outcome` is "accepted", or a part of the error.
fn expect_within(allowed: Duration, outcome: Str, text: Str, includes: Map<Text, Text> = Map()) {
  start = Clock.monotonic()
  found: Text = {
    _ = Layout.from_schema(text, includes)
    "accepted"
  } catch error {
    error.problem
  }

  time = Clock.monotonic() - start
  report = "{text.size} bytes of schema took {time}: {found.first_bytes(100)}"
  if not found.contains(outcome) or time >= allowed { panic("{report}") }
  Console.print(report)
}

// These have to take less than a second.
fn check_promised_times() {
  doubling = numbered(60, n => "struct S{n} \{ a:S{n + 1}; b:S{n + 1}; }")
  expect_within(
    1s,
    "exceeds",
    "{doubling} struct S60 \{ a:byte; } table T \{ a:[S0]; } root_type T;",
  )
  expect_within(1s, "expected a name", "table T \{ a:" + "[".repeat(1_000_000))

  ints = numbered(19, n => "a{n}:int;")
  ring = numbered(2000, n => "table T{n} \{ {ints} next:[T{(n + 1) % 2000}]; }")
  expect_within(1s, "accepted", "{ring} root_type T0;")
}

// These would overflow the stack if they were read by plain recursion.
fn check_long_chains() {
  brackets = "[".repeat(1_000_000) + "int" + "]".repeat(1_000_000)
  expect_within(20s, "64 levels", "table T \{ a:{brackets}; } root_type T;")

  structs = numbered(200_000, n => "struct S{n} \{ a:S{n + 1}; }")
  expect_within(20s, "64 levels", "{structs} struct S200000 \{ a:byte; } table T \{} root_type T;")

  var files = Map<Text, Text>()
  for n in 0..200_000 { files["{n}"] = "include '{(n + 1) % 200_000}';" }
  expect_within(20s, "accepted", "include '0'; table T \{} root_type T;", files)
}

// Each of these would take minutes if an include paid for the name of its folder.
fn check_long_folders() {
  for folder in ["a".repeat(1_000_000), "a/".repeat(500_000) + "a"] {
    lines = numbered(100_000, n => "include 'x{n}/../near'; include 'far';")
    files = Map.of_pairs([("{folder}/all", lines), ("{folder}/near", "table T \{}"), ("far", "")])
    expect_within(20s, "accepted", "include '{folder}/all'; root_type T;", files)
  }
}

// Without the limit, each of those that's refused would take minutes or many gigabytes.
fn check_expansion() {
  levels = numbered(61, n => "struct S{n} \{ a:S{n + 1}; }")
  largest = "struct S \{ a:[S0:65535]; } {levels} struct S61 \{ a:byte; } root_type T;"
  expect_within(60s, "accepted", "{largest} table T \{ a:[S]; }")
  expect_within(20s, "limit", "{largest} table T \{ {numbered(300, n => "a{n}:[S];")} }")

  long_name = "namespace {"a".repeat(1_000_000)}; root_type T0;"
  expect_within(20s, "limit", "{long_name} {numbered(100_000, n => "table T{n} \{}")}")
  expect_within(20s, "limit", "{long_name} table T0 \{ {numbered(30_000, n => "a{n}:int;")} }")

  deep_name = "namespace a{".a".repeat(500_000)}; root_type T;"
  expect_within(20s, "limit", "table X \{} {deep_name} table T \{ a:X; }")
}

// This is the slowest short schema that's been found within the limit, which README.md describes.
fn check_slowest_short_schema() {
  levels = numbered(63, n => "struct S{n} \{ a:S{n + 1}; }")
  tables = numbered(1130, n => "table T{n} \{ a:S0; }")
  expect_within(60s, "accepted", "{levels} struct S63 \{ a:[long:8191]; } {tables} root_type T0;")
}

fn main() {
  check_promised_times()
  check_long_chains()
  check_long_folders()
  check_expansion()
  check_slowest_short_schema()
}
