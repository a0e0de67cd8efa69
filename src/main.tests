// These tests run the real main on a simulated machine.
import server/scenarios { CommandResult, run_command, start_command }
import ./model

type Small = Int where 1 <= it <= 3
type Limit = Int where 1 <= it <= 10

fn with_tool(scene: fn()) { scenarios.run(main, autostart: false, scene) }

fn equalities(arguments: Str) -> List<Text> {
  outcome = run_command(arguments)
  expect outcome.exit_code == 0 and outcome.stderr == ""
  outcome.stdout.lines().filter(line => not line.starts_with("#")).map(line => "{line}")
}

fn up_to(lines: [Text], last: Int) -> List<Text> {
  lines.filter(line => (line.cut(' ').0.to_int() else panic("it starts with a sum")) <= last)
}

fn expect_refusal(arguments: Str, message: Str) {
  outcome = run_command(arguments)
  expect outcome.exit_code == 2 and outcome.stdout == ""
  expect outcome.stderr.contains(message)
}

test "finds 1729, and says what it searched" with scenarios {
  with_tool(() => {
    expect run_command("3 2 24") == CommandResult {
      stdout: """
        1729 = 1^3 + 12^3 = 9^3 + 10^3
        4104 = 2^3 + 16^3 = 9^3 + 15^3
        13832 = 2^3 + 24^3 = 18^3 + 20^3 (scaled by 2)
        # Equalities: 3, of which scaled copies: 1
        # Fully searched: sums from 1 to 27648, with bases up to 24
        # Complete for bases of any size: sums from 1 to 15625

        """,
    }
  })
}

test "the limit is inclusive" with scenarios {
  with_tool(() => {
    expect equalities("3 2 11") == []
    expect equalities("3 2 12") == ["1729 = 1^3 + 12^3 = 9^3 + 10^3"]
  })
}

test "the sides may have different numbers of terms" with scenarios {
  with_tool(() => {
    expect equalities("3 3 6 --against 1") == ["216 = 3^3 + 4^3 + 5^3 = 6^3"]
    expect equalities("2 1 10 --against 2")
      == ["25 = 5^2 = 3^2 + 4^2", "100 = 10^2 = 6^2 + 8^2 (scaled by 2)"]
  })
}

test "matches the model, and a higher limit adds nothing to the range that's called complete" (
  exponent: Small,
  left: Small,
  right: Small,
  limit: Limit,
) with scenarios {
  with_tool(() => {
    arguments = "{exponent} {left} {limit} --against {right}"
    found = equalities(arguments)
    expect found == model.lines(exponent, left, right, limit)

    complete_to =
      run_command(arguments).stdout.words().last()?.to_int() else panic("it ends with a sum")
    expect up_to(found, complete_to)
      == up_to(model.lines(exponent, left, right, limit + 3), complete_to)
  })
}

test "--from and --to are inclusive" with scenarios {
  with_tool(() => {
    expect equalities("3 2 24 --from 1729 --to 4104").size == 2
    expect equalities("3 2 24 --from 1730 --to 4103") == []
    expect run_command("3 2 12 --from 3000 --to 99999999999999999999999").stdout == """
      # Equalities: 0, of which scaled copies: 0
      # Fully searched: sums from 3000 to 3456, with bases up to 12

      """
  })
}

// The closing lines of a search whose whole range is complete.
fn closing(count: Int, scaled: Int, first: Int, last: Int, limit: Int) -> Text {
  """
    # Equalities: {count}, of which scaled copies: {scaled}
    # Fully searched: sums from {first} to {last}, with bases up to {limit}
    # Complete for bases of any size: sums from {first} to {last}

    """
}

fn expect_output(arguments: Str, stdout: Text) {
  expect run_command(arguments) == CommandResult { stdout }
}

test "with --to, a high limit needs no memory, and is still the one that's printed" with scenarios {
  with_tool(() => {
    (billion, trillion) = (1_000_000_000, 1_000_000_000_000)
    expect_output(
      "3 2 {billion} --to 2000",
      "1729 = 1^3 + 12^3 = 9^3 + 10^3\n" + closing(1, 0, 1, 2000, billion),
    )
    expect_output(
      "3 1 {trillion} --against 3 --to 216",
      "216 = 6^3 = 3^3 + 4^3 + 5^3\n" + closing(1, 0, 1, 216, trillion),
    )
    expect_output("3 1 {trillion} --against 3 --to 215", closing(0, 0, 1, 215, trillion))
    expect_output(
      "3 2 {billion * billion} --from 4104 --to 14000 --memory 7M",
      "4104 = 2^3 + 16^3 = 9^3 + 15^3\n13832 = 2^3 + 24^3 = 18^3 + 20^3 (scaled by 2)\n"
        + closing(2, 1, 4104, 14000, billion * billion),
    )

    // Only the base 1 is of use in these. The second limit's power would take 8 megabytes.
    expect_output("10 2 {billion} --from 500 --to 1000", closing(0, 0, 500, 1000, billion))
    expect_output(
      "1000000 2 {Int.max_value()} --to 1000 --memory 16M",
      closing(0, 0, 1, 1000, Int.max_value()),
    )
  })
}

test "--to never raises the limit" with scenarios {
  with_tool(() => {
    expect_output(
      "3 2 20 --to 14000",
      """
        1729 = 1^3 + 12^3 = 9^3 + 10^3
        4104 = 2^3 + 16^3 = 9^3 + 15^3
        # Equalities: 2, of which scaled copies: 0
        # Fully searched: sums from 1 to 14000, with bases up to 20
        # Complete for bases of any size: sums from 1 to 9261

        """,
    )
  })
}

test "--to loses none of the model's equalities, even if it's at or beside a power" (
  exponent: Small,
  left: Small,
  right: Small,
  limit: Limit,
  base: Limit,
  beyond: Small,
) with scenarios {
  with_tool(() => {
    last = max(base.pow(exponent) + beyond - 2, 1)
    expect equalities("{exponent} {left} {limit} --against {right} --to {last}")
      == up_to(model.lines(exponent, left, right, limit), last)
  })
}

test "with --to, a refusal asks for what the largest useful base needs" with scenarios {
  with_tool(() => {
    (exponent, root, last) = each((2, 100_000_000, 10_000_000_000_000_001), (1 << 40, 1, 99))
    refusal = run_command("{exponent} 2 {root}")
    expect refusal.exit_code == 2 and refusal.stderr.contains("needs --memory")
    expect run_command("{exponent} 2 {Int.max_value()} --to {last}") == refusal
  })
}

test "a sum with a few ways gets no warning, even with the least budget" with scenarios {
  with_tool(() => {
    lines = """
      27000 = 30^3 = 4^3 + 6^3 + 10^3 + 11^3 + 29^3
      27000 = 30^3 = 4^3 + 8^3 + 12^3 + 14^3 + 28^3 (scaled by 2)
      27000 = 30^3 = 3^3 + 9^3 + 9^3 + 18^3 + 27^3 (scaled by 3)
      27000 = 30^3 = 8^3 + 8^3 + 13^3 + 16^3 + 27^3
      27000 = 30^3 = 1^3 + 6^3 + 15^3 + 18^3 + 26^3
      27000 = 30^3 = 4^3 + 11^3 + 13^3 + 18^3 + 26^3
      27000 = 30^3 = 7^3 + 14^3 + 15^3 + 17^3 + 25^3
      27000 = 30^3 = 1^3 + 2^3 + 10^3 + 23^3 + 24^3
      27000 = 30^3 = 4^3 + 6^3 + 9^3 + 23^3 + 24^3
      27000 = 30^3 = 8^3 + 10^3 + 18^3 + 18^3 + 24^3 (scaled by 2)
      27000 = 30^3 = 9^3 + 12^3 + 12^3 + 22^3 + 23^3
      27000 = 30^3 = 1^3 + 10^3 + 18^3 + 20^3 + 23^3
      27000 = 30^3 = 12^3 + 16^3 + 16^3 + 17^3 + 23^3
      27000 = 30^3 = 6^3 + 14^3 + 14^3 + 22^3 + 22^3 (scaled by 2)
      27000 = 30^3 = 4^3 + 15^3 + 17^3 + 20^3 + 22^3
      27000 = 30^3 = 12^3 + 15^3 + 15^3 + 21^3 + 21^3 (scaled by 3)

      """
    expect_output(
      "3 1 30 --against 5 --from 27000 --memory 7M",
      lines + closing(16, 5, 27000, 27000, 30),
    )
  })
}

test "--verbose shows that classes are discarded" with scenarios {
  with_tool(() => {
    // This budget allows one worker, so the split is the same on any machine.
    expect run_command("4 1 200 --against 2 --memory 7M --verbose").stderr
      == "searching 2 of the 2 remainder classes\nsearching 6 of the 26 remainder classes\n"

    // Two fifth powers leave only 0, 1, 2, 9 or 10.
    expect run_command("5 1 800 --against 4 --from {Int(800).pow(5)} --verbose").stderr
      == "searching 5 of the 11 remainder classes\n"
  })
}

test "a question that makes no sense is refused" with scenarios {
  with_tool(() => {
    expect_refusal("3 2", "LIMIT")
    expect_refusal("0 2 12", "EXPONENT")
    expect_refusal("3 0 12", "at least 1")
    expect_refusal("3 2 -12", "at least 1")
    expect_refusal("3 2 12 --against 0", "at least 1")
    expect_refusal("3 2 12 --from 0", "whole number from 1 up")
    expect_refusal("3 2 12 --to 1e9", "whole number from 1 up")
    expect_refusal("3 2 12 --from 10 --to 9", "--from is above the last sum, 9")
    expect_refusal("3 2 12 --from 3457", "--from is above the last sum, 3456")
    expect_refusal("3 2 1000000000 --from 2001 --to 2000", "--from is above the last sum, 2000")
    expect_refusal("3 2 12 --memory lots", "has to be a size")
  })
}

test "a question that can't fit in the budget is refused, with the memory that it needs"
    with scenarios {
  with_tool(() => {
    expect_refusal("3 2 12 --memory 1M", "equal-sums: this search needs --memory 7M or more\n")
    expect equalities("3 2 12 --memory 7M").size == 1
    expect_refusal("281474976710655 9223372036854775807 9223372036854775807", "needs --memory")
  })
}

test "a reader that goes away ends the tool with 141" with scenarios {
  with_tool(() => {
    process = start_command("3 2 12")
    process.close_output()
    expect process.wait_for_exit(1m) == 141
  })
}
