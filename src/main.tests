// These tests run the real main on a simulated machine.
import server/scenarios { CommandResult, run_command, start_command }
import ./model

type Small = Int where 1 <= it <= 3
type Limit = Int where 1 <= it <= 10

fn with_tool(scene: fn()) { scenarios.run(main, autostart: false, scene) }

// Returns a search's lines, of either kind, without the closing ones.
fn found_lines(arguments: Str) -> List<Text> {
  outcome = run_command(arguments)
  expect outcome.exit_code == 0 and outcome.stderr == ""
  outcome.stdout.lines().filter(line => not line.starts_with("#")).map(line => "{line}")
}

fn up_to(lines: [Text], last: Int) -> List<Text> {
  lines.filter(line => (line.cut(' ').0.to_int() else panic("it starts with a sum")) <= last)
}

fn sums_of(lines: [Text]) -> List<Text> { Set.of(lines.map(line => "{line.cut(' ').0}")).keys() }

// The closing lines of a search whose whole range is complete.
fn closing(count: Int, scaled: Int, first: Int, last: Int, limit: Int) -> Text {
  """
    # Equalities: {count}, of which scaled copies: {scaled}
    # Fully searched: sums from {first} to {last}, with bases up to {limit}
    # Complete for bases of any size: sums from {first} to {last}

    """
}

fn expect_output(arguments: Str, stdout: Text) {
  expect run_command(arguments) == CommandResult { stdout }
}

fn expect_refusal(arguments: Str, message: Str) {
  outcome = run_command(arguments)
  expect outcome.exit_code == 2 and outcome.stdout == ""
  expect outcome.stderr.contains(message)
}

// Equalities

test "finds 1729, and says what it searched" with scenarios {
  with_tool(() => {
    expect run_command("3 2 24") == CommandResult {
      stdout: """
        1729 = 1^3 + 12^3 = 9^3 + 10^3
        4104 = 2^3 + 16^3 = 9^3 + 15^3
        13832 = 2^3 + 24^3 = 18^3 + 20^3 (scaled by 2)
        # Equalities: 3, of which scaled copies: 1
        # Fully searched: sums from 1 to 27648, with bases up to 24
        # Complete for bases of any size: sums from 1 to 15625

        """,
    }
  })
}

test "the limit is inclusive" with scenarios {
  with_tool(() => {
    expect found_lines("3 2 11") == []
    expect found_lines("3 2 12") == ["1729 = 1^3 + 12^3 = 9^3 + 10^3"]
  })
}

test "the sides may have different numbers of terms" with scenarios {
  with_tool(() => {
    expect found_lines("3 3 6 --against 1") == ["216 = 3^3 + 4^3 + 5^3 = 6^3"]
    expect found_lines("2 1 10 --against 2")
      == ["25 = 5^2 = 3^2 + 4^2", "100 = 10^2 = 6^2 + 8^2 (scaled by 2)"]
  })
}

test "an equality with a term on both sides is printed, with no mark" with scenarios {
  with_tool(() => {
    expect_output(
      "3 3 12 --from 1730 --to 1860",
      """
        1730 = 1^3 + 1^3 + 12^3 = 1^3 + 9^3 + 10^3
        1737 = 1^3 + 2^3 + 12^3 = 2^3 + 9^3 + 10^3
        1756 = 1^3 + 3^3 + 12^3 = 3^3 + 9^3 + 10^3
        1763 = 2^3 + 3^3 + 12^3 = 6^3 + 6^3 + 11^3
        1793 = 1^3 + 4^3 + 12^3 = 4^3 + 9^3 + 10^3
        1854 = 1^3 + 5^3 + 12^3 = 5^3 + 9^3 + 10^3
        # Equalities: 6, of which scaled copies: 0
        # Fully searched: sums from 1730 to 1860, with bases up to 12
        # Complete for bases of any size: sums from 1730 to 1860

        """,
    )
  })
}

test "a sum with three ways gets three lines, and each is marked by its own bases" with scenarios {
  with_tool(() => {
    expect_output(
      "2 2 40 --from 1250 --to 1250",
      """
        1250 = 5^2 + 35^2 = 17^2 + 31^2
        1250 = 5^2 + 35^2 = 25^2 + 25^2 (scaled by 5)
        1250 = 17^2 + 31^2 = 25^2 + 25^2
        # Equalities: 3, of which scaled copies: 1
        # Fully searched: sums from 1250 to 1250, with bases up to 40
        # Complete for bases of any size: sums from 1250 to 1250

        """,
    )
  })
}

test "a sum that's wider than a word is found and marked" with scenarios {
  with_tool(() => {
    expect_output(
      "4 2 80000 --from 39707416062500000000 --to 39707416062500000000",
      """
        39707416062500000000 = 29500^4 + 79000^4 = 66500^4 + 67000^4 (scaled by 500)
        # Equalities: 1, of which scaled copies: 1
        # Fully searched: sums from 39707416062500000000 to 39707416062500000000, with bases up to 80000
        # Complete for bases of any size: sums from 39707416062500000000 to 39707416062500000000

        """,
    )
  })
}

test "matches the model, and a higher limit adds nothing to the range that's called complete" (
  exponent: Small,
  left: Small,
  right: Small,
  limit: Limit,
) with scenarios {
  with_tool(() => {
    arguments = "{exponent} {left} {limit} --against {right}"
    found = found_lines(arguments)
    expect found == model.lines(exponent, left, right, limit)

    complete_to =
      run_command(arguments).stdout.words().last()?.to_int() else panic("it ends with a sum")
    expect up_to(found, complete_to)
      == up_to(model.lines(exponent, left, right, limit + 3), complete_to)
  })
}

test "--verbose shows that classes are discarded" with scenarios {
  with_tool(() => {
    // This budget allows one worker, so the split is the same on any machine.
    expect run_command("4 1 200 --against 2 --memory 7M --verbose").stderr
      == "searching 2 of the 2 remainder classes\nsearching 6 of the 26 remainder classes\n"

    // Two fifth powers leave only 0, 1, 2, 9 or 10.
    expect run_command("5 1 800 --against 4 --from {Int(800).pow(5)} --verbose").stderr
      == "searching 5 of the 11 remainder classes\n"
  })
}

// Ranges

test "--from and --to are inclusive" with scenarios {
  with_tool(() => {
    expect found_lines("3 2 24 --from 1729 --to 4104").size == 2
    expect found_lines("3 2 24 --from 1730 --to 4103") == []
    expect run_command("3 2 12 --from 3000 --to 99999999999999999999999").stdout == """
      # Equalities: 0, of which scaled copies: 0
      # Fully searched: sums from 3000 to 3456, with bases up to 12

      """
  })
}

test "with --to, a high limit needs no memory, and is still the one that's printed" with scenarios {
  with_tool(() => {
    (billion, trillion) = (1_000_000_000, 1_000_000_000_000)
    expect_output(
      "3 2 {billion} --to 2000",
      "1729 = 1^3 + 12^3 = 9^3 + 10^3\n" + closing(1, 0, 1, 2000, billion),
    )
    expect_output(
      "3 1 {trillion} --against 3 --to 216",
      "216 = 6^3 = 3^3 + 4^3 + 5^3\n" + closing(1, 0, 1, 216, trillion),
    )
    expect_output("3 1 {trillion} --against 3 --to 215", closing(0, 0, 1, 215, trillion))
    expect_output(
      "3 2 {billion * billion} --from 4104 --to 14000 --memory 7M",
      "4104 = 2^3 + 16^3 = 9^3 + 15^3\n13832 = 2^3 + 24^3 = 18^3 + 20^3 (scaled by 2)\n"
        + closing(2, 1, 4104, 14000, billion * billion),
    )

    // Only the base 1 is of use in these. The second limit's power would take 8 megabytes.
    expect_output("10 2 {billion} --from 500 --to 1000", closing(0, 0, 500, 1000, billion))
    expect_output(
      "1000000 2 {Int.max_value()} --to 1000 --memory 16M",
      closing(0, 0, 1, 1000, Int.max_value()),
    )
  })
}

test "--to never raises the limit" with scenarios {
  with_tool(() => {
    expect_output(
      "3 2 20 --to 14000",
      """
        1729 = 1^3 + 12^3 = 9^3 + 10^3
        4104 = 2^3 + 16^3 = 9^3 + 15^3
        # Equalities: 2, of which scaled copies: 0
        # Fully searched: sums from 1 to 14000, with bases up to 20
        # Complete for bases of any size: sums from 1 to 9261

        """,
    )
  })
}

test "--to loses none of the model's equalities, even if it's at or beside a power" (
  exponent: Small,
  left: Small,
  right: Small,
  limit: Limit,
  base: Limit,
  beyond: Small,
) with scenarios {
  with_tool(() => {
    last = max(base.pow(exponent) + beyond - 2, 1)
    expect found_lines("{exponent} {left} {limit} --against {right} --to {last}")
      == up_to(model.lines(exponent, left, right, limit), last)
  })
}

// --ways

test "--ways gives each sum one line, and counts those" with scenarios {
  with_tool(() => {
    expect_output(
      "3 2 24 --ways 2",
      """
        1729 = 1^3 + 12^3 = 9^3 + 10^3 (2 ways)
        4104 = 2^3 + 16^3 = 9^3 + 15^3 (2 ways)
        13832 = 2^3 + 24^3 = 18^3 + 20^3 (2 ways, scaled by 2)
        # Sums with 2 ways or more: 3, of which scaled copies: 1
        # Most ways: 2, first at 1729
        # Fully searched: sums from 1 to 27648, with bases up to 24
        # Complete for bases of any size: sums from 1 to 15625

        """,
    )
  })
}

test "--ways leaves out the sums with fewer ways" with scenarios {
  with_tool(() => {
    expect_output(
      "3 2 900 --ways 3",
      """
        87539319 = 167^3 + 436^3 = 228^3 + 423^3 = 255^3 + 414^3 (3 ways)
        119824488 = 11^3 + 493^3 = 90^3 + 492^3 = 346^3 + 428^3 (3 ways)
        143604279 = 111^3 + 522^3 = 359^3 + 460^3 = 408^3 + 423^3 (3 ways)
        175959000 = 70^3 + 560^3 = 198^3 + 552^3 = 315^3 + 525^3 (3 ways)
        327763000 = 300^3 + 670^3 = 339^3 + 661^3 = 510^3 + 580^3 (3 ways)
        700314552 = 334^3 + 872^3 = 456^3 + 846^3 = 510^3 + 828^3 (3 ways, scaled by 2)
        # Sums with 3 ways or more: 6, of which scaled copies: 1
        # Most ways: 3, first at 87539319
        # Fully searched: sums from 1 to 1458000000, with bases up to 900
        # Complete for bases of any size: sums from 1 to 731432701

        """,
    )
  })
}

test "with no line, there's no most ways" with scenarios {
  with_tool(() => {
    expect_output(
      "2 2 17 --ways 3",
      """
        # Sums with 3 ways or more: 0, of which scaled copies: 0
        # Fully searched: sums from 1 to 578, with bases up to 17
        # Complete for bases of any size: sums from 1 to 324

        """,
    )
  })
}

test "a sum's ways with TERMS terms come first" with scenarios {
  with_tool(() => {
    expect_output(
      "3 1 25 --against 3 --ways 3",
      """
        5832 = 18^3 = 2^3 + 12^3 + 16^3 = 9^3 + 12^3 + 15^3 (3 ways)
        # Sums with 3 ways or more: 1, of which scaled copies: 0
        # Most ways: 3, first at 5832
        # Fully searched: sums from 1 to 15625, with bases up to 25
        # Complete for bases of any size: sums from 1 to 15625

        """,
    )
  })
}

test "both kinds of way count toward --ways" with scenarios {
  with_tool(() => {
    expect_output(
      "2 3 7 --against 2 --ways 3",
      """
        41 = 1^2 + 2^2 + 6^2 = 3^2 + 4^2 + 4^2 = 4^2 + 5^2 (3 ways)
        50 = 3^2 + 4^2 + 5^2 = 1^2 + 7^2 = 5^2 + 5^2 (3 ways)
        # Sums with 3 ways or more: 2, of which scaled copies: 0
        # Most ways: 3, first at 41
        # Fully searched: sums from 1 to 98, with bases up to 7
        # Complete for bases of any size: sums from 1 to 64

        """,
    )
  })
}

test "--ways keeps to the range, and marks a line by all of its ways" with scenarios {
  with_tool(() => {
    expect_output(
      "2 2 1000000000 --from 1100 --to 1700 --memory 7M --ways 3",
      """
        1105 = 4^2 + 33^2 = 9^2 + 32^2 = 12^2 + 31^2 = 23^2 + 24^2 (4 ways)
        1250 = 5^2 + 35^2 = 17^2 + 31^2 = 25^2 + 25^2 (3 ways)
        1300 = 2^2 + 36^2 = 12^2 + 34^2 = 20^2 + 30^2 (3 ways, scaled by 2)
        1325 = 10^2 + 35^2 = 13^2 + 34^2 = 22^2 + 29^2 (3 ways)
        1445 = 1^2 + 38^2 = 17^2 + 34^2 = 22^2 + 31^2 (3 ways)
        1450 = 9^2 + 37^2 = 15^2 + 35^2 = 19^2 + 33^2 (3 ways)
        1525 = 2^2 + 39^2 = 9^2 + 38^2 = 25^2 + 30^2 (3 ways)
        1625 = 5^2 + 40^2 = 16^2 + 37^2 = 20^2 + 35^2 = 28^2 + 29^2 (4 ways)
        1690 = 3^2 + 41^2 = 13^2 + 39^2 = 27^2 + 31^2 (3 ways)
        1700 = 10^2 + 40^2 = 16^2 + 38^2 = 26^2 + 32^2 (3 ways, scaled by 2)
        # Sums with 3 ways or more: 10, of which scaled copies: 2
        # Most ways: 4, first at 1105
        # Fully searched: sums from 1100 to 1700, with bases up to 1000000000
        # Complete for bases of any size: sums from 1100 to 1700

        """,
    )
  })
}

test "--ways matches the model, and at 2 picks just the sums that have equalities" (
  exponent: Small,
  left: Small,
  right: Small,
  limit: Limit,
  extra_ways: Small,
) with scenarios {
  with_tool(() => {
    arguments = "{exponent} {left} {limit} --against {right}"
    expect found_lines("{arguments} --ways {1 + extra_ways}")
      == model.sum_lines(exponent, left, right, limit, 1 + extra_ways)
    expect sums_of(found_lines("{arguments} --ways 2")) == sums_of(found_lines(arguments))
  })
}

test "the closing lines show a --ways that's wider than a word" with scenarios {
  with_tool(() => {
    expect_output(
      "3 2 24 --ways 18446744073709551618",
      """
        # Sums with 18446744073709551618 ways or more: 0, of which scaled copies: 0
        # Fully searched: sums from 1 to 27648, with bases up to 24
        # Complete for bases of any size: sums from 1 to 15625

        """,
    )
  })
}

// --records

test "--records keeps the sums with more ways than any before, and may jump" with scenarios {
  with_tool(() => {
    expect_output(
      "2 2 100 --records",
      """
        50 = 1^2 + 7^2 = 5^2 + 5^2 (2 ways)
        325 = 1^2 + 18^2 = 6^2 + 17^2 = 10^2 + 15^2 (3 ways)
        1105 = 4^2 + 33^2 = 9^2 + 32^2 = 12^2 + 31^2 = 23^2 + 24^2 (4 ways)
        5525 = 7^2 + 74^2 = 14^2 + 73^2 = 22^2 + 71^2 = 25^2 + 70^2 = 41^2 + 62^2 = 50^2 + 55^2 (6 ways)
        # Records with 2 ways or more: 4, of which scaled copies: 0
        # Most ways: 6, first at 5525
        # Fully searched: sums from 1 to 20000, with bases up to 100
        # Complete for bases of any size: sums from 1 to 10201

        """,
    )
  })
}

test "--records starts from --ways, and may find none" with scenarios {
  with_tool(() => {
    expect_output(
      "2 2 100 --records --ways 4",
      """
        1105 = 4^2 + 33^2 = 9^2 + 32^2 = 12^2 + 31^2 = 23^2 + 24^2 (4 ways)
        5525 = 7^2 + 74^2 = 14^2 + 73^2 = 22^2 + 71^2 = 25^2 + 70^2 = 41^2 + 62^2 = 50^2 + 55^2 (6 ways)
        # Records with 4 ways or more: 2, of which scaled copies: 0
        # Most ways: 6, first at 5525
        # Fully searched: sums from 1 to 20000, with bases up to 100
        # Complete for bases of any size: sums from 1 to 10201

        """,
    )
    expect_output(
      "3 2 100 --ways 3 --records",
      """
        # Records with 3 ways or more: 0, of which scaled copies: 0
        # Fully searched: sums from 1 to 2000000, with bases up to 100
        # Complete for bases of any size: sums from 1 to 1030301

        """,
    )
  })
}

test "with --against, a sum whose ways are all of one kind sets no record" with scenarios {
  with_tool(() => {
    expect_output(
      "2 1 70 --against 2 --records",
      """
        25 = 5^2 = 3^2 + 4^2 (2 ways)
        625 = 25^2 = 7^2 + 24^2 = 15^2 + 20^2 (3 ways)
        4225 = 65^2 = 16^2 + 63^2 = 25^2 + 60^2 = 33^2 + 56^2 = 39^2 + 52^2 (5 ways)
        # Records with 2 ways or more: 3, of which scaled copies: 0
        # Most ways: 5, first at 4225
        # Fully searched: sums from 1 to 4900, with bases up to 70
        # Complete for bases of any size: sums from 1 to 4900

        """,
    )
  })
}

test "with --from, the first record needn't beat a lower sum" with scenarios {
  with_tool(() => {
    expect_output(
      "2 2 100 --records --from 1106",
      """
        1125 = 6^2 + 33^2 = 15^2 + 30^2 (2 ways, scaled by 3)
        1250 = 5^2 + 35^2 = 17^2 + 31^2 = 25^2 + 25^2 (3 ways)
        1625 = 5^2 + 40^2 = 16^2 + 37^2 = 20^2 + 35^2 = 28^2 + 29^2 (4 ways)
        5525 = 7^2 + 74^2 = 14^2 + 73^2 = 22^2 + 71^2 = 25^2 + 70^2 = 41^2 + 62^2 = 50^2 + 55^2 (6 ways)
        # Records with 2 ways or more: 4, of which scaled copies: 1
        # Most ways: 6, first at 5525
        # Fully searched: sums from 1106 to 20000, with bases up to 100
        # Complete for bases of any size: sums from 1106 to 10201

        """,
    )
  })
}

test "records carry on from one stage to the next" with scenarios {
  with_tool(() => {
    expect_output(
      "3 3 130 --against 1 --records",
      """
        216 = 3^3 + 4^3 + 5^3 = 6^3 (2 ways)
        5832 = 2^3 + 12^3 + 16^3 = 9^3 + 12^3 + 15^3 = 18^3 (3 ways)
        157464 = 12^3 + 19^3 + 53^3 = 6^3 + 36^3 + 48^3 = 27^3 + 36^3 + 45^3 = 54^3 (4 ways)
        658503 = 33^3 + 45^3 + 81^3 = 20^3 + 54^3 + 79^3 = 38^3 + 48^3 + 79^3 = 26^3 + 55^3 + 78^3 = 87^3 (5 ways)
        1259712 = 24^3 + 38^3 + 106^3 = 13^3 + 51^3 + 104^3 = 12^3 + 72^3 + 96^3 = 54^3 + 72^3 + 90^3 = 15^3 + 82^3 + 89^3 = 108^3 (6 ways)
        # Records with 2 ways or more: 5, of which scaled copies: 0
        # Most ways: 6, first at 1259712
        # Fully searched: sums from 1 to 2197000, with bases up to 130
        # Complete for bases of any size: sums from 1 to 2197000

        """,
    )
  })
}

test "--records keeps to --to and the least budget" with scenarios {
  with_tool(() => {
    expect_output(
      "3 3 1000000000 --to 200000 --memory 7M --records",
      """
        251 = 2^3 + 3^3 + 6^3 = 1^3 + 5^3 + 5^3 (2 ways)
        5104 = 2^3 + 10^3 + 16^3 = 1^3 + 12^3 + 15^3 = 9^3 + 10^3 + 15^3 (3 ways)
        13896 = 2^3 + 4^3 + 24^3 = 1^3 + 12^3 + 23^3 = 9^3 + 10^3 + 23^3 = 4^3 + 18^3 + 20^3 (4 ways)
        161568 = 2^3 + 16^3 + 54^3 = 9^3 + 15^3 + 54^3 = 18^3 + 19^3 + 53^3 = 17^3 + 39^3 + 46^3 = 26^3 + 36^3 + 46^3 (5 ways)
        # Records with 2 ways or more: 4, of which scaled copies: 0
        # Most ways: 5, first at 161568
        # Fully searched: sums from 1 to 200000, with bases up to 1000000000
        # Complete for bases of any size: sums from 1 to 200000

        """,
    )
  })
}

test "--records matches the model, and sums below --from set no record" (
  exponent: Small,
  left: Small,
  right: Small,
  limit: Limit,
  extra_ways: Small,
  base: Limit,
) with scenarios {
  with_tool(() => {
    arguments = "{exponent} {left} {limit} --against {right} --ways {1 + extra_ways} --records"
    all = model.sum_lines(exponent, left, right, limit, 1 + extra_ways)
    expect found_lines(arguments) == model.records(all)

    first = min(base, limit).pow(exponent)
    expect found_lines("{arguments} --from {first}")
      == model.records(all[up_to(all, first - 1).size..])
  })
}

// Budgets

test "a question that can't fit in the budget is refused, with the memory that it needs"
    with scenarios {
  with_tool(() => {
    expect_refusal("3 2 12 --memory 1M", "equal-sums: this search needs --memory 7M or more\n")
    expect found_lines("3 2 12 --memory 7M").size == 1
    expect_refusal("281474976710655 9223372036854775807 9223372036854775807", "needs --memory")
  })
}

test "with --to, a refusal asks for what the largest useful base needs" with scenarios {
  with_tool(() => {
    (exponent, root, last) = each((2, 100_000_000, 10_000_000_000_000_001), (1 << 40, 1, 99))
    refusal = run_command("{exponent} 2 {root}")
    expect refusal.exit_code == 2 and refusal.stderr.contains("needs --memory")
    expect run_command("{exponent} 2 {Int.max_value()} --to {last}") == refusal
  })
}

test "a high exponent isn't refused in a small budget" with scenarios {
  with_tool(() => {
    largest = Nat.from_u64(70).pow(60).mul(Nat.from_u64(4))
    complete = Nat.from_u64(71).pow(60).add(Nat.from_u64(2))
    expect_output(
      "60 4 70 --memory 10M",
      """
        # Equalities: 0, of which scaled copies: 0
        # Fully searched: sums from 1 to {largest}, with bases up to 70
        # Complete for bases of any size: sums from 1 to {complete}

        """,
    )
  })
}

test "a search that's beyond the machine is refused, and a huge budget isn't" with scenarios {
  with_tool(() => {
    expect run_command("3 2 1000000000000 --memory {each("19073493M", "1000T")}") == CommandResult {
      exit_code: 2,
      stderr: "equal-sums: this machine can't supply the memory that this search needs\n",
    }

    expect run_command("3 2 24 --memory 1000T") == run_command("3 2 24")
  })
}

// Warnings

test "a sum with a few ways gets no warning, even with the least budget" with scenarios {
  with_tool(() => {
    lines = """
      27000 = 30^3 = 4^3 + 6^3 + 10^3 + 11^3 + 29^3
      27000 = 30^3 = 4^3 + 8^3 + 12^3 + 14^3 + 28^3 (scaled by 2)
      27000 = 30^3 = 3^3 + 9^3 + 9^3 + 18^3 + 27^3 (scaled by 3)
      27000 = 30^3 = 8^3 + 8^3 + 13^3 + 16^3 + 27^3
      27000 = 30^3 = 1^3 + 6^3 + 15^3 + 18^3 + 26^3
      27000 = 30^3 = 4^3 + 11^3 + 13^3 + 18^3 + 26^3
      27000 = 30^3 = 7^3 + 14^3 + 15^3 + 17^3 + 25^3
      27000 = 30^3 = 1^3 + 2^3 + 10^3 + 23^3 + 24^3
      27000 = 30^3 = 4^3 + 6^3 + 9^3 + 23^3 + 24^3
      27000 = 30^3 = 8^3 + 10^3 + 18^3 + 18^3 + 24^3 (scaled by 2)
      27000 = 30^3 = 9^3 + 12^3 + 12^3 + 22^3 + 23^3
      27000 = 30^3 = 1^3 + 10^3 + 18^3 + 20^3 + 23^3
      27000 = 30^3 = 12^3 + 16^3 + 16^3 + 17^3 + 23^3
      27000 = 30^3 = 6^3 + 14^3 + 14^3 + 22^3 + 22^3 (scaled by 2)
      27000 = 30^3 = 4^3 + 15^3 + 17^3 + 20^3 + 22^3
      27000 = 30^3 = 12^3 + 15^3 + 15^3 + 21^3 + 21^3 (scaled by 3)

      """
    expect_output(
      "3 1 30 --against 5 --from 27000 --memory 7M",
      lines + closing(16, 5, 27000, 27000, 30),
    )
  })
}

test "a search that has the shortcut throughout gives no warning" with scenarios {
  with_tool(() => {
    lines = """
      61917364224 = 144^5 = 27^5 + 84^5 + 110^5 + 133^5
      1981355655168 = 288^5 = 54^5 + 168^5 + 220^5 + 266^5 (scaled by 2)
      15045919506432 = 432^5 = 81^5 + 252^5 + 330^5 + 399^5 (scaled by 3)
      63403380965376 = 576^5 = 108^5 + 336^5 + 440^5 + 532^5 (scaled by 4)
      193491763200000 = 720^5 = 135^5 + 420^5 + 550^5 + 665^5 (scaled by 5)

      """
    expect_output(
      "5 1 10000 --against 4 --to 193491763200000",
      lines + closing(5, 4, 1, 193_491_763_200_000, 10_000),
    )
    expect_output(
      "3 1 30 --against 3 --ways 3 --memory 7M",
      """
        5832 = 18^3 = 2^3 + 12^3 + 16^3 = 9^3 + 12^3 + 15^3 (3 ways)
        # Sums with 3 ways or more: 1, of which scaled copies: 0
        # Most ways: 3, first at 5832
        # Fully searched: sums from 1 to 27000, with bases up to 30
        # Complete for bases of any size: sums from 1 to 27000

        """,
    )
  })
}

// Returns the first slow sum and the budget that a search's warning names, if it gives one.
fn slow_warning(arguments: Str) -> (Int, Int)? {
  outcome = run_command(arguments)
  expect outcome.exit_code == 0
  if outcome.stderr == "" { return none }

  words = outcome.stderr.words().list()
  sum = words[3].to_int() else panic("it names a sum")
  size = words[10].trim_suffix("M").to_int() else panic("it names a size")
  expect outcome.stderr
    == "equal-sums: sums from {sum} up will be slow without --memory {size}M or more\n"
  (sum, size)
}

test "the warning names the first sum that has no shortcut, and the least budget that has it" (
  extra_limit: Limit,
  extra_room: Limit,
  is_swapped: Bool,
) with scenarios {
  set_time_limit(120s)
  with_tool(() => {
    (left, right) = if is_swapped { (3, 1) } else { (1, 3) }
    asked = "5 {left} {60 + extra_limit} --against {right}"
    tight = "{asked} --memory {6740 + extra_room}K"
    (sum, size) = slow_warning(tight) else panic("there's no room for all of the pairs")
    expect slow_warning("{asked} --memory {size}M") is none
    expect run_command("{asked} --memory {size - 1}M").stderr != ""
    expect slow_warning("{tight} --to {sum - 1}") is none
    expect slow_warning("{tight} --to {sum}") == (sum, size)
    expect slow_warning("{tight} --from {sum + 1}") == (sum + 1, size)
  })
}

// Wrong arguments and lost output

test "a question that makes no sense is refused" with scenarios {
  with_tool(() => {
    expect_refusal("3 2", "LIMIT")
    expect_refusal("0 2 12", "EXPONENT")
    expect_refusal("3 0 12", "at least 1")
    expect_refusal("3 2 -12", "at least 1")
    expect_refusal("3 2 12 --against 0", "at least 1")
    expect_refusal("3 2 12 --from 0", "whole number from 1 up")
    expect_refusal("3 2 12 --to 1e9", "whole number from 1 up")
    expect_refusal("3 2 12 --from 10 --to 9", "--from is above the last sum, 9")
    expect_refusal("3 2 12 --from 3457", "--from is above the last sum, 3456")
    expect_refusal("3 2 1000000000 --from 2001 --to 2000", "--from is above the last sum, 2000")
    expect_refusal("3 2 12 --memory lots", "has to be a size")
  })
}

test "--ways takes any whole number from 2 up, and nothing else" with scenarios {
  with_tool(() => {
    for wrong in ["1", "0", "-3", "2.5", "many"] {
      expect_refusal("3 2 24 --ways {wrong}", "--ways: has to be a whole number from 2 up")
    }

    // The second is 2^64 + 2.
    for large in ["{Int.max_value()}", "18446744073709551618"] {
      outcome = run_command("3 2 24 --memory 7M --ways {large}")
      expect outcome.exit_code == 0
      expect outcome.stdout.starts_with("# Sums with {large} ways or more: 0, of which")
    }

    expect run_command("--help").stdout.contains("--ways N")
  })
}

test "--records takes no value, and --ways keeps its bounds" with scenarios {
  with_tool(() => {
    expect_refusal("3 2 24 --records --ways 1", "--ways")
    expect_refusal("3 2 24 --records=3", "--records")
    expect run_command("--help").stdout.contains("--records")
  })
}

test "a reader that goes away ends the tool with 141" with scenarios {
  with_tool(() => {
    process = start_command("3 2 12")
    process.close_output()
    expect process.wait_for_exit(1m) == 141
  })
}
