// How the command reads a layout.
import server/scenarios { CommandResult }
import ./harness { expect_run, header, printed, refusal }

test "each gap may have its own spacing, and the columns may be in any order" with scenarios {
  expect_run(
    `{"aisle_lengths": [9, 9, 9], "spacing": [1, 2.125], "depot": 0}`,
    "depth, note, item, aisle\r\n0, top shelf, tape, 3\r\n",
    CommandResult {
      stdout: "3.125  along the front to aisle 3, pick tape\n"
        + "3.125  along the front to the depot\n 6.25  in total\n",
    },
  )
}

test "a bad layout is refused with the reason" with scenarios {
  (lengths, spacing, message) = each(
    ("[]", "1", "there has to be at least one aisle"),
    ("[1, 0]", "1", "the length of aisle 2 has to be above 0"),
    ("[1, 1]", "-1", "the spacing between aisles 1 and 2 has to be above 0"),
    ("[1, 1]", "[1, 2]", "expected 1 spacing between the aisles, but found 2"),
    ("[1, 1]", "true", `in "spacing": must be a number`),
    ("[1, 1]", "[1.0001]", `in "spacing": "[0]": must have at most 3 digits after the point`),
    ("[1.0001]", "1", `"aisle_lengths[0]": must have at most 3 digits after the point`),
    ("[1e14, 1]", "1", "the distances add up to more than 100000000000000"),
  )

  layout = "\{\"aisle_lengths\": {lengths}, \"spacing\": {spacing}, \"depot\": 0}"
  expect_run(layout, header, refusal("layout: {message}"))
}

test "a layout has to have exactly the three fields" with scenarios {
  (fields, message) = each(
    (`"spacing": 4, "depot": 0, "width": 2`, "line 1: the name at column 53 isn't allowed here"),
    (`"spacing": 4, "depot": 0, "depot": 2`, `"depot": appears twice`),
    (`"spacing": 4`, `"depot": is needed`),
    (`"depot": 0`, `"spacing": is needed`),
  )

  expect_run("\{\"aisle_lengths\": [9, 9], {fields}}", header, refusal("layout: {message}"))
}

test "the depot may be to the left of aisle 1" with scenarios {
  expected = [
    "2.5  along the front to aisle 1",
    "  5  along aisle 1 to depth 5, pick bolts",
    "  5  along aisle 1 to depth 10",
    "  4  along the back to aisle 2",
    "  5  along aisle 2 to depth 5, pick nuts",
    "  5  along aisle 2 to depth 0",
    "6.5  along the front to the depot",
    " 33  in total",
  ]

  layout = `{"aisle_lengths": [10, 10, 10], "spacing": [4, 2], "depot": -2.5}`
  expect_run(layout, header + "nuts,2,5\nbolts,1,5\n", printed(expected))
}
