// These tests run the real main on a simulated machine.
import tasks
import server/scenarios { CommandResult, run_command, start_command }

const cart: [u8] = embed "../examples/cart.json"
const cart_report: [u8] = embed "../examples/cart-100.txt"
const rounded_report: [u8] = embed "../examples/cart-3-each.txt"

fn with_tool(scene: fn()) {
  scenarios.run(main, autostart: false, files: [("cart.json", cart.utf8_lossy())], scene)
}

fn refused(message: Str) -> CommandResult {
  CommandResult { exit_code: 1, stderr: "rollup: {message}\n" }
}

test "the example is costed from a file or from standard input" with scenarios {
  with_tool(() => {
    expected = CommandResult { stdout: cart_report.utf8_lossy() }
    expect run_command("cart.json cart 100") == expected
    expect run_command("- cart 100", input: cart.utf8_lossy()) == expected
  })
}

test "the Each column adds up for three carts" with scenarios {
  with_tool(() => {
    expect run_command("--each cart.json cart 3")
      == CommandResult { stdout: rounded_report.utf8_lossy() }
  })
}

test "a loop is refused and shown" with scenarios {
  looped = cart.utf8_lossy().replace(`"part": "tire"`, `"part": "frame"`)
  with_tool(() => {
    expect run_command("- cart 1", input: looped)
      == refused(`an assembly contains itself: "frame" -> "wheel" -> "frame"`)
  })
}

test "a mistake in the bill is reported with its line" with scenarios {
  as_percent = cart.utf8_lossy().replace("0.95", "95")
  with_tool(() => {
    expect run_command("- cart 1", input: as_percent)
      == refused(`line 30: "assemblies[1].operations[0].yield": must be above 0 and at most 1`)
  })
}

test "an unknown field is named, and its line is given once" with scenarios {
  as_scrap = cart.utf8_lossy().replace(`"yield": 0.95`, `"scrap": 0.05`)
  place = `"assemblies[1].operations[0].scrap": line 30`
  with_tool(() => {
    expect run_command("- cart 1", input: as_scrap)
      == refused("{place}: the name at column 96 isn't allowed here")
  })
}

test "a misspelled yield is refused, and not taken to be 1" with scenarios {
  legs = `{"work_centers": [{"name": "bench", "labor_rate": 24, "overhead_rate": 12}],`
    + ` "assemblies": [{"name": "leg", "components": [], "operations":`
    + ` [{"name": "turn", "work_center": "bench", "run_minutes": 2, "yeild": 0.5}]}]}`
  with_tool(() => {
    outcome = run_command("- leg 10", input: legs)
    expect outcome.exit_code == 1 and outcome.stdout == "" and outcome.stderr.contains("yeild")
  })
}

test "a component is refused if two operations have the name that it's added at" with scenarios {
  gauges = `{"work_centers": [{"name": "bench", "labor_rate": 24, "overhead_rate": 12}],`
    + ` "purchased": [{"name": "tag", "prices": [{"from": 1, "price": 1}]}],`
    + ` "assemblies": [{"name": "gauge",`
    + ` "components": [{"part": "tag", "quantity": 1, "operation": "check"}],`
    + ` "operations": [{"name": "check", "work_center": "bench"},`
    + ` {"name": "check", "work_center": "bench"}]}]}`
  with_tool(() => {
    expect run_command("- gauge 2", input: gauges)
      == refused(`"gauge" adds a component at "check", but has several operations of that name`)
  })
}

test "the first quantity that's too large is refused, and 0 is a wrong argument" with scenarios {
  rods = `{"purchased": [{"name": "rod", "prices": [{"from": 1, "price": 1}]}]}`
  with_tool(() => {
    expect run_command("- rod 9223372036855", input: rods)
      == refused(`the quantity, time or cost of "rod" is too large to work out`)

    outcome = run_command("- rod 0", input: rods)
    expect outcome.exit_code == 2 and outcome.stdout == "" and outcome.stderr.contains("QUANTITY")
  })
}

test "an order that can't be costed is refused" with scenarios {
  with_tool(() => {
    expect run_command("cart.json sled 1") == refused(`there's no part named "sled" in the bill`)
    expect run_command("cart.json cart 9223372036854775807")
      == refused(`the quantity, time or cost of "cart" is too large to work out`)
  })
}

test "a wrong command line or a missing file exits with 2" with scenarios {
  with_tool(() => {
    for quantity in ["0", "-1", "1.5", "ten", ""] {
      outcome = run_command("cart.json cart {quantity}")
      expect outcome.exit_code == 2 and outcome.stdout == "" and outcome.stderr.contains("QUANTITY")
    }

    expect run_command("x cart 1")
      == CommandResult { exit_code: 2, stderr: "rollup: \"x\": no such file or folder\n" }
    expect run_command("--help").stdout.contains("usage")
  })
}

// Changes one byte of the example, or cuts it off there.
test "a damaged bill is costed or refused, and never crashes" (position: u16, new_byte: u8?) {
  var source = copy cart
  index = Int(position) % source.size
  if new_byte is some(byte) { source[index] = byte } else { source.truncate(index) }
  _ = tasks.isolated(limits: tasks.Limits { cpu: :total(1s), memory: 1 << 28 }, () => {
    bill = rollup.Bill.from_json(source) catch e { return describe(e, source).size }
    estimate = rollup.estimate(bill, "cart", 100) catch problem { return "{problem}".size }
    rollup.report(estimate).size
  })
}

// Damages each of the example's fields in turn, in its name, its syntax or its value.
test "a refusal of the JSON gives the line once, and names any field that's at fault" {
  text = cart.utf8_lossy()
  pieces = text.split_text(`": `)
  count = each(1..pieces.size)
  (before, after) = (pieces[..count].join(`": `), pieces[count..].join(`": `))
  field = before.cut_last('"').1 else panic("a name begins with a quote")
  (damage, named) = each(
    (`s": `, "{field}s"),
    (`_of_some_kind": `, "{field}_of_some_kind"),
    (`": [[]], "other": `, Text(field)),
    (`" `, ""),
  )

  source = before + damage + after
  _ = rollup.Bill.from_json(source) catch e {
    message = describe(e, source)
    expect message.contains(named)
    expect message.count("line ") == 1 and message.contains("line {before.count("\n") + 1}")
    return
  }

  expect false
}

test "a reader that goes away ends the tool with 141" with scenarios {
  with_tool(() => {
    process = start_command("cart.json cart 1")
    process.close_output()
    expect process.wait_for_exit(1m) == 141
  })
}
