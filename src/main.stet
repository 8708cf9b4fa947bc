// rollup [--each] BILL PRODUCT QUANTITY
//
// Reads a bill of materials, and prints the library's report for one order.
import cli
import io
import json
import system
import ./rollup/rollup

// No bill can make an index or a sum fail, here or in the library. This line isn't in rollup.stet,
// where it would make every project that adds the library repeat its proofs.
must only panic explicitly

// Prints what it costs to make QUANTITY good units of PRODUCT. BILL is a JSON file, or - for
// standard input.
data Options {
  bill: cli.FileOrDash,
  product: Text,
  quantity: rollup.OrderQuantity,
  each: Bool,  // show what each line adds to the cost of one unit
}

Options is cli.Cli { bill as "BILL", product as "PRODUCT", quantity as "QUANTITY" }

table Failure  | exit_code: u8 {
  refused      | 1
  read_failed  | 2
  write_failed | 3
}

fn give_up(failure: Failure, message: Str) -> u8 {
  io.report(failure.exit_code, "rollup: {system.unquoted_line(message)}")
}

// Returns the exit code. All output goes through here, so that any loss of it gets the same code.
fn print(output: Str) -> u8 {
  io.with_stdout(add => add(output)) catch e {
    return give_up(:write_failed, "the output is incomplete: {e}")
  }

  0
}

// Says what's wrong, and on which line. Some of json's reasons give the line already.
fn describe(problem: json.Error, source: [u8]) -> Text {
  message = problem.public_message()
  offset = problem.offset else return message
  before = source.slice(0, offset) else panic("a JSON error is inside its source")
  line = "line {before.count(byte => byte == '\n') + 1}"
  if "{problem.reason}".contains(line) { message } else { "{line}: {message}" }
}

fn main() -> u8 {
  options = cli.read<Options>("rollup", prints_help: false) catch e {
    if e.reason is not :help { return cli.report(e) }
    return print(e.help.map(line => "{line}\n").join(""))
  }

  source = io.reader_or_stdin(options.bill.path()).read_all() catch e {
    return give_up(:read_failed, "{e}")
  }

  bill = rollup.Bill.from_json(source) catch e { return give_up(:refused, describe(e, source)) }
  estimate = rollup.estimate(bill, options.product, options.quantity) catch problem {
    return give_up(:refused, "{problem}")
  }

  print(rollup.report(estimate, with_each: options.each))
}
