// The reasons that a bill is refused.
import ./bills { Count }

pub type Problem =
  | duplicate_part(part: Text)
  | duplicate_work_center(work_center: Text)
  | duplicate_price_break(part: Text, from: Count)
  | empty_assembly(assembly: Text)
  | unknown_component(assembly: Text, part: Text)
  | unknown_work_center(assembly: Text, work_center: Text)
  | unknown_operation(assembly: Text, operation: Text)
  | ambiguous_operation(assembly: Text, operation: Text)
  | unknown_stocked_part(part: Text)
  | purchased_lot_with_work(part: Text)      // It has labor or overhead.
  | contains_itself(assemblies: List<Text>)  // Each contains the next, and the last is the first.
  | unknown_product(product: Text)
  | too_large(part: Text)

pub Problem is Shown {
  fn text(self) -> Text {
    match self {
      :duplicate_part(part) => "there's more than one part named \"{part}\""
      :duplicate_work_center(center) => "there's more than one work center named \"{center}\""
      :duplicate_price_break(part, from) => "\"{part}\" has more than one price from {from}"
      :empty_assembly(assembly) => "\"{assembly}\" has no components and no operations"
      :unknown_component(assembly, part) =>
        "\"{assembly}\" uses the part \"{part}\", which isn't in the bill"
      :unknown_work_center(assembly, center) =>
        "\"{assembly}\" uses the work center \"{center}\", which isn't in the bill"
      :unknown_operation(assembly, operation) =>
        "\"{assembly}\" adds a component at \"{operation}\", but has no such operation"
      :ambiguous_operation(assembly, operation) => "\"{assembly}\" adds a component at \"{operation}\", but has several operations of that name"
      :unknown_stocked_part(part) => "the stock has the part \"{part}\", which isn't in the bill"
      :purchased_lot_with_work(part) =>
        "\"{part}\" is purchased, so its stock can't have labor or overhead"
      :contains_itself(assemblies) => {
        path = assemblies.map(name => "\"{name}\"").join(" -> ")
        "an assembly contains itself: {path}"
      }
      :unknown_product(product) => "there's no part named \"{product}\" in the bill"
      :too_large(part) => "the quantity, time or cost of \"{part}\" is too large to work out"
    }
  }
}
