import ./bills { Assembly, Name }
import ./samples { assembly, bill, component, operation, part }

fn made_of(name: Name, parts: [Name]) -> Assembly {
  assembly(name, parts.map(part_name => component(part_name)), [operation("fit")])
}

const bikes =
  bill([part("spoke", 1)], [made_of("wheel", ["spoke"]), made_of("bike", ["spoke", "wheel"])])

test "assemblies come before their components, whatever the bill's order" {
  catalog = Catalog.of(bikes, "bike")
  expect catalog.items.map(item => item.name) == ["bike", "wheel", "spoke"]
  expect catalog.items[0].inputs.map(input => input.item) == [2, 1]
}

test "any part can be the product, and what it doesn't need is left out" {
  expect Catalog.of(bikes, "wheel").items.map(item => item.name) == ["wheel", "spoke"]
  expect Catalog.of(bikes, "spoke").items.map(item => item.name) == ["spoke"]
  expect Catalog.of(bikes, "bell") fails :unknown_product("bell")
}

test "an assembly that lists itself is refused, even if the product doesn't use it" {
  looped = bill([part("bell", 1)], [made_of("a", ["a"])])
  expect Catalog.of(looped, each("a", "bell")) fails :contains_itself(["a", "a"])
}

test "the loop is shown without the assemblies that only lead to it" {
  looped = [made_of("top", ["a"]), made_of("a", ["b"]), made_of("b", ["c"]), made_of("c", ["a"])]
  _ = Catalog.of(bill([], looped), "top") catch problem {
    expect "{problem}" == `an assembly contains itself: "a" -> "b" -> "c" -> "a"`
    return
  }

  expect false
}

const names: List<Name> = ["a", "b", "c"]

// Each bit of `links` says whether one of the three assemblies contains one of the three.
fn contains(links: Int, outer: Int, inner: Int) -> Bool {
  ((links >> (3 * outer + inner)) & 1) == 1
}

fn has_loop(links: Int) -> Bool {
  for a in 0..3 {
    for b in 0..3 {
      if not contains(links, a, b) { continue }
      if contains(links, b, a) { return true }
      for c in 0..3 {
        if contains(links, b, c) and contains(links, c, a) { return true }
      }
    }
  }

  false
}

test "three assemblies are refused just when they have a loop, and the loop shown is real" {
  links = each(0..512)
  assemblies = List.filled_by(3, outer => {
    inners = [0, 1, 2].filter(inner => contains(links, outer, inner))
    made_of(names[outer], inners.map(inner => names[inner]))
  })

  _ = Catalog.of(bill([], assemblies), "a") catch problem {
    :contains_itself(shown) = problem else panic("nothing else is wrong")
    path = shown.map(name => names.find(name) else panic("it's one of the three"))
    expect path.size >= 2 and path.first() == path.last()
    for step in 1..path.size { expect contains(links, path[step - 1], path[step]) }
    return
  }

  expect not has_loop(links)
}
