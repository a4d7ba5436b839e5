// A tour of the machine. It shows arrays changing their storage, a site learning from that, an
// array going sparse, and a loop whose array is converted under it.

import morph { Machine, Value }
import morph/script {
  Function, assign, float, for_each, for_range, function, give_back, int, local, new_array,
}

fn program() -> List<Function> {
  xs = local("xs")
  i = local("i")
  [
    function(
      "multiples",
      ["step", "count"],
      [
        assign("xs", new_array()),
        for_range("i", int(0), local("count"), [xs.push(i.times(local("step")))]),
        give_back(xs),
      ],
    ),
    function("halve", ["xs"], [for_each("i", "x", xs, [xs.set(i, local("x").times(float(0.5)))])]),
  ]
}

fn describe(machine: Machine, array: Value) -> Text {
  layout = machine.layout(array)
  elements = machine.elements(array).map(element => "{element.index}: {element.value}")
  storage = if layout.is_sparse() {
    "sparse {layout.storage.name}"
  } else {
    "{layout.storage.name}"
  }

  "[{elements.join(", ")}] as {storage}, in {layout.cell_count} cells"
}

fn main() {
  var machine = Machine.new(program())

  Console.print("An array starts as bytes, and widens when it has to:")
  small = machine.call("multiples", [:int(10), :int(4)])
  large = machine.call("multiples", [:int(100), :int(4)])
  for array in [small, large] { Console.print("  {describe(machine, array)}") }

  Console.print("Its site remembers, so a thousand more don't convert:")
  for _ in 0..1000 {
    machine.release(machine.call("multiples", [:int(100), :int(4)]))
  }

  for site in machine.sites() {
    Console.print(
      "  {site.arrays_created} arrays, {site.conversions.with_noun("conversion", "conversions")}, and the next starts as {site.storage.name}"
    )
  }

  Console.print("A distant write leaves a gap, which isn't zero:")
  machine.set(small, 1_000_000_000_000, :int(7))
  Console.print("  {describe(machine, small)}")
  Console.print("  index 0 has {machine.get(small, 0)}, and index 4 has {machine.get(small, 4)}")

  Console.print("A loop that converts its own array visits each element once:")
  _ = machine.call("halve", [small])
  Console.print("  {describe(machine, small)}")
}
