// A museum looks for its Attic clay, as evidence about a pot comes in.

import uncertain { Index, exactly, none_of, one_of, unknown }

fn print_attic_clay(catalog: Index) {
  matches = catalog.search([exactly("region", "Attica"), exactly("material", "clay")])
  for id in matches.certain { Console.print("  {id}: certain") }
  for found in matches.possible {
    Console.print("  {found.id}: possible, depending on {found.unsettled.join(" and ")}")
  }
}

fn main() {
  var catalog = Index.new()
  catalog.add("cup", [exactly("region", "Attica"), exactly("material", "clay")])
  catalog.add("helmet", [unknown("region"), exactly("material", "bronze")])
  catalog.add("pot", [one_of("region", ["Attica", "Corinth"]), unknown("material")])

  Console.print("Which objects are Attic clay?")
  print_attic_clay(catalog)

  Console.print("The lab finds that the pot is clay.")
  catalog.narrow("pot", [exactly("material", "clay")])
  print_attic_clay(catalog)

  Console.print("A dealer says that it's from Crete.")
  catalog.narrow("pot", [exactly("region", "Crete")]) catch uncertain.NoOptionsLeft(refusal) {
    Console.print("  refused: {refusal}")
  }

  Console.print("Its glaze rules out Corinth.")
  catalog.narrow("pot", [none_of("region", ["Corinth"])])
  print_attic_clay(catalog)
}
