// A museum looks for its early Attic clay, as evidence about a pot comes in. Years BC are negative.

import uncertain { Index, at_least, at_most, between, exactly, none_of, one_of, unknown }

fn print_attic_clay(catalog: Index) {
  query = [exactly("region", "Attica"), exactly("material", "clay"), at_most("date", -500)]
  matches = catalog.search(query)
  for id in matches.certain { Console.print("  {id}: certain") }
  for found in matches.possible {
    Console.print("  {found.id}: possible, depending on {found.unsettled.join(" and ")}")
  }
}

fn main() {
  var catalog = Index.new()
  catalog.add("cup", [
    exactly("region", "Attica"),
    exactly("material", "clay"),
    between("date", -550, -520),
  ])
  catalog.add("helmet", [unknown("region"), exactly("material", "bronze"), at_most("date", -700)])
  catalog.add("pot", [
    one_of("region", ["Attica", "Corinth"]),
    unknown("material"),
    between("date", -600, -450),
  ])

  Console.print("Which objects are Attic clay, from 500 BC or earlier?")
  print_attic_clay(catalog)

  Console.print("The lab finds that the pot is clay.")
  catalog.narrow("pot", [exactly("material", "clay")])
  print_attic_clay(catalog)

  Console.print("A dealer says that it's from Crete.")
  catalog.narrow("pot", [exactly("region", "Crete")]) catch uncertain.NoOptionsLeft(refusal) {
    Console.print("  refused: {refusal}")
  }

  Console.print("Its glaze rules out Corinth.")
  catalog.narrow("pot", [none_of("region", ["Corinth"])])
  print_attic_clay(catalog)

  Console.print("Its style began in 530 BC, and its tomb was sealed in 500 BC.")
  catalog.narrow("pot", [at_least("date", -530), at_most("date", -500)])
  print_attic_clay(catalog)

  if catalog.bounds("pot", "date") is some(date) {
    Console.print("Its label reads: {-date.low} to {-date.high} BC.")
  }
}
