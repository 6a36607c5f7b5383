# The warehouse's standing procedures. They don't depend on any day's stock.
grades defects, peaberry
certifications organic, fairtrade

# Takes a sample for the cupping room, and sorts out the defects.
procedure clean(raw: lot) -> lot {
  sample, rest = split(raw, 300 g)
  waste("cupping samples", sample)
  bad, good = sort(rest, defects)
  waste("defects", bad)
  return good
}

# Ships a lot in 60 kg bags. What doesn't fill a bag is swept up or saved.
procedure export(coffee: lot, customer: text, remnants: silo) {
  sacks, leftover = bag(coffee, 60 kg)
  ship(customer, sacks)
  if weight(leftover) < 1 kg {
    waste("sweepings", leftover)
  } else {
    fill(remnants, leftover)
  }
}
