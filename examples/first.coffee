grades defects
certifications organic

lot boa_vista: 100 kg from "Sítio Boa Vista" certified organic graded 4% defects
lot cerrado: 50 kg from "Fazenda Chapadão"
silo remnants: mixing

procedure clean(raw: lot) -> lot {
  bad, good = sort(raw, defects)
  waste("defects", bad)
  return good
}

sacks, leftover = bag(clean(blend(boa_vista, cerrado)), 60 kg)
ship("Hamburg", sacks)
fill(remnants, leftover)
