lot cerrado: 200 kg from "Chapadão"
silo tower: mixing

day 2027-01-11
sacks, rest = bag(cerrado, 60 kg)
ship("Kobe", sacks)

day 2027-01-12
lot sul: 80 kg from "Sul de Minas"
fill(tower, rest, sul)
sacks, leftover = bag(draw(tower, 70 kg), 60 kg)
ship("Hamburg", sacks)
