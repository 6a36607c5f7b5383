# Opening stock
lot boa_vista: 1.2 t from "Sítio Boa Vista, Sul de Minas"
  certified organic, fairtrade
  graded 3% defects, 8% peaberry
lot santa_inês: 900 kg from "Fazenda Santa Inês, Mantiqueira"
  certified organic
  graded 1.5% defects
lot cerrado: 2 t from "Fazenda Chapadão, Cerrado" graded 6% defects
lot mogiana: 1.5 t from "Cooperativa Alta Mogiana" certified fairtrade

silo tower: fifo holding mogiana
silo remnants: mixing

# Only one of these farms is fairtrade, so their blend is just organic.
house_blend = clean(blend(boa_vista, santa_inês))
peaberries, flats = sort(house_blend, peaberry)
require is_certified(flats, organic)
export(flats, "Hamburg", remnants)

# The first order is all old stock, and the second reaches the new.
fill(tower, clean(cerrado))
export(draw(tower, 1.2 t), "Trieste", remnants)
export(draw(tower, 1 t), "Kobe", remnants)
