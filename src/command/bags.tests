// Which origins and grades go into which bags.
import server/scenarios { CommandResult }
import ../fixtures { stock, work }
import ../main { run_files, run_program }

test "--bags gives each bag's own origins" with scenarios {
  expect run_files([stock, work], "--bags").stdout.contains("""
      60 000 g in 1 bag (lot 8), certified organic: a 39 452 g, b 20 548 g
      60 000 g in 1 bag (lot 9), certified organic: a 39 452 g, b 20 548 g
    """)
}

test "two shipments of bags from one blend get the same origins, and the same recall"
    with scenarios {
  program = """
    lot cerrado: 999 kg from "Cerrado"
    lot mogiana: 1 kg from "Mogiana"
    sacks, leftover = bag(blend(cerrado, mogiana), 250 g)
    order1, after1 = pick(sacks, 2000)
    ship("Oslo", order1)
    ship("Kobe", after1)
    """
  report = """
    Shipment 1 to Oslo
      500 000 g in 2 000 bags (lots 4-2003), uncertified
        cerrado  Cerrado  499 500 g  99.90%
        mogiana  Mogiana      500 g   0.10%

    Shipment 2 to Kobe
      500 000 g in 2 000 bags (lots 2004-4003), uncertified
        cerrado  Cerrado  499 500 g  99.90%
        mogiana  Mogiana      500 g   0.10%

    Stock: leftover
      empty

    Balance
      origin       opening      shipped  waste  stock
      cerrado    999 000 g    999 000 g    0 g    0 g
      mogiana      1 000 g      1 000 g    0 g    0 g
      (all)    1 000 000 g  1 000 000 g    0 g    0 g

    Recall of mogiana
      1 000 g loose (lot 2), uncertified
        mogiana  Mogiana  1 000 g  100.00%
      Shipment 1 to Oslo
        500 000 g in 2 000 bags (lots 4-2003), uncertified
        has 500 g of mogiana
      Shipment 2 to Kobe
        500 000 g in 2 000 bags (lots 2004-4003), uncertified
        has 500 g of mogiana
      Used up on the way: 2 lots, including mogiana

    """
  expect run_program(program, "--faulty mogiana") == CommandResult { stdout: report }
}

test "thirds of a gram don't add up over 6,000 bags" with scenarios {
  program = """
    lot cerrado: 2000 kg from "Cerrado"
    lot mogiana: 1000 kg from "Mogiana"
    sacks, leftover = bag(blend(cerrado, mogiana), 250 g)
    order1, after1 = pick(sacks, 6000)
    ship("Oslo", order1)
    ship("Kobe", after1)
    """
  report = """
    Shipment 1 to Oslo
      1 500 000 g in 6 000 bags (lots 4-6003), uncertified
        cerrado  Cerrado  1 000 000 g  66.67%
        mogiana  Mogiana    500 000 g  33.33%

    Shipment 2 to Kobe
      1 500 000 g in 6 000 bags (lots 6004-12003), uncertified
        cerrado  Cerrado  1 000 000 g  66.67%
        mogiana  Mogiana    500 000 g  33.33%

    Stock: leftover
      empty

    Balance
      origin       opening      shipped  waste  stock
      cerrado  2 000 000 g  2 000 000 g    0 g    0 g
      mogiana  1 000 000 g  1 000 000 g    0 g    0 g
      (all)    3 000 000 g  3 000 000 g    0 g    0 g

    """
  expect run_program(program) == CommandResult { stdout: report }
}

test "two containers of 60 kg bags get the same origins" with scenarios {
  program = """
    grades defects
    certifications organic
    lot cerrado: 12345 kg from "Cerrado" certified organic graded 3% defects
    lot mogiana: 16789 kg from "Mogiana" certified organic graded 3% defects
    lot sul: 9266 kg from "Sul de Minas" certified organic graded 3% defects
    sacks, leftover = bag(blend(cerrado, mogiana, sul), 60 kg)
    order1, after1 = pick(sacks, 320)
    ship("Hamburg", order1)
    ship("Trieste", after1)
    """
  report = """
    Shipment 1 to Hamburg
      19 200 000 g in 320 bags (lots 5-324), certified organic
        cerrado  Cerrado       6 172 500 g  32.15%
        mogiana  Mogiana       8 394 500 g  43.72%
        sul      Sul de Minas  4 633 000 g  24.13%

    Shipment 2 to Trieste
      19 200 000 g in 320 bags (lots 325-644), certified organic
        cerrado  Cerrado       6 172 500 g  32.15%
        mogiana  Mogiana       8 394 500 g  43.72%
        sul      Sul de Minas  4 633 000 g  24.13%

    Stock: leftover
      empty

    Balance
      origin        opening       shipped  waste  stock
      cerrado  12 345 000 g  12 345 000 g    0 g    0 g
      mogiana  16 789 000 g  16 789 000 g    0 g    0 g
      sul       9 266 000 g   9 266 000 g    0 g    0 g
      (all)    38 400 000 g  38 400 000 g    0 g    0 g

    """
  expect run_program(program) == CommandResult { stdout: report }
}

test "a run of bags from the middle of a lot has its share too" with scenarios {
  program = """
    lot cerrado: 700400 g from "Cerrado"
    lot mogiana: 299 kg from "Mogiana"
    lot sul: 600 g from "Sul de Minas"
    sacks, leftover = bag(blend(cerrado, mogiana, sul), 500 g)
    order1, after1 = pick(sacks, 500)
    ship("Oslo", order1)
    order2, after2 = pick(after1, 1000)
    ship("Kobe", order2)
    ship("Trieste", after2)
    """
  report = """
    Shipment 1 to Oslo
      250 000 g in 500 bags (lots 5-504), uncertified
        cerrado  Cerrado       175 100 g  70.04%
        mogiana  Mogiana        74 750 g  29.90%
        sul      Sul de Minas      150 g   0.06%

    Shipment 2 to Kobe
      500 000 g in 1 000 bags (lots 505-1504), uncertified
        cerrado  Cerrado       350 200 g  70.04%
        mogiana  Mogiana       149 500 g  29.90%
        sul      Sul de Minas      300 g   0.06%

    Shipment 3 to Trieste
      250 000 g in 500 bags (lots 1505-2004), uncertified
        cerrado  Cerrado       175 100 g  70.04%
        mogiana  Mogiana        74 750 g  29.90%
        sul      Sul de Minas      150 g   0.06%

    Stock: leftover
      empty

    Balance
      origin       opening      shipped  waste  stock
      cerrado    700 400 g    700 400 g    0 g    0 g
      mogiana    299 000 g    299 000 g    0 g    0 g
      sul            600 g        600 g    0 g    0 g
      (all)    1 000 000 g  1 000 000 g    0 g    0 g

    Recall of sul
      600 g loose (lot 3), uncertified
        sul  Sul de Minas  600 g  100.00%
      Shipment 1 to Oslo
        250 000 g in 500 bags (lots 5-504), uncertified
        has 150 g of sul
      Shipment 2 to Kobe
        500 000 g in 1 000 bags (lots 505-1504), uncertified
        has 300 g of sul
      Shipment 3 to Trieste
        250 000 g in 500 bags (lots 1505-2004), uncertified
        has 150 g of sul
      Used up on the way: 2 lots, including sul

    """
  expect run_program(program, "--faulty sul") == CommandResult { stdout: report }
}

test "the leftover has its share of each origin" with scenarios {
  program = """
    lot cerrado: 666333 g from "Cerrado"
    lot mogiana: 332166 g from "Mogiana"
    lot sul: 2001 g from "Sul de Minas"
    sacks, leftover = bag(blend(cerrado, mogiana, sul), 1 kg)
    order1, after1 = pick(sacks, 500)
    ship("Oslo", order1)
    ship("Kobe", after1)
    """
  report = """
    Shipment 1 to Oslo
      500 000 g in 500 bags (lots 5-504), uncertified
        cerrado  Cerrado       333 000 g  66.60%
        mogiana  Mogiana       166 000 g  33.20%
        sul      Sul de Minas    1 000 g   0.20%

    Shipment 2 to Kobe
      500 000 g in 500 bags (lots 505-1004), uncertified
        cerrado  Cerrado       333 000 g  66.60%
        mogiana  Mogiana       166 000 g  33.20%
        sul      Sul de Minas    1 000 g   0.20%

    Stock: leftover
      500 g loose (lot 1005), uncertified
        cerrado  Cerrado       333 g  66.60%
        mogiana  Mogiana       166 g  33.20%
        sul      Sul de Minas    1 g   0.20%

    Balance
      origin       opening      shipped  waste  stock
      cerrado    666 333 g    666 000 g    0 g  333 g
      mogiana    332 166 g    332 000 g    0 g  166 g
      sul          2 001 g      2 000 g    0 g    1 g
      (all)    1 000 500 g  1 000 000 g    0 g  500 g

    """
  expect run_program(program) == CommandResult { stdout: report }
}

test "orders of different sizes have their shares, and so does the leftover" with scenarios {
  program = """
    lot cerrado: 664166 g from "Cerrado"
    lot mogiana: 332083 g from "Mogiana"
    lot sul: 4001 g from "Sul de Minas"
    sacks, leftover = bag(blend(cerrado, mogiana, sul), 800 g)
    order1, after1 = pick(sacks, 400)
    ship("Oslo", order1)
    ship("Kobe", after1)
    """
  report = """
    Shipment 1 to Oslo
      320 000 g in 400 bags (lots 5-404), uncertified
        cerrado  Cerrado       212 480 g  66.40%
        mogiana  Mogiana       106 240 g  33.20%
        sul      Sul de Minas    1 280 g   0.40%

    Shipment 2 to Kobe
      680 000 g in 850 bags (lots 405-1254), uncertified
        cerrado  Cerrado       451 520 g  66.40%
        mogiana  Mogiana       225 760 g  33.20%
        sul      Sul de Minas    2 720 g   0.40%

    Stock: leftover
      250 g loose (lot 1255), uncertified
        cerrado  Cerrado       166 g  66.40%
        mogiana  Mogiana        83 g  33.20%
        sul      Sul de Minas    1 g   0.40%

    Balance
      origin       opening      shipped  waste  stock
      cerrado    664 166 g    664 000 g    0 g  166 g
      mogiana    332 083 g    332 000 g    0 g   83 g
      sul          4 001 g      4 000 g    0 g    1 g
      (all)    1 000 250 g  1 000 000 g    0 g  250 g

    """
  expect run_program(program) == CommandResult { stdout: report }
}

test "half of the bags have half of the defects" with scenarios {
  program = """
    grades defects
    lot cerrado: 1 t from "Cerrado" graded 0.1% defects
    sacks, leftover = bag(cerrado, 250 g)
    first, others = pick(sacks, 2000)
    bad, good = sort(blend(first), defects)
    require weight(bad) >= 499 g
    require weight(bad) <= 501 g
    all = blend(bad, good, others, leftover)
    """
  report = """
    Stock: all
      1 000 000 g loose (lot 4006), uncertified
        cerrado  Cerrado  1 000 000 g  100.00%

    Balance
      origin       opening  shipped  waste        stock
      cerrado  1 000 000 g      0 g    0 g  1 000 000 g
      (all)    1 000 000 g      0 g    0 g  1 000 000 g

    """
  expect run_program(program) == CommandResult { stdout: report }
}
