# Reviews

## 2027-01-09, at b0151f6

**No bug found.** Some documented behavior could still hurt a user, and is listed below.

### What was tried

All of it ran through the built program.

- 10,000 generated programs of 1 to 4 days, against a separate model written for this review, which
  rounds by the program's own methods. They used every operation, both kinds of silo, `_`, procedures,
  `if`, and lots of 0 g and 1 g. Origins, lot numbers, certifications, the balance of a `--day` span,
  and recalls by name and by number all agreed. 40,000 damaged or cut-off copies caused no panic.
- Odd dates and numbers, the heaviest stock, accents in both encodings, names like `day`, `kg` and
  `_1`, control characters, a BOM, CR LF, Latin-1, UTF-16, a link, a pipe, a folder, the same file
  twice, a full disk, and nesting up to and past each limit.
- Seasons of up to 1,250 days and 1.6 million bags, a blend of 50,000 lots, and 100,000 rounds
  through one silo.

### For the owner to decide

Each was seen, and follows from README.md or NOTES.md. The likeliest to mislead come first.

1. **A delivery written above its file's `day` line is booked on the day before.** Let Tuesday's file
   be `lot b: 80 kg from "B"`, then `day 2027-01-12`, then `ship("Oslo", b)`. Adding it changes
   Monday's report, which now has 80 000 g received and `Stock: b`, with no warning. It's an easy
   slip, since the first day's file does have its lots above the `day` line. Should it be refused?
2. **Small draws from a mixing silo can misstate origins.** Mix 999 kg of `a` with 1 kg of `b`, and
   ship 250 g 2,000 times. Every shipment says 100.00% `a`, though together they'd have 500 g of `b`.
   A recall finds all 2,000, but says that each "has 0 g of it". So can scattered bags: bag 998 kg
   and 2 kg in 250 g bags and ship every other one, and one customer gets 0 g and the other 2 000 g.
3. **A printed lot number can come to mean other coffee.** In a program without days, bag 120 kg
   and ship it to Kobe as lots 2-3. Add a file that declares a lot and ships it to Oslo, and
   `--faulty 2` recalls Oslo's coffee and not Kobe's, with no warning.
4. **A recall of a draw doesn't name the silo that it came from.** After `x = draw(tower, 30 kg)`
   from a mixing silo, `--faulty x` lists neither `tower` nor other draws of the same mix. That's "a
   fault doesn't reach backward", but NOTES.md also says that a recall "names every silo that the
   faulty coffee has been in". Should it name this one?
5. **One gram given to `_` stops every day's report.** `s, _ = bag(draw(tower, 60001 g), 60 kg)` on
   Tuesday exits with 1, even with `--day` for Monday. The ticket lets `_` take any result, so this
   is still the open question at the top of NOTES.md.
6. **A mixing silo that's never emptied outgrows a small computer within a year.** With 20 deliveries
   and 4 containers a day, 250 days take 9 s and 3.7 GB. 365 days take 16 s and 7 GB, even to report
   just the first. With a `fifo` silo, the 250 days take 0.2 s and 130 MB.
7. **Recalling a name that's given every day slows down with the square of the days.** In that
   `fifo` season, `--faulty sacks` takes 1.5 s for 250 days, and 35 s for 1,250.
8. **A work file that's named twice is run twice,** if it has no `day` line and gives no names. One
   `ship("K", draw(s, 60 kg))` then makes two shipments, with no warning.
9. **"The first mistake" is the first found, and not the earliest in the file.** With an unknown name
   on line 1 and a stray `$` on line 3, line 3 is reported. This one does no harm.

## 2027-01-09, second review, at 3dd6384

**No bug found.** This review looked where the one above didn't, and adds five points to its nine.

### What was tried

All of it ran through the built program.

- 20,000 generated programs, against a new model that has its own checker. They nested `repeat`, `if`
  and procedures, reused names across blocks and days, and passed silos and other values around. The
  program refused the 2,018 that broke a rule, stopped the 6,370 that asked for something impossible,
  and ran 11,566. The other 46 were skipped for size.
- Those runs agreed on weights, lot numbers, certifications, `--day` and `--bags`. So did 160,000
  recalls, down to "then, reusing some of that", the silos and the lots used up. The model had no
  grades, and used exact fractions, from which no origin was as much as 7 g off.
- The tickets' promises that older programs print what they did: 7,275 runs matched the build from
  before `_` byte for byte, and 2,574 the build from before days.
- Odd `--faulty` and `--day` values, decimal commas, invisible characters in texts, a file cut off at
  each byte, the report piped back in, and a writer and a reader that each stalled for 70 s.
- Ten years in 3,650 files, 30,000 `if`s, 5,000 procedures, 20,000 picks in a row, 320 recalls in one
  command, and a recall through 100,000 rounds. Each took under 4 s. Sums, blocks and calls nested
  inside each other past their limits were refused without a panic.

### For the owner to decide

Each was seen. The first two use three files, for January 11, 12 and 13. Each receives 120 kg and
calls a procedure `export`, which ships it in 60 kg bags: to Kobe as lots 2-3, to Oslo as 6-7, and to
Hamburg as 10-11.

10. **Changing a standing procedure rewrites every past day.** Have `export` take a 300 g sample
    before it bags, and waste the leftover. The report for January 11 now says that Kobe got one bag
    and not two. `--faulty 7`, the number on one of Oslo's bags, finds only a sample and no shipment.
    There's no warning. README.md suggests a shared file of procedures, and NOTES.md warns only of
    editing the opening stock or a day. The safe way is a new procedure with a new name. Should
    README.md say so, or should the program notice that a closed day has changed?
11. **A day's file that's left out isn't missed,** unless a later day needs its names or its coffee.
    Without January 12, Hamburg becomes shipment 2 with lots 6-7, and `--faulty 6` recalls Hamburg's
    coffee and not Oslo's. A file that's cut short between statements passes in the same way.
12. **Recalling a bad cupping sample finds no shipment.** Split `sample` from a lot, waste it, and
    ship the rest to Kobe. `--faulty sample` lists only the waste. That's "a fault doesn't reach
    backward", and recalling the origin does find Kobe. But a sample is the likeliest thing to be
    found faulty, and the recall doesn't say that there's another step to take.
13. **Retail bags make point 6 worse.** Keep 5 t in a mixing silo, and each day add 20 lots of 50 kg
    and fill 4,000 bags of 250 g. 250 days take 39 s and 8 GB. Through a `fifo` silo that's emptied
    daily, they take 3 s and 1 GB.
14. **Counts have a comma where weights have a space,** as in `1 000 000 g in 4,000 bags`. In Brazil
    that can be read as four bags, and the program refuses `1.200 kg` for the same reason. An earlier
    ticket's cases do have the comma.
