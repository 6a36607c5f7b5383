# Reviews

## 2027-01-09, at b0151f6

**No bug found.** Some documented behavior could still hurt a user, and is listed below.

### What was tried

All of it ran through the built program.

- 10,000 generated programs of 1 to 4 days, against a separate model written for this review, which
  rounds by the program's own methods. They used every operation, both kinds of silo, `_`, procedures,
  `if`, and lots of 0 g and 1 g. Origins, lot numbers, certifications, the balance of a `--day` span,
  and recalls by name and by number all agreed. 40,000 damaged or cut-off copies caused no panic.
- Odd dates and numbers, the heaviest stock, accents in both encodings, names like `day`, `kg` and
  `_1`, control characters, a BOM, CR LF, Latin-1, UTF-16, a link, a pipe, a folder, the same file
  twice, a full disk, and nesting up to and past each limit.
- Seasons of up to 1,250 days and 1.6 million bags, a blend of 50,000 lots, and 100,000 rounds
  through one silo.

### For the owner to decide

Each was seen, and follows from README.md or NOTES.md. The likeliest to mislead come first.

1. **A delivery written above its file's `day` line is booked on the day before.** Let Tuesday's file
   be `lot b: 80 kg from "B"`, then `day 2027-01-12`, then `ship("Oslo", b)`. Adding it changes
   Monday's report, which now has 80 000 g received and `Stock: b`, with no warning. It's an easy
   slip, since the first day's file does have its lots above the `day` line. Should it be refused?
2. **Small draws from a mixing silo can misstate origins.** Mix 999 kg of `a` with 1 kg of `b`, and
   ship 250 g 2,000 times. Every shipment says 100.00% `a`, though together they'd have 500 g of `b`.
   A recall finds all 2,000, but says that each "has 0 g of it". So can scattered bags: bag 998 kg
   and 2 kg in 250 g bags and ship every other one, and one customer gets 0 g and the other 2 000 g.
3. **A printed lot number can come to mean other coffee.** In a program without days, bag 120 kg
   and ship it to Kobe as lots 2-3. Add a file that declares a lot and ships it to Oslo, and
   `--faulty 2` recalls Oslo's coffee and not Kobe's, with no warning.
4. **A recall of a draw doesn't name the silo that it came from.** After `x = draw(tower, 30 kg)`
   from a mixing silo, `--faulty x` lists neither `tower` nor other draws of the same mix. That's "a
   fault doesn't reach backward", but NOTES.md also says that a recall "names every silo that the
   faulty coffee has been in". Should it name this one?
5. **One gram given to `_` stops every day's report.** `s, _ = bag(draw(tower, 60001 g), 60 kg)` on
   Tuesday exits with 1, even with `--day` for Monday. The ticket lets `_` take any result, so this
   is still the open question at the top of NOTES.md.
6. **A mixing silo that's never emptied outgrows a small computer within a year.** With 20 deliveries
   and 4 containers a day, 250 days take 9 s and 3.7 GB. 365 days take 16 s and 7 GB, even to report
   just the first. With a `fifo` silo, the 250 days take 0.2 s and 130 MB.
7. **Recalling a name that's given every day slows down with the square of the days.** In that
   `fifo` season, `--faulty sacks` takes 1.5 s for 250 days, and 35 s for 1,250.
8. **A work file that's named twice is run twice,** if it has no `day` line and gives no names. One
   `ship("K", draw(s, 60 kg))` then makes two shipments, with no warning.
9. **"The first mistake" is the first found, and not the earliest in the file.** With an unknown name
   on line 1 and a stray `$` on line 3, line 3 is reported. This one does no harm.
