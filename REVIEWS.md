# Reviews

## 6 January 2027, at 3a7c0d7

**No bug found.**

### Tried, on the built program
- 6,000 random files against a separate model in exact fractions, with ties, tolls, weights and
  volumes, and tanks from 0 g to the limit. All agree: 916 were refused, and what was left was
  divided in 1,336. Each statement was the same after a shuffle.
- About 110 odd figures and lines (signs, exponents, other units, quotes, invisible characters, and
  names like the file's own words), and 2,927 letters in both cases.
- A file cut short at every byte. It's refused unless the cut falls at the end of a line.
- A file given twice over, a link, a loop of links, a folder, UTF-16, a slow pipe, a full disk,
  closed streams, and the statement piped back in.
- 400,000 tied growers with a taking each (3 s), lines of several MB (under 1 s), and 1.2 million
  takings of 9000000000 L (refused, with the right total).

### For the owner to decide
Each of these follows README.md or NOTES.md, but can cost someone oil, and gets no warning. Unless a
tank is given, the lines are added to `tank, 90 kg`, `Ana, 250 kg, 18%` and `Bo, 250 kg, 18%`, which
give each grower 45000 g.

1. **A spreadsheet's totals row is a grower.** `Total, 500 kg, 18%` gets half the tank, and Ana and
   Bo get 22500 g each. Should a grower called Total be warned of?
2. **A line that's entered twice counts twice.** A second `Ana, 250 kg, 18%` leaves Bo 30000 g.
   `Ana, took, 5 L` twice costs Ana 9160 g, though two tins of one size are likely enough.
3. **No rate is warned of,** as you asked. `mill toll, 0.1%`, meant as a tenth, pays the mill 90 g
   in place of 9000 g. `mill toll, 100%` pours it the whole tank.
4. **Near matches are two growers,** as you settled before there were tolls. Now a grower's own rate
   misses their other spelling too. With `tank, 90 kg`, `mill toll, 10%`, `D'Amico, toll, 0%` and
   250 kg at 18% from each of D'Amico and D’Amico, the mill gets 4500 g that it had waived. So it
   does with Γιώργος and ΓΙΩΡΓΟΣ, since Greek drops its accents in capitals.
5. **Only `1.000` to `9.999` is refused as having two readings,** as you settled. With
   `tank, 4500 kg`, `Ana, 12.500 kg, 18%` and `Bo, 12500 kg, 18%`, Ana gets 4496 g and not half.
   `12.500 L` is twelve and a half litres in the same way.
6. **Only a comment that's a good delivery is warned of,** as you settled. Member 12 gets nothing
   from `# 12, 1.250 kg, 18%` or `# 12, 250 kg`, and `# Ana, took, 5 L` is skipped too.

### Noticed, and harmless
- NOTES.md says that a grower's takings aren't reported if their only delivery has a mistake. They
  are if that line can't be split into cells. With `tank, 90 kg`, `Ana, "250 kg, 18%` and
  `Ana, took, 5 L`, line 2 is reported for its quote, and line 3 for having no delivery.
- Takings are rounded before they're compared with the tank. Two growers who took 125 ml each from a
  tank of 229 g took just 229 g, but are refused for 230 g.
- `--help` to a full disk exits with 101, which README.md doesn't list.

## 6 January 2027, a second review, at a92b408

**One small bug,** which moves a gram in a tie.

### Bug: an accented Greek or Cyrillic letter comes before its plain one, and wins the tie

    tank, 90001 g
    Οδυσσέας, 250 kg, 18%
    Όλγα, 250 kg, 18%

- **The right answer** is 45001 g for Οδυσσέας, listed first, and 45000 g for Όλγα. A tie goes to
  the earlier name, and NOTES.md says that "an accented letter comes just after its plain one". With
  Oscar and Ólafur, the program does give the gram to Oscar.
- **The program** lists Όλγα first, and gives her 45001 g and Οδυσσέας 45000 g.

It also puts Άννα before Αθηνά, Йордан before Иван and Ёлкин before Егор, and a tie in part 6 goes
the same way. When followed by a letter of their own alphabet, all 96 Greek and 26 Cyrillic accented
letters that were tried came too early, and none of the 251 Latin ones did.

### Tried, on the built program
- About 3,900 random files that were accepted before litres (f278698) or before tolls (6607964).
  Each gets the same statement and warnings today, from README.md's release build too.
- Every Unicode character, inside a name and at its start. Each name is refused by its line, or gets
  its own row and the right share, among 1.1 million growers (8 s).
- About 70 lines with decimal commas, other separators, ditto marks, other comment marks, quotes
  inside names, and figures that would wrap around.
- Stop signals while it reads, prints and warns. It never divides half a file or exits with 0.
- A terminal for input and output, slow and non-blocking pipes, suspending it, a file that's
  replaced while it's read, and odd file names.
- 200,000 each of accents on one letter, quotes, empty cells, over-wide names, repeated tolls and
  takings with no delivery (each under 3 s).

### For the owner to decide
These break no written rule, but can cost someone oil, and get no warning. Each file also has the
line `Bo, 250 kg, 18%`.

1. **An Arabic or Hebrew name can turn its row around.** With `tank, 90 kg`, 250 kg at 18% from such
   a grower, and a taking of 50 kg, their row in part 7 is rightly `NAME 0 0 5000`: pour nothing,
   and 5000 g is owed back. Laid out by Unicode's rules for right-to-left text, it's
   `5000 0 0 NAME` under the same headings, which reads as 5000 g to pour. That was seen with the
   FriBiDi library, and not on a screen. A left-to-right mark after the name doesn't help.
2. **A decimal comma can pass for the comma after a name.** With `tank, 90 kg`, `Ana 412,5 kg, 18%`
   is 5 kg from a grower called "Ana 412", who gets 1765 g in place of 56038 g.
3. **A ditto mark is a grower, and so is a line that's struck out without `#`.** With `tank, 90 kg`,
   each of `”, 250 kg, 18%`, a spreadsheet's `"""",250 kg,18%` and `// Bo, 250 kg, 18%` gets half.
4. **The help doesn't say that the tank's line includes what was taken,** though README.md does, and
   the statement calls it "Oil in the tank". With `Ana, 250 kg, 18%`, `Ana, took, 10 kg` and what's
   left written as `tank, 80 kg`, each grower is poured 5000 g too little, and 10 kg stays behind.
5. **The tank isn't compared with the claims.** With `Ana, 250 kg, 18%`, the tests find 90 kg of
   oil, but `tank, 90 g`, `tank, 9 kg` and `tank, 490 kg` all pass.
