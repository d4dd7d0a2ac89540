# Reviews

## 6 January 2027, at 3a7c0d7

**No bug found.**

### Tried, on the built program
- 6,000 random files against a separate model in exact fractions, with ties, tolls, weights and
  volumes, and tanks from 0 g to the limit. All agree: 916 were refused, and what was left was
  divided in 1,336. Each statement was the same after a shuffle.
- About 110 odd figures and lines (signs, exponents, other units, quotes, invisible characters, and
  names like the file's own words), and 2,927 letters in both cases.
- A file cut short at every byte. It's refused unless the cut falls at the end of a line.
- A file given twice over, a link, a loop of links, a folder, UTF-16, a slow pipe, a full disk,
  closed streams, and the statement piped back in.
- 400,000 tied growers with a taking each (3 s), lines of several MB (under 1 s), and 1.2 million
  takings of 9000000000 L (refused, with the right total).

### For the owner to decide
Each of these follows README.md or NOTES.md, but can cost someone oil, and gets no warning. Unless a
tank is given, the lines are added to `tank, 90 kg`, `Ana, 250 kg, 18%` and `Bo, 250 kg, 18%`, which
give each grower 45000 g.

1. **A spreadsheet's totals row is a grower.** `Total, 500 kg, 18%` gets half the tank, and Ana and
   Bo get 22500 g each. Should a grower called Total be warned of?
2. **A line that's entered twice counts twice.** A second `Ana, 250 kg, 18%` leaves Bo 30000 g.
   `Ana, took, 5 L` twice costs Ana 9160 g, though two tins of one size are likely enough.
3. **No rate is warned of,** as you asked. `mill toll, 0.1%`, meant as a tenth, pays the mill 90 g
   in place of 9000 g. `mill toll, 100%` pours it the whole tank.
4. **Near matches are two growers,** as you settled before there were tolls. Now a grower's own rate
   misses their other spelling too. With `tank, 90 kg`, `mill toll, 10%`, `D'Amico, toll, 0%` and
   250 kg at 18% from each of D'Amico and D’Amico, the mill gets 4500 g that it had waived. So it
   does with Γιώργος and ΓΙΩΡΓΟΣ, since Greek drops its accents in capitals.
5. **Only `1.000` to `9.999` is refused as having two readings,** as you settled. With
   `tank, 4500 kg`, `Ana, 12.500 kg, 18%` and `Bo, 12500 kg, 18%`, Ana gets 4496 g and not half.
   `12.500 L` is twelve and a half litres in the same way.
6. **Only a comment that's a good delivery is warned of,** as you settled. Member 12 gets nothing
   from `# 12, 1.250 kg, 18%` or `# 12, 250 kg`, and `# Ana, took, 5 L` is skipped too.

### Noticed, and harmless
- NOTES.md says that a grower's takings aren't reported if their only delivery has a mistake. They
  are if that line can't be split into cells. With `tank, 90 kg`, `Ana, "250 kg, 18%` and
  `Ana, took, 5 L`, line 2 is reported for its quote, and line 3 for having no delivery.
- Takings are rounded before they're compared with the tank. Two growers who took 125 ml each from a
  tank of 229 g took just 229 g, but are refused for 230 g.
- `--help` to a full disk exits with 101, which README.md doesn't list.
