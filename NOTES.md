# Notes

## Rules that must always hold
1. The shares are whole grams, and add up to exactly what's in the tank.
2. My claim is the weight times the tested percentage of each of my deliveries, added up.
3. I get my exact share rounded down, and at most one leftover gram, so I'm never a whole gram away
   from it. Nobody gets a leftover gram ahead of me if I lost a larger fraction, however slightly
   larger.
4. Shuffling the file, or splitting a delivery or a taking into two lines, never changes anyone's
   share, or what anyone is poured, is owed or owes.
5. Nothing is guessed. If a test is missing or impossible, or a line can't be read, nobody gets a
   share until it's mended. The same goes for a delivery, a taking or a tank that's written like
   `1.250 kg`, and for a taking that's written like `1.250 L`.
6. What's poured and what was taken add up to exactly the tank. What's still owed, to the growers
   and the mill, equals what's owed back.
7. Nobody is poured more than they're due, and the mill goes short before any grower does.
8. Only a taking may be a volume. A litre counts as 916 g, and what I took is counted to the nearest
   gram, with half a gram going up.
9. The statement shows the figures that my share really came from. Every amount that's taken, due,
   poured or owed is shown in whole grams.
10. Tolls and takings change nothing in parts 1 to 4 of the statement but the last heading.
11. A warning changes neither the statement nor the exit code.
12. In every table, an Arabic or Hebrew name stands between left-to-right marks, which take no
    width.
13. An accented letter comes just after its plain one, whatever follows either, in every list of
    names and every tie.

## Other rules

### Lines and figures
- A line ends with LF, CR LF or CR. It's refused if it has any other line break inside it (a
  vertical tab, a form feed, U+0085, U+2028 or U+2029), since an editor may show it as two lines.
- Invisible characters, including a byte order mark, are dropped from either end of any line.
- Any kind of space, such as a tab, will do after a comment's `#`. Spaces and invisible characters
  before the `#` are ignored, inside a spreadsheet's quotes as at the start of a line.
- Empty cells at the end of a line are ignored, since spreadsheets add them.
- Two identical lines are two deliveries, or two takings.
- A figure with too many decimals is refused and never rounded, unless the extra ones are zeros. A
  weight in `g` or a volume in `ml` is refused with any decimals, since "184.000 g" may mean
  184000 g.
- A figure may have a + or an exponent, as in 1.85E+01%.

### Names
- No grower can be called "tank", or have a name that begins with `#` or has a control character.
- A grower can be called "Toll", "Took" or "Mill Toll". A `mill toll` line is that grower's if its
  second cell is `toll` or `took`, or is a weight with another cell after it.
- Invisible characters are dropped from a name. That includes the Arabic letter mark (U+061C), which
  therefore earns a name no left-to-right marks.
- It doesn't matter whether an accent was typed as part of its letter or after it.
- D'Amico and D’Amico are two growers, since their apostrophes differ.
- Names are in Unicode order, ignoring capitals, so "Plot 10" comes before "Plot 2". So are a
  letter's different accents, which puts À before Á.
- An accent is any mark on a letter that Unicode calls a diacritic, or shares between scripts. That
  includes Hebrew points, the hamza of Arabic and the voicing marks of kana, but not the vowel signs
  of Hindi or Thai. A letter with a stroke, such as Ø or Ł, isn't accented, and comes after Z.
- An iota under a Greek letter is matched and ordered as one beside it, so ᾳ is αι.

### Refusals and warnings
- Only the first mistake on each line is reported.
- A rate that can't be read still counts as the first, so a later one is reported as a second.
- If a grower's only delivery has a bad figure, or a cell too many or too few, their toll and
  takings aren't reported as well. They are reported, as having no delivery, if that line can't be
  split into cells, as with `Ana, "250 kg, 18%` or `Ana;250 kg;18%`.
- If nobody claims any oil, the file is refused, even if the tank is empty.
- Takings are only compared with the tank once nothing else is wrong with the file.
- Only a comment that would be accepted as a delivery is warned of. So "# 12, 250 kg" isn't, and nor
  is a toll or a taking that's struck out. A comment gets no second warning, for an unlikely test
  result or for a name like Total.

### The statement
- A grower whose claims come to nothing, at 0% or 0 kg, is still listed, with 0 g. An empty tank
  gives everyone 0 g.
- If a grower's name is spelled in several ways, the statement uses the one that sorts first, which
  favors capitals. Only the spellings on their deliveries count.
- A name that's over 60 columns wide is printed in full, but its figures aren't lined up.
- Part 3's "About" column is the only rounded decimal in the statement, and decides nothing.
- Even a toll of 0% or a taking of 0 g brings parts 5 to 7 with it.
- Part 5's decimals go by the rates that it shows, so a `mill toll` that nobody pays adds none.
- Part 6 lists the growers by name.
