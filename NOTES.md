# Notes

There's no open question about the spec.

## Rules that must always hold

1. A move is allowed exactly when the number's rate center and the destination resolve to the same
   rate center on the port date.
2. A consolidation dated after the port date is never applied.
3. Resolving a rate center always ends, at a center that hasn't been absorbed by the port date.
4. A reference file with a cycle of consolidations is refused when it's loaded.
5. The chain that I'm shown is the one that was followed, and each step of it is in the reference file.
6. The desk doesn't guess. It asks me first if I type a partial name that matches several, or if what I
   type has a comma and doesn't begin the name, even if it's that name's alias.
7. Until I choose a name, get another list or drop the request, digits mean the list that I was last
   shown. That holds however they got onto the line, and even if they're a name or an alias.
8. A YES or NO reached by an alias is the one that the listed name gives, with the same chains.
9. One Tab at the end of the line never changes what Enter does.
10. If I choose a name from a list, Up and Enter at that question in my next request take that same name.
11. If a script's run exits with 0, none of its lines was a mistake, and no answer ever follows a mistake.
12. An order is YES only if every number in every one of its rows may move.
13. Each number of a good row is in exactly one of that row's results, and a YES or NO, with its chains,
    is what the prompt would give that number.
14. A move is allowed on its `allowed_from` date, and on no earlier one.
15. If a run of orders exits with 0 or 1, it has written every result of the one file that I gave it.

## Other rules

These are the ones that neither SPEC.md nor README.md gives.

### Consolidations

- A consolidation dated on the port date itself is applied.
- A rate center can be absorbed into one that's already gone. If A goes into B in 2022, and B went into
  C in 2020, then A resolves to itself until 2022, and to C from then on.
- A file is refused for a cycle, whatever its dates, and for a center that's absorbed twice, even if the
  two rows are the same. A center that's absorbed into itself is a cycle.

### Names and lists

These go for rate centers and carriers alike.

- Two names, aliases or orders are the same if they differ only in case, in the space around them or in
  how an accent is encoded. Those that differ in their accents, their inner spaces, an invisible
  character or the kind of apostrophe are different, and the files aren't refused for having both.
- A name that's typed in full is taken, even if it's part of other names. Anything else but an alias is a
  search, which ignores case and accents, and reads a ligature or a curly apostrophe as its plain form.
  So `coeur` finds Cœur, and `o'fallon` finds O’Fallon.
- A search's lone match is taken if it begins with what's typed. If no comma is typed, it's also taken if
  it contains what's typed in one piece, or if each typed word begins a different word of it. Otherwise
  it's offered as a list of one.
- A list shows the nine best matches, and how many more there are. The prompt says when one is in force.
  Anything but digits is then read as usual, and a search that finds nothing leaves the list in force.
- Tab fills in a name only if Enter would take it, and wouldn't then read it as a number from the list.
  Otherwise it lists the matches, or just an alias's listed name, and further Tabs step through them.
  Its own list has no numbers, and doesn't replace the one that's in force. It leaves a number from that
  one as it is.
- History lasts for one run, and nothing is written to disk.

### Numbers and dates

- Numbers are North American: ten digits, perhaps after 1 or +1. Neither the area code nor the
  exchange begins with 0 or 1.
- Only 0 to 9 are digits, in a number, a range, a date or a choice from a list. So while a list is in
  force, a full-width `３` is a search, which reads it as 3 and can take Level 3.
- A range's `to` may be in any case, and needs no spaces around it. A short second end is exactly four
  digits, with no punctuation.
- The port date has no default. Any real date is taken without question, whether it's in the past or as
  far off as 2207.

### Files

- A reference file is refused for a missing or repeated column, a bad date or prefix, a prefix that's
  listed twice, a blank name, a control character in a name, or a consolidation of a center that isn't
  listed. There has to be at least one rate center and one carrier.
- An alias may be repeated in its own cell, or be its own row's name.
- A link among the reference files can't lead out of their folder.
- Each cell is trimmed first, of tabs and no-break spaces too, and those count as spaces in the rule on
  ditto marks. So does a CR by itself, since a line ends at LF or CR LF.
- A line separator, or a mark that changes the direction of text, counts as a control character.
- In an orders file, a row whose `numbers` is bad has no numbers, so it makes no other row a duplicate.
  A bad `rate_center` is a problem even if every prefix of its row is listed.
- An orders file that has its columns and no rows gives just the first line, and exits with 0.
