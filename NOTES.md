# Notes

## Open questions about the spec

- **How should a name that's all digits be entered while a list is in force?** Rule 8 makes digits a choice,
  however they got onto the line. So if further Tabs step to a carrier called `2`, or Up goes back to it
  past a search that brought a list, Enter takes the list's second name. One Tab never puts it there, and
  no list is in force when a question is first asked.

## Rules that must always hold

1. A move is allowed exactly when the number's rate center and the destination resolve to the same
   rate center on the port date.
2. A consolidation dated after the port date is never applied.
3. Resolving a rate center always ends, at a center that hasn't been absorbed by the port date.
4. A reference file with a cycle of consolidations is refused when it's loaded.
5. The chain that I'm shown is the one that was followed, and each step of it is in the reference file.
6. If I type a partial name that matches several, the desk asks me which, and doesn't guess.
7. If I type a name with a comma, the desk asks before taking any name that doesn't begin with it.
8. Until I choose a name, get another list or drop the request, digits mean the list that I was last shown.
9. If a script's run exits with 0, none of its lines was a mistake, and no answer ever follows a mistake.
10. An order is YES only if every number in every one of its rows may move.
11. Each number of a good row is in exactly one of that row's results, and a YES or NO, with its chains,
    is what the prompt would give that number.
12. A move is allowed on its `allowed_from` date, and on no earlier one.
13. A YES or NO reached by an alias is the one that the listed name gives, with the same chains.
14. Reference files without aliases give just what they'd give if the desk knew nothing of aliases.
15. If I choose a name from a list, Up and Enter at that question in my next request take that same name.
16. If a run of orders exits with 0 or 1, it has written every result of the one file that I gave it.
17. One Tab at the end of the line never changes what Enter does.

## Other rules

- A rate center may list its prefixes (area code and exchange). The agent is asked for a number's rate
  center only if its prefix isn't listed.
- The losing carrier is only shown, and doesn't affect the answer.
- A consolidation dated on the port date itself is applied.
- A file in which a rate center is absorbed twice is refused, even if the two rows are the same.
- A rate center can be absorbed into one that's already gone. If A goes into B in 2022, and B went into
  C in 2020, then A resolves to itself until 2022, and to C from then on.
- A cycle is refused whatever its dates. A rate center absorbed into itself is a cycle.
- A name or an alias that's typed in full, in any case, is taken even if it's part of other names.
  So if `PORTLAND` is an alias of Portland, OR, typing it doesn't offer Portland, ME. As in a name, an
  alias's accents and inner spaces count. Aliases aren't searched.
- At the prompt, an alias with a comma is taken only if its listed name begins with it. Otherwise that
  name is offered as a list of one. This goes for carriers too. An orders file takes such an alias.
- A file is refused if two centers, or two carriers, share an alias, or if one is another's listed name.
- While a list is in force, digits choose from it even if they're an alias.
- An alias may be repeated in its own cell, or be its own row's name. A center and a carrier may have
  the same alias.
- Names that only look alike are different centers, such as those that differ in their inner spaces, an
  invisible character or the kind of apostrophe. A consolidation of one doesn't apply to the other, and
  the files aren't refused.
- A search ignores case and accents, and reads a ligature or a curly apostrophe as its plain form, so
  `coeur` finds Cœur and `o'fallon` finds O’Fallon. To count as typed in full, a name has to have
  its accents.
- If a comma is typed, a lone match is taken if it begins with what's typed, ignoring case and accents.
  With no comma, it's taken if it contains what's typed in one piece, or if each typed word begins a
  different word of it. Otherwise it's offered as a list of one. This goes for carriers too.
- A list shows the nine best matches, and how many more there are. While it's in force, the prompt says
  so, the digits 0 to 9 choose from it, and anything else is a new search. A search that finds nothing
  leaves it in force.
- Tab fills in a name only if Enter would take it, and wouldn't then read it as a number from the list.
  Otherwise it lists the matches, and further Tabs step through them. It leaves a number from the list as
  it is. Its own list has no numbers, and doesn't replace the one that's in force.
- For a whole alias, Tab offers just its listed name, which it fills in or lists by the same rule.
- Numbers are North American: ten digits, perhaps after 1 or +1. Neither the area code nor the
  exchange begins with 0 or 1.
- Only 0 to 9 are digits, in a number, a range, a date or a choice from a list. So while a list is in
  force, a full-width `３` is a search, which reads it as 3 and can take Level 3.
- The port date is typed as YYYY-MM-DD. It has no default. Any real date is taken without question,
  whether it's in the past or as far off as 2207.
- A blank line repeats the question.
- The files are read once, at the start. A desk that's left open doesn't notice that they've changed,
  and gives no warning.
- A link among the files can't lead out of their folder.
- A file is also refused for a missing or repeated column, a bad date or prefix, a prefix that's listed
  twice, a blank or repeated name, a control character in a name or an alias, or a consolidation that
  gives an unlisted center or an alias. There has to be at least one rate center and one carrier.
- In the rule on ditto marks, spaces are all that's trimmed from a cell, such as tabs and no-break spaces.
  A line ends at LF or CR LF, so a CR by itself is a space there.
- History lasts for one run, and nothing is written to disk.
- In an orders file, a range's `to` may be in any case, and needs no spaces around it. A short second end
  is exactly four digits, with no punctuation.
- Orders are told apart as names are, so accents and inner spaces count. A cell is trimmed first, so a tab
  at the end of an order isn't a problem. A line separator or a mark that changes the direction of text
  counts as a control character, as it does in a name.
- An order's name is printed as it was written, even if it begins with `=`, since results are matched to
  orders by it.
- A row whose `numbers` is bad has no numbers, so it makes no other row a duplicate.
- A bad `rate_center` is a problem even if every prefix of its row is listed.
- An orders file that has its columns and no rows gives just the first line, and exits with 0.
