# Reviews

## 2027-01-07, of b5dff46

I found two bugs, and no YES or NO that was wrong for the files and the names that were settled.

### What I tried

- 1,500 generated sets of files, with aliases, accents, tied dates and overlapping ranges, against a
  model of my own. All 54,687 results of orders agreed with it, and so did 40,911 requests by script.
- The edges of ranges and dates, a cycle closed in 2999, byte-order marks, CR LF, line breaks in cells,
  a file joined to itself, links, pipes, the program piped into itself, and output that can't be written.
- Each sample file cut short at every byte, and a reference file replaced during a run.
- A real terminal: Tab, typing ahead, a paste of several lines, Ctrl-C, a narrow window and `TERM=dumb`.
- 200,000 centers with all 640,000 prefixes, which load in 0.7 s. With those, an order for every number
  took 9 s, and 500,000 rows took 11 s.

### Bugs

1. **Results that couldn't be written exit with 1, as a finished run does, if any row is an ERROR.**
   - Input: `tmp/main sample --orders sample/orders.csv > /dev/full`
   - Right answer: exit 101. README.md says "If its output can't be written, it exits with 101", and an
     orders file with no ERROR does. Exit 1 tells a script that the results are there, and that some are
     ERRORs.
   - What it did: it said "The program couldn't write its standard output." and exited with 1. It also
     exited with 1 when 101 rows went to a file that could hold only 4 KB. That file had the first 22
     results, and not the one ERROR. A script's mistake also gives 1 and not 101,
     but there 1 already means that the run failed.

2. **Tab can make Enter take a different name.** It's minor, since it needs a name that's all digits.
   - Input: add the row `2,` to the sample's carriers.csv. At a terminal, enter `503-555-0142` and
     `cascade`, which lists two carriers. Then type a full-width `２`, Tab and Enter.
   - Right answer: the carrier `2`, as without the Tab. NOTES.md says that a full-width digit is a
     search, and README.md said that one Tab never changes what Enter does.
   - What it did: Tab changed the line to `2`, and Enter took Cascade Telephone, the list's second.

### For the owner to decide

I saw each of these. None is a bug, since you've accepted it or could fairly want it, but each could
hurt a user. These are new:

- **A row's `rate_center` can disagree with the files, with no warning.** 503-555-0100 with the
  `rate_center` Elk Harbor, WA gets YES for Dale Junction, OR, since its prefix is listed for Alder Creek,
  OR. A mistyped number could pass this way. Should the row be an ERROR?
- **One `rate_center` vouches for every unlisted prefix in its row.** `212-200-0000 to 212-202-0000`, a New
  York range, gets YES throughout with `DALE JCT` as both its rate center and its destination.
- **A file that's cut at the end of a row is taken as whole.** Without its last two rows, the sample's
  orders.csv makes Mill Dental a YES and exits with 0. Without its last two,
  consolidations.csv turns a YES for 503-555-0100 into a NO. Only a count of rows could show this.
- **Tab reads only the text before the cursor.** With the cursor after `junc`, it turns `junction` into
  `Dale Junction, ORtion`. After `Salem` in `Salem, OR`, it fills in West Salem, OR, which Enter would only
  have offered. Both lines then matched nothing.
- **At a terminal that can't show the line editor, Ctrl-C quits** with 130. README.md says only that it
  drops the request.

These are open questions in NOTES.md:

- **An alias with a comma stops a script.** That goes for carriers too, so `Ridge Telephone, Inc.` as an
  alias of Summit Voice brings a list of one, and the script's destination is then read as a carrier.
- **An alias `PORTLAND` takes Portland, OR without asking,** though Portland, ME is listed.

These are rules that you've accepted:

- **Without its comma, `Salem OR` takes West Salem, OR,** and a West Salem number gets YES.
- **Names that only look alike are different.** A second Dale Junction, OR, with two spaces in it, misses
  the consolidation and gets NO. An order `Mill Dental` is YES, though a row that has two spaces in that
  name is NO.
- **A desk that's left open uses the old files,** and said YES after its consolidations were removed.
- **2207 for 2027 is taken,** and turns the NO for 360-555-0100 to Elk Harbor, WA into a YES.
- **While a list is in force, a full-width `３` takes Level 3.**
- **An order called `=1+1` is printed as it is,** for a spreadsheet to run.

## 2027-01-07, a second review, of e8a80d9

I looked where the review above didn't, and found no new bug. The code hasn't changed since, so its two
bugs are still open.

### What I tried

- 5,000 sets of files without aliases, most with a stray or missing byte or a repeated row, against a
  build from before aliases (d918693). Scripts and orders gave the same output, errors and exit codes.
- 26,195 Unicode characters, each in a name. In an order, every name was found in either case and with its
  accents encoded either way, but for Turkish `ı` written as `I`. At the prompt, each was found from its
  beginning as it's listed. In capitals, 709 rare letters weren't, and took no other name.
- 9,675 partial names against a plain search, in lists of up to 900 names, with punctuation and names of
  over 200 bytes. No match was missed, and no name was taken from among several.
- A real terminal: Up, Ctrl-R, Alt-Enter, Shift-Tab, Ctrl-Z, a signal during a question, Tab on 200,000
  names, and output sent to a file or through `tee`.
- The command line's forms, odd names for the folder and the file, closed input, a slow reader, a script
  that arrives a byte at a time, a line of 50 MB, and signals during a run of orders.
- Files as people and spreadsheets write them: ditto marks, merged cells, blank or repeated headings,
  short rows, other encodings and line endings, and oddly written numbers.

### For the owner to decide

I saw each of these, and none is listed above. None breaks a rule, but each could hurt a user. The worst
come first.

- **Up recalls a list's number, which then takes another name.** With three Cascade carriers and Level 3
  listed, choose a Cascade by `cascade` and `3`. In the next request, Up and Enter take Level 3. In the
  same way, a `1` that chose Salem, OR took Portland Zone 1, OR, and the answer was about that center.
  Should Up recall the name that was chosen?
- **Two ditto marks can hide a row, and make its order YES.** The two `"` below are read as one quoted
  cell. The third row, which is a NO, gets no result, the order is YES, and the run exits with 0. It's
  well-formed CSV, and a spreadsheet wouldn't write it, but a person might.

      order,numbers,carrier,destination,port_date,notes
      A,541-555-0100,Quickline,DALE JCT,2027-02-01,rush
      A,541-555-0101,Quickline,DALE JCT,2027-02-01,"
      A,360-555-0142,Quickline,DALE JCT,2027-02-01,"

- **An order that's named only on its first row is YES on that row alone,** as when a spreadsheet's cells
  are merged. The rows below it are ERRORs with no order, and the run exits with 1, but someone who looks
  the order up by its name sees only YES.
- **With `--orders` given twice, only the last file is checked,** with no warning. The first had a NO and
  an ERROR, and the run exited with 0.
- **Typed punctuation can rule out the town that was meant.** With St Paul, MN and St. Paul, NE listed,
  `St. Paul` takes the one in NE without asking.
- **Part of an alias can take another center.** With `Old Quarry, OR` as an alias of Cedar Valley, OR,
  and Old Quarry Road, WA listed, `old quarry` takes the latter without asking.
- **Any ten digits are a number, wherever the punctuation falls.** `234-5600-699`, a range that lacks its
  area code, is read as the one number 234-560-0699. `541555010.0`, which is a digit short, gets YES as
  541-555-0100.
- **Keeping a log with `tmp/main sample | tee log` garbles the screen.** In 15 of 20 tries, the answer's
  lines stepped across the window, each beginning where the last one ended. No text was lost.
  `2>&1 | tee log` is readable, but has no line editor.
- **A harmless slip refuses a whole orders file,** with exit 2 and its line's number. A last line of just
  spaces does it, and so do two `notes` columns, though README.md says that other columns are ignored.
