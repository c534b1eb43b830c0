# Reviews

## 2027-01-08, at f8f102d: no bug found

### What was tried
- 10,000 random districts through the built command, with every mix of options, against a model
  written for this review. They had many ties, limits met exactly or missed by 0.01, and repeated
  ids. Every figure, award and collection agreed, as did the number of warnings about the limit.
- About 160 odd amounts, times, dates, names, headings and options, and the largest values allowed.
  Apart from the cases below, each was read as meant or refused with 2.
- Files that were empty, swapped, joined, cut short, linked or slowly piped, and lost output.
- A month for 2,000 agents (4.8 million requests), with and without ids, a limit and collecting. With
  bundles of 1,000 or 10,000 it took 4 to 8 s, and the memory that README.md gives.
- The library from another project: README.md's example, `plan` and `plan_trip` stored with their
  older signatures, no agents, agents who share a name, and 20,000 tied agents.

### For the owner to decide, worst first
README.md or NOTES.md allows each of these, so none is counted as a bug. Each exits with 0.

1. **A minimum is delivered past the insurer's cover.** The ticket says that an agent above the limit
   "has room for none", and makes no exception. This is the open question in NOTES.md.
   - Input: agents `Hill,60000,90000,2` and `Lake,0,90000,2`, one withdrawal of 15000 at Lake, and
     `--bundles 2 --bundle-value 10000 --cash-limit 50000`.
   - Each gets one bundle. Hill goes from 60,000 to 70,000, while Lake, which has room, is left short
     of its minimum and still refuses its customer. If the limit won, Lake would get both.
   - Only standard error tells of it. The list has no mark, and a library caller gets no warning.
2. **Ids under another heading are ignored with no warning,** although a missing `time` gets one.
   Ada and Bo each have no cash, a balance of 9000 and one withdrawal of 500. Bo's row appears twice,
   with the same id under `Transaction ID`. With `--bundles 1 --bundle-value 1000`, Bo wins the bundle
   that the tie gives to Ada. Repeats with no ids at all also count twice.
3. **A single bundle goes first even where it strands a far better lot.** Both agents have no cash and
   a balance of 9000. Ada has one withdrawal of 1000, and Bo has one of 1500 on each of 30 days. With
   `--bundles 2 --bundle-value 1000`, Ada gets one and the other is kept back. That prevents 1
   refusal, where both to Bo would prevent 30. The owner has accepted the rule for lots.
4. **A file that's cut short can give a wrong list with no warning.** With 100 in the till, a last
   withdrawal of `1500` cut to `15` loses the agent their delivery. A cut at the end of a row, which
   README.md doesn't mention, is silent too.
5. **A placeholder counts as an id.** Two withdrawals with the same agent, date, time and amount, and
   the id `N/A`, `-` or `0`, become one. Standard error calls the second a repeated row.
6. **Small bundles are slow.** On the month above, `--bundles 2000000 --bundle-value 100
   --collect 1000000` took 14 s, and `--bundles 200000000 --bundle-value 1` took 84 s.

Also seen: if `--cash-limit` is given twice, the last one wins with no warning. Case is matched by
Unicode's default rules, so a row for `IŞIK` is refused where the agent is listed as `Işık`.

## 2027-01-08, second review, at 5d86b4b: no bug found

### What was tried
- The tickets' promises that nothing changes, against builds of 8478200, 358063a and 3234052. On
  3,000 random districts, the first gave the same bundles, and the other two the same text. They also
  took about the same time on a month of 4.8 million requests.
- 30,000 pairs of sheets with a few bytes changed. None panicked. The 1,344 that 8478200 accepts
  still get the same bundles.
- Byte-order marks, other encodings and line endings, invisible characters, names that hold line
  breaks or escapes, an id's clash after cells of several lines, and empty values for options.
- Standard error closed or full, a limit on file size, and the list piped back in.
- Speed by shape. That month took 2 to 6 s with each of six spellings of dates, no times, names in
  other scripts or 25 more columns. A year for 60 agents took 13 s. See 7 below for the slow shapes.
- The library from another project: a history read twice, an empty day, and a trip with no agents.
- The gaps that README.md and NOTES.md name, and that the first review doesn't list.

### For the owner to decide, worst first
These add to the six above. Each follows the rules as written, so none is counted as a bug, and each
list comes with exit code 0. Unless a case says otherwise, the options are
`--bundles 1 --bundle-value 1000`, and agents have no cash and a balance of 9000.

1. **A small delivery blocks a far better collection.** `Ada,5000,1000,` has one withdrawal of 5500,
   and a deposit of 1500 on each of 30 other days. With `--collect 5`, she's sold a bundle, which
   takes all her balance, and still refuses 30 customers. With `--bundles 0`, a bundle is collected
   and she refuses 1. So an empty van does better than a loaded one, and the list doesn't show it.
2. **A missing or short history reads as little need, with no warning.**
   - Old has one withdrawal of 100 on each of 30 days. New has ten on each of the last two. Old wins
     the bundle, though New turns away ten times as many a day.
   - An agent whom the export left out shows 0 refused, just as one who is well stocked does. A sheet
     of headings alone gives that for everyone.
3. **A day can be replayed in the wrong order, with no warning.** Ada takes a deposit of 500 and then
   pays out 500, so she needs nothing. Bo, listed second, has one withdrawal of 500. Ada wins his
   bundle if:
   - her times are `9:30` and `1:30`, from a 12-hour clock with no AM or PM, or
   - both are at `09:00`, and the export lists the newest first.
4. **A collection can empty a till for a slight gain.** `Ada,1000,0,` has ten withdrawals of 100 on
   each of 14 days, and nine deposits of 50 on each of 16 others. With `--bundles 0 --collect 1`, the
   van takes all her cash. She goes from refusing 144 deposits to refusing 140 withdrawals, where she
   had refused none. The columns show it, but no line below the totals does.
5. **A row of totals is taken for an agent.** With `Ada,0,9000,`, `Hill,0,9000,2`, `Total,0,18000,2`
   and `--bundles 3`, Total gets the bundle that would have prevented Ada's one refusal. A village
   that's listed again with two spaces in its name also gets its minimum twice. The list shows both.
6. **Stray characters can drop or double a request, with no warning.**
   - Two of Bo's rows in a row end in a ditto mark, `"`, typed by hand under `note`. CSV reads the
     second row as part of the first one's note, so he has one refusal and loses a tie to Ada.
   - A repeated row counts twice if one copy's id has lost its leading zeros (`00123` and `123`), or
     ends in a zero-width space. Either wins Bo a bundle that the tie gives to Ada. NOTES.md says
     that "spaces of any kind" are trimmed, but U+200B and U+FEFF aren't.
7. **Very many agents, or one very busy one, are slow.** 100,000 agents with 4.9 million requests took
   32 s for 150,000 bundles, and were stopped after 200 s for a million. One agent with 1.8 million
   requests took 45 s for 2,928 bundles, with `--collect` on.

Also seen:
- Each day starts afresh, so `Ada,1000,90000,` with a withdrawal of 1000 on each of 30 days gets
  nothing from a van of 10, though her cash lasts one day.
- If standard error is full or closed, the warning that a minimum passes the cash limit is lost, and
  the exit code is still 0.
- `--help` on a full disk says that it couldn't write, but exits with 101, where a lost list gives 3.
