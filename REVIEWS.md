# Reviews

## 2027-01-08, at f8f102d: no bug found

### What was tried
- 10,000 random districts through the built command, with every mix of options, against a model
  written for this review. They had many ties, limits met exactly or missed by 0.01, and repeated
  ids. Every figure, award and collection agreed, as did the number of warnings about the limit.
- About 160 odd amounts, times, dates, names, headings and options, and the largest values allowed.
  Apart from the cases below, each was read as meant or refused with 2.
- Files that were empty, swapped, joined, cut short, linked or slowly piped, and lost output.
- A month for 2,000 agents (4.8 million requests), with and without ids, a limit and collecting. With
  bundles of 1,000 or 10,000 it took 4 to 8 s, and the memory that README.md gives.
- The library from another project: README.md's example, `plan` and `plan_trip` stored with their
  older signatures, no agents, agents who share a name, and 20,000 tied agents.

### For the owner to decide, worst first
README.md or NOTES.md allows each of these, so none is counted as a bug. Each exits with 0.

1. **A minimum is delivered past the insurer's cover.** The ticket says that an agent above the limit
   "has room for none", and makes no exception. This is the open question in NOTES.md.
   - Input: agents `Hill,60000,90000,2` and `Lake,0,90000,2`, one withdrawal of 15000 at Lake, and
     `--bundles 2 --bundle-value 10000 --cash-limit 50000`.
   - Each gets one bundle. Hill goes from 60,000 to 70,000, while Lake, which has room, is left short
     of its minimum and still refuses its customer. If the limit won, Lake would get both.
   - Only standard error tells of it. The list has no mark, and a library caller gets no warning.
2. **Ids under another heading are ignored with no warning,** although a missing `time` gets one.
   Ada and Bo each have no cash, a balance of 9000 and one withdrawal of 500. Bo's row appears twice,
   with the same id under `Transaction ID`. With `--bundles 1 --bundle-value 1000`, Bo wins the bundle
   that the tie gives to Ada. Repeats with no ids at all also count twice.
3. **A single bundle goes first even where it strands a far better lot.** Both agents have no cash and
   a balance of 9000. Ada has one withdrawal of 1000, and Bo has one of 1500 on each of 30 days. With
   `--bundles 2 --bundle-value 1000`, Ada gets one and the other is kept back. That prevents 1
   refusal, where both to Bo would prevent 30. The owner has accepted the rule for lots.
4. **A file that's cut short can give a wrong list with no warning.** With 100 in the till, a last
   withdrawal of `1500` cut to `15` loses the agent their delivery. A cut at the end of a row, which
   README.md doesn't mention, is silent too.
5. **A placeholder counts as an id.** Two withdrawals with the same agent, date, time and amount, and
   the id `N/A`, `-` or `0`, become one. Standard error calls the second a repeated row.
6. **Small bundles are slow.** On the month above, `--bundles 2000000 --bundle-value 100
   --collect 1000000` took 14 s, and `--bundles 200000000 --bundle-value 1` took 84 s.

Also seen: if `--cash-limit` is given twice, the last one wins with no warning. Case is matched by
Unicode's default rules, so a row for `IŞIK` is refused where the agent is listed as `Işık`.
