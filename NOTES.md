# Notes

## Open questions
None.

## Rules that must always hold
1. The bundles delivered and the bundles kept back add up to the bundles loaded.
2. No agent gets more cash than their electronic balance can pay for.
3. Minimums come first: nobody gets a bundle beyond their minimum while another agent lacks part of
   a minimum that they can pay for.
4. After the minimums, each bundle goes to the agent whose replay shows the greatest gain, of those
   who can pay for it, have room for it under any cash limit, and whom it helps.
5. Cash beyond a minimum always helps its agent, and no cash is kept back that would help an agent
   who can pay for it and has room for it. Cash helps if it lowers the agent's refused withdrawals in
   the replay. When deposits are counted, it has to lower their total of refusals too.
6. A replay takes customers in order, and a kiosk never hands out cash or electronic money that it
   doesn't have.
7. Every request counts once, for its agent, in the day for its date, in order of time and then of
   line. Rows with the same agent, date and id are one request, in the first row's place. Any other
   row is a request of its own.
8. The command prints the plan's own figures, and doesn't exit with 0 if any of them were lost.
9. The refused deposits shown are exactly those that the replay refuses, without the delivery or
   collection and with it.
10. Adding copies of rows that have ids to the end of a sheet never changes the list.
11. A sheet with no `id` column that was accepted before there were ids still gets the same bundles.
12. When deposits are counted, as they are for any collecting, no agent refuses more customers in the
    replay than they would with only the minimum that they got.
13. No agent hands over more cash than they hold, and no more bundles are collected than allowed.
14. A collection always leaves its agent refusing fewer deposits, and fewer customers in all.
15. Collecting never changes a delivery. Collected bundles are neither loaded, delivered nor kept
    back, and none come from an agent who gets a delivery or has a minimum above 0.
16. Only a minimum may take a till above the cash limit. An agent who gets more than their minimum
    holds no more than the limit as the van leaves.
17. A cash limit that no delivery would pass without it changes nothing in the list.
18. The cash limit plays no part in the replay, or in choosing collections once the deliveries are
    settled.
19. The command's list flags exactly the agents who get a delivery and end above the cash limit.

## Other rules
- If no single bundle helps anyone, the plan tries lots of two, of three and so on, and gives the
  smallest lot that helps to the agent it helps most. A single bundle that helps always goes first,
  even where a lot would gain more for each bundle, so a better plan may exist. Collections are
  chosen in the same way, until no lot that helps fits in what's left of the number allowed.
- Each past day starts afresh from the present cash and balance, with the top-up or the collection.
- A gain is the fall in refused withdrawals over all the days supplied, or when deposits are counted,
  in refused withdrawals and deposits together. A short history isn't scaled up.
- Whether a lot helps is judged from what its agent has been given, or has handed over, so far.
- A minimum is a number of bundles. It gives way to what the agent can pay for and to what the van
  holds, and the list says who is short. It's delivered even if the replay shows that it does harm,
  or if it takes the till above the cash limit.
- For each agent whose minimum takes their till above the cash limit, or further above it, the command
  flags them in the list, warns on standard error and exits with 0. The library's `delivery_list` and
  `trip_list` aren't told the limit, so they have no such line.
- A van that can't cover the minimums deals one bundle at a time to each agent who is still short.
- A tie goes to the agent who is listed first, both for a minimum and for a gain.
- The list names each agent whose refused withdrawals and deposits together would rise, even if a
  minimum is the cause. Equal totals get no line.
- Planning works a bundle at a time, which suits real bundles. A bundle value of 1, to get exact
  amounts, may take far longer than README.md's times.
- Like `--bundles`, `--collect` refuses a number above 2^56 as out of range.
- The `time` column is optional. Times under another heading are ignored, and the rows' order
  decides. The command warns of that, prints its list and exits with 0.
- A sheet with no `id` column is warned of even if it has no rows. One whose ids are all blank isn't.
- Times are cut to the millisecond, so requests within the same one keep the rows' order, and rows
  that share an id agree on the time if they're within the same one.
- An hour may have one digit, on a clock of 24 hours. That includes the midnight that a spreadsheet
  may put after a date, as in `2027-01-04 0:00:00`.
- Ids are compared exactly, once the spaces around them are trimmed. Those are Unicode's white space,
  U+200B and U+FEFF. Other invisible characters stay, though an id that then has only spaces, U+200C,
  U+200D and U+2060 is blank. Names and headings keep their zero-width spaces.
- Rows that share an agent, a date and an id, but differ in the value of their time, kind or amount,
  are refused. The message gives the id, the request's first line and the first line that differs.
- A history is short by the dates on which the sheet has any request, and not by the calendar. An
  agent with no requests gets just the one warning. Both warnings name the file of requests.
- Any row can count as having a cell of several lines: the headings, a repeat or a blank row too. A
  line ends in LF or CR LF, as it does for line numbers, so a lone CR in a cell doesn't count.
- A sheet that's refused gets no warnings. The agents' sheet still gets its own if the requests are
  refused, since a village that was swallowed may be the cause.
- The count of repeats on standard error is of the rows left out, so three copies are two repeats.
- Extra zeros after an amount's point are allowed, except that exactly three places are refused,
  since `10.000` may mean ten thousand. `1,500` is refused, since its comma may be a decimal mark.
- A library caller's agents may share a name, but a row of requests for that name is refused.
