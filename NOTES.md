# Notes

## Rules that must always hold
1. The bundles delivered and the bundles kept back add up to the bundles loaded.
2. No agent gets more cash than their electronic balance can pay for.
3. Minimums come first: nobody gets a bundle beyond their minimum while another agent lacks part of
   a minimum that they can pay for.
4. After the minimums, each bundle goes to the agent whose replay shows the greatest gain, of those
   who can pay for it, have room for it under any cash limit, and whom it helps. No cash is kept back
   that would help such an agent.
5. Any trade beyond a minimum helps its agent. Cash that is delivered lowers their refused
   withdrawals in the replay, and cash collected lowers their refused deposits. When deposits are
   counted, as they are for any collecting, either one lowers their total of refusals too.
6. A replay takes customers in order, and a kiosk never hands out cash or electronic money that it
   doesn't have.
7. Every request counts once, for its agent, in the day for its date, in order of time and then of
   line. Rows with the same agent, date and id are one request, in the first row's place, so adding
   copies of them to the end of a sheet never changes the list. Any other row is a request of its own.
8. The command prints the plan's own figures, and doesn't exit with 0 if any of them were lost. The
   refusals shown, of either kind, are exactly those of the replay, without the delivery or collection
   and with it.
9. No agent hands over more cash than they hold, and no more bundles are collected than allowed.
10. Collecting never changes a delivery. Collected bundles are neither loaded, delivered nor kept
    back, and none come from an agent who gets a delivery or has a minimum above 0.
11. Only a minimum may take a till above the cash limit, so an agent who gets more than their minimum
    holds no more than the limit as the van leaves. The command's list flags exactly the agents who
    get a delivery and end above it.
12. The cash limit plays no part in the replay, or in choosing collections once the deliveries are
    settled. One that no delivery would pass without it changes nothing in the list.

## Other rules
- Whether a lot helps is judged from what its agent has been given, or has handed over, so far.
- A van that can't cover the minimums deals one bundle at a time to each agent who is still short, in
  the order that they're listed.
- Like `--bundles`, `--collect` refuses a number above 2^56 as out of range.
- Times are cut to the millisecond, so requests within the same one keep the rows' order, and rows
  that share an id agree on the time if they're within the same one.
- A date may be followed by midnight, as in `2027-01-04 0:00:00` or `2027-01-04T00:00:00.000`, or by
  a time zone, which is ignored, as in `2027-01-04Z`. A date with any other time is refused.
- Extra zeros after an amount's point are allowed, except that exactly three places are refused,
  since `10.000` may mean ten thousand.
- The spaces that are trimmed from an id are Unicode's white space, U+200B and U+FEFF. Other invisible
  characters stay, though an id that then has only spaces, U+200C, U+200D and U+2060 is blank. Names
  and headings keep their zero-width spaces.
- Rows that share an id are compared by value, so `9:00` agrees with `09:00:00`, and `200` with
  `200.00`.
- The count of repeats on standard error is of the rows left out, so three copies are two repeats.
- A sheet with no `id` column is warned of even if it has no rows. One whose ids are all blank isn't.
- An agent with no requests isn't also warned of as having a short history. Both warnings name the
  file of requests.
- Any row can count as having a cell of several lines: the headings, a repeat or a blank row too. A
  line ends in LF or CR LF, as it does for line numbers, so a lone CR in a cell doesn't count.
- A sheet that's refused gets no warnings. The agents' sheet still gets its own if the requests are
  refused, since a village that was swallowed may be the cause.
- A library caller's agents may share a name, but a row of requests for that name is refused.
