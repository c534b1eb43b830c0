# Notes

## Open questions
1. **What if no single bundle helps anyone?** A withdrawal can be larger than a bundle, so two
   bundles may help where one doesn't. Rather than drive that cash home, the plan then tries lots of
   two, of three and so on, and gives the smallest lot that helps to the agent it helps most. A
   single bundle that helps always goes first, as the spec says, even where a lot would gain more
   for each bundle. So the plan isn't always the best of all possible plans: a van of two may prevent
   one refusal and bring a bundle home, where both together would have prevented five elsewhere.
2. **Do past days follow on from each other?** Each is taken as a sample of the day after the
   delivery, so each starts afresh from the present cash and balance, with the top-up.
3. **Should a short history be scaled up?** It isn't. A gain is a count over all the days supplied,
   since a day with no requests looks the same as a day with no records. Supply the same period for
   everyone, and give a new agent a minimum.
4. **What is a minimum, and what if it can't be met?** It's a number of bundles to deliver, set for
   each agent. It gives way to what the agent can pay for and to what the van holds. The plan is
   still made, and says who is short. It's delivered even if the replay shows no gain from it, or
   more refusals. The alternative is to skip a minimum that does harm.
5. **Should the `time` column be required?** It isn't, since some records have only their order. So
   times under another heading, such as `hour` or a misspelling, are ignored, and the rows' order
   decides. The command warns of that, but still prints its list and exits with 0.
6. **Should refused deposits count?** They don't, since the spec counts withdrawals. So a plan may
   spend an agent's whole balance to prevent one refused withdrawal, at the cost of twenty refused
   deposits, and the list doesn't show those. It could show them, or leave each agent a reserve.
7. **Can records carry a transaction id?** Without one, identical rows all count, so exports that
   overlap count those customers twice. A file that's cut off in its last amount also reads as whole.
8. **Should looser spellings be accepted?** `9:30`, `Withdrawal` and `1,000` are refused, with the
   line, though a spreadsheet may save them that way.
9. **Will a van ever hold millions of bundles?** Planning works a bundle at a time, which suits real
   bundles. A bundle value of 1, to get exact amounts, could take far longer than README.md's times.

## Rules that must always hold
1. The bundles delivered and the bundles kept back add up to the bundles loaded.
2. No agent gets more cash than their electronic balance can pay for.
3. Minimums come first: nobody gets a bundle beyond their minimum while another agent lacks part of
   a minimum that they can pay for.
4. After the minimums, each bundle goes to the agent who can pay for it and whose replay shows the
   greatest gain.
5. Cash beyond a minimum always leaves its agent refusing fewer withdrawals in the replay, and no
   cash is kept back that would do so for an agent who can pay for it.
6. A replay takes customers in order, and a kiosk never hands out cash or electronic money that it
   doesn't have.
7. Every row of requests counts once, for its agent, in the day for its date, in order of time and
   then of line.
8. The command prints the plan's own figures, and doesn't exit with 0 if any of them were lost.

## Other rules
- A van that can't cover the minimums deals one bundle at a time to each agent who is still short.
- A tie goes to the agent who is listed first, both for a minimum and for a gain.
- Times are cut to the millisecond, so requests within the same one keep the rows' order.
- Extra zeros after an amount's point are allowed, except that exactly three places are refused,
  since `10.000` may mean ten thousand.
- A library caller's agents may share a name, but a row of requests for that name is refused.
