# Notes

## Open questions

SPEC.md is silent on these. Each says what the service does until the owner decides otherwise.

1. **Can one winner fill several guaranteed places?** Yes. They count toward their region and
   toward every disability group that they belong to. A guarantee is a minimum, never a cap.
2. **Can a candidate whom nobody approved win?** Yes, but only when no approved candidate can take
   the seat. So every seat is filled and every guarantee met, even if nobody votes. There's no quorum.
3. **How are ties broken?** By lots, which are drawn and shown when voting opens.
4. **May a helper overrule the member?** No. A helper can't read, replace or withdraw a ballot that
   the member cast alone. To get help after that, the member withdraws it first.
5. **Who is a member?** Whoever a returning officer puts on the election's roll, with a membership
   number. The officer has to check, outside the service, that the account is that person's.

## Rules that must always hold

1. I have one ballot, whoever helps me cast it. Only I, or the helper I've named, can cast it, and
   only while voting is open.
2. Nobody sees whom I approved, except me and a helper who cast that ballot for me.
3. The council fills every seat, and has every place that the constitution guarantees.
4. I'm passed over only if electing me would make the guarantees impossible to meet. Otherwise each
   seat goes to the candidate whom Phragmén's method puts first.
5. If the candidates can't meet the guarantees, we're told which, and voting doesn't open.
6. Once voting opens, nobody can change the constitution, the candidates or the roll. Once the
   result is out, nobody can change that.
