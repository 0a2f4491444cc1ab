# Notes

## Rules that must always hold

1. My place on the roll has at most one ballot in the count, whoever helps me cast it and however often
   the place changes hands. Only I, or the helper I've named, can cast it, and only while voting is open.
2. My ballot is counted as I marked it, however many of us vote. Giving back a place never removes a
   ballot.
3. Nobody sees whom I approved, except me and a helper who cast that ballot for me. So a new result
   never gives a load for a candidate whom only one to four of us approved, nor any load once such a
   candidate has won. README.md says what a result can still show.
4. The council fills every seat, and has every place that the constitution guarantees. If the candidates
   can't meet the guarantees, we're told which, and voting doesn't open.
5. I'm passed over only if electing me would make the guarantees impossible to meet. Otherwise each
   seat goes to the candidate whom Phragmén's method puts first.
6. Once voting opens, nobody can change the constitution or the candidates. Once the result is out,
   nobody can change that.
7. Only I can give back my place, and that never changes which membership numbers are on the roll. Once
   voting opens, nothing else changes them either, and nobody can take or move a place that I hold, not
   even my helper or the officer. Claiming a place, giving one back and renewing a code are then the
   only changes to a roll.
8. My membership number gets one place on a new roll, whichever dash or apostrophe it's typed with
   (README.md, Names). My code gives that place to one account at a time, and no account holds two
   places on a roll, even if claims arrive together. A refused claim changes no place and uses up no code.
9. Only the reply that issues my code shows it. It's never in the data folder, and never in the log,
   wherever I send it.
10. If the service let me join, an officer can put me on a roll, a member can name me as their helper,
    and once I'm enrolled I can cast my ballot, all under the name that I joined with. The one
    exception is an account that already has an email address as its name (README.md, Data from
    earlier versions). A refused sign-up leaves nothing behind.
11. An officer who has been replaced can do nothing that an ordinary account can't.

## Other rules

### Elections

- An election gets 404 for anyone but officers, its members and their helpers. Turnout isn't shown
  until the result is.
- A candidate has at most one region and any number of groups.
- Membership numbers, and the names of candidates, regions and groups, are each unique in an election.
  None of these, nor a title, may be just spaces and invisible characters.
- The check before voting reports every guarantee that has too few candidates, and one conflict among
  the rest. Solving that conflict may bring out another.
- An officer opens and closes voting by hand, and can't reopen it.
- An election can't be deleted.

### The roll and its codes

- Once voting is open, there's no cure for a member who is left off the roll or who forgets their
  password, though a helper they've already named can still cast their ballot. An officer who could add
  members or reset passwords could also add or take over ballots.
- The roll lists those who were enrolled by name, and then the invited places by number. Claiming a place
  or giving it back doesn't move it in that list.
- A batch of numbers is refused for its first bad entry. To renewing and cancelling, a number that was
  enrolled by name is `already_claimed`.
- A claim whose body isn't just a `code` in a string counts as a malformed code.
- An account gets one wrong guess back every six minutes, up to ten.

### Ballots and helpers

- A new ballot replaces the member's earlier one. A blank ballot counts toward turnout, a number
  that's repeated counts once, and a number that isn't a candidate's gets the ballot refused.
- A member has one helper at a time in each election, and can change them at any stage. A helper
  isn't asked first, and may help many members.
- A helper can't read, replace or withdraw a ballot that the member cast alone. The refusal `cast_alone`
  tells them that the member has voted, but not how. To get help after that, the member withdraws the
  ballot first.
- A ballot that a helper cast still counts after they're dismissed. The member can see who cast it.

### The count and its explanation

- One winner can fill several guaranteed places. They count toward their region and toward every
  disability group that they belong to. A guarantee is a minimum, never a cap.
- A candidate whom nobody approved can win, but only when no approved candidate can take the seat.
  So every seat is filled and every guarantee met, even if nobody votes. There's no quorum.
- A candidate who is passed over is listed once, at that seat, and isn't in line for a later one.
- Where the explanation says that someone was tied but came later in the lots, and they couldn't have
  taken that seat anyway, its next sentence says so. They aren't listed as passed over at that seat.
- The explanation says why loads are missing only if it would otherwise have given one of them. That
  paragraph comes just before the first seat's.

### The officer

- An officer votes only if they're on the election's roll.
- An officer is replaced before the service listens, so that stands even if its port is then in use.

### Repeated requests

- Only officers' routes honor an `idempotency-key` header. Claiming, giving back, or changing a ballot or
  a helper is done each time that it's sent.
- Codes aren't kept, so repeating a request that issued some, under the same key, gets 409
  `already_done`. If its reply was lost, renew them.
