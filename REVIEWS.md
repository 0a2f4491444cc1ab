# Reviews

## 2027-01-08, of 4fa129e

One minor bug. I found no wrong count, and no way to read or change someone else's ballot through its route.

### Bug: a code that's sent in place of an election's id is logged (minor)

- **Input:** Voting is open, and `hal` has claimed Ann's K-001 by mistake. To give it back, he sends
  `DELETE /elections/9690-2386-5500-4113/claim`, with the code where the id belongs, and gets 404. He
  then sends it with the id, and gets 204.
- **Right answer:** Those replies, and no code in the log. NOTES.md's rule 13 says that it's never there.
- **What it did:** It logged `… DELETE /elections/:id/claim caller m0664… on 9690-2386-5500-4113`. A third
  account claimed K-001 with the code from that line, and Ann got 409 `code_used`.

It takes a mistaken request, and someone who can read the log. The code wasn't logged when I put it in a
query, an unknown path, a `:member`, a bad body or a login's name.

### Known gaps, for the owner to decide

README.md or NOTES.md names each of these, so none is a bug. I reproduced each. The worst are first.

1. **The officer can vote for every member who hasn't claimed.** Of five invited members, two claimed and
   approved Amina. The officer renewed the other three codes, claimed them from new accounts and approved
   Baraka, who won. A member's own code then got `bad_code`. Only the officer can see the roll.
2. **A replaced officer can take a place that's given back.** The new officer's renewal got
   `already_claimed` while `hal` held it. He gave it back, and the former officer claimed it with the old code.
3. **A wrong holder can keep a member's vote.** With voting open, the member got `code_used`, and the
   officer could neither renew the place nor strike its holder off.
4. **A late repeat of giving back discards a good ballot.** A member gave back one place, claimed another
   and voted. The first `DELETE`, sent again with its `idempotency-key`, got 204, and the result had no
   ballots. This bears on NOTES.md's open question.
5. **The result can show how a candidate voted.**
   - Eleven approve Amina, Baraka approves himself, and Chebet approves herself and Amina. When Chebet is
     ahead in the lots, Baraka still takes seat 2, which shows that she approved Amina.
   - Seven approve Amina, eight Baraka, and five both Amina and Chebet. Chebet's load of `17/60` shows
     that all five of her supporters approved Amina.
6. **One membership number, typed three ways, gets three ballots.** `K-001`, `K001` and `K‑001` were all
   invited, claimed and counted. The last has a no-break hyphen (U+2011), and looks just like the first.
   `Ng'ang'a` and `Ng’ang’a` can both stand, too.
7. **A plausible field can't open.** 72 candidates, one for each of 8 regions and 9 groups, got
   `too_tangled` for 25 seats, with one place for each region and two for each group. Eighteen of them
   would meet those. You've accepted this limit before.
8. **Any account can grow the log quickly.** One that was on no roll added 5.5 MB in 2 seconds, with 20,000
   refused requests. README.md warns only of changes to ballots.
9. **A count that lacks memory looks like a slow one.** With 100,000 ballots and `STET_MEMORY=300M`, the
   result stayed at `counting`, "ask again shortly". It came out after a restart with more.

Two more that neither file names:

- Behind a proxy, all members share one address's 600 sign-ups an hour, unless `STET_BEHIND_PROXY` is set.
  The log says so.
- A code that's pasted with en dashes gets `bad_code`.

### What I tried, on the built server

- 500 drawn elections, against my own brute-force recount. The 220 that opened agreed on winners, those
  passed over, approvals and loads, withheld ones included. The other 280 were rightly refused.
- 100,000 members who joined, claimed, named one helper and voted, for 100 seats. Paging gave each number
  once, and the approvals were right after a kill just after closing. Also 15 large or tangled fields.
- Claiming, giving back, naming helpers and voting, all at once and racing with closing, in 40 elections.
  Also 200 guesses from 40 connections, eight openings at once, and repeated idempotency keys.
- Strangers, replaced helpers, ten starts with good and bad officer settings, and a changed password.
- About 70 odd account names, malformed ballots and cursors, full batches of odd Unicode, and README.md's
  two sessions.
- Each data file cut short or removed, the folder linked or replaced while in use, and a second server on
  it. Each time, it kept the ballot or refused to go on.
