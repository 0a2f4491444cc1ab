# Reviews

## 2027-01-08, of 4fa129e

One minor bug. I found no wrong count, and no way to read or change someone else's ballot through its route.

### Bug: a code that's sent in place of an election's id is logged (minor)

- **Input:** Voting is open, and `hal` has claimed Ann's K-001 by mistake. To give it back, he sends
  `DELETE /elections/9690-2386-5500-4113/claim`, with the code where the id belongs, and gets 404. He
  then sends it with the id, and gets 204.
- **Right answer:** Those replies, and no code in the log. NOTES.md's rule 13 says that it's never there.
- **What it did:** It logged `… DELETE /elections/:id/claim caller m0664… on 9690-2386-5500-4113`. A third
  account claimed K-001 with the code from that line, and Ann got 409 `code_used`.

It takes a mistaken request, and someone who can read the log. The code wasn't logged when I put it in a
query, an unknown path, a `:member`, a bad body or a login's name.

### Known gaps, for the owner to decide

README.md or NOTES.md names each of these, so none is a bug. I reproduced each. The worst are first.

1. **The officer can vote for every member who hasn't claimed.** Of five invited members, two claimed and
   approved Amina. The officer renewed the other three codes, claimed them from new accounts and approved
   Baraka, who won. A member's own code then got `bad_code`. Only the officer can see the roll.
2. **A replaced officer can take a place that's given back.** The new officer's renewal got
   `already_claimed` while `hal` held it. He gave it back, and the former officer claimed it with the old code.
3. **A wrong holder can keep a member's vote.** With voting open, the member got `code_used`, and the
   officer could neither renew the place nor strike its holder off.
4. **A late repeat of giving back discards a good ballot.** A member gave back one place, claimed another
   and voted. The first `DELETE`, sent again with its `idempotency-key`, got 204, and the result had no
   ballots. This bears on NOTES.md's open question.
5. **The result can show how a candidate voted.**
   - Eleven approve Amina, Baraka approves himself, and Chebet approves herself and Amina. When Chebet is
     ahead in the lots, Baraka still takes seat 2, which shows that she approved Amina.
   - Seven approve Amina, eight Baraka, and five both Amina and Chebet. Chebet's load of `17/60` shows
     that all five of her supporters approved Amina.
6. **One membership number, typed three ways, gets three ballots.** `K-001`, `K001` and `K‑001` were all
   invited, claimed and counted. The last has a no-break hyphen (U+2011), and looks just like the first.
   `Ng'ang'a` and `Ng’ang’a` can both stand, too.
7. **A plausible field can't open.** 72 candidates, one for each of 8 regions and 9 groups, got
   `too_tangled` for 25 seats, with one place for each region and two for each group. Eighteen of them
   would meet those. You've accepted this limit before.
8. **Any account can grow the log quickly.** One that was on no roll added 5.5 MB in 2 seconds, with 20,000
   refused requests. README.md warns only of changes to ballots.
9. **A count that lacks memory looks like a slow one.** With 100,000 ballots and `STET_MEMORY=300M`, the
   result stayed at `counting`, "ask again shortly". It came out after a restart with more.

Two more that neither file names:

- Behind a proxy, all members share one address's 600 sign-ups an hour, unless `STET_BEHIND_PROXY` is set.
  The log says so.
- A code that's pasted with en dashes gets `bad_code`.

### What I tried, on the built server

- 500 drawn elections, against my own brute-force recount. The 220 that opened agreed on winners, those
  passed over, approvals and loads, withheld ones included. The other 280 were rightly refused.
- 100,000 members who joined, claimed, named one helper and voted, for 100 seats. Paging gave each number
  once, and the approvals were right after a kill just after closing. Also 15 large or tangled fields.
- Claiming, giving back, naming helpers and voting, all at once and racing with closing, in 40 elections.
  Also 200 guesses from 40 connections, eight openings at once, and repeated idempotency keys.
- Strangers, replaced helpers, ten starts with good and bad officer settings, and a changed password.
- About 70 odd account names, malformed ballots and cursors, full batches of odd Unicode, and README.md's
  two sessions.
- Each data file cut short or removed, the folder linked or replaced while in use, and a second server on
  it. Each time, it kept the ballot or refused to go on.

## 2027-01-08, of 33a3d22, a second review

No new bug. The code hasn't changed since the review above, so its bug and its gaps still stand.

### More known gaps, for the owner to decide

Each follows from a rule in README.md or NOTES.md. I reproduced each. The worst are first.

1. **Whoever knows a member's password can take their vote for good,** such as a helper who signed them
   up. Ann voted alone for Amina. Someone else logged in as her, read the ballot, changed the password and
   approved Baraka, which was counted. Ann got 401 from then on, and the officer had no cure.
2. **A helper can change a ballot after the member has checked it.** Hal cast Ben's for Amina, and Ben read
   it back. Hal then changed it to Baraka, who won. Ben is safe only if he dismisses Hal or votes alone.
3. **Full memory also stops logins and closing.** README.md warns only of ballots. With `STET_MEMORY=128M`,
   filled by invitations, a new ballot, a login and the officer's `POST …/close` each got 507.
4. **One mistyped start removes the officer for good.** With a password set, `OFFICER_NAME=oficer` replaced
   `officer`, though that start failed on a busy port. The next start, with the right name, was refused.
5. **A new `OFFICER_PASSWORD` doesn't replace one that has leaked.** After a restart with the same name and
   a new password, the old one logged in, and the new one got 401. It takes `POST /password`.
6. **Closing by mistake is final.** I closed an election just after opening it, with no ballots. The seat
   went by the lots, and voting couldn't be reopened.

Four more that neither file names, and that I don't count as bugs:

- **The explanation can blame the lots where a guarantee decided.** One seat is guaranteed to the Deaf
  group. Amina (Deaf) and Baraka have five approvals each, and she's first in the lots. It says "Baraka was
  tied, but came later in the drawing of lots." That's true, but when he's first he is passed over.
- **Account names that look alike are different accounts.** `ng'ang'a` and `ng’ang’a` both joined, as did
  `Wanjiku Mwangi` with two spaces, or with a Cyrillic `а`. A member named the curly one as their helper,
  and only that account could cast their ballot. A phone may curl an apostrophe by itself.
- **A different batch under a used `idempotency-key` gets `already_done`, though it wasn't done.** I invited
  K-001, and then K-002 with the same key, and K-002 wasn't on the roll. Renewing and cancelling do the same.
  Enrolling says `key_reused`, which is clearer.
- **A read that has begun outlasts its session by two seconds.** I held back the body of a
  `GET …/ballots/:member` while the member changed her password and voted, and then got her new ballot.
  Held for three seconds or more, it got 503. Held writes got 401.

### What I tried, on the built server

- 1,500 drawn elections, each amended and many with candidates withdrawn, against my own model. It checked
  the wording's figures: 916 shortages, 218 conflicts (each with no needless guarantee), and the loads, ties
  and places in 686 explanations.
- 13,478 account names, from Unicode's cased letters, accents, punctuation and spaces. All 10,832 that
  joined were enrolled, named as a helper and counted.
- 30 stops during 199,500 ballots, by SIGKILL, by SIGTERM, and after disk writes had begun to fail. No
  accepted ballot was lost.
- 400 openings that raced with an edit that spoils the draft, and 60 new passwords that raced with logins
  under the old one.
- Whether an account that's out of guesses can tell a right code by its 429's body, headers or time. It can't.
- Data from the build of f1604c8, in each stage and in the middle of a count, and going back to that build.
  Also replacing the officer through `STET_TAKE_OVER`.
- Misspelled, repeated and null fields in constitutions and nominations, and sign-ups sent as forms.
- Nine large or tangled fields, while members voted in another election. No ballot waited over 25 ms. The
  slowest count took 25 seconds, and a small election's result waited behind it.
