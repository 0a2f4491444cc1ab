# Representative Council Election

This HTTP service elects the council of a Kenyan disability rights group, so that it reflects the whole
membership. Each member privately approves any number of candidates. The service fills the seats
proportionally, keeps the places that are guaranteed to regions and disability groups, and explains the
count in plain sentences.

SPEC.md is the owner's brief, and NOTES.md has the rules. AGENTS.md is for whoever changes the code.

## Who takes part

Anyone can make an account, but an account alone has no vote.

- **The officer,** or returning officer, runs every election. They set it up, decide who may vote, and
  open and close voting. The service shows them nobody else's ballot, unless they cast it as that
  member's helper.
- **A member** is someone who has a place on an election's **roll,** which is its list of voters. Each
  place has a membership number and one ballot. Either the officer enrolls a member's account by name,
  or the member claims their place with a code from the officer. The officer has to check, outside the
  service, that the account is that person's, or that the code reaches them.
- **A helper** is someone whom a member has named to cast that member's ballot. A helper needs an
  account, but not a place on the roll, and gets no vote of their own by helping.

## How the seats are filled

An election's **constitution** gives its title, its number of seats, and how many of those are
guaranteed to each region and disability group. Voting can't open unless the candidates can meet those
guarantees.

The count fills one seat at a time, by Phragmén's method. Each seat has a cost of 1, which is shared by
the voters who approved its winner. What a voter has paid so far is their **load.** A winner's supporters
share the cost so that they all end up with the same load, and each seat is offered first to the
candidate for whom that load would be lightest. That favors the voters who aren't yet represented.

For example, ten voters approve both Amina and Baraka, and six approve only Chebet. If Amina takes the
first seat, each of the ten has a load of 1/10. Electing Baraka would raise that to 2/10, while Chebet's
six would carry only 1/6 each. So Chebet takes the second seat.

Ties, such as Amina's with Baraka for that first seat, are broken by the **lots.** Those are the
candidates in a random order, which is drawn and shown when voting opens. Whoever is earlier wins a tie.

A candidate is **passed over** if electing them would make the guarantees impossible to meet. The seat
is then offered to the next in line.

## Running an election

Run `stet build`, which writes the program to tmp/main. Then start it, with a name and a password for
the officer:

    OFFICER_NAME=officer OFFICER_PASSWORD='a long password' tmp/main

It listens on `HOST` (127.0.0.1) and `PORT` (8080), and saves its data in the folder `DATA` (data).
The commands below hold a whole election, in which Ann is the only member and Hal is her helper. Run them
in another terminal, on a service whose data folder is new. They need Python 3, and curl 7.82 or later.

```sh
api=http://127.0.0.1:8080
field() { python3 -c "import json, sys; print(json.load(sys.stdin)['$1'])"; }
call() { curl -s -w '\n' -H "Authorization: Bearer $1" -X "$2" "$api$3" --json "$4"; }

officer=$(curl -s $api/login --json '{"name": "officer", "password": "a long password"}' | field token)
ann=$(curl -s $api/join --json '{"name": "ann", "password": "known only to Ann"}' | field token)
hal=$(curl -s $api/join --json '{"name": "hal", "password": "known only to Hal"}' | field token)

e=/elections/$(call $officer POST /elections '{"title": "Council", "seats": 2,
  "regions": [{"name": "Coast", "places": 1}], "groups": [{"name": "Deaf", "places": 1}]}' | field id)
call $officer POST $e/candidates '{"name": "Amina"}'
call $officer POST $e/candidates '{"name": "Baraka", "groups": ["Deaf"]}'
call $officer POST $e/candidates '{"name": "Chebet", "region": "Coast"}'
call $officer POST $e/roll '{"members": [{"name": "ann", "membership_number": "K-001"}]}'
call $officer POST $e/open ''

call $ann PUT $e/helper '{"name": "hal"}'
call $hal PUT $e/ballots/ann '{"approved": [1]}'

call $officer POST $e/close ''
sleep 1
call $ann GET $e/result ''
```

Baraka and Chebet win, since it takes both of them to meet the guarantees. The result's `explanation`
has paragraphs such as this one:

> Amina is next in line for seat 1, but is passed over. Amina was approved by 1 voter. Electing
> Amina would leave only 1 seat, and it would take 2 to fill the guaranteed places that remain: 1
> for the Coast region and 1 for the Deaf group.

## An election with codes

Members needn't join before voting opens. The officer can invite the register's membership numbers,
and hand each member the code for their place. This goes on from the session above:

```sh
e=/elections/$(call $officer POST /elections '{"title": "Chair", "seats": 1}' | field id)
call $officer POST $e/candidates '{"name": "Amina"}'
call $officer POST $e/candidates '{"name": "Baraka"}'
issued=$(call $officer POST $e/invitations '{"membership_numbers": ["K-001", "K-002"]}')
code=$(echo "$issued" | python3 -c "import json, sys; print(json.load(sys.stdin)['invitations'][0]['code'])")
call $officer POST $e/open ''

ben=$(curl -s $api/join --json '{"name": "ben", "password": "known only to Ben"}' | field token)
call $hal POST /claim "{\"code\": \"$code\"}"  # Ben's code goes into Hal's account by mistake,
call $hal DELETE $e/claim ''                   # so Hal gives the place back.
call $ben POST /claim "{\"code\": \"$code\"}"
call $ben PUT $e/ballots/ben '{"approved": [1]}'

call $officer GET "$e/roll?unclaimed=true" ''
call $officer POST $e/invitations/renew '{"membership_numbers": ["K-002"]}'

call $officer POST $e/close ''
sleep 1
call $ben GET $e/result ''
```

A code is 16 digits, as in `4821-0937-5560-1274`, and spaces and dashes in it are ignored. Only the
reply that issues it shows it, so renew one that's lost. An unclaimed place counts as a member in the
roll's `total`, the check before opening and the result.

- **Whoever holds an unused code can claim it, the officer included.** So a new officer should renew
  them all.
- **While voting is open, there's still no cure if the wrong holder won't give a place back.** Nobody
  can do it for them, not even their helper or the officer.
- **The officer can tell that an unclaimed place hasn't voted.**
- The data folder has each code's SHA-256 hash. Sixteen digits are few enough to search for, so keep
  the folder and its backups private until voting closes. Even a used code can come to work again.

`POST /claim` gives the first of these refusals that applies:

| Refusal | Why |
|-|-|
| 429 | The account has had too many `bad_code`s. It gets ten at once, and then ten an hour. A restart forgets them |
| 400 `bad_code` | The code is malformed, unknown, renewed or cancelled, or its member was struck off |
| 409 `closed` | Voting has closed |
| 409 `code_used` | Another account claimed it |
| 409 `already_enrolled` | This account has another place on that roll |

### Giving a place back

`DELETE /elections/:id/claim` gives back the place that the caller claimed, in a draft or while voting
is open, and replies 204. The account is then off that roll, and the helper that it named there is
dismissed. It may claim another place, or the same one again. It keeps its places in other elections,
and the members whom it helps.

- **Giving back never withdraws a ballot.** If the place has one, withdraw that first.
- **A late repeat of the request can still give back a place that hasn't voted,** even if it's another
  one that the account has claimed since.
- **The place is unclaimed, and its code works again** for anyone who knows it. That includes the
  account that gave it back, and a former officer who issued it. If that's a worry, renew it.

A refusal changes nothing, and is the first of these that applies. No reply counts as a wrong guess, or
earns one back.

| Refusal | Why |
|-|-|
| 404 | The caller has no place on that roll, even if they're an officer or a helper |
| 409 `closed` | Voting has closed |
| 409 `not_claimed` | The caller was enrolled by name |
| 409 `has_ballot` | The place has a ballot, even a blank one, whoever cast it |

## The officer

Once the service starts with an `OFFICER_NAME`, that account is the only officer, and runs every
election. A new name gets a new account, with `OFFICER_PASSWORD`, which is otherwise ignored. A start
without a name, or with an empty one, leaves the officers as they were.

To replace the officer, restart with a new name and password. Every earlier officer becomes an
ordinary account, in the sessions that they already have too. They keep their password, their places
on rolls, their ballots and the members whom they help. That can't be undone, so to bring someone
back, give them a new name. The codes that they issued still work until they're renewed.

The service says why and exits with 2, and no account changes, if the name is an ordinary account's
(a former officer's included), or if it's new and either it or its password is refused, or there's no
password.

## The log

The log goes to standard error. Each signed-in request for a change gets an `audit: attempt` line, with
the caller's id, and `election="…"` if its path names an election that exists. Any other id is left out,
since it may be a code, and so is a refused host name that has 16 digits or more.

## Routes

An election's `stage` goes from `draft` to `open` to `closed`. Below, `…` stands for
`/elections/:id`, and `:member` is an account's name. A refusal is `{"error": code, "message": text}`.

| Who | Route | What it does |
|-|-|-|
| Anyone | `POST /join`, `POST /login` | Takes a `name` and a `password`, and returns a bearer `token` |
| Anyone | `GET /healthz` | Says that the service is up |
| Signed in | `POST /password`, `POST /logout` | Changes `old_password` to `password`, or ends the session |
| Signed in | `GET /elections` | Lists the elections that the caller takes part in |
| Signed in | `POST /claim` | Takes a `code`, and gives the caller its place on a roll |
| Officer | `POST /elections`, `PUT …/constitution` | Creates a draft, or amends it |
| Officer | `POST …/candidates`, `DELETE …/candidates/:number` | Nominates or withdraws a candidate |
| Officer | `GET`, `POST …/roll`, `DELETE …/roll/:member` | Lists the roll (`?from=` takes a page's `next`, and `?unclaimed=true` keeps only unclaimed places), or edits it |
| Officer | `POST …/invitations` | Puts `membership_numbers` on a draft's roll, and returns their codes |
| Officer | `POST …/invitations/renew` | Gives unclaimed `membership_numbers` new codes, until voting closes |
| Officer | `POST …/invitations/cancel` | Takes unclaimed `membership_numbers` off a draft's roll |
| Officer | `GET …/readiness` | Lists the `problems` that would stop voting from opening |
| Officer | `POST …/open` | Draws the `lots` and opens voting, or replies 409 with those problems |
| Officer | `POST …/close` | Closes voting and starts the count |
| Member | `DELETE …/claim` | Gives back the place that they claimed, until voting closes |
| Member | `GET`, `PUT`, `DELETE …/helper` | Shows, names or dismisses their helper |
| Helper | `GET …/helping` | Lists the members who have named them |
| Member or helper | `GET`, `PUT`, `DELETE …/ballots/:member` | Shows, casts or withdraws that member's ballot |
| Officer, member or helper | `GET …` | Shows the constitution, the candidates with their numbers, and the lots |
| Officer, member or helper | `GET …/result` | Shows the seats and the explanation, or 409 `counting` until they're ready |

## Names

An account's name has 1 to 64 bytes, in any script, and may have spaces and punctuation, as in
`Wanjiku Mwangi`, `ng'ang'a` or `+254700111222`. Case is ignored. Percent-encode a name in a path.
`POST /join` replies 400 `bad_name` to:

- An email address, since the service sends no mail and can't tell whose it is. That's any name that
  has an `@` and doesn't begin with one. So `ann@home` is refused, and `@wanjiru` is allowed.
- A name with an invisible character, or a space at either end.
- A name that can't be one part of a path, such as `a/b` or `..`.

`OFFICER_NAME` may be an email address, and that account works like any other. Enrolling any other
address, or naming one as a helper, gets 400 `no_account` with a message that says why, whether or not
it has an account.

Membership numbers, and the names of candidates, regions and groups, are shown as they were typed. In
comparing them, case, invisible characters and the kind and number of spaces between words are ignored.
The dashes U+2010 to U+2015, U+2212 and U+FF0D count as `-`, as they do in a code, and U+2018, U+2019 and
U+02BC count as `'`.

- **`K001` and `K-001` still differ,** and so do other look-alikes, such as `O` and `0`. Each would get
  its own place on a roll.
- A candidate's region and groups have to be spelled exactly as in the constitution.

## What a result shows

The result gives a candidate's approvals, and the load that their supporters carry or would have
carried. A load can show whom else those supporters approved, so some are withheld, from both `seats`
and `explanation`:

- There's no load for a candidate with one to four approvals.
- From the first seat that such a candidate wins, that seat included, there's no load for anyone.

The explanation still says who came next, but not that two candidates were tied or close if either
load is withheld. It says once why loads are missing. The count always uses the exact loads.

No rule can hide everything:

- **Approvals** show how everyone voted on a candidate whom all or none of the voters approved. If a
  candidate's one approval is their own, nobody else approved them. Voters who compare their ballots
  can subtract them from any figure, and so learn about the rest.
- **The order** of those who win, are passed over or come next follows the exact loads. Say that two
  candidates have only their own approval, and the one who is later in the lots is ahead. Then the
  other must have approved an earlier winner.
- **The remaining loads** can show exactly how many of a candidate's supporters approved an earlier
  winner. If that's all or none of them, it's known of anyone who's known to be a supporter, such as
  the candidate.

## Limits

An election has at most 100 seats, 100 candidates, 50 regions and 50 groups. A name, other than an
account's, has at most 100 characters, and members are enrolled up to 1,000 at a time, in a body of at
most 256 KiB. Numbers are invited, renewed or cancelled up to 1,000 at a time, all or none, in 2 MiB.
Counting 100,000 ballots for 100 seats takes about 3 seconds. Nothing limits how often a
ballot is changed, and each change is logged, so rotate the log or keep it off the data's disk.

Anyone may join, and there's no cap on the number of accounts. Each address can make about 600 an
hour, and none is ever removed. In time that could fill the memory.

- **Full memory refuses logins and closing,** as well as new ballots, with 507. Restart with more.
- **Behind a proxy, everyone shares one address's 600 sign-ups an hour,** unless `STET_BEHIND_PROXY` is set
  to `https` or `http`.
- **Account names that look alike are different accounts,** such as `ng'ang'a` and `ng’ang’a`. So take care
  to enroll, or name as a helper, the right one.
- **A different batch under a used `idempotency-key` gets 409 `already_done`, though it wasn't done.** That
  goes for inviting, renewing and cancelling, so give each batch a new key.
- **Any account can grow the log with refused requests,** even if it's on no roll. In a trial, 20,000 of
  them added 5.5 MB in 2 seconds.
- **A read that has begun can outlast its session by two seconds.** Someone who holds a request back while
  the member changes their password can be shown a ballot that's cast in that time. A change that's held
  back gets 401.

An election's candidates are called its field. A field is too tangled if it could fill the guarantees in
too many ways to check them all, and then voting can't open. That may happen to a field of over 20
candidates, even if its guarantees are easy to meet.

The check on the guarantees is an exact search, which is limited to about a million partial
councils. Any field of up to 20 candidates fits, and so do most larger ones: a trial with 100
candidates, 47 regions and 13 groups, at one place each, took milliseconds. A trial with 50
candidates, 8 regions at one place and 13 groups at two didn't fit. Such a field is reported as
`too_tangled` before voting opens. A field that can open without its regions of 0 places also opens
with them, and the same goes for its groups of 0 places.

Near the limit, a trial count took 10 seconds and 300 MB. One that runs out of memory is tried again,
and the result stays at `counting` until the service is restarted with more. Each tie that the
explanation mentions takes one more search, so a count that has many can take twice as long.

## What's proved, and what's only tested

What's **proved** has been checked by `stet prove` for every possible input. What's **only tested** has
been tried on examples, many of them random, by `stet test --scripts`.

The proofs trust sign-in to say who is calling, and the store to keep what's saved. Unless it says
otherwise below, it's only tested that valid requests are accepted, that they save what was sent, and
that replies show what's saved. That includes the reply that gives the result.

### The count

These are proved of every count that finishes, whatever the election and its ballots. The claims are on
`decide` in src/outcome.stet.

- Each seat has a different winner who was standing, and the council has every place that the
  constitution guarantees to a region or a group.
- A candidate is passed over only if no council with them and the earlier winners meets the
  guarantees.
- Of all the candidates who could take a seat, it goes to the one whose supporters would carry the
  lightest load. In a tie, it goes to the one who is earlier in the lots.
- Those loads are exactly Phragmén's, as src/ledger.stet states them voter by voter. A seat whose
  winner has supporters adds 1 to the total load, and nobody else pays for it.
- The result gives the number of ballots that were counted, and how many approved each winner and
  each candidate whom it lists as passed over.

These are proved of each separate step between a ballot and the result, however many members vote:

- The check on a ballot refuses it exactly when one of its numbers isn't a candidate's.
- Storing a ballot keeps exactly the numbers that were marked.
- The count is handed each of the election's stored ballots once, with its stored marks, and no other.
- What the count returns is saved unchanged.

These things are only tested:

- That the explanation is right, that the result writes each load correctly, and that it lists everyone
  who was passed over, in order. Tests compare these, and the withheld loads, with a separate recount
  of random elections. They also compare the winners' loads with Python's exact fractions, and the
  method with Phragmén's own example.
- That the steps above are joined up: every accepted ballot is checked, and stored under the right
  member, and closing an election leads to its own count being saved. One test takes 2,001 members from
  joining to the result.
- That the count finishes within its time and memory, even after a crash. It's proved that, on an
  election that was allowed to open, it never gives up over a shortage, a conflict, a tangled field
  or a seat that nobody can take. Other ways to fail aren't ruled out.

### Opening

It's proved that, unless it reports that a field is too tangled, the check before voting finds a problem
exactly when the roll is empty, there are too few candidates for the seats, or no council could meet the
guarantees.

These things are only tested:

- Which guarantees the report names, and which fields count as too tangled. That includes the rule that
  regions and groups of 0 places don't make one so, which is tried on random large fields.
- That voting doesn't open with an empty roll.
- That every order of the lots is equally likely, given fair random numbers. One test tries every
  way that they can fall for four candidates. Another repeats one tied election through the routes,
  and sees each candidate win.

### What's saved

These are proved for every route and job, if the data folder began empty under this version:

- Voting never opens on a field that has too few candidates, can't meet the guarantees or is too
  tangled to count.
- Candidates have different numbers, and once voting opens the lots have each of them once. The count
  also checks these two on every call.
- A saved council fills the seats from its own election's candidates, and meets its constitution.
- An invited number is held by at most one account, which is the one that claimed it.
- Every ballot is that of an account that's still on the roll. So an invited number has at most one,
  however often it changes hands.
- Once voting opens, no membership number joins or leaves the roll, and every member keeps theirs,
  unless they claimed it and give it back themselves before closing.

These are proved for every route and job, and checked again at each change:

- A ballot changes only while voting is open, for a member on the roll, and by that member or their
  current helper. A helper never changes one that the member cast. Only a member names their helper.
- Leaving a roll, as by giving back a place, never removes a ballot.
- Only an officer changes an election's constitution, candidates or stage. Once voting opens, the only
  such change is to close it. A result is saved only after that, and never changes.
- A roll never changes after closing, and before that it changes in only four ways:
  - An officer edits it in a draft. The proof allows any such edit, so it doesn't rule out an officer
    giving back a member's place before voting opens. No route does that.
  - An officer renews an unclaimed place's code.
  - An account that has no place on it takes one unclaimed place for itself.
  - An account gives back the place that it claimed. The place keeps its code, and the account is left
    with no ballot or helper there.

These things are only tested:

- That a membership number is on a roll only once.
- That whoever can join can be enrolled, be a helper and vote under that name, and that a refused
  sign-up saves nothing. A test tries generated names.

### Codes

These are proved of `give_place` and `free_place` in src/claims.stet:

- Claiming gives only the place that matches a code's hash, and never one that another account holds.
  It changes no other place.
- Giving back changes no ballot, and no roll's membership numbers, even in a draft. Everyone else keeps
  their place and helper, and so does the caller in other elections.
- If either is refused, nothing changes.

These things are only tested:

- That nobody can take an unclaimed place without sending its code. The proof doesn't say where the hash
  comes from, or that no other route gives out places.
- That a right code is accepted, which refusal is given, and that renewing, cancelling and striking off
  stop a code working. These and the roll's totals are compared with a simple model of a roll, on random
  requests. Other tests send claims at the same time.
- That a holder can give a place back, and which refusal others get. The same model checks those, and
  how many ballots are counted. Other tests race it with voting, claiming and closing, and crash it.
- The limit on wrong guesses, a code's form, and that no code is logged or written to the disk. The
  digits come from the system's random numbers, which are trusted. One test sends a code to every route,
  in the path, the query, the body, the method and several headers, and then searches the log.
- That paging gives each number once, even if places are claimed or given back between the pages, and
  that unclaimed places count in the check before opening and in the result. A script runs an election
  with 20,000 numbers.

### The officer

It's only tested, on random series of restarts, that only the last account to be named is an officer,
that a former one gets a stranger's reply from every route about an election that they take no part in,
and that a refused start saves nothing. Another test crashes the service as it replaces an officer,
and finds either the old one or the new one. The compiler checks that only src/officers.stet calls
`members.set_role`.

### Privacy

It's proved that only two functions can read whom a stored ballot approves, and each has one caller.
That doesn't stop other code from comparing a ballot with a guess, by `==`. None does.

- One is for `GET …/ballots/:member`. Whom a ballot approves makes no difference to that reply or its
  refusal, except to its member, or to their current helper if that helper cast it. The proof trusts
  the route to pass on who is asking.
- The other feeds the count, and checks on every call that voting has closed.

It's also proved that a new result's `seats` has a load exactly where a candidate has five approvals or
more, and nobody with one to four has won that seat or an earlier one. The code that writes the
explanation is never given a withheld load of a winner, or of anyone who is passed over.

These things are only tested:

- That the explanation withholds the load of whoever came next by the same rule. The proof takes their
  number of approvals on trust.
- That the explanation mentions no tie with a withheld load, and says once why loads are missing.
- That moving a candidate's one to four approvals to other ballots changes nothing in the result,
  unless it changes the order of the candidates.
- That no other reply gives a ballot away. Tests play one scene twice, with different ballots, and
  compare all that outsiders are sent. They have ballots cast alone, by a helper, and by a helper who
  was then dismissed or replaced. After closing, the same ballots are cast by different members, and
  not even the result may differ. How long a reply takes isn't compared.
- That the log of casting and reading a ballot is the same whomever it approves.
- That an election is shown only to those who take part.

Ballots are private from other users and from officers, but not from whoever can read the data
folder. The log shows who made each change, and not whom they approved. "What a result shows", above,
says what the result can still give away.

## Data from earlier versions

If you start with an empty data folder, none of this applies to you. The service opens data that an
earlier version saved, and keeps some things in it that it would now refuse.

- **There may be several officers.** They all stay until a start names one of them, or a new one.
- **An account may have an email address as its name.** It still logs in, and can claim a place with a
  code. It then votes, and is struck off, under that name. To be enrolled by name or be a helper, its
  owner has to join again under another name.
- **An election may have two spellings of one number or name,** which differ just in spacing, invisible
  characters, dashes or apostrophes. It keeps both.
  - Renew or cancel either number under its own spelling. A third spelling gets 404, since either could
    be meant. Once one of the pair is gone, any spelling means the other.
  - An amendment may keep such a pair of regions or groups, but can't add to it.
- **A result that was already out never changes.** If it came out before loads were withheld, it keeps
  all of them.
- **The data isn't checked against the first list under "What's saved".** Those proofs assume a folder
  that began empty under this version.

How the service treats such data is only tested. The script test/upgrade.py opens data from two earlier
builds, which has two officers, published results, and pairs that differ in dashes and apostrophes.
Other tests make accounts that have email addresses.
