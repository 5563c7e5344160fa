# Book Rights Still Free

This server tells a literary agency's staff what they can still sell. It works out which territories,
languages, formats and years remain unsold for a book, and it won't let the same right be sold twice.

The agency's app talks to it over one TCP connection. The app loads the existing contracts, and then
asks questions such as "French audio, worldwide except Canada, for five years". The server answers
title by title, with the pieces that are free and those that are taken. An offer holds its rights until
it's signed, withdrawn or expired, and signing it makes it a contract. Everything that the server
confirms is on disk.

A *deal* is a contract or an offer. It has one or more *grants*, each of which is a set of rights that's
written as *terms*, like the question above.

Start with the example, and read the [cautions](#cautions) before you enter real contracts. After those
come [the protocol](#the-protocol), [what's proved](#whats-proved),
[what's only tested](#whats-only-tested) and [upgrading](#upgrading-from-an-earlier-version).

## From starting the server to signing an offer
Build the server and start it, from the project's folder:

```bash
stet build
TOKENS=ann:0123456789abcdef0123 tmp/main --listen 127.0.0.1:7400 --data data
```

It prints `listening on 127.0.0.1:7400`, keeps its data in the folder `data`, and runs until you press
Ctrl-C. In a second terminal, paste this into bash to play the app:

```bash
exec 3<>/dev/tcp/127.0.0.1/7400

# Sends a request, and prints so many lines of replies.
ask() { echo "$2" >&3; head -n "$1" <&3; }

# Sign in, add a title, and load the contract that it already has.
ask 1 '{"id":1,"op":"sign_in","token":"0123456789abcdef0123"}'
ask 1 '{"id":2,"op":"add_title","title":"Dune"}'
ask 1 '{"id":3,"op":"add_contract","ref":"C1","title":"Dune","buyer":"Lizzie","terms":"French audio, France, from 2020 through 2029"}'

# Ask what's free.
ask 2 '{"id":4,"op":"search","terms":"French audio, worldwide except Canada, for five years from 2028"}'

# An offer from 2029 is refused, since the contract is in its way. One from 2030 stays open.
ask 1 '{"id":5,"op":"offer","ref":"O1","title":"Dune","buyer":"Audiolib","terms":"French audio, France, from 2029 through 2032","hold_seconds":3600}'
ask 1 '{"id":6,"op":"offer","ref":"O1","title":"Dune","buyer":"Audiolib","terms":"French audio, France, from 2030 through 2032","hold_seconds":3600}'

# Sign it. That answers this call, and ends the offer's call too.
ask 2 '{"id":7,"op":"sign","ref":"O1"}'
```

On a new data folder, it prints these replies, with the time an hour from now in place of `…`:

```json
{"type":"signed_in","id":1,"staff":"ann"}
{"type":"title","id":2,"title":"Dune"}
{"type":"deal","id":3,"ref":"C1","title":"Dune","buyer":"Lizzie","terms":"French audio, France, from 2020-01-01 through 2029-12-31","staff":"ann","status":"signed","revision":1}
{"type":"rights","id":4,"more":true,"title":"Dune","free":["French audio, worldwide except Canada and France, from 2028-01-01 through 2032-12-31","French audio, France, from 2030-01-01 through 2032-12-31"],"taken":[{"terms":"French audio, France, from 2028-01-01 through 2029-12-31","held_by":{"kind":"contract","ref":"C1","buyer":"Lizzie","staff":"ann"}}]}
{"type":"done","id":4,"titles":1}
{"type":"refused","id":5,"in_the_way":[{"terms":"French audio, France, from 2029-01-01 through 2029-12-31","held_by":{"kind":"contract","ref":"C1","buyer":"Lizzie","staff":"ann"}}]}
{"type":"deal","id":6,"more":true,"ref":"O1","title":"Dune","buyer":"Audiolib","terms":"French audio, France, from 2030-01-01 through 2032-12-31","staff":"ann","status":"open","revision":1,"expires":"…"}
{"type":"deal","id":7,"ref":"O1","title":"Dune","buyer":"Audiolib","terms":"French audio, France, from 2030-01-01 through 2032-12-31","staff":"ann","status":"signed","revision":1}
{"type":"deal","id":6,"ref":"O1","title":"Dune","buyer":"Audiolib","terms":"French audio, France, from 2030-01-01 through 2032-12-31","staff":"ann","status":"signed","revision":1}
```

For real use, list the staff in `TOKENS` as `name:token,name:token`, and make each token from 16 random
bytes. The connection isn't encrypted, so reach the server through a VPN or a tunnel. A server that
can't start exits with 2 for a bad setting, 3 if another server is using its data, 4 if the data is
damaged, and 1 for anything else.

## Cautions
**For staff**
- A part of a listed country, language or format, such as Scotland, isn't "unlisted". Enter the whole
  of it, or that part could be sold twice.
- A place with its own name is separate, so France doesn't include Réunion. The EU is today's members,
  even in an old contract, so add the UK if the contract covered it.
- Load a title's contracts before offering it, since an open offer keeps out a contract that clashes.
- A release cuts non-exclusive grants even if it says `exclusive`.

**For whoever writes the app**
- Keep reading replies, or sign on another connection. A signature behind unread replies can miss its
  deadline.
- A title with a direction mark, such as U+200F, gets `bad_request`. Hebrew and Arabic titles often
  have one when they're pasted.
- The `sign_in` line can have only 1 KB.

**For whoever runs the server**
- Once there's data, set `DATA_THERE=1`, so that a mistyped folder doesn't start an empty server.
- Read the log after restoring data, since a damaged ending can lose the last change.

## The protocol
Each line is a JSON object. The app gives each call an `id`, a whole number from 0 up that none of
its open calls has, and replies carry that id. A reply with `"more":true` leaves its call open, and
any other ends it. Calls start in the order that they're sent, and the replies of open calls are
interleaved. An optional field that's `null` counts as left out, except that `sign`'s `revision` can't
be `null`.

| `op` | Fields | Replies |
|-|-|-|
| `sign_in` | `token` | `signed_in`. This has to be the first call. |
| `add_title` | `title` | `title` |
| `add_contract` | `ref`, `title`, `buyer`, and `terms` or `grants` | `deal` or `refused` |
| `search` | `terms`, and `titles` unless it's for all of them | `rights` for each title, and then `done` |
| `offer` | `ref`, `title`, `buyer`, `terms` or `grants`, and `hold_seconds` | `refused`, or else `deal` now and again when the offer is amended or ends |
| `amend` | `ref` of a contract or an open offer, `revision`, and what's to change | `deal` or `refused` |
| `sign` | `ref` of an open offer, and its `revision`, which is 1 if it's left out | `deal` |
| `withdraw` | `ref` of an open offer | `deal` |
| `void` | `ref` of a contract that was mistaken or has been terminated | `deal` |
| `follow` | `ref` | `deal` now, and if it's an open offer, again when it's amended or ends |
| `cancel` | `call`, the id of an open call | `canceled` for that call, and `ok`. An offer stays open. |

A deal's `status` is `open`, `signed`, `withdrawn`, `expired` or `voided`. Its `ref` is the agency's
own, and makes any request safe to send again after a lost reply. A contract or an offer that's sent
again, with the deal's first grants or its present ones in any order, gets the deal as it is now, so
check its `status` and `revision`. Sending an offer again, or following it, resumes its call on a new
connection.

`sign` on a deal that's already signed changes nothing and gets the deal as it is now, whatever
revision it names. **So the app has to check that reply's `revision`,** since the deal may not have the
terms that the app last saw.

A call can also end with an `error`, which has a `message` and one of these as its `code`:
`bad_request`, `bad_terms`, `unknown_title`, `unknown_ref`, `ref_in_use`, `wrong_status`,
`stale_revision`, `title_full`, `too_many_calls`, `not_saved` and `maybe_saved`. When the server ends a
connection, it sends `closing` if it can, whose `reason` is `not_signed_in`, `not_a_call`,
`id_in_use`, `too_long`, `timed_out`, `full` or `shutdown`.

`not_saved` only says that this call changed nothing, and not whether an earlier one did. So after a
lost reply or `maybe_saved`, send the request again until the reply is neither of those errors.

### Grants
A deal is sent with either `terms` or `grants`, a list of 1 to 20 terms. Each grant is exclusive or
not by itself, and two that share any right get `bad_terms`. A `deal` reply has `terms` if there's one
grant, and otherwise `grants`, in the order sent.

Releases can leave a deal with up to 100 grants. A list that's sent still has 20 at most, so a deal with
more can be sent again only with its first grants.

A deal is accepted, refused and ended whole. A refusal has an entry for each pair of a wanted grant
and a held one that clash, with just the rights that they share.

### Amending
This takes a year out of the example's contract. `>` is sent and `<` is received:

    > {"id":8,"op":"amend","ref":"C1","revision":1,"release":"French audio, France, from 2025 for 1 year"}
    < {"type":"deal","id":8,"ref":"C1","title":"Dune","buyer":"Lizzie","grants":["French audio, France, from 2020-01-01 through 2024-12-31","French audio, France, from 2026-01-01 through 2029-12-31"],"staff":"ann","status":"signed","revision":2}

`amend` names the `revision` that the app last saw. An accepted amendment adds 1 to it, and leaves the
title, buyer, staff and status as they were.
- `terms` or `grants` replaces all of the deal's grants.
- Or `release`, which is terms, takes those rights out of every grant, exclusive or not. It gets
  `bad_terms` if it says `non-exclusive`, or would take nothing, leave nothing or leave over 100 grants.
- `hold_seconds`, alone or with one of those, sets an offer's deadline that long from now.

An amendment can leave out `from` only if it's to an open offer whose grants all start on the day that
it was first sent. Its terms then start on that day too. Otherwise terms, grants or a release without
`from` get `bad_terms`. That includes a signed offer, which is a contract.

The result is checked as a new deal is, except that a deal is never in its own way. The reply ends the
call. Each open call on the offer hears the amended deal with `"more":true`. It may skip to the latest
revision, or straight to the offer's ending, but never goes back.

A deal that has ended, an offer at or past its deadline, and a hold on a contract get `wrong_status`.
Otherwise any revision but the current one gets `stale_revision`, as it does when an open offer is
signed. But the amendment that made the current revision can always be sent again. It changes
nothing, and gets the deal as it is now.

### Titles
A book is known by its title, and has no id. To keep two books with one title apart, add the author,
as in "Emma (Austen)". A title has to be added before it's used, so that a misspelled one never seems
to be all free. Titles are never renamed or removed.

Wherever a call takes a title, two spellings are the same title if they differ only in case, in how an
accent was typed, or in these:
- ‘ ’ and ʼ (U+02BC) count as ', and “ ” „ count as ".
- U+2010 to U+2015 and U+2212 count as -, and … counts as three full stops.
- U+00AD, U+200B to U+200D, U+2060 and U+FEFF count as nothing.
- Then any run of spaces, of any kind, counts as one space, and as nothing at either end.

Replies give the title as it was first added. A title of which nothing is left gets `bad_request`,
unless it's already saved. One that's sent with a space at either end, or with a control character,
always gets `bad_request`.

### Terms

    [non-exclusive] LANGUAGES FORMATS, TERRITORIES, PERIOD

    French audio, worldwide except Canada, for five years
    non-exclusive English ebook, the EU except Ireland and Malta, from 2028-06-01 for 18 months
    all languages film and television, worldwide, from 2025 in perpetuity

- Terms are exclusive unless they say `non-exclusive`.
- Languages, formats and territories are lists of the names in [src/words/](src/words), or else `all
  languages`, `all formats` and `worldwide`. Each may be followed by `except` and another list.
  Whatever has no name there counts as `unlisted languages`, `unlisted formats` or `unlisted
  territories`.
- Every name after `except` is left out, so `the EU except Ireland, and Malta` has neither of them.
  If one of those names wholly covers another, as in `worldwide except the EU, and Ireland`, the terms
  get `bad_terms`, with a message that names both.
- `Canada` is `Quebec` (or `Québec`) and `rest of Canada` together, as the EU is its members. So
  `Canada except Quebec` is the rest. A list in a reply says `Canada` if it has both parts, and a
  single part stands where Canada would. No other country is divided.
- A list that names both Quebec and Canada, as `Quebec, Canada` does, gets `bad_terms`, with a message
  that names both. Other names before `except` may overlap.
- A period is `for N years`, `for N months`, `through DAY` or `in perpetuity`, with `from DAY` before
  or after it. Both end days are included, and a year by itself means all of that year. Without
  `from`, a search or an offer starts today in UTC, and a contract is refused.
- Case, accents and the characters that are listed under Titles count as they do in a title, so terms
  can be pasted from a contract.
- Terms in a reply can be sent back as they are, so a free piece can be offered directly. To release a
  non-exclusive grant, leave out that word.

### Limits
A line can have 64 KB, and a name 300 bytes. A hold can last 366 days. A connection can have 1,000
open calls, and can send 16 MB before it reads its replies. A request can list 20 grants, and a release
can leave 100. A title can have 1,000 grants in its contracts and open offers, so a refusal can have
20,000 entries. If cutting up a title's answer gives over 20,000 pieces, that title gets
`too_many_pieces` in place of `rights`, and needs a narrower question.

An app that keeps to these limits, and reads its replies, is never cut off for asking too much. Each of
its searches can list as many titles as fit in a line. A connection that reaches every limit at once
takes about 300 MB of the server's memory.

## What's proved
In short, it's proved that:
- Nothing is sold twice. Two contracts or open offers for a title never share a right if either holds
  it exclusively.
- The free and taken pieces of an answer cover the question exactly, with no overlap. No deal is in
  the way of a free piece, and a taken one names a deal that holds it.
- A refusal names every contract and open offer that's in the way, and no others.
- An offer ends only once, and a deal's grants only change by an amendment to its current revision.

Reading requests and terms, wording replies, telling which spellings are one title, and surviving a
crash are [only tested](#whats-only-tested). `stet prove --thorough` checks the proofs, and
`stet test --thorough --scripts` runs the tests.

### In detail
The proofs take the libraries for the store, bit sets, dates and tokens at their word. They cover what
the server decides and saves, and which rights are in each piece of an answer or a refusal.

For every rule below, the way in and the way out are only tested: that a request and its terms are
read correctly and reach the store with the right time, and that the outcome is sent back unchanged
and in the right words.

**Calls**
- No request is run for a client until it has sent a valid token.
- A call only amends, signs, withdraws or voids a deal if it asked for that on that ref. It only amends
  or signs the revision that it named. But `sign` on a deal that's already signed gets `signed`,
  whatever revision it names.

**Every change to what's saved**
- Nothing is sold twice: starting from an empty store, no two contracts or open offers for a title
  ever hold the same right if either holds it exclusively. This proof doesn't lean on the check
  that's made at run time, and passes with that check taken out. Nor do two grants of one deal ever
  share a right.
- A saved deal is never removed. Either just its status changes, or it's a contract or an open offer
  whose revision goes up by 1, and which keeps its title, buyer, staff and status.
- An offer ends only once. It can't be amended, signed or withdrawn from its deadline on, or be saved
  as expired before it. A contract can only end by being voided. A title is never changed or removed.
- A new title never looks like one that's saved.

**Titles,** given which spellings look alike, which is only tested
- A spelling finds the title that it matches in all but case and how accents were typed, or else the
  only one that looks like it. Otherwise it finds none. A contract or an offer is for the title that
  its spelling finds. That a search looks up its titles in this way is only tested.
- Adding a spelling that finds a title gives that title, and changes nothing. One that looks like no
  saved title is added as it was typed, unless nothing is left of it.

**Contracts and offers,** when the disk can save them
- A deal with a new ref, for a title that has been added, is accepted if no contract or unexpired
  offer is in its way, unless the title would have over 1,000 grants. It's saved at revision 1, with
  the title, buyer, grants and hold that were asked for. No other deal changes, except for offers whose
  time is up.
- If any are in its way, it's refused. The refusal has one entry for each pair of a wanted grant and a
  held one that clash, and no others. Each names the holder, with exactly the rights that they share.
- A ref that has been used is accepted again for the same title and buyer, with the deal's first or
  present grants in any order, and for nothing else. That still holds once its deal has ended, and
  neither brings the deal back nor undoes an amendment. An offer's ref is accepted as a contract only
  if the offer has been signed.
- Signing an open offer's current revision or withdrawing it, before its deadline, takes effect, and so
  does voiding a contract. Each is confirmed only if the deal is left with that status.

**Amendments,** when the disk can save them
- The amendment that made the current revision, sent again, is a repeat: it gets the deal and changes
  nothing. The next four rules rely on a new amendment never being mistaken for a repeat, which is
  only tested.
- An amendment to the current revision of a contract or an unexpired offer is accepted or refused as a
  new deal is, except that the deal isn't in its own way. A hold on a contract gets an error instead,
  and so may a release.
- An accepted one gives the deal the grants and deadline that were asked for, in one change. Any other
  leaves it as it was, and no other deal changes, except for offers whose time is up.
- In an amendment that could be made, a missing `from` can only be given the day that all of an offer's
  grants start, and is given no day if the deal is a contract. That the terms then start on that day,
  or are refused without one, is only tested.
- After a release, a deal holds exactly what it held less what was released, each right as exclusive
  as it was. A release that's read as non-exclusive never gives up an exclusive right. Once a release
  has been read, it only gets `bad_terms` if it takes nothing, or leaves no grants or over 100. How
  many grants it leaves is only tested.

**A search's answer for a title**
- Each right that was asked about is in exactly one piece, and no other right is in any.
- No contract or unexpired offer for the title is in the way of a free piece. That's the same test
  that a new deal has to pass.
- A taken piece names a contract or an unexpired offer for that title, which stands in the way of all
  of it. Its ref, kind, buyer, staff and deadline are that deal's. While the disk is failing, an
  offer that's past its deadline may still be named.
- A title never gets `too_many_pieces` if six grants or fewer are in the question's way. With more,
  the proof doesn't say when it does.

**Periods**
- Once its start and length have been read, a period of years or months ends on the last day before
  its anniversary. It's too long only if it would reach into the year 10000.

**Exceptions**
- Once the names in a list of exceptions have been read, the check on them fails just when one wholly
  covers another. That every such list is checked, and what the message names, are only tested.

**Rights that were saved before Canada was divided**
- The upgrade gives them both parts if they had Canada, and otherwise neither, and changes nothing
  else. It never makes two grants overlap if they shared no territory. That every saved deal is
  upgraded, and that the two parts are the ones called Quebec and rest of Canada, are only tested.

**What's unlisted**
- The unlisted languages are never split up: terms have all of them or none, and likewise for formats
  and territories. Starting from an empty store, that holds for every saved deal, every piece of an
  answer and every entry in a refusal.

## What's checked at run time
- Before a change is saved, each deal that it touches is checked for a clash with the title's other
  deals, and the other rules for changes are checked too. If one fails, nothing is saved. Data that's
  already on disk isn't checked for clashes when the server starts.
- Before a set is put into words, it's checked to have all of what's unlisted or none of it.

## What's only tested
Reading terms, writing them as words, and JSON are only tested. The whole server is compared with a
plain model that lists rights one by one, and reads replies without the server's parser. It meets
exceptions, groups, the parts of Canada, what's unlisted, perpetuity and grants in the middle of a
period, deals with several grants, amendments and their repeats, and deals whose titles and terms are
typed in other ways.

These are also tested, but not proved:
- Canada is exactly its two parts, and counts as one name in a reply. A list with both Quebec and
  Canada is refused.
- Terms without `from` start on the right day, and an offer's amendment may leave it out when it should.
- A release leaves the right number of grants, and none of them is empty.
- Just the spellings that are listed under [Titles](#titles) look alike, and a bad title gets the right
  error.
- Data from earlier versions opens.
- A search reads the latest saved state and reaches every title. No piece is empty, and a contract is
  named before an offer.
- An offer that's signed or extended in time is never shown as free while that's being saved.
- `too_many_pieces` is only given when the pieces pass their limit.
- A valid token is accepted, and offers do expire. Each open call hears its offer's amendments in
  order, and its ending.
- A connection that reaches every limit at once isn't cut off.
- A server won't start on data that's in use, with no tokens, or with `DATA_THERE=1` and no data.
- Confirmed changes survive crashes and power failures, and clients who act at the same time agree on
  what happened.

## Upgrading from an earlier version
Data from earlier versions opens as it is. Copy the folder first if you may need to go back. The
versions from before Canada was divided refuse the data once this one has saved a deal, and those that
allowed only 20 grants can't read a deal with more.

- A deal from before there were revisions is at revision 1.
- A deal from before Canada was divided has both parts if it had Canada, and otherwise neither. If it
  was really for Quebec alone, release the rest of Canada.
- Deals that were saved from words which are now refused, such as `Quebec, Canada` or a non-exclusive
  release, stay as they were saved. Amend any that are wrong.

### Twins
Data from an earlier version may have twins, such as "Ender's Game" and "Ender’s Game". They stay
separate titles, each with its own deals, so a deal on one doesn't stop a sale on the other. Each is
found by its own spelling, in any case and however its accents are typed. Any other spelling that
fits more than one of them gets `bad_request`, with a message that names them.
