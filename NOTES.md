# Notes

## Open questions
None.

## Rules that must always hold
1. Nothing is sold twice. Two contracts or open offers for a title never share a right if either
   holds it exclusively, whichever came first. Two grants of one deal never share a right.
2. The free and taken pieces of an answer cover the question exactly, with no overlap. What's shown as
   free can be sold, and what's shown as taken is held by the deal that it names.
3. A refusal names the contracts and open offers that stand in the way, and no others.
4. An offer holds its grants until it's signed, withdrawn, expired or amended, and outlasts its
   connection. It ends once, for good, and can't be signed or amended from its deadline on.
5. What the server has confirmed isn't lost by a restart, a crash, a power failure or an upgrade. Every
   saved title and deal can be reached, and that includes twins.
6. A deal is accepted, refused, amended and ended whole. Rights that it has both before and after an
   amendment are never free in between.
7. Only an amendment alters a deal's grants or deadline, and it adds 1 to the revision. Nobody amends
   or signs a revision other than the one that they named.
8. In an amendment, a missing `from` only ever means the day that all of the offer's grants start.
9. After a release, a deal holds exactly what it held less what was released, each right as
   exclusive as it was, however many grants that leaves.
10. A request that's sent again never undoes an amendment, or makes it twice.
11. Typing a title in any of the ways that README.md lists never makes a second book, or hides a deal
    on the first.
12. Terms in a reply can be sent back as they are, except that a release can't say "non-exclusive" and
    a list can't have over 20 grants.
13. A question, a deal or a piece has all of the unlisted languages or none of them, and the same goes
    for formats and territories. There are no words for just some of them.
14. Canada is exactly Quebec and the rest of Canada together, even in old data, and those two don't
    overlap.
15. An app that keeps to README.md's limits, and reads its replies, is never cut off for asking too much.

## Other rules
**Titles**
- Case follows Unicode's default rules, so "Maße" is "Masse", and the Turkish "IŞIK" isn't "Işık".
- All titles of which nothing is left look alike. So if old data has just one, any of them finds it.

**Deals**
- Any member of staff may see, amend, sign, withdraw or void any deal. A deal records only who first
  sent it.
- Refs and buyers are compared exactly. A ref is never reused, even after its deal ends, but a refused
  request doesn't use up its ref.
- An old exclusive contract that was sold "subject to" an earlier license has to be sent with that
  license's rights left out.
- A repeat changes nothing, whoever sends it, so an offer keeps its deadline and start whatever hold it
  asks for. An amendment is a repeat if it names the same revision and hold as the latest one, and its
  grants, in any order, or its release mean the same. An older one is stale. In these comparisons, a
  missing `from` stands for the day that the deal was first sent.

**Amendments**
- An amendment that restates a deal's grants is accepted, and adds 1 to the revision.
- An amendment's faults are reported in this order: `bad_request`, `unknown_ref`, terms that can't be
  read or grants that overlap, `wrong_status`, `stale_revision`, a missing `from` or a bad release,
  `refused`, `title_full`.
- A release cuts each grant by itself, and the pieces aren't joined again. They count toward the
  title's limit, so a release can get `title_full`.

**Terms**
- An exception has to be part of the list before it, so "the EU except Norway" is refused. A name
  that's given twice after "except" covers itself, so that's refused too.
- Unclear exceptions, a list with both Quebec and Canada, and "non-exclusive" in a release count as
  terms that can't be read. So they're refused even in a repeat of what an earlier version saved.
  `follow` still gets that deal, and its terms as they're given there can be sent again.
- A period that starts on a day that its last month lacks, such as February 29, ends with that month.
- A reply lists what terms have, or what they leave out if that takes fewer names. All of Canada counts
  as one name, and so does one part of it.

**Searches**
- A non-exclusive question is only blocked by exclusive grants.
- A search answers for each title as it is when its turn comes, so it may see calls that were sent
  after it. Titles come in the order listed, or else in the order of their lower-case names' bytes.
- A right that several non-exclusive deals hold is put down to one of them, and to a contract before
  an offer. A refusal lists them all.
- A search shows an offer's rights as free from its deadline on. It first waits for any change that's
  still being saved, which may be that offer's signature or a longer hold, and shows them as taken if
  a failing disk can't say. The offer's call ends once the expiry is saved, which a full disk can
  delay.

**Connections**
- A connection's other calls wait while its change is saved. A signature or an amendment counts from
  when its turn comes, so on a slow disk one that was sent in time can be too late.
- A client that closes only its sending side still gets the rest of its searches, but not the endings
  of its offers.
- A client that has signed in may stay silent for any time. Otherwise it has a minute, as it has to
  finish a line. One that reads nothing for a minute while its replies are backed up is disconnected.
