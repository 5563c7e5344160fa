# Notes

## Open questions
None.

## Rules that must always hold
1. Nothing is sold twice. Two contracts or open offers for a title never share a right if either
   holds it exclusively, whichever came first. Two grants of one deal never share a right.
2. The free and taken pieces of an answer cover the question exactly, with no overlap.
3. What's shown as free can be sold, and what's shown as taken is held by the deal that it names.
4. A refusal names the contracts and open offers that stand in the way, and no others.
5. An offer holds its grants until it's signed, withdrawn, expired or amended. It ends once, for good,
   and can't be signed or amended from its deadline on.
6. What the server has confirmed isn't lost, even by a crash or a power failure. Only an amendment
   alters a deal's grants or deadline, and it adds 1 to the revision.
7. A question, a deal or a piece has all of the unlisted languages or none of them, and the same goes
   for formats and territories. There are no words for just some of them.
8. Typing a title in any of the ways that README.md lists never makes a second book, or hides a deal
   on the first.
9. Every title and deal that's already saved can still be reached, and that includes twins.
10. Terms in a reply can be sent back as they are, except that a release can't say "non-exclusive" and
    a list can't have over 20 grants.
11. A deal is accepted, refused, amended and ended whole. Rights that it has both before and after an
    amendment are never free in between.
12. Nobody amends or signs a revision other than the one that they named.
13. After a release, a deal holds exactly what it held less what was released, each right as
    exclusive as it was, however many grants that leaves.
14. A request that's sent again never undoes an amendment, or makes it twice.
15. Canada is exactly Quebec and the rest of Canada together, and those two don't overlap. So a deal
    that was saved before Canada was divided has both parts if it had Canada, and otherwise neither.
16. Terms that don't divide Canada are worded in replies as they were before it could be divided.
17. In an amendment, a missing `from` only ever means the day that all of the offer's grants start.
18. An app that keeps to README.md's limits, and reads its replies, is never cut off for asking too much.

## Other rules
- Any member of staff may see, amend, sign, withdraw or void any deal. A deal records only who first sent it.
- A title has to be added before it's used, so that a misspelled one never seems to be all free.
- Titles are never renamed or removed. Case follows Unicode's default rules, so "Maße" is "Masse", and
  the Turkish "IŞIK" isn't "Işık". Refs and buyers are compared exactly.
- All titles of which nothing is left look alike. So if old data has just one, any of them finds it.
- An offer outlasts its connection, and a restart.
- A ref is never reused, even after its deal ends. A refused request doesn't use up its ref.
- A repeated offer keeps its deadline and start, whatever hold it asks for.
- An amendment is sent again if it names the same revision and hold, and its grants, in any order, or
  its release mean the same, whoever sends it. In that comparison, which changes nothing, a missing
  `from` stands for the day that the deal was first sent. One that's older than the latest is stale.
- An amendment that restates a deal's grants is accepted, and adds 1 to the revision.
- A signed offer is a contract, so a new amendment to it needs `from`, even in a release.
- An amendment's faults are reported in this order: `bad_request`, `unknown_ref`, terms that can't be
  read or grants that overlap, `wrong_status`, `stale_revision`, a missing `from` or a bad release,
  `refused`, `title_full`.
- A release cuts each grant by itself, and the pieces aren't joined again. They count toward the
  title's limit, so a release can get `title_full`.
- An optional field that's `null` counts as left out, except that `sign`'s `revision` can't be `null`.
- A connection's other calls wait while its change is saved. A signature or an amendment counts from
  when its turn comes, so on a slow disk one that was sent in time can be too late.
- Terms are exclusive unless they say otherwise. A non-exclusive question is only blocked by
  exclusive grants.
- An old exclusive contract that was sold "subject to" an earlier license has to be sent with that
  license's rights left out.
- An exception has to be part of the list before it, so "the EU except Norway" is refused.
- A reply lists what terms have, or what they leave out if that takes fewer names. All of Canada counts
  as one name, and so does one part of it.
- A name that's given twice after "except" covers itself, so it's refused.
- Unclear exceptions, a list with both Quebec and Canada, and "non-exclusive" in a release count as
  terms that can't be read. So they're refused even in a repeat of what an earlier version saved.
  `follow` still gets that deal, and its terms as they're given there can be sent again.
- A release may say "exclusive", which makes no difference: it still cuts non-exclusive grants.
- A period that starts on a day that its last month lacks, such as February 29, ends with that month.
- A search answers for each title as it is when its turn comes, so it may see calls that were sent
  after it. Titles come in the order listed, or else in the order of their lower-case names' bytes.
- A right that several non-exclusive deals hold is put down to one of them, and to a contract before
  an offer. A refusal lists them all.
- A search shows an offer's rights as free from its deadline on. It first waits for any change that's
  still being saved, which may be that offer's signature or a longer hold, and shows them as taken if
  a failing disk can't say. The offer's call ends once the expiry is saved, which a full disk can
  delay.
- A client that closes only its sending side still gets the rest of its searches, but not the endings
  of its offers.
- A client that has signed in may stay silent for any time. Otherwise it has a minute, as it has to
  finish a line. One that reads nothing for a minute while its replies are backed up is disconnected.
