# Reviews

## 2027-01-08, at 0777198
**No bug found.**

### What I tried, on the built server
- 12,000 random deals, amendments, releases, endings and searches, with 35 kills and restarts, against
  a model that I wrote separately. They had Canada's parts, groups, exceptions and very long lists.
- 1,400 repeats and searches on data from the build before Quebec. Both builds gave the same replies.
- Odd terms, dates, titles and JSON. Strangers, and clients that are silent, slow or half closed.
- Six callers racing for the same rights while the server was stopped or killed. Nothing was sold
  twice, and nothing that was confirmed was lost.
- Writes that fail, two servers on one folder through a link, and data files that were cut short,
  removed, or replaced while in use. See 7 below.
- The largest refusal (20,000 entries and 79 MB, in 0.7 s), an answer of 18,588 pieces (0.1 s), 60,000
  contracts sent before reading a reply (8 s), and 8,000 offers that expire together.

### For the owner to decide
I saw each of these. None breaks a rule as it's written, but each could hurt. P stands for "from 2028
through 2032".

1. **A title that's typed in a way that README.md doesn't list becomes a second book.** I added
   "Ender's Game" and "Ender´s Game" (U+00B4, a key on German keyboards), and each took an exclusive
   contract for "French audio, France, P". So did "Hawai'i" and "Hawaiʻi" (U+02BB), and "Işık" and
   "IŞIK". Should these count as one title? Twins in old data also stay apart, as you decided.
2. **A part of a country can be sold twice by following README.md,** which says that whatever has no
   name counts as unlisted. With "English audio, UK, P" sold, "Scotland" gets `bad_terms`, and
   "English audio, unlisted territories, P" is free and can be signed. Should staff be told to enter a
   part of a listed country, language or format as the whole of it?
3. **A release that says "non-exclusive" gives up exclusive rights too.** A contract had "English
   ebook, US and Canada, P" and "non-exclusive English ebook, France, P". Releasing "non-exclusive
   English ebook, worldwide except US, P" left only the US, so exclusive Canada was gone. Should that
   word be refused in a release?
4. **An amendment without `from` moves an offer's start.** An offer for "French audio, France, P" was
   amended to "French audio, France and Belgium, for five years". It then ran from 2027-01-08, the day
   it was sent, through 2032-01-07, and no longer held the rest of 2032. Should it need `from`?
5. **Some lists can be read in two ways, and only the reply's terms show which was taken.** A contract
   for "French audio, Quebec, Canada, P" is saved as all of Canada, and one for the rest of Canada is
   then refused. "Worldwide except the EU, and Norway" leaves Norway out, as you decided. Should
   "Quebec, Canada" be refused as unclear?
6. **Anyone on the staff can change anyone's deal, and it doesn't record who did.** Bob voided Ann's
   contract, and the deal still names only Ann. Is a record wanted?
7. **Damage to the very end of the data loses the last change, and the server still starts.** I killed
   it after a confirmed contract, and cut 30 bytes off its journal. The contract was gone, and only the
   log said that bytes were removed, as it would for a write that a crash interrupted. With 200 bytes
   cut, it refused to start. Should whoever restores or moves the data be told to read the log?

### What README.md calls proved
In a scratch copy, `stet prove` still passed with these three slips, none of which is in the program.
README.md is corrected for them in the next commit.
- Ignoring the revision in `Amendment.is_repeat_of`, so that a new amendment can be taken for a repeat,
  and be confirmed without being made.
- Refusing every release from a deal with several grants, in `Change.applied_to`.
- Giving revision 1 in every `deal` reply, in `deal_reply`.

That copy also lacked the run-time check for clashes, which bears out that the proof doesn't lean on it.
