# Falaj Water Share Register

Records the sales, leases and inheritances of water time on an Omani canal, and tells the steward
whose turn it is and why. It stores only the history and its journal, and replays all of the history
in exact fractions.

A rotation lasts 8 days, each from 06:00 to 06:00. Its time is counted in *athars* of half an hour,
from 0 to 384, so the stretch `48..50+1/2` is 06:00 to 07:15 on the second day of every rotation.

## Running it

Build with `stet build`, which needs Python 3.11 or later and a C compiler. That writes tmp/main,
which needs the folder main.foreign beside it. The register is falaj.json, or `--register FILE`.

    $ tmp/main open --on 2027-01-01 Salim=40 Aisha=200 Khalfan=144
    Opened 2027-01-01, with these athars: Salim (40), Aisha (200), Khalfan (144).
    $ tmp/main sell 0..4 --from Salim --to Hamad --on 2027-01-09
    Entry 1, 2027-01-09: Salim sells athars 0..4 to Hamad.
    $ tmp/main lease 30..40 --from Salim --to Nasser --on 2027-01-10 --through 2027-04-30
    Entry 2, 2027-01-10: Salim leases athars 30..40 to Nasser through 2027-04-30.
    $ tmp/main inherit --from Salim Zahra=1/8 Badr=7/8 --on 2027-01-20
    Entry 3, 2027-01-20: the water of Salim passes to Zahra (1/8), Badr (7/8).
    $ tmp/main turns --on 2027-02-02 --days 1
    2027-02-02: rotation 5, day 1
    From     Until    Athars     Holder  Why
    06:00    08:00    0..4       Hamad   bought from Salim on 2027-01-09 (entry 1)
    08:00    10:15    4..8+1/2   Zahra   inherited from Salim on 2027-01-20 (entry 3)
    10:15    21:00    8+1/2..30  Badr    inherited from Salim on 2027-01-20 (entry 3)
    21:00    02:00+1  30..40     Nasser  leased through 2027-04-30, then back to Badr (entry 2)
    02:00+1  06:00+1  40..48     Aisha   founding share
    $ tmp/main trace 30..40 --on 2027-02-02
    Athars 30..40, held by Nasser on 2027-02-02:
      Nasser  leased through 2027-04-30, then back to Badr (entry 2)
      Badr    inherited from Salim on 2027-01-20 (entry 3)
      Salim   founding share
    $ tmp/main sell 3..9 --from Salim --to Aisha --on 2027-01-05
    falaj: refused: it would undermine a later entry.
      Entry 1, 2027-01-09: Salim sells athars 0..4 to Hamad.
      But with the new entry, on 2027-01-09 athars 3..4 belong to Aisha (the new entry), not to Salim.
    $ tmp/main sell 4..12 --from Salim --to Aisha --on 2027-01-05
    Entry 4, 2027-01-05: Salim sells athars 4..12 to Aisha.
      In entry 3, athars 12..15+1/2 now pass to Zahra, not to Badr.

A late entry that changes an estate can move water between its heirs, as that last one does. It says
so when it's recorded, and `journal` repeats it.

A lease stays in its tenant's name if they die. From the date of their inheritance, its reason ends
with "; the tenant has died (entry N)".

`turns` alone prints the next 8 days, and `+1` marks a time after midnight. `who` prints and traces
the turn that's running now, or `who --on 2027-02-03 --at 01:30` another. `history` lists the entries.
The exit code is 1 for a refusal, and 2 for arguments or a file that can't be used. If something is
saved but can't be printed, the code is 0. Standard error then says "entry N was recorded",
"correction N was recorded" or "the register was opened", followed by all that would have been printed.

## Putting a mistake right

`sell`, `lease` and `inherit` take `--corrects N --why TEXT`, to replace entry N with any deal.
`strike N... --why TEXT` strikes out entries, all or none. `respell OLD NEW --why TEXT` puts NEW for
OLD throughout the register, the opening included.

    $ tmp/main sell 4..8 --from Salim --to Aisha --on 2027-01-05 --corrects 4 --why 'it was four athars'
    Correction 1 (it was four athars):
      Was: Entry 4, 2027-01-05: Salim sells athars 4..12 to Aisha.
      Now: Entry 4, 2027-01-05: Salim sells athars 4..8 to Aisha.
      In entry 3, athars 12..15+1/2 now pass to Badr, not to Zahra.
    $ tmp/main strike 2 --why 'the lease fell through'
    Correction 2 (the lease fell through):
      Struck: Entry 2, 2027-01-10: Salim leases athars 30..40 to Nasser through 2027-04-30.
    $ tmp/main respell Salim Salem --why 'as the family writes it'
    Correction 3 (as the family writes it):
      Respelled: Salim is now Salem.

A correction is refused if any entry would no longer hold. Otherwise every command then goes by the
corrected history, on past days too. `history` leaves out struck entries, and ends each line that
changed with its latest "(correction N)". `journal` prints the opening, and then every entry and
correction in the order recorded, just as it was printed then, old spellings and all.

OLD is matched exactly and whole. If NEW is exactly a name that's already known, `respell` needs
`--join`, which says that the two spellings were one person all along. That joins their estates for
good, and any water that then moves between heirs is told. An heir's new spelling isn't itself a
move. `--join` is refused if NEW isn't known.

`respell Ahmed Ahmad` *retires* the spelling "Ahmed". A sale, lease or inheritance that brings in
exactly that is then refused, even with `--corrects`, so a real Ahmed needs a fuller name. `respell`
may still take that spelling as NEW, which makes it an ordinary name again.

## Limits

- Time that's leased out can't be sold, and a tenant can't sublet.
- Someone who owns no water has no inheritance, even if they're a tenant. So their death can't be
  recorded, and their lease won't mention it.
- A death that would undermine a deal recorded ahead is refused. The inheritance has to be dated on
  or after that deal's first day.
- Every heir takes a part of each stretch, which multiplies the turns. Time and memory grow about in
  step with those. Four generations of widows and sons from 96 founders make 124,000 turns in a
  rotation, and `who` took 2 s and 200 MB. Five make 746,000, and it took 12 s and 1.2 GB. A late entry
  or a correction can take twice as much.
- Names that differ by a hamza, vowel marks, a tatweel, a yeh, an accent or an apostrophe are
  separate people, so such a slip isn't caught.
- A new name can't have a character that can't be seen, and a reason needs more than those. That
  check goes by a list: Unicode 17's format characters and default-ignorable ones, U+2800, U+FFFC and
  U+1D159. It doesn't catch any other character that a font leaves blank, or letters that only look
  alike. Persian's joiners, U+200C and U+200D, are allowed inside a name, but not at either end. A
  name that's already saved can still be used, and mended by `respell`.
- The opening's date and athars can't be corrected.
- Two spellings can't be joined while one entry has both, so that entry has to be corrected or struck
  first. Once they're joined, `respell` can't part them again.
- Respellings that an earlier version saved don't count as retired spellings, so a deal can still
  bring those back.
- Entries saved before there was a journal appear in it without their moves between heirs. Once this
  version has saved a register, don't use an earlier one on it. That either can't read it, or forgets
  the retired spellings when it saves.
- The calendar only has rotations that lie within the years 0001 to 9999. An opening in the year 0000
  is refused. One in the last week of 9999 is accepted, though it can never print turns.

## The old Python module

legacy/falaj_book.py has a rotation calendar, and a table of balances that it overwrites. The
register calls the calendar for each rotation's dates (src/rotations.stet). Only the tests call the
table (src/old_book.tests). They compare the two programs' turns on three years of an invented
village and on generated deals, and show where the old one rounds.

## What's proved

These rules are proved of the bookkeeping. Reading a command, wording its answer and saving the file
are only tested, as listed below. A *receipt* is the lines that an entry or a correction prints.

- **Fractions** are added, subtracted, multiplied and compared exactly, at any size. They're always
  in lowest terms.
- **One holder.** Every moment of the rotation has exactly one holder, however fine the fractions
  get. At the opening, each founder has exactly their athars, in order.
- **A sale or a lease** holds on its day exactly when both people are alive, the giver owns all of
  that time, and none of it is leased out. It changes just that time, and takes nothing from anyone
  else.
- **A lease** doesn't change the owner, and an inheritance doesn't change a lease. After a lease's
  last day, the water returns to its owner, until it's leased again.
- **An inheritance** holds on its day exactly when the deceased owns some water, and nobody that it
  names has already died. Each heir gets exactly their share of each unbroken stretch, in order. The
  deceased keeps nothing, and nobody else's water changes.
- **The history** is replayed by date and then by number, and each entry counts once unless it's
  struck. It's only used or saved if every entry holds on its day, and none is dated before the
  opening.
- **A new entry** is added without changing any other. If it conflicts, the refusal names the first
  entry that doesn't hold, which is the new one or one of a later date. The reason is true on that
  day: who owns or has leased which athars, who has died, or who owns nothing.
- **A correction** replaces or strikes just the entries that it names, and every number stays. If it
  conflicts, the refusal names the first entry that wouldn't hold, with a true reason.
- **A respelling** puts the new name wherever the opening or an entry had the old one. It changes no
  other name, and no athars, share, date or number, so the history is the one that had the name right
  from the start. It notes just the lines that it changed, for `history` to mark. If it's refused
  because an entry has both spellings, that entry does have both.
- **A join.** A respelling only makes two people one if it asks to join them. One that asks is only
  accepted if both names are known.
- **A retired spelling** isn't brought back by a new or corrected entry, until a respelling takes it
  up again.
- **A refusal** changes neither the history nor the journal.
- **Moves between heirs.** If a new entry or a correction makes an inheritance give a moment to a
  different heir, the receipt has a line for that move. Each move has the right inheritance, athars
  and heirs. A respelling leaves out the moves from the old spelling to the new.
- **The journal** only grows. Each entry or correction adds just its receipt, at the end.
- **The turns** fill each day with no gap or overlap. Each has the true holder, and the entry that
  gave them the water, going by just the entries dated up to that day. `who` picks the turn that
  covers its moment.
- **A trace** covers all of the stretch, and gives each part its true owner, tenant and past owners.
  Someone becomes a past owner exactly when the water changes hands.
- **Once an entry, a correction or an opening is saved** without an error, the command exits with 0.
  It writes to standard output, or tries standard error if that fails.

The proofs don't rule out the program stopping on an internal error, and they rely on the claims of
Stet's own libraries. The terms that they use are in src/ledger_terms.stet, src/register_terms.stet,
src/estate.stet, src/entry.stet, src/share.stet, src/shift.stet and src/receipt.stet, and their
lemmas are in src/proofs/.

**Checked on every run:** the whole history is replayed when it's read, and again with any new entry
or correction before that's saved. An entry that the journal lists can't be missing, unless it was
once struck or replaced. Entries aren't otherwise compared with the journal, so an edit by hand goes
unnoticed if the history still holds. Each rotation from Python has to have 8 dates, including the
one asked for.

**Only tested:**
- That a command records just the deal or correction that was typed, and refuses nothing that the
  rules allow.
- All printed text, including the lines for moves, and which days are printed. On drawn histories,
  corrections and respellings, each receipt or refusal and all that `turns`, `who`, `trace`, `history`
  and `journal` print are compared with a plain model (src/deed_box.tests).
- That moves between heirs come in order, each as long as it can be, and that a lease's reason
  mentions its tenant's death.
- How corrections are numbered and marked in `history`, which reasons are accepted, that a missing or
  struck entry can't be struck, and the journal's lines for an earlier version's entries.
- Which correction is named when a retired spelling is refused.
- That the time grows in step with the turns (test/pace.py).
- Which athars fall on a date, and at what time on the clock. Reading and writing fractions.
- Which names are refused as near matches, or for a character that can't be seen. The proofs take each
  spelling for a person of its own.
- That the file gets the change, is read back as it was saved, and survives a crash, a power cut or
  two commands at once.
