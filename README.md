# Falaj Water Share Register

In an Omani village, the water of the *falaj*, a shared canal, is owned as stretches of time in a
repeating rotation. This program is for the falaj's steward. It records the sales, leases and
inheritances of that time, and tells whose turn it is and why. It stores no balances, but works them
out from the whole history, in exact fractions.

A rotation lasts 8 days, each from 06:00 to 06:00. Its time is counted in *athars* of half an hour,
from 0 to 384, so the stretch `48..50+1/2` is 06:00 to 07:15 on the second day of every rotation.

## Running it

Build with `stet build`, which needs Python 3.11 or later and a C compiler. That writes tmp/main,
which needs the folder main.foreign beside it. The register is kept in falaj.json, unless you name
another file with `--register FILE`. This example opens a new one, records three deals, and prints a
day's turns.

    $ tmp/main open --on 2027-01-01 Salim=40 Aisha=200 Khalfan=144
    Opened 2027-01-01, with these athars: Salim (40), Aisha (200), Khalfan (144).
    $ tmp/main sell 0..4 --from Salim --to Hamad --on 2027-01-09
    Entry 1, 2027-01-09: Salim sells athars 0..4 to Hamad.
    $ tmp/main lease 30..40 --from Salim --to Nasser --on 2027-01-10 --through 2027-04-30
    Entry 2, 2027-01-10: Salim leases athars 30..40 to Nasser through 2027-04-30.
    $ tmp/main inherit --from Salim Zahra=1/8 Badr=7/8 --on 2027-01-20
    Entry 3, 2027-01-20: the water of Salim passes to Zahra (1/8), Badr (7/8).
    $ tmp/main turns --on 2027-02-02 --days 1
    2027-02-02: rotation 5, day 1
    From     Until    Athars     Holder  Why
    06:00    08:00    0..4       Hamad   bought from Salim on 2027-01-09 (entry 1)
    08:00    10:15    4..8+1/2   Zahra   inherited from Salim on 2027-01-20 (entry 3)
    10:15    21:00    8+1/2..30  Badr    inherited from Salim on 2027-01-20 (entry 3)
    21:00    02:00+1  30..40     Nasser  leased through 2027-04-30, then back to Badr (entry 2)
    02:00+1  06:00+1  40..48     Aisha   founding share

`turns` alone prints the next 8 days, and `+1` marks a time after midnight. `trace` follows some water
back through its owners. An entry may be recorded late, unless it would undermine a later one.

    $ tmp/main trace 30..40 --on 2027-02-02
    Athars 30..40, held by Nasser on 2027-02-02:
      Nasser  leased through 2027-04-30, then back to Badr (entry 2)
      Badr    inherited from Salim on 2027-01-20 (entry 3)
      Salim   founding share
    $ tmp/main sell 3..9 --from Salim --to Aisha --on 2027-01-05
    falaj: refused: it would undermine a later entry.
      Entry 1, 2027-01-09: Salim sells athars 0..4 to Hamad.
      But with the new entry, on 2027-01-09 athars 3..4 belong to Aisha (the new entry), not to Salim.
    $ tmp/main sell 4..12 --from Salim --to Aisha --on 2027-01-05
    Entry 4, 2027-01-05: Salim sells athars 4..12 to Aisha.
      In entry 3, athars 12..15+1/2 now pass to Zahra, not to Badr.

A late entry that changes an estate can move water between its heirs, as that last one does. It says
so when it's recorded, and `journal` repeats it.

A lease stays in its tenant's name if they die. From the date of their inheritance, `turns`, `who` and
`trace` end its reason with "; the tenant has died (entry N)".

`who` prints and traces the turn that's running now, and `who --on 2027-02-03 --at 01:30` does that
for another time. `history` lists the entries.

The exit code is 1 for a refusal, and 2 for arguments or a file that can't be used. If something is
saved but can't be printed, the code is 0. Standard error then says "entry N was recorded",
"correction N was recorded" or "the register was opened", followed by all that would have been printed.

## Putting a mistake right

`sell`, `lease` and `inherit` take `--corrects N --why TEXT`, to replace entry N with any deal.
`strike N... --why TEXT` strikes out entries, all or none. `respell OLD NEW --why TEXT` puts NEW for
OLD throughout the register, the opening included.

    $ tmp/main sell 4..8 --from Salim --to Aisha --on 2027-01-05 --corrects 4 --why 'it was four athars'
    Correction 1 (it was four athars):
      Was: Entry 4, 2027-01-05: Salim sells athars 4..12 to Aisha.
      Now: Entry 4, 2027-01-05: Salim sells athars 4..8 to Aisha.
      In entry 3, athars 12..15+1/2 now pass to Badr, not to Zahra.
    $ tmp/main strike 2 --why 'the lease fell through'
    Correction 2 (the lease fell through):
      Struck: Entry 2, 2027-01-10: Salim leases athars 30..40 to Nasser through 2027-04-30.
    $ tmp/main respell Salim Salem --why 'as the family writes it'
    Correction 3 (as the family writes it):
      Respelled: Salim is now Salem.

A correction is refused if any entry would no longer hold. Otherwise every command then goes by the
corrected history, on past days too. `history` leaves out struck entries, and ends each line that
changed, even the opening's, with its latest "(correction N)". `journal` prints the opening, and then
every entry and correction in the order recorded, just as it was printed then, old spellings and all.

OLD is matched exactly and whole. If NEW is exactly a name that's already known, `respell` needs
`--join`, which says that the two spellings were one person all along. That joins their estates for
good, and any water that then moves between heirs is told. An heir's new spelling isn't itself a
move. `--join` is refused if NEW isn't known.

`respell Ahmed Ahmad` *retires* the spelling "Ahmed". A sale, lease or inheritance that brings in
exactly that is then refused, even with `--corrects`, so a real Ahmed needs a fuller name. `respell`
may still take that spelling as NEW, which makes it an ordinary name again.

## What's proved

The compiler proves that the bookkeeping keeps these promises, for any history.

1. **Every moment of water has exactly one holder,** however finely it's divided. The turns fill each
   day with no gap or overlap, and have the true holders. A trace has the true past owners.
2. **Nobody can sell or lease water that they don't hold,** and on its day a sale or a lease changes
   only the water that it names.
3. **Leased water returns to its owner** after the lease's last day, until it's leased again.
4. **Heirs get exactly their shares** of each unbroken stretch, and nothing is rounded.
5. **No entry is ever undermined.** The whole history is checked each time that it's read or changed,
   and is only used or saved if every entry holds on its day. A conflict names the first entry that
   wouldn't hold, and gives a true reason.
6. **No water moves from one heir of an inheritance to another** without a line for that move. An
   heir's new spelling by `respell` isn't a move.
7. **A correction changes only the entries or the name that it's given.** A respelling never makes two
   people one unless it asks to join them, and no deal brings a retired spelling back.
8. **The journal only grows,** and a refusal changes neither it nor the history. Once a change is
   saved without an error, the command exits with 0.

The proofs take each spelling for a person of its own. They rely on the claims of Stet's libraries,
and don't rule out the program stopping on an internal error.

## What's only tested

- Tests check that a command records just what was typed, and refuses nothing that the rules allow.
  That includes which names and reasons are accepted, and which entries can be struck.
- All printed text is only tested, with its dates, clock times and fractions, the order of its lines
  and the numbers of corrections. On randomly drawn histories, it's compared with a slow, plain model.
- Tests check that the file gets each change and is read back as it was saved, and that it survives a
  crash, a power cut or two commands at once.
- Tests compare the turns with the old Python module's, on three years of an invented village and on
  generated deals. Others check that the time grows in step with the turns.

## Limits

**Deals and deaths**
- Time that's leased out can't be sold, and a tenant can't sublet. That's so even if the tenant has
  inherited it. To let them sell, correct the lease so that it ends sooner.
- A lease is accepted even if its athars never flow between its first day and its last, and the tenant
  then gets no turn. Check a lease of less than 8 days with `turns`.
- A sale on the day of the seller's death has to be recorded before the inheritance. If the
  inheritance is already in, give the sale an earlier date.
- A death that would undermine a deal recorded ahead is refused, even if the deceased was only its
  tenant. The inheritance has to be dated on or after that deal's first day.
- Someone who owns no water has no inheritance, even if they're a tenant. So their death can't be
  recorded, and their lease won't mention it.

**Corrections**
- A strike can't be undone, so a deal that's struck by mistake has to be entered again, under a new
  number. Put quotes around a reason, since `strike 2 --why duplicates 1` strikes entry 1 as well.
- If you strike an inheritance and enter it again, you aren't told what moves between its heirs. Use
  `--corrects`, which does tell you.
- If a deal and a later one that rests on it both have the wrong athars, neither can be corrected by
  itself. Strike the later one, correct the first, and enter the later one again.
- Two spellings can't be joined while one entry has both, so correct or strike that entry first. Once
  they're joined, `respell` can't part them again.
- The opening's date and athars can't be corrected.

**Names**
- A new name is refused if it's a known one with other capitals or spacing, but many slips make a
  second person without warning. Names are separate people if they differ by a hamza, vowel marks, a
  tatweel, an accent, or the Arabic or Persian form of a yeh or a kaf. So are فاطمة and فاطمه, and so
  are علي and على. Punctuation counts too, such as an apostrophe's shape, a full stop, or a hyphen, a
  dash or a space in "Al-Harthi". Copy names from `history`, and mend a slip with `respell --join`.
- A new name can't have a character that can't be seen, and a reason needs more than those. That
  check goes by a list: Unicode 17's format characters and default-ignorable ones, U+2800, U+FFFC and
  U+1D159. It doesn't catch any other character that a font leaves blank, or letters that only look
  alike. Persian's joiners, U+200C and U+200D, are allowed inside a name, but not at either end. A
  name that's already saved can still be used, and mended by `respell`.

**Size, dates and the file**
- Every heir takes a part of each stretch, which multiplies the turns. Time and memory grow about in
  step with those. Four generations of widows and sons from 96 founders make 124,000 turns in a
  rotation, and `who` took 2 s and 200 MB. Five make 746,000, and it took 12 s and 1.2 GB. A late entry
  or a correction can take twice as much.
- The calendar only has rotations that lie within the years 0001 to 9999. An opening in the year 0000
  is refused. One in the last week of 9999 is accepted, though it can never print turns.
- An edit of the file by hand usually goes unnoticed if the history still holds. Entries are only
  compared with the journal to see that none is missing, unless it was once struck or replaced.
- Entries saved before there was a journal appear in it without their moves between heirs. A spelling
  that was respelled before the file kept retired ones isn't retired, so a deal can bring it back.
- Once this version has saved a register, don't use a version from before retired spellings on it.
  That either can't read the file, or forgets them when it saves.

## For programmers

`.ci/run` proves the claims and runs all the tests. NOTES.md has the rules that aren't given here.

- src/main.stet reads the command. src/archive.stet adds the journal to the history, which is in
  src/register.stet, and src/ledger.stet has the rules for each deal. src/register_names.stet lists
  the checks that a name goes through.
- A claim stands at the top of its function, and `stet prove --list-claims` lists them all. The lemmas
  are in src/proofs/.
- The tests in src/commands/ run the commands, a file for each subject. Those in src/drawn/ compare
  them with the plain model in src/deed_box.tests, and the scripts in test/ run the built program.
- legacy/falaj_book.py is the old Python module. The register calls its calendar for each rotation's
  dates, and checks that it gets 8, including the one asked for. Only src/old_book.tests calls its
  table of balances, to compare the two programs' turns and show where the old one rounds.
