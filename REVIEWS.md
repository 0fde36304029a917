# Reviews

## 2027-01-07, at 43a8b92

One minor bug, in which names are accepted. None was found in the bookkeeping or the saved file.

### What was tried
- About 11,000 drawn deals, corrections, strikes and respellings in 200 registers, against a model
  written afresh in Python. Every exit code, move between heirs, mark in `history`, turn and trace
  agreed. The journal matched what had been printed, and no refusal changed the file.
- The edges of stretches, dates and clock times, turns of under a second, and about 40 odd names.
- Files that were cut short, doubled, edited by hand, linked or piped in. Full and closed outputs, 51
  commands at once, and stray Python modules in the working folder.
- Registers written by three earlier builds, and then respelled. Up to 3,000 inheritances.

### Bug (minor): a name can still have a character that can't be seen
U+2800 is the braille blank, which people paste as an invisible character.

    falaj open --on 2027-01-01 Salim=40 Aisha=344
    falaj sell 0..4 --from Salim --to "$(printf 'Aisha\342\240\200')" --on 2027-01-09
    falaj inherit --from Aisha Badr=1 --on 2027-01-10
    falaj turns --on 2027-01-17 --days 1

- **Right:** the sale is refused with exit 1, as it is with U+200B. NOTES.md says that a new name
  can't have a character that can't be seen, or differ from a known one only by such characters.
- **Seen:** it's recorded for a second person, who prints as "Aisha". Her inheritance leaves out 0..4
  without a word, and `turns` still gives those athars to "Aisha" after her death.
- U+2800 alone is accepted too, as a name (`respell Salim` to it leaves his turns with a blank holder)
  and as a `--why`, which should be refused as blank. The format character U+FFF9 does all the same.

### For the owner to decide
These follow from rules or gaps in README.md and NOTES.md. Each was seen, and could hurt someone.
1. **One slip in `respell` can join two people for good.** With founders Salim=40 and Aisha=200,
   `respell Salim Aisha --why slip` gives her all 240 athars. It prints only "Respelled: Salim is now
   Aisha.", just as for a new spelling. `respell Aisha Salim` then gives him all 240, and the opening
   can't be corrected. Should a join be announced or confirmed, or be possible to undo?
2. **A wrong opening can't be mended.** A mistyped date or athars means starting a new file.
3. **A death can't always be recorded on its true date.** If Aisha is the tenant of a lease that starts
   on 06-01, her inheritance on 02-01 is refused. Dated 06-01, it leaves her on the schedule for four
   months. A tenant who owns nothing can't be recorded as dead at all.
4. **Striking an inheritance and entering it again tells no moves.** With A=1/2 B=1/2 struck and
   B=1/2 A=1/2 entered, the two swap all their water, and no line says so. `--corrects` would tell it.
5. **Many inheritances among the same families get slow.** With 96 founders and three of each four
   heirs already owners, `history` took 5 s after 200 (47,000 turns), 19 s after 225 and 67 s after
   250. By then a turn averages seconds. With only new heirs, 3,000 took 0.4 s.
6. **Common Arabic slips make a second person without warning.** Beside those that are listed, so do
   فاطمة and فاطمه, علي and على, and كمال with an Arabic or a Persian kaf. A zero-width joiner is also
   accepted at either end of a new name, and the plain name is then refused as a slip.
7. **Most edits by hand go unnoticed.** With a buyer changed in the file, `history` names the new
   buyer and `journal` the old one, and neither warns. An entry that was once corrected can be set to
   null in the same way, though nothing struck it.
8. **An heir who is also the tenant can't sell their own water.** If Badr leases 0..10 from Salim and
   then inherits it, his sale is refused, since it's "leased to Badr", until the lease ends or is
   corrected. Should a lease end when its tenant becomes the owner?
9. **A sale on the day of a death has to be recorded first.** Once the inheritance is in, the sale is
   refused for that date, and has to be given an earlier one.

## 2027-01-07, second review, at 61be60d

One bug, of speed. No wrong answer or lost data was found. The bug in names above is still there, and
U+FFFA and U+FFFB are accepted in a name too.

### What was tried
This review looked where the one above didn't.
- Other long histories. With 91,000 leases from 50 years of auctions, or 1,000 parcels resold 5,000
  times, no command took over 5 s. Generations of widows and children were slow (see below).
- About 200 sales stopped by SIGKILL, SIGINT, SIGTERM or SIGHUP. The register was always readable,
  and its journal only grew. A register that was replaced, rewritten or deleted during a sale, a limit
  on file size, and Python killed during `turns` were all handled safely.
- Running it through a link, from a folder with an Arabic name, with hostile Python and locale
  settings, with no input stream, and without main.foreign.
- Files with a byte-order mark, CRLF, UTF-16 or a repeated key. About 50 mistyped command lines, and
  Unicode's control, format and space characters inside a name.

### Bug (minor): `who` takes four minutes on a register of 250 entries
The review above left this to the owner (item 5), and README.md puts it down to the number of turns.
But the same turns can be worked out in seconds. This writes 83 years of a village of 96 owners:

    import json, random
    random.seed(1)
    living, entries = [f"P{n}" for n in range(96)], []
    opening = {"founders": [f"{p}=4" for p in living], "first_day": "1940-01-01"}
    for n in range(250):
        dead = living.pop(random.randrange(96))
        heirs = random.sample(living, 3) + [f"P{96 + n}"]
        living.append(heirs[3])
        entries.append({"kind": "inheritance", "deceased": dead, "date": f"{1940 + n // 3}-06-01",
                        "heirs": [f"{heir}=1/4" for heir in heirs]})
    json.dump({"opening": opening, "entries": entries}, open("falaj.json", "w"))

Then run `falaj who --on 2027-01-07 --at 07:00`.

- **Right:** an answer in seconds. A plain Python replay in exact fractions listed all 172,283 turns
  in 8 s, with the same athars, holders and entries as `turns` gives.
- **Seen:** the right answer, after 243 s. `turns` took 164 s, and `history` 82 s for its 251 lines.
  (The three ran side by side, on four cores.)
- It doesn't take heirs from other families. Let 96 founders each leave 1/8 to a widow and the rest
  to three sons, and let her leave hers to those sons. After three such generations (20,736 turns),
  `who` took 3 s. After four (124,416 turns) it took 99 s, and a `respell` 141 s, while Python took 6 s.
  So six times the turns cost over thirty times as long.
- It's minor because a turn averages only seconds by then, which a village could hardly use.

### For the owner to decide
Each was seen, and none breaks a rule in README.md or NOTES.md. The numbers go on from those above.

10. **A respelled slip can come straight back.** After `respell Ahmed Ahmad`, a new sale to "Ahmed"
    makes a second person without a word, and Ahmad's inheritance leaves that water out. The ticket
    asks that the old name be forgotten, but it's the slip that the steward is likeliest to repeat.
    Should it bring a warning?
11. **A strike can't be undone, and is easy to overdo.** `strike 2 --why duplicates 1`, with the quotes
    forgotten, strikes entries 1 and 2. The receipt lists both, but `--corrects 1` is then refused, so
    the deal has to be entered again under a new number.
12. **Wrong athars in two entries can't be corrected.** If Hamad bought 0..4 and leased it out, and both
    should say 4..8, either correction is refused because of the other entry. The lease has to be
    struck and entered again. This is the trouble that `respell` solved for names.
13. **A lease can give its tenant no water.** In a register opened on 01-01, a lease of 0..4 from 01-02
    through 01-08 is accepted, though those athars only flow on 01-01 and 01-09. `trace` says that
    they're "held by" the tenant, who never gets a turn. Should that bring a warning?
14. **Punctuation makes a second person.** "Al-Harthi" with a hyphen, a dash, a non-breaking hyphen or
    a space is four people, and "Aisha." isn't Aisha. The list of uncaught slips leaves these out.
