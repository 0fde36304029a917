# Reviews

## 2027-01-07, at 43a8b92

One minor bug, in which names are accepted. None was found in the bookkeeping or the saved file.

### What was tried
- About 11,000 drawn deals, corrections, strikes and respellings in 200 registers, against a model
  written afresh in Python. Every exit code, move between heirs, mark in `history`, turn and trace
  agreed. The journal matched what had been printed, and no refusal changed the file.
- The edges of stretches, dates and clock times, turns of under a second, and about 40 odd names.
- Files that were cut short, doubled, edited by hand, linked or piped in. Full and closed outputs, 51
  commands at once, and stray Python modules in the working folder.
- Registers written by three earlier builds, and then respelled. Up to 3,000 inheritances.

### Bug (minor): a name can still have a character that can't be seen
U+2800 is the braille blank, which people paste as an invisible character.

    falaj open --on 2027-01-01 Salim=40 Aisha=344
    falaj sell 0..4 --from Salim --to "$(printf 'Aisha\342\240\200')" --on 2027-01-09
    falaj inherit --from Aisha Badr=1 --on 2027-01-10
    falaj turns --on 2027-01-17 --days 1

- **Right:** the sale is refused with exit 1, as it is with U+200B. NOTES.md says that a new name
  can't have a character that can't be seen, or differ from a known one only by such characters.
- **Seen:** it's recorded for a second person, who prints as "Aisha". Her inheritance leaves out 0..4
  without a word, and `turns` still gives those athars to "Aisha" after her death.
- U+2800 alone is accepted too, as a name (`respell Salim` to it leaves his turns with a blank holder)
  and as a `--why`, which should be refused as blank. The format character U+FFF9 does all the same.

### For the owner to decide
These follow from rules or gaps in README.md and NOTES.md. Each was seen, and could hurt someone.
1. **One slip in `respell` can join two people for good.** With founders Salim=40 and Aisha=200,
   `respell Salim Aisha --why slip` gives her all 240 athars. It prints only "Respelled: Salim is now
   Aisha.", just as for a new spelling. `respell Aisha Salim` then gives him all 240, and the opening
   can't be corrected. Should a join be announced or confirmed, or be possible to undo?
2. **A wrong opening can't be mended.** A mistyped date or athars means starting a new file.
3. **A death can't always be recorded on its true date.** If Aisha is the tenant of a lease that starts
   on 06-01, her inheritance on 02-01 is refused. Dated 06-01, it leaves her on the schedule for four
   months. A tenant who owns nothing can't be recorded as dead at all.
4. **Striking an inheritance and entering it again tells no moves.** With A=1/2 B=1/2 struck and
   B=1/2 A=1/2 entered, the two swap all their water, and no line says so. `--corrects` would tell it.
5. **Many inheritances among the same families get slow.** With 96 founders and three of each four
   heirs already owners, `history` took 5 s after 200 (47,000 turns), 19 s after 225 and 67 s after
   250. By then a turn averages seconds. With only new heirs, 3,000 took 0.4 s.
6. **Common Arabic slips make a second person without warning.** Beside those that are listed, so do
   فاطمة and فاطمه, علي and على, and كمال with an Arabic or a Persian kaf. A zero-width joiner is also
   accepted at either end of a new name, and the plain name is then refused as a slip.
7. **Most edits by hand go unnoticed.** With a buyer changed in the file, `history` names the new
   buyer and `journal` the old one, and neither warns. An entry that was once corrected can be set to
   null in the same way, though nothing struck it.
8. **An heir who is also the tenant can't sell their own water.** If Badr leases 0..10 from Salim and
   then inherits it, his sale is refused, since it's "leased to Badr", until the lease ends or is
   corrected. Should a lease end when its tenant becomes the owner?
9. **A sale on the day of a death has to be recorded first.** Once the inheritance is in, the sale is
   refused for that date, and has to be given an earlier one.
