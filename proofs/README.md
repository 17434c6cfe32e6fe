# A map of the proofs

To see what's promised, read the claims on the public calls and types, and then the rules in
proved.stet. The first column below has those files. The others say what their words mean, and why
they hold.

| Promises | Their definitions | Their lemmas |
|-|-|-|
| accrual.stet, for one call of `accrue` or `accrue_on` | src/plain_definitions.stet | `less_time_fits`, in src/fixed_point.stet |
| src/statement.stet and src/statement_types.stet, for one call of `statement` | src/statement_definitions.stet | proofs/accrual/draw_up_lemmas.stet |
| src/fixed_point.stet, for a `Carry` | In the same file | proofs/fractions.stet |
| proved.stet, on the textbook formulas | proofs/proved/textbook_formulas.stet | proofs/proved/textbook_lemmas.stet |
| proved.stet, on splitting and comparing plain accruals | proofs/proved/vocabulary.stet | proofs/proved/plain_lemmas.stet |
| proved.stet, on statements | proofs/proved/vocabulary.stet | proofs/proved/statement_lemmas.stet |
| proved.stet, on saving | proofs/proved/stand_ins.stet | proofs/fractions.stet |

- **proofs/accrual/** has parts of the module `accrual`, so they can see its private code. Its
  draw_up_definitions.stet has the terms that only that code's claims use. The definitions in src/
  are public, and importers name them in claims of their own.
- **proofs/proved/** has parts of the module `proved`, which works from the calls' claims. Its
  stand_ins.stet also has those claims proved for a calendar that can fail.
- **proofs/found/** has the long searches that `stet prove` saved. Commit them, and don't edit them.
- **test/importer.sh** proves what still holds for a calendar that reads from a port.

src/day_count.stet and src/collateral.stet each keep a definition beside the code that claims to
match it. Never merge a definition with the code that it checks, however alike they look,
since one slip would then change both.

Don't call a rule in proved.stet that takes a calendar from another proof. It would still pass, but
would be proved only for the calendars that it's passed. Have both use a private lemma instead.
