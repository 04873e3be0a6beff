Podle Nováka (2019b, s. 15) rostla města podél řek.
Hrady stály jinde (Novák 2019: 7).

## Literatura

- Novák, Jan (2019a). *Vsi*.
- Novák, Jan (2019b). *Města*.
