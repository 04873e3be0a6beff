Podle [Nováka (2019, s. 15)](#ref-mesta) i jinde ([Novák 2019: 7](#ref-hrady)).

- <a id="ref-mesta"></a>Novák, Jan (2019). *Města*.
- <a id="ref-vsi"></a>Novák, Petr (2019). *Vsi*.
- <a id="ref-hrady"></a>Novák, Jan (2019). *Hrady*.
