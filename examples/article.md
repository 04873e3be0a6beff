# Města a jejich paměť

Podle [Nováka (2019, s. 15)](#ref-mesta) rostla města podél řek, kdežto hrady na
kopcích ([Novák 2019: 7–9](#ref-hrady)). Venkov se měnil pomaleji
([Novák 2018](#ref-pole), [2019](#ref-vsi)). S [Chalupou a kol. (2020)](#ref-trhy)
se shodují i jiní ([Chalupa et al. 2020, s. 2019](#ref-cla)), nikoli však
[Havlíčkova studie (v tisku)](#ref-mosty). Zápis `[Novák 2019](#ref-x)` je jen ukázka.

## Literatura

- <a id="ref-trhy"></a>Chalupa, Ivo; Svoboda, Karel; Malá, Eva (2020). *Trhy*. Brno.
- <a id="ref-cla"></a>Chalupa, Ivo; Černý, Aleš; Malá, Eva (2020). Cla.
  In [Novák 2019](#ref-mesta), s. 40–52.
- <a id="ref-mosty"></a>Havlíček, Otto (v tisku). *Mosty*.
- <a id="ref-mesta"></a>Novák, Jan (2019). *Města*. Praha.
- <a id="ref-pole"></a>Novák, Petr (2018a). *Pole*. Olomouc.
<!-- doplněno v korektuře -->
- <a id="ref-vsi"></a>Novák, Petr (2019). *Vsi*. Olomouc.
- <a id="ref-hrady"></a>Novák, Jan (2019). *Hrady*. Praha.
- <a id="ref-cesty"></a>Čapek, Josef (1999). *Cesty*. Plzeň.
