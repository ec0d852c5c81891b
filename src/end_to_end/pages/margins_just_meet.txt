margins: 5 kg, 2%
                                           {=60%}
roots 800 kg 60 ± 0% ----------> [Grate] ----------> mash 790 kg

== Results ==

Gap 1: these figures agree only within their margins.
  roots  800 kg  the others make it 790 kg (10 kg less)
  mash   790 kg  the others make it 800 kg (10 kg more)

Stream  Route             Weight  Water  Dry matter
roots   into Grate    800 ± 5 kg    60%     =318 kg
mash    out of Grate  790 ± 5 kg   =60%     =318 kg

Step   State    Dry in  Dry out  Water in  Water out
Grate  solved  =318 kg  =318 kg   =477 kg    =477 kg

Yield of mash from roots: 100% by weight, 100% by dry matter.

Every stream is settled, so there's nothing more to weigh.

= deduced   ~ deduced and rounded   ? unknown
