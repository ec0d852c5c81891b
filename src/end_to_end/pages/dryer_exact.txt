# Dryer, first batch
cake 0.1 t, 50% moisture --> [Dry] --> flour 25%
                               |      {~66.7 kg}
                    {~33.3 kg} v
                             steam 100%

== Results ==

Stream  Route          Weight  Water  Dry matter
cake    into Dry       100 kg    50%      =50 kg
flour   out of Dry  =200/3 kg    25%      =50 kg
steam   out of Dry  =100/3 kg   100%       =0 kg

Step  State   Dry in  Dry out  Water in  Water out
Dry   solved  =50 kg   =50 kg    =50 kg     =50 kg

Yield of flour from cake: 200/3% by weight, 100% by dry matter.

Every stream is settled, so there's nothing more to weigh.

= deduced   ~ deduced and rounded   ? unknown
