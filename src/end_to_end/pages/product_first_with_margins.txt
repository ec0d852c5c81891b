margins: 0.5 kg, 0.5%
                               {62.9..64.6%}
roots                          peeled               {? kg}
1000 kg 65% -------> [Peel] -------------> [Dry] -------------> chips
                       |    {799..801 kg}    |       {?%}
                       |                     | {? kg}
                       v                     v
                     peels                 steam 100%
                     200 kg 70%

== Results ==

Stream  Route               Weight        Water       Dry matter
roots   into Peel    1000 ± 0.5 kg    65 ± 0.5%  344.8..355.2 kg
peeled  Peel to Dry    799..801 kg  62.9..64.6%  283.6..296.4 kg
chips   out of Dry            ? kg           ?%  283.6..296.4 kg
peels   out of Peel   200 ± 0.5 kg    70 ± 0.5%    58.8..61.2 kg
steam   out of Dry            ? kg         100%            =0 kg

Step  State            Dry in          Dry out         Water in        Water out
Peel  solved  344.8..355.2 kg  344.8..355.2 kg  644.6..655.4 kg  644.6..655.4 kg
Dry   open    283.6..296.4 kg  283.6..296.4 kg  503.3..516.7 kg  503.3..516.7 kg

Yield of chips from roots: unknown by weight, 82.2..83.5% by dry matter.

Measure next, in this order:
  1. Weigh chips.
     That settles the yield by weight.
     That settles the weight of steam.
     That settles the water in chips.

= deduced   ~ deduced and rounded   ? unknown   a..b range
