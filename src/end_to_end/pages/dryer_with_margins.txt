roots
1 t +/- 5 kg                    {385.7..410.1 kg}
65% ± 0.5% water ----------> [Dry] ----------> chips 12 ± 1%
                               |
                               | {588.9..615.5 kg}
                               v
                             steam 100%

== Results ==

Stream  Route                Weight      Water       Dry matter
roots   into Dry        1000 ± 5 kg  65 ± 0.5%  343.2..356.8 kg
chips   out of Dry  385.7..410.1 kg    12 ± 1%  343.2..356.8 kg
steam   out of Dry  588.9..615.5 kg       100%            =0 kg

Step  State            Dry in          Dry out         Water in        Water out
Dry   solved  343.2..356.8 kg  343.2..356.8 kg  641.7..658.3 kg  641.7..658.3 kg

Yield of chips from roots: 38.7..40.9% by weight, 100% by dry matter.

To narrow the ranges, weigh chips.

= deduced   ~ deduced and rounded   ? unknown   a..b range
