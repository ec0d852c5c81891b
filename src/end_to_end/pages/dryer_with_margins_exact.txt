roots
1 t +/- 5 kg                    {385.7..410.1 kg}
65% ± 0.5% water ----------> [Dry] ----------> chips 12 ± 1%
                               |
                               | {588.9..615.5 kg}
                               v
                             steam 100%

== Results ==

Stream  Route                          Weight      Water           Dry matter
roots   into Dry                  1000 ± 5 kg  65 ± 0.5%  343.275..356.775 kg
chips   out of Dry     68655/178..23785/58 kg    12 ± 1%  343.275..356.775 kg
steam   out of Dry  102485/174..109545/178 kg       100%                =0 kg

Step  State                Dry in              Dry out             Water in            Water out
Dry   solved  343.275..356.775 kg  343.275..356.775 kg  641.775..658.275 kg  641.775..658.275 kg

Yield of chips from roots: 3450/89..3550/87% by weight, 100% by dry matter.

To narrow the ranges, weigh chips.

= deduced   ~ deduced and rounded   ? unknown   a..b range
