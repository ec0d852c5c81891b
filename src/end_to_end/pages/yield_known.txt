          {? kg}               mash  {=65%}        {? kg}
roots 65% -------> [Grate] -------------> [Dry] -------------> flour 12%
                              {? kg}        |
                                     {? kg} |
                                            v
                                          steam 100%

== Results ==

Stream  Route         Weight  Water  Dry matter
roots   into Grate      ? kg    65%        ? kg
mash    Grate to Dry    ? kg   =65%        ? kg
flour   out of Dry      ? kg    12%        ? kg
steam   out of Dry      ? kg   100%       =0 kg

Step   State  Dry in  Dry out  Water in  Water out
Grate  open     ? kg     ? kg      ? kg       ? kg
Dry    open     ? kg     ? kg      ? kg       ? kg

Yield of flour from roots: ~39.8% by weight, 100% by dry matter.

Measure next, in this order:
  1. Weigh roots.
     That settles the weight of mash, flour and steam.

= deduced   ~ deduced and rounded   ? unknown
