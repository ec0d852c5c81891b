             {?%}              cake  {?%}             {?%}
mash 800 kg -------> [Press] -------------> [Dry] -------------> flour 300 kg
                        |       {? kg}        |
                 {? kg} |              {? kg} |
                   {?%} v                     v
                      juice                 steam 100%

== Results ==

Stream  Route         Weight  Water  Dry matter
mash    into Press    800 kg     ?%        ? kg
cake    Press to Dry    ? kg     ?%        ? kg
flour   out of Dry    300 kg     ?%        ? kg
juice   out of Press    ? kg     ?%        ? kg
steam   out of Dry      ? kg   100%       =0 kg

Step   State  Dry in  Dry out  Water in  Water out
Press  open     ? kg     ? kg      ? kg       ? kg
Dry    open     ? kg     ? kg      ? kg       ? kg

Yield of flour from mash: 37.5% by weight, unknown by dry matter.

Measure next, in this order:
  1. Weigh cake.
     That settles the weight of juice and steam.
  2. Test the water in cake.
     That settles the water in flour.
  3. Test the water in mash.
     That settles the water in juice.

= deduced   ~ deduced and rounded   ? unknown
