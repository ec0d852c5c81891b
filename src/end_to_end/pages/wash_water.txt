                   rinse 100%
                       |
                {? kg} |
roots                  v        washed               {? kg}
500 kg 62% -------> [Wash] -------------> [Press] -------------> cake (product)
                       |      {? kg}  {?%}   |        {?%}
                {? kg} |                     | {? kg}
                  {?%} v                     v {?%}
                      mud                  juice

== Results ==

Stream  Route          Weight  Water  Dry matter
rinse   into Wash        ? kg   100%       =0 kg
roots   into Wash      500 kg    62%     =190 kg
washed  Wash to Press    ? kg     ?%        ? kg
cake    out of Press     ? kg     ?%        ? kg
mud     out of Wash      ? kg     ?%        ? kg
juice   out of Press     ? kg     ?%        ? kg

Step   State   Dry in  Dry out  Water in  Water out
Wash   open   =190 kg  =190 kg      ? kg       ? kg
Press  open      ? kg     ? kg      ? kg       ? kg

Yield of cake from roots: unknown by weight, unknown by dry matter.

Measure next, in this order:
  1. Weigh cake.
     That settles the yield by weight.
  2. Weigh washed.
     That settles the weight of juice.
  3. Weigh rinse.
     That settles the weight of mud.
  4. Test the water in washed.
     That settles the water in mud.
  5. Test the water in cake.
     That settles the water in juice.

= deduced   ~ deduced and rounded   ? unknown
