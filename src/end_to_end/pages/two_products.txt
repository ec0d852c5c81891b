             {?%}              cake  {?%}             {? kg}
mash 800 kg -------> [Press] -------------> [Sift] -------------> grits (product)
                        |       {? kg}        |        {?%}
                 {? kg} |              {? kg} |
                   {?%} v                {?%} v
                      juice                 fibre (product)

== Results ==

Stream  Route          Weight  Water  Dry matter
mash    into Press     800 kg     ?%        ? kg
cake    Press to Sift    ? kg     ?%        ? kg
grits   out of Sift      ? kg     ?%        ? kg
juice   out of Press     ? kg     ?%        ? kg
fibre   out of Sift      ? kg     ?%        ? kg

Step   State  Dry in  Dry out  Water in  Water out
Press  open     ? kg     ? kg      ? kg       ? kg
Sift   open     ? kg     ? kg      ? kg       ? kg

Yield of grits and fibre from mash: unknown by weight, unknown by dry matter.

Measure next, in this order:
  1. Weigh cake.
     That settles the weight of juice.
  2. Weigh grits.
     That settles the weight of fibre.
  3. Test the water in mash.
  4. Test the water in cake.
     That settles the water in juice.
  5. Test the water in grits.
     That settles the water in fibre.

= deduced   ~ deduced and rounded   ? unknown
