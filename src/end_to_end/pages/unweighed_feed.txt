          {? kg}         {? kg}     {? kg}
salt 0% -----------> [Mix] ---> [Bag] ---> bags (product)
                      ^ |   {?%}     {?%}
meal 80 kg 10% -------+ |
                        v {? kg}
                      dust
                      {?%}

== Results ==

Stream      Route       Weight  Water  Dry matter
salt        into Mix      ? kg     0%        ? kg
Mix to Bag  Mix to Bag    ? kg     ?%        ? kg
bags        out of Bag    ? kg     ?%        ? kg
dust        out of Mix    ? kg     ?%        ? kg
meal        into Mix     80 kg    10%      =72 kg

Step  State  Dry in  Dry out  Water in  Water out
Mix   open     ? kg     ? kg     =8 kg      =8 kg
Bag   open     ? kg     ? kg      ? kg       ? kg

Yield of bags from salt and meal: unknown by weight, unknown by dry matter.

Measure next, in this order:
  1. Weigh bags.
     That settles the weight of Mix to Bag.
  2. Weigh salt.
     That settles the weight of dust.
  3. Test the water in Mix to Bag.
     That settles the water in bags and dust.

= deduced   ~ deduced and rounded   ? unknown
