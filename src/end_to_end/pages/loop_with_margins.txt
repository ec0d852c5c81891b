margins: 1 kg, 0.5%

                                 rework
                     +-----------------------------+
                     |           {? kg}  {?%}      |
chips                |                             |
300 kg               v            meal             |   {299..301 kg}
12% ------------> [Mill] ---------------------> [Sift] ------------> flour
                          {?%}  {? kg}                 {11.5..12.5%}

== Results ==

Stream  Route              Weight        Water       Dry matter
rework  Sift to Mill         ? kg           ?%             ? kg
chips   into Mill      300 ± 1 kg    12 ± 0.5%  261.6..266.4 kg
meal    Mill to Sift         ? kg           ?%             ? kg
flour   out of Sift   299..301 kg  11.5..12.5%  261.6..266.4 kg

Step  State  Dry in  Dry out  Water in  Water out
Mill  open     ? kg     ? kg      ? kg       ? kg
Sift  open     ? kg     ? kg      ? kg       ? kg

Yield of flour from chips: 100% by weight, 100% by dry matter.

Measure next, in this order:
  1. Weigh rework.
     That settles the weight of meal.
  2. Test the water in rework.
     That settles the water in meal.

= deduced   ~ deduced and rounded   ? unknown   a..b range
