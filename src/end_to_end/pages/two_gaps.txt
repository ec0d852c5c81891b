margins: 5 kg
             {?%}      {794..804 kg}           {?%}            {489..500 kg}      {?%}
roots 1000 kg --> [Peel] ---------> [Grate] -----------> [Press] ---------> [Sift] --> grits 470 kg (product)
                    |      {?%}               799 kg        |      {?%}       |
               {?%} v                                  {?%} v            {?%} v
                  peels 200 kg                            juice 300 kg      fibre 20 kg

== Results ==

Gap 1: these figures agree only within their margins.
  roots           1000 kg  the others make it 999 kg (1 kg less)
  Grate to Press   799 kg  the others make it 800 kg (1 kg more)
  peels            200 kg  the others make it 201 kg (1 kg more)

Gap 2: these figures agree only within their margins.
  Grate to Press  799 kg  the others make it 790 kg (9 kg less)
  grits           470 kg  the others make it 479 kg (9 kg more)
  juice           300 kg  the others make it 309 kg (9 kg more)
  fibre            20 kg  the others make it 29 kg (9 kg more)

Stream          Route                Weight  Water  Dry matter
roots           into Peel       1000 ± 5 kg     ?%        ? kg
Peel to Grate   Peel to Grate   794..804 kg     ?%        ? kg
Grate to Press  Grate to Press   799 ± 5 kg     ?%        ? kg
Press to Sift   Press to Sift   489..500 kg     ?%        ? kg
grits           out of Sift      470 ± 5 kg     ?%        ? kg
peels           out of Peel      200 ± 5 kg     ?%        ? kg
juice           out of Press     300 ± 5 kg     ?%        ? kg
fibre           out of Sift       20 ± 5 kg     ?%        ? kg

Step   State  Dry in  Dry out  Water in  Water out
Peel   open     ? kg     ? kg      ? kg       ? kg
Grate  open     ? kg     ? kg      ? kg       ? kg
Press  open     ? kg     ? kg      ? kg       ? kg
Sift   open     ? kg     ? kg      ? kg       ? kg

Yield of grits from roots: 46.5..47.8% by weight, unknown by dry matter.

Measure next, in this order:
  1. Test the water in Peel to Grate.
     That settles the water in Grate to Press.
  2. Test the water in roots.
     That settles the water in peels.
  3. Test the water in Press to Sift.
     That settles the water in juice.
  4. Test the water in grits.
     That settles the water in fibre.

= deduced   ~ deduced and rounded   ? unknown   a..b range
