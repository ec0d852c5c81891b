roots           {?%}             {?%}            {?%}           {?%}
1200 kg         peeled           mash            cake          grits          {? kg}
64% ---> [Peel] -------> [Grate] ------> [Press] ------> [Dry] -------> [Sift] -----> flour (product)
           |    {? kg}           {? kg}     |    {? kg}    |   {? kg}     |    {?%}
    {? kg} |                           {?%} |              |         {?%} |
      {?%} v                         {? kg} v       {? kg} v       {? kg} v
         peels                            juice          steam 100%     fibre

== Results ==

Stream  Route            Weight  Water  Dry matter
roots   into Peel       1200 kg    64%     =432 kg
peeled  Peel to Grate      ? kg     ?%        ? kg
mash    Grate to Press     ? kg     ?%        ? kg
cake    Press to Dry       ? kg     ?%        ? kg
grits   Dry to Sift        ? kg     ?%        ? kg
flour   out of Sift        ? kg     ?%        ? kg
peels   out of Peel        ? kg     ?%        ? kg
juice   out of Press       ? kg     ?%        ? kg
steam   out of Dry         ? kg   100%       =0 kg
fibre   out of Sift        ? kg     ?%        ? kg

Step   State   Dry in  Dry out  Water in  Water out
Peel   open   =432 kg  =432 kg   =768 kg    =768 kg
Grate  open      ? kg     ? kg      ? kg       ? kg
Press  open      ? kg     ? kg      ? kg       ? kg
Dry    open      ? kg     ? kg      ? kg       ? kg
Sift   open      ? kg     ? kg      ? kg       ? kg

Yield of flour from roots: unknown by weight, unknown by dry matter.

Measure next, in this order:
  1. Weigh flour.
     That settles the yield by weight.
  2. Weigh peeled.
     That settles the weight of mash and peels.
  3. Weigh cake.
     That settles the weight of juice.
  4. Weigh grits.
     That settles the weight of steam and fibre.
  5. Test the water in peeled.
     That settles the water in mash and peels.
  6. Test the water in cake.
     That settles the water in grits and juice.
  7. Test the water in flour.
     That settles the water in fibre.

= deduced   ~ deduced and rounded   ? unknown
