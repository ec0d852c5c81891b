roots — fresh          {=800 kg}            {=500 kg}         {~319.3 kg}
1000 kg 65% --> [Peel] ---------> [Press] -------------> [Dry] ---------> flour (product)
                  |       63%        | 300 kg  {=43.8%}    |              12%
           {=73%} |                  |                     | {~180.7 kg}
                  v                  v                     v
                peels 200 kg       loss 95% water        lost 100%

== Results ==

Stream         Route             Weight   Water  Dry matter
roots fresh    into Peel        1000 kg     65%     =350 kg
Peel to Press  Peel to Press    =800 kg     63%     =296 kg
Press to Dry   Press to Dry     =500 kg  =43.8%     =281 kg
flour          out of Dry     ~319.3 kg     12%     =281 kg
peels          out of Peel       200 kg    =73%      =54 kg
loss           out of Press      300 kg     95%      =15 kg
lost           out of Dry     ~180.7 kg    100%       =0 kg

Step   State    Dry in  Dry out  Water in  Water out
Peel   solved  =350 kg  =350 kg   =650 kg    =650 kg
Press  solved  =296 kg  =296 kg   =504 kg    =504 kg
Dry    solved  =281 kg  =281 kg   =219 kg    =219 kg

Yield of flour from roots fresh: ~31.9% by weight, ~80.3% by dry matter.

Every stream is settled, so there's nothing more to weigh.

= deduced   ~ deduced and rounded   ? unknown
