== Flour line ==
                           {=400 kg}     {=57.5%}
roots 500 kg 60% -> [Peel] ---------> [Sort] -> white 400 kg (product)
                      v    {=57.5%}     v
                    waste             waste
                    100 kg            {=0 kg}
                    70%

== Results ==

Stream               Route          Weight   Water  Dry matter
roots                into Peel      500 kg     60%     =200 kg
Peel to Sort         Peel to Sort  =400 kg  =57.5%     =170 kg
white                out of Sort    400 kg  =57.5%     =170 kg
waste (out of Peel)  out of Peel    100 kg     70%      =30 kg
waste (out of Sort)  out of Sort     =0 kg       -       =0 kg

Step  State    Dry in  Dry out  Water in  Water out
Peel  solved  =200 kg  =200 kg   =300 kg    =300 kg
Sort  solved  =170 kg  =170 kg   =230 kg    =230 kg

Yield of white from roots: 80% by weight, 85% by dry matter.

Every stream is settled, so there's nothing more to weigh.

= deduced   ~ deduced and rounded   ? unknown
