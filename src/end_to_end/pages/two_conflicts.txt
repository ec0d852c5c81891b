        {conflict 1}  {? kg}     {conflict 1, 2}     {? kg}   {conflict 2}
roots 100 kg --> [Wash] --> [Peel] ----------> [Grate] --> [Sieve] --> mash 90 kg
            {?%}       {?%}          99 kg            {?%}        {?%}
                                      {?%}

== Results ==

Conflict 1: these figures can't all be true.
  roots          100 kg  the others make it 99 kg (1 kg less)
  Peel to Grate   99 kg  the others make it 100 kg (1 kg more)

Conflict 2: these figures can't all be true.
  Peel to Grate  99 kg  the others make it 90 kg (9 kg less)
  mash           90 kg  the others make it 99 kg (9 kg more)

Nothing was adjusted or deduced. Check these figures, and look for a loss or a feed that
has no arrow.
