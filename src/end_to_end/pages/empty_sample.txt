roots 900 kg ------> [Peel] --> white 900 kg (product)
{?%}    {conflict 1}   |        {conflict 1}      {?%}
                       v {? kg}
                     peels 70% water
                     {conflict 1}

== Results ==

Conflict 1: these figures can't all be true.
  roots     900 kg  the others need it to be more
  white     900 kg  the others need it to be less
  peels  70% water  the others leave nothing on this arrow

Nothing was adjusted or deduced. Check these figures, and look for a loss or a feed that
has no arrow.
