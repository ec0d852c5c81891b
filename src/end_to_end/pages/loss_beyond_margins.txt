roots 800 ± 5 kg ----------------> [Grate] ----------------> mash 780 ± 2 kg
            {?%}   {conflict 1}              {conflict 1}    {?%}

== Results ==

Conflict 1: these figures can't all be true.
  roots  800 ± 5 kg  the others allow at most 782 kg (18 kg less)
  mash   780 ± 2 kg  the others need at least 795 kg (15 kg more)

Nothing was adjusted or deduced. Check these figures, and look for a loss or a feed that
has no arrow.
