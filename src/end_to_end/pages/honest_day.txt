margins: 0.5 kg, 0.1%

roots
1204 kg                 peeled 951 kg           cake 655 kg
64.2% ------> [Peel] -----------------> [Press] ---------------> [Dry] ------> flour 402 kg
                |      {59.9..60.4%}       |        45.5%          |           11.3%
                |                          |                       |
                |                          | {295..296.5 kg}       | {252..254 kg}
                v                          v {91.7..93.3%}         v
              peels 254 kg               juice                   steam 100%
              79.4%

== Results ==

Gap 1: these figures agree only within their margins.
  roots   1204 kg  the others make it 1205 kg (1 kg more)
  peeled   951 kg  the others make it 950 kg (1 kg less)
  peels    254 kg  the others make it 253 kg (1 kg less)

Gap 2: these figures agree only within their margins.
  cake        655 kg  the others make it ~654.3 kg (~0.736 kg less)
  cake   45.5% water  the others make it ~45.6% (~0.0612% more)
  flour       402 kg  the others make it ~402.5 kg (~0.452 kg more)
  flour  11.3% water  the others make it ~11.2% (~0.0998% less)
  steam   100% water  the others make it ~99.8% (~0.158% less)

Stream  Route                 Weight        Water       Dry matter
roots   into Peel      1204 ± 0.5 kg  64.2 ± 0.1%  429.8..432.5 kg
peeled  Peel to Press   951 ± 0.5 kg  59.9..60.4%  377.3..380.5 kg
cake    Press to Dry    655 ± 0.5 kg  45.5 ± 0.1%    356..357.5 kg
flour   out of Dry      402 ± 0.5 kg  11.3 ± 0.1%    356..357.5 kg
peels   out of Peel     254 ± 0.5 kg  79.4 ± 0.1%    51.9..52.6 kg
juice   out of Press   295..296.5 kg  91.7..93.3%    19.9..24.4 kg
steam   out of Dry       252..254 kg         100%            =0 kg

Step   State            Dry in          Dry out         Water in        Water out
Peel   solved  429.8..432.5 kg  429.8..432.5 kg  771.7..774.5 kg  771.7..774.5 kg
Press  solved  377.3..380.5 kg  377.3..380.5 kg  570.1..573.5 kg  570.1..573.5 kg
Dry    solved    356..357.5 kg    356..357.5 kg    297.1..299 kg    297.1..299 kg

Yield of flour from roots: 33.3..33.5% by weight, 82.3..83.2% by dry matter.

To narrow the ranges, weigh juice.

= deduced   ~ deduced and rounded   ? unknown   a..b range
