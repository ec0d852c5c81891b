# Cassava flour, Tuesday's batch
                                                        rework 12% water
                                                      +------------------+
1000 kg                                               |                  |
65% water                     45% water               v                  |
roots --> [Peel] ---> [Press] ----------> [Dry] ---> [Mill] ---------> [Sift] --> flour
            |            |                  |                                     12% water
            | 200 kg     |                  |
            | 70% water  |                  v
            v            v                vapour
          peels        juice              100% water
                       95% water
