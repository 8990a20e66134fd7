# Two shuttles that meet in Mumbai. Times run from one departure to the next.
# KIND     FROM     TO       MINUTES  BACK
aircraft   DEL-BOM  BOM-DEL  170      0
aircraft   BOM-DEL  DEL-BOM  175      3     # three aircraft fly the Delhi shuttle
aircraft   BOM-BLR  BLR-BOM  140      0
aircraft   BLR-BOM  BOM-BLR  145      2     # and two fly the Bengaluru one
crew       BOM-DEL  DEL-BOM  205      3
passengers DEL-BOM  BOM-BLR  190      1
passengers BLR-BOM  BOM-DEL  160      1
