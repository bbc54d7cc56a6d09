First difference: jitomate (Frutas y verduras) in 2025-05
  old: 26.07 carried forward
  new: 25.861733 estimated from group
The published series first differ in 2025-05.

The two series, and the effect of jitomate (Frutas y verduras)
Month    Old index  New index     Gap  Effect  Old price              New price
2025-03    100.000    100.000   0.000   0.000  joins the basket       joins the basket
2025-04    100.622    100.622   0.000   0.000  26.07 quoted           26.07 quoted
2025-05    100.429    100.357  -0.072  -0.072  26.07 carried forward  25.861733 estimated from group
2025-06    101.012    100.966  -0.046  -0.046  26.07 carried forward  25.937027 estimated from group
2025-07    104.628    101.613  -3.015   0.000  27.09 quoted           27.09 quoted
2025-08    104.545    101.523  -3.022   0.000  26.2 quoted            26.2 quoted
2025-09    105.274    102.348  -2.926   0.000  27.17 quoted           27.17 quoted
2025-10    104.898    101.907  -2.991   0.000  26.46 quoted           26.46 quoted
2025-11    104.731    101.650  -3.081   0.000  24.78 quoted           24.78 quoted
2025-12    105.972    102.984  -2.988   0.000  25.54 quoted           25.54 quoted
2026-01    106.168    103.113  -3.055   0.000  24.46 quoted           24.46 quoted
2026-02    106.859    103.891  -2.968   0.000  25.59 quoted           25.59 quoted
2026-03    107.275    105.393  -1.882   0.000  25.8 quoted            25.8 quoted

Items behind the gap of -1.882 in 2026-03
Item        Group              First differs  Cause          Effect
jitomate    Frutas y verduras  2025-05        missing quote   0.000
detergente  Hogar              2025-07        substitute     -3.101
mango       Frutas y verduras  2025-09        off-season     +1.149
veladora    Hogar              2025-10        missing quote  +0.070
