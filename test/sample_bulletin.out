Monthly inflation, 2026-02 to 2026-03
Group              Old index  New index  Old rate  New rate  Old contribution  New contribution  Effect
Alimentos            104.085    104.085    -0.036    -0.036            -0.016            -0.016   0.000
Frutas y verduras    102.809    107.614    +0.648    +5.082            +0.128            +1.190  +1.049
Hogar                113.282    105.307    +0.738    +0.782            +0.277            +0.271  +0.008
All items            107.275    105.393    +0.389    +1.445            +0.389            +1.445  +1.056

Items behind the monthly gap of +1.056
Item        Group              Effect
mango       Frutas y verduras  +1.049
veladora    Hogar              +0.008
All others                      0.000

Annual inflation, 2025-03 to 2026-03
Group              Old index  New index  Old rate  New rate  Old contribution  New contribution  Effect
Alimentos            104.085    104.085    +4.085    +4.085            +1.658            +1.655   0.000
Frutas y verduras    102.809    107.614    +2.809    +7.614            +0.620            +1.778  +1.149
Hogar                113.282    105.307   +13.282    +5.307            +4.997            +1.960  -3.031
All items            107.275    105.393    +7.275    +5.393            +7.275            +5.393  -1.882

Items behind the annual gap of -1.882
Item        Group              Effect
detergente  Hogar              -3.101
mango       Frutas y verduras  +1.149
veladora    Hogar              +0.070
All others                      0.000
