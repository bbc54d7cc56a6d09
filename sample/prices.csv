month,product,price
2025-03,tortilla,22.00
2025-03,frijol,38.00
2025-03,huevo,48.00
2025-03,jitomate,26.00
2025-03,limón,34.00
2025-03,plátano,24.00
2025-03,mango,36.00
2025-03,detergente,42.00
2025-03,gas LP,19.80
2025-03,veladora,28.00
2025-04,tortilla,22.08
2025-04,frijol,38.23
2025-04,huevo,48.16
2025-04,jitomate,26.07
2025-04,limón,33.39
2025-04,plátano,24.12
2025-04,mango,37.60
2025-04,detergente,42.18
2025-04,gas LP,20.00
2025-04,veladora,28.10
2025-05,tortilla,22.18
2025-05,frijol,38.39
2025-05,huevo,47.48
2025-05,jitomate,
2025-05,limón,34.23
2025-05,plátano,24.49
2025-05,mango,35.06
2025-05,detergente,42.09
2025-05,gas LP,19.98
2025-05,veladora,28.15
2025-06,tortilla,22.28
2025-06,frijol,38.49
2025-06,huevo,48.07
2025-06,jitomate,
2025-06,limón,34.89
2025-06,plátano,24.83
2025-06,mango,34.13
2025-06,detergente,42.43
2025-06,gas LP,20.12
2025-06,veladora,28.34
2025-07,tortilla,22.35
2025-07,frijol,38.44
2025-07,huevo,48.16
2025-07,jitomate,27.09
2025-07,limón,35.90
2025-07,plátano,25.12
2025-07,mango,33.52
2025-07,detergente concentrado,55.16
2025-07,gas LP,20.14
2025-07,veladora,28.52
2025-08,tortilla,22.40
2025-08,frijol,38.61
2025-08,huevo,48.69
2025-08,jitomate,26.20
2025-08,limón,36.31
2025-08,plátano,25.81
2025-08,mango,30.82
2025-08,detergente concentrado,55.28
2025-08,gas LP,20.21
2025-08,veladora,28.54
2025-09,tortilla,22.51
2025-09,frijol,38.71
2025-09,huevo,48.13
2025-09,jitomate,27.17
2025-09,limón,37.41
2025-09,plátano,26.39
2025-09,detergente concentrado,55.50
2025-09,gas LP,20.30
2025-09,veladora,28.51
2025-10,tortilla,22.63
2025-10,frijol,38.68
2025-10,huevo,48.15
2025-10,jitomate,26.46
2025-10,limón,36.69
2025-10,plátano,26.39
2025-10,detergente concentrado,55.33
2025-10,gas LP,20.21
2025-10,veladora,
2025-11,tortilla,22.79
2025-11,frijol,38.93
2025-11,huevo,47.35
2025-11,jitomate,24.78
2025-11,limón,37.45
2025-11,plátano,26.31
2025-11,detergente concentrado,55.66
2025-11,gas LP,20.42
2025-11,veladora,
2025-12,tortilla,22.89
2025-12,frijol,39.15
2025-12,huevo,48.54
2025-12,jitomate,25.54
2025-12,limón,38.41
2025-12,plátano,26.73
2025-12,detergente concentrado,56.04
2025-12,gas LP,20.62
2025-12,veladora,
2026-01,tortilla,22.89
2026-01,frijol,39.12
2026-01,huevo,49.32
2026-01,jitomate,24.46
2026-01,limón,38.58
2026-01,plátano,27.36
2026-01,detergente concentrado,56.48
2026-01,gas LP,20.77
2026-01,veladora,
2026-02,tortilla,22.99
2026-02,frijol,39.39
2026-02,huevo,49.68
2026-02,jitomate,25.59
2026-02,limón,38.20
2026-02,plátano,27.40
2026-02,detergente concentrado,56.65
2026-02,gas LP,20.74
2026-02,veladora,
2026-03,tortilla,23.15
2026-03,frijol,39.40
2026-03,huevo,49.16
2026-03,jitomate,25.80
2026-03,limón,38.42
2026-03,plátano,27.50
2026-03,mango,39.50
2026-03,detergente concentrado,56.65
2026-03,gas LP,20.98
2026-03,veladora,
