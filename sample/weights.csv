month,item,weight
2025-03,tortilla,20
2025-03,frijol,8
2025-03,huevo,12
2025-03,jitomate,9
2025-03,limón,4
2025-03,plátano,5
2025-03,mango,4
2025-03,detergente,10
2025-03,gas LP,25
2025-03,veladora,3
2025-12,tortilla,19
2025-12,frijol,8
2025-12,huevo,14
2025-12,jitomate,10
2025-12,limón,4
2025-12,plátano,5
2025-12,mango,4
2025-12,detergente,11
2025-12,gas LP,23
2025-12,veladora,2
