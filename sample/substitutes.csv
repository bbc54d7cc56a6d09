month,item,product
2025-07,detergente,detergente concentrado
