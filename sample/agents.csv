agent,cash,balance,minimum
Market Gate,2000,60000,
Bus Stage,1000,14500.50,
Cattle Yard,0,45000,
School Road,3000,30000,
Hill Village,500,12000,2
