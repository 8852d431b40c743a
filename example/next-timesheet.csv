worker,hours,rate
ann,40,20.00
bo,25,16.00
