worker,hours,rate,pension,gym
ann,45,20.00,,
bo,15,16.00,,
cy,62,30.00,8%,0
