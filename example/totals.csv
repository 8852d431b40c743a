worker,gross,take_home,withholding,withholding_owed,social,social_owed,pension,pension_owed,gym,gym_owed
ann,800.00,632.90,65.00,0.00,49.60,0.00,40.00,0.00,12.50,0.00
bo,0.00,0.00,0.00,0.00,0.00,0.00,0.00,0.00,0.00,0.00
cy,48000.00,35524.00,7000.00,0.00,2976.00,0.00,2500.00,0.00,0.00,0.00
di,200.00,200.00,0.00,5.00,0.00,12.40,0.00,10.00,0.00,12.50
