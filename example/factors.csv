condition,factor
fair,0.90
average,1.00
good,1.05
excellent,1.12
