expect down_payment(455, 50) == 228
expect down_payment(450, 50) == 225
expect down_payment(1, 1) == 1
expect down_payment(450, 0) == 0 and down_payment(0, 100) == 0
expect down_payment(99_999, 100) == 99_999
