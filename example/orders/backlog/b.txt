Order 32
Items:
1 x Jug £6.00
1 x Salt & pepper £9.00

Total: £15.00
